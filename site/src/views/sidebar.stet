// The results beside the map.
import ../viewpoint
import ../workspace
import ./accept_dialog { AcceptDialog }
import ./findings { Findings }
import ./inspector { Inspector }
import ./passes { Passes }

pub view Sidebar() {
  var is_accepting = false

  <aside class="sidebar" aria-label="Results">
    if workspace.is_save_unreadable {
      <p class="alert danger" role="alert">
        "The job saved in this browser couldn’t be read, so this is the sample."
      </p>
    }
    <Findings review={workspace.review} accepter={workspace.accepter}>
      view remedy(concern) {
        match concern {
          :condemned_open(count) => <button class="small" on.click={workspace.plug_condemned()}>
            if count == 1 { "Plug it" } else { "Plug them" }
          </button>
          :uninspected_open(_) if workspace.review.can_be_accepted() => <button
            class="small"
            on.click={@is_accepting = true}
          >
            "Accept the sample"
          </button>
          :left_to_probe(_) => <button class="small" on.click={viewpoint.show_layer(:latest)}>
            "Show on the map"
          </button>
          else => {}
        }
      }
    </Findings>
    <Passes/>
    <Inspector/>
  </aside>
  if @is_accepting { <AcceptDialog on.close={@is_accepting = false}/> }
}
