// The tools that suit the layer being shown, and their settings.
import icons { Icon }
import ../painting { Tool }
import ../rules/lens { shade_of }
import ../rules/picking { Brush }
import ../rules/wear { Loss }
import ../workspace

const quick_losses: List<Loss> = [0, 10, 20, 30, 40, 50, 60, 80]

pub view Toolbox() {
  <div class="tools" role="group" aria-label="Tool">
    <h2>"Tool"</h2>
    for tool in painting.tools {
      <button
        class="ghost"
        aria-pressed={painting.tool == tool}
        on.click={painting.choose_tool(tool)}
      >
        <ToolIcon tool={tool}/>
        {tool.label}
      </button>
    }
  </div>
  if painting.tool == :paint { <LossPicker/> }
  if painting.tool != :select { <BrushPicker/> }
}

view ToolIcon(tool: Tool) {
  match tool {
    :select => <Icon name={icons.mouse_pointer_2}/>
    :paint => <Icon name={icons.paintbrush}/>
    :erase => <Icon name={icons.eraser}/>
    :plug => <Icon name={icons.circle_dot}/>
    :old_plug => <Icon name={icons.history}/>
    :unplug => <Icon name={icons.circle_off}/>
  }
}

view LossPicker() {
  var typed = painting.loss

  fn pick(loss: Loss) {
    @typed = loss
    painting.choose_loss(loss)
  }

  <div class="loss-picker">
    <label>
      "Loss to paint, %"
      <input
        inputmode="numeric"
        required
        value={edit @typed}
        on.input={painting.choose_loss(@typed)}
      />
    </label>
    <div class="quick-losses">
      for loss in quick_losses {
        <button
          class="plain shade-{shade_of(loss, workspace.job.limits.wall_loss)}"
          aria-label="Paint {loss}%"
          aria-pressed={painting.loss == loss}
          on.click={pick(loss)}
        >
          "{loss}"
        </button>
      }
    </div>
    if painting.loss is none { <small role="alert">"Enter 0 to 100 to paint."</small> }
  </div>
}

view BrushPicker() {
  <div>
    <h2>"Tubes under the brush"</h2>
    <div class="segmented" role="group" aria-label="Brush">
      for brush in Brush.all {
        <button
          aria-label="Brush of {brush.label}"
          aria-pressed={painting.brush == brush}
          on.click={painting.choose_brush(brush)}
        >
          {brush.label}
        </button>
      }
    </div>
  </div>
}
