// What the tables share, on the screen and on paper.
import extra/data_table { Column, Query, column }
import ../rules/layout { max_row_size, max_rows }
import ../rules/listing { Entry }
import ../rules/probing { Probe }
import ./format

// For a table of tubes that has to show every row. One page holds the largest bundle.
pub const whole_list = Query { page_size: max_rows * max_row_size }

pub fn entry_text(entry: Entry, field: Str) -> Text {
  match field {
    "number" => entry.number
    "pass" => "{entry.pass}"
    "earlier" => format.dated_loss(entry.earlier, entry.kept_from)
    "latest" => format.loss(entry.latest)
    "at_shutdown" => format.loss(entry.at_shutdown)
    "due" => if entry.at_shutdown is none { "—" } else { format.due(entry.due, entry.verdict) }
    "verdict" => entry.verdict.label
    "plug" => entry.plug.label
    else => panic("no column has this name")
  }
}

pub live probe_columns: List<Column> = [
  column("number", "Tube", has_data: false),
  column("pass", "Pass", sortable: false),
  column("reason", "Reason", sortable: false),
]

pub fn probe_text(probe: Probe, field: Str) -> Text {
  match field {
    "number" => probe.id.label()
    "pass" => "{probe.pass}"
    "reason" => probe.reason.label
    else => panic("no column has this name")
  }
}
