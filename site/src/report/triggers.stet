// The table of triggers, which says what starts each stroke and what jams it.
import fields
import extra/data_table { column }
import ../diagnosis
import ../rules/circuit { Circuit }
import ../rules/faults { Jam }
import ../rules/grouping { numeral }
import ../rules/sequence { Stroke }
import ../rules/switches { switch_at }
import ../wiring
import ../words
import ../work

data Entry {
  step: Text,
  cylinder: Int,
  stroke: Text,
  deed: Text,
  trigger: Text,
  arrival: Text,
  group: Text,
  opposed_by: Text,
}

Entry is fields.Fields

fn entry_for(circuit: Circuit, jams: [Jam], stroke: Stroke) -> Entry {
  Entry {
    step: "{stroke.step + 1}",
    cylinder: stroke.cylinder,
    stroke: stroke.name(),
    deed: words.deed(circuit.sequence, stroke),
    trigger: words.route(circuit, stroke.step),
    arrival: switch_at(circuit.sequence, stroke).name(),
    group: numeral(circuit.lines[stroke.step]),
    opposed_by: jams.first_where(jam => jam.stroke == stroke)?.holding.name() else "",
  }
}

pub view Triggers() {
  live entries =
    work.sequence.strokes().map(stroke => entry_for(wiring.circuit, diagnosis.jams, stroke))

  // The rows are in the order of the cycle, and would mean little in any other.
  live columns = [
    column("step", "Step", sortable: false),
    column("stroke", "Stroke", sortable: false),
    column("trigger", "Started by", sortable: false),
    match wiring.shown {
      :direct => column("opposed_by", "Jammed by", sortable: false)
      :cascade => column("group", "Group", sortable: false)
    },
    column("arrival", "Then presses", sortable: false),
    column("deed", "What happens", sortable: false),
  ]
  live table = data_table.table(@entries, entry => "{entry.step}{entry.stroke}", @columns)

  <section class="panel" aria-label="Triggers">
    <header><h2>"Triggers"</h2></header>
    <data_table.Table table={@table} label="What starts each stroke" cards={false}>
      view cell(entry, field) {
        match field {
          "stroke" => <b class="code cylinder-{entry.cylinder}">{entry.stroke}</b>
          "trigger" => <span class="code">{entry.trigger}</span>
          "arrival" => <span class="code">{entry.arrival}</span>
          "opposed_by" => <b class="code jammed">{entry.opposed_by}</b>
          else => "{@table.cell_text(entry, field)}"
        }
      }
    </data_table.Table>
  </section>
}
