// The build sheet's tables.
import fields
import extra/data_table { column }
import ../rules/circuit { Circuit }
import ../rules/grouping { numeral }
import ../rules/hoses { Hose }
import ../rules/parts { stock_for }
import ../rules/reversing { Position }
import ../rules/setting { Setting }

data PartRow { count: Int, kind: Text, names: Text }

PartRow is fields.Fields

pub view Parts(hoses: List<Hose>) {
  live rows = stock_for(hoses).map(stock => PartRow {
    count: stock.names.size,
    kind: stock.kind.label,
    names: stock.names.join(", "),
  })

  live columns = [
    column("count", "Count", sortable: false),
    column("kind", "Part", sortable: false),
    column("names", "Names", sortable: false),
  ]
  live table = data_table.table(@rows, row => row.kind, @columns)

  <data_table.Table table={@table} label="Parts" cards={false}/>
}

data StepRow { step: Text, line: Text, to_2: Text, to_4: Text }

StepRow is fields.Fields

// Each step's live line, and its reversing valves once they have settled.
pub view Checks(circuit: Circuit) {
  live rows = List.filled_by(circuit.sequence.step_count, step => {
    chain = setting.chain_on(circuit, circuit.lines[step])
    StepRow {
      step: "{step + 1}",
      line: numeral(circuit.lines[step]),
      to_2: valves_at(chain, :to_2),
      to_4: valves_at(chain, :to_4),
    }
  })

  live columns = [
    column("step", "Step", sortable: false),
    column("line", "Live line", sortable: false),
    column("to_2", "At 1→2", sortable: false),
    column("to_4", "At 1→4", sortable: false),
  ]
  live table = data_table.table(@rows, row => row.step, @columns)

  <data_table.Table
    table={@table}
    label="The lines and reversing valves in each step"
    cards={false}
  />
}

// Such as "R1, R2, R4 to R19", since a column for each valve wouldn't fit.
fn valves_at(chain: [Setting], position: Position) -> Text {
  var runs: List<List<Text>> = [[]]
  for valve in chain {
    if valve.position == position {
      runs[runs.size - 1].push(valve.valve.label())
    } else {
      runs.push([])
    }
  }

  names = runs.flat_map(run => if run.size > 3 { ["{run[0]} to {run[run.size - 1]}"] } else { run })
  if names.is_empty() { "none" } else { names.join(", ") }
}
