// The build sheet's tables.
import fields
import extra/data_table { column }
import ../rules/hoses { Hose }
import ../rules/parts { stock_for }

data PartRow { count: Int, kind: Text, names: Text }

PartRow is fields.Fields

pub view Parts(hoses: List<Hose>) {
  live rows = stock_for(hoses).map(stock => PartRow {
    count: stock.names.size,
    kind: stock.kind.label,
    names: stock.names.join(", "),
  })

  live columns = [
    column("count", "Count", sortable: false),
    column("kind", "Part", sortable: false),
    column("names", "Names", sortable: false),
  ]
  live table = data_table.table(@rows, row => row.kind, @columns)

  <data_table.Table table={@table} label="Parts" cards={false}/>
}
