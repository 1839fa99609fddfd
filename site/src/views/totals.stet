// What some steps pay and gain, item by item, and what a player needs before starting on them.
import fields
import extra/data_table { column }
import ../rules/exchange { ItemId }
import ../rules/replay { Step }
import ./chips { ItemChip, name_of }
import ./loop_words { stake_text }
import ./one_page { one_page }
import ./words { signed }

data Row { id: Int, name: Text, paid: Int, gained: Int, net: Int }

Row is fields.Fields

pub view Totals(steps: [Step]) {
  live rows = replay.tally(steps).map(it => Row {
    id: Int(it.item),
    name: name_of(it.item),
    paid: it.paid,
    gained: it.gained,
    net: it.net(),
  })

  live columns = [
    column("name", "Item", sortable: false, cell_class: "wrap"),
    column("paid", "Paid", sortable: false),
    column("gained", "Gained", sortable: false),
    column("net", "Net", sortable: false),
  ]

  live table = data_table.table(@rows, row => "{row.id}", @columns, one_page(@rows.size))

  <data_table.Table table={@table} label="Paid and gained" cards={false} class="totals">
    view cell(row, field) {
      match field {
        "name" => <ItemChip id={ItemId(row.id)}/>
        "paid" => "{row.paid.with_commas()}"
        "gained" => "{row.gained.with_commas()}"
        else => <b class.gain={row.net > 0} class.cost={row.net < 0}>{signed(row.net)}</b>
      }
    }
  </data_table.Table>
  <p class="stake muted">"In this order, a player needs {stake_text(steps)} to start with."</p>
}
