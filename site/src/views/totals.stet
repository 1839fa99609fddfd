// What some steps pay and gain, item by item, and what a player needs before starting on them.
import fields
import extra/data_table { column }
import ../project
import ../rules/exchange { ItemId }
import ../rules/profit { Loop }
import ../rules/replay { Step }
import ./chips { ItemChip, name_of }
import ./words { listed, signed }

data Row { id: Int, name: Text, paid: Int, gained: Int, net: Int }

Row is fields.Fields

pub view Totals(steps: [Step]) {
  live rows = replay.tally(steps).map(it => Row {
    id: Int(it.item),
    name: name_of(it.item),
    paid: it.paid,
    gained: it.gained,
    net: it.net(),
  })

  live columns = [
    column("name", "Item", sortable: false, cell_class: "wrap"),
    column("paid", "Paid", sortable: false),
    column("gained", "Gained", sortable: false),
    column("net", "Net", sortable: false),
  ]

  // An unpaged table has wide, fixed columns. One long page fits them to their numbers.
  live one_page = data_table.Query { page_size: max(@rows.size, 1) }
  live table = data_table.table(@rows, row => "{row.id}", @columns, @one_page)

  <data_table.Table table={@table} label="Paid and gained" cards={false} class="totals">
    view cell(row, field) {
      match field {
        "name" => <ItemChip id={ItemId(row.id)}/>
        "paid" => "{row.paid.with_commas()}"
        "gained" => "{row.gained.with_commas()}"
        else => <b class.gain={row.net > 0} class.cost={row.net < 0}>{signed(row.net)}</b>
      }
    }
  </data_table.Table>
  <p class="stake muted">"In this order, a player needs {stake_text(steps)} to start with."</p>
}

// The prize comes first. Of over `most` gains, only it and the currencies are named.
pub fn gains_text(round: Loop, prize: ItemId, most: Int = Int.max_value()) -> Text {
  gains = round.gains().sorted_by(gain => gain.item != prize)
  named = gains.filter(it => gains.size <= most or it.item == prize or is_currency(it.item))
  var parts = named.map(gain => "{signed(gain.net())} {name_of(gain.item)}")
  rest = gains.size - named.size
  if rest > 0 { parts.push(rest.with_noun("other item", "other items")) }
  listed(parts)
}

fn is_currency(id: ItemId) -> Bool { project.game.item(id) is some(item) and item.is_currency }

pub fn stake_text(steps: [Step]) -> Text {
  needs = replay.items_in(steps).filter_map(item => {
    count = replay.stake(steps, item)
    if count > 0 { some("{count.with_commas()} {name_of(item)}") } else { none }
  })

  if needs.is_empty() { "nothing" } else { listed(needs) }
}
