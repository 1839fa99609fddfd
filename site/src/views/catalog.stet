// The screen that has every exchange in one table.
import fields
import icons { Icon }
import extra/data_table { DataTable, column }
import ../project
import ../rules/entry { Entry }
import ../rules/exchange { Exchange, ExchangeId }
import ./chips { BagChips, KindIcon, name_of }
import ./exchange_form { EditButton }

// `pays` and `gets` hold the items' names, for the table's search, and `once` is for that too. A
// once-only exchange has a `limit` of 0, so that it sorts as the tightest.
data Row {
  id: Int,
  name: Text,
  kind: Text,
  pays: Text,
  gets: Text,
  limit: Int?,
  once: Text,
  status: Text,
}

Row is fields.Fields

fn row_of(exchange: Exchange) -> Row {
  Row {
    id: Int(exchange.id),
    name: exchange.name,
    kind: exchange.kind.label,
    pays: exchange.pays.keys().map(name_of).join(", "),
    gets: exchange.gets.keys().map(name_of).join(", "),
    limit: if exchange.is_once_only { 0 } else { exchange.daily_limit },
    once: if exchange.is_once_only { "Once only" } else { "" },
    status: if exchange.is_new { "New" } else { "Live" },
  }
}

pub view Catalog() {
  live columns = [
    column("name", "Name"),
    column("kind", "Kind", filter: true),
    column("pays", "Player pays", cell_class: "wrap"),
    column("gets", "Player gets", cell_class: "wrap"),
    column("limit", "Daily limit", also_shows: ["once"]),
    column("status", "Status", filter: true),
    data_table.actions_column("Edit"),
  ]
  live rows = project.game.exchanges.map(row_of)
  live table = data_table.table(@rows, row => "{row.id}", @columns)

  <main class="flow">
    <header>
      <hgroup>
        <h1>"Exchanges"</h1><p>"Every recipe, shop price, trade and reward, for one batch."</p>
      </hgroup>
      <button class="primary" on.click={exchange_form.open(Entry {})}>
        <Icon name={icons.plus}/>"New exchange"
      </button>
    </header>
    <DataTable
      table={@table}
      label="All exchanges"
      class="ledger"
      empty="There are no exchanges yet."
    >
      view cell(row, field) {
        exchange = project.game.exchange(ExchangeId(row.id)) else return
        match field {
          "kind" => <span class="bag"><KindIcon kind={exchange.kind}/>{row.kind}</span>
          "pays" => <span class="bag"><BagChips bag={exchange.pays} if_empty="Nothing"/></span>
          "gets" => <span class="bag"><BagChips bag={exchange.gets} if_empty="Nothing"/></span>
          "limit" if exchange.is_once_only => "{row.once}"
          "status" => <span class="badge" class.primary={exchange.is_new}>{row.status}</span>
          "actions" => <EditButton id={exchange.id}/>
          else => "{@table.cell_text(row, field)}"
        }
      }
    </DataTable>
  </main>
}
