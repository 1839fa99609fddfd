// Where an income comes from: a day's exchanges, or a round that nothing limits.
import fields
import icons { Icon }
import extra/data_table { column }
import ../following
import ../project
import ../rules/breakdown
import ../rules/earnings { Earnings, Round }
import ../rules/economy { Item }
import ../rules/income { Income }
import ./exchange_form { EditButton }
import ./one_page { one_page }
import ./step_list { StepList }
import ./totals { Totals }
import ./words { per_day, signed_per_day, whole_number }

pub view Sources(income: Income, item: Item) {
  match income {
    :capped(earnings) => if earnings.average.gain.is_zero() {
      counted = if project.game.has_once_only() { "repeatable exchanges" } else { "exchanges" }
      <p>"No {counted} leave a player with more {item.name} and less of nothing."</p>
    } else {
      <Breakdown earnings={earnings} item={item}/>
    }
    :endless(round) => <EndlessRound round={round} item={item}/>
    :unsettled => <p class="alert warning">
      "There was too much to work out, so there's no figure."
    </p>
  }
}

data Row { at: Int, name: Text, batches: Text, change: Text, limit: Text, status: Text }

Row is fields.Fields

view Breakdown(earnings: Earnings, item: Item) {
  live lines = breakdown.lines(earnings)
  live rows = List.filled_by(@lines.size, at => {
    line = @lines[at]
    Row {
      at,
      name: line.exchange.name,
      batches: per_day(line.batches),
      change: signed_per_day(line.change),
      limit: line.exchange.daily_limit.map(limit => "{limit.with_commas()} a day") else "None",
      status: if line.exchange.is_new { "New" } else { "Live" },
    }
  })

  live columns = [
    column("name", "Exchange", sortable: false, cell_class: "wrap"),
    column("batches", "Batches a day", sortable: false, numeric: true),
    column("change", "{item.name} a day", sortable: false, numeric: true),
    column("limit", "Daily limit", sortable: false),
    column("status", "Status", sortable: false),
    data_table.actions_column("Edit"),
  ]

  live table = data_table.table(@rows, row => "{row.at}", @columns, one_page(@rows.size))

  <div class="stack">
    <p class="muted">"A fraction of a batch is an average over several days."</p>
    <data_table.Table table={@table} label="Where the {item.name} comes from" class="breakdown">
      view cell(row, field) {
        line = @lines.get(row.at) else return
        match field {
          "change" => <b class.gain={line.change.sign > 0} class.cost={line.change.sign < 0}>
            {row.change}
          </b>
          "limit" => <span>
            {row.limit} if line.is_at_limit {
              " " <span class="badge warning">"At its limit"</span>
            }
          </span>
          "status" => <span class="badge" class.primary={line.exchange.is_new}>{row.status}</span>
          "actions" => <EditButton id={line.exchange.id}/>
          else => "{@table.cell_text(row, field)}"
        }
      }
    </data_table.Table>
  </div>
}

view EndlessRound(round: Round, item: Item) {
  live steps = round.steps()

  <div class="stack round">
    <div class="row">
      <p>
        "This round gains "
        <strong>"{whole_number(round.gain)} {item.name}"</strong>
        " and loses nothing. It has no daily limit, so a player can go round it for ever."
      </p>
      if @steps is some(fitting) {
        <button class="end" on.click={following.replay(fitting, item.id)}>
          <Icon name={icons.footprints}/>"Replay in the tally"
        </button>
      } else {
        <p class="muted">"It's too large to replay in the tally."</p>
      }
    </div>
    <div class="columns">
      <StepList runs={round.runs}/>
      if @steps is some(fitting) { <div class="stack"><Totals steps={fitting}/></div> }
    </div>
  </div>
}
