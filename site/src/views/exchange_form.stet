// The dialog for adding or changing a recipe, a shop price, a trade or a reward.
import icons { Icon }
import text_search
import widgets/combobox { Combobox }
import widgets/toasts
import ../project
import ../rules/economy { Item }
import ../rules/entry { Entry, Line }
import ../rules/exchange { Exchange, ExchangeId, Kind }
import ./forms { FormDialog, OutdatedWarning }

var opened: Entry? = none

pub fn open(entry: Entry) { @opened = entry }

pub fn add_source(item: Item) { open(Entry { gets: [Line { id: 0, name: item.name }] }) }

pub fn add_use(item: Item) { open(Entry { pays: [Line { id: 0, name: item.name }] }) }

pub view EditButton(id: ExchangeId) {
  exchange = project.game.exchange(id) else return

  <button
    class="plain pencil"
    aria-label="Edit {exchange.name}"
    data-tip="Edit"
    on.click={open(Entry.of(exchange, project.game))}
  >
    <Icon name={icons.pencil}/>
  </button>
}

pub view ExchangeDialog() {
  if @opened is some(entry) { <Form first={entry}/> }
}

fn delete(id: ExchangeId) {
  project.change(it => it.economy.remove_exchange(id))
  @opened = none
  toasts.show("The exchange is deleted. Undo brings it back.")
}

view Form(first: Entry) {
  var entry = first
  var mistake = ""

  live current: Exchange? = if first.id is some(id) { project.game.exchange(id) } else { none }
  live is_outdated =
    first.id is not none and @current.map(saved => Entry.of(saved, project.game)) != first

  fn choose_mark(is_new: Bool) {
    @entry.is_new = is_new
    @entry.is_mark_chosen = true
  }

  fn save() {
    economy = @entry.saved_in(project.game) catch found {
      @mistake = found.message
      return
    }

    project.change(it => it.economy = economy)
    @opened = none
  }

  <FormDialog
    aria-label="Exchange"
    class="exchange-dialog"
    is_changed={Entry { ..@entry, is_mark_chosen: false } != first}
    on.save={save()}
    on.dismiss={@opened = none}
    on.input={@mistake = ""}
  >
    <h2>
      if first.id is none { "New exchange" } else { "Edit exchange" }
    </h2>
    <div class="segmented" role="group" aria-label="Kind">
      for kind in Kind.all {
        <button type="button" aria-pressed={@entry.kind == kind} on.click={@entry.kind = kind}>
          {kind.label}
        </button>
      }
    </div>
    <div class="pair">
      <Lines title="For each batch, the player pays" side="paid" lines={edit @entry.pays}/>
      <Lines title="And gets" side="gained" lines={edit @entry.gets}/>
    </div>
    <div class="pair">
      <label>
        "Name"
        <input maxlength="60" placeholder="Named for you if left blank" value={edit @entry.name}/>
      </label>
      <label>
        "Daily limit, in batches"
        if @entry.is_once_only {
          <input disabled placeholder="Once only"/>
        } else {
          <input inputmode="numeric" placeholder="No limit" value={edit @entry.daily_limit}/>
        }
      </label>
    </div>
    <label><input type="checkbox" checked={edit @entry.is_once_only}/>"Once only"</label>
    <label>
      <input
        type="checkbox"
        checked={@entry.is_marked(project.game)}
        on.change={choose_mark(checked)}
      />
      "New in this update"
    </label>
    if @is_outdated {
      <OutdatedWarning noun="exchange" name_now={@current?.name}/>
    }
    if not @mistake.is_empty() { <p class="alert danger" role="alert">{@mistake}</p> }
    <footer>
      if first.id is some(id) {
        <button type="button" class="ghost danger delete" on.click={delete(id)}>"Delete"</button>
      }
      <button type="button" on.click={@opened = none}>"Cancel"</button>
      <button class="primary">"Save"</button>
    </footer>
  </FormDialog>
}

view Lines(title: Str, side: Literal, edit lines: List<Line>) {
  fn rename(id: Int, name: Str) {
    if @lines.find_where(line => line.id == id) is some(at) { @lines[at].name = name }
  }

  fn add_line() {
    id = (@lines.map(line => line.id).max() else 0) + 1
    @lines.push(Line { id })
    Window.focus("{side}-{id}")
  }

  <div class="side {side}" role="group" aria-label={title}>
    <h3 class="eyebrow">{title}</h3>
    for i, line in @lines {
      <div class="line">
        <input inputmode="numeric" aria-label="Count {side} {i + 1}" value={edit @lines[i].count}/>
        <Combobox
          id="{side}-{line.id}"
          aria-label="Item {side} {i + 1}"
          placeholder="Item"
          maxlength="40"
          text={line.name}
          options={names_like(line.name)}
          mode={:auto_highlight}
          no_options=""
          on.input={rename(line.id, value)}
          on.pick={rename(line.id, value)}
        >
          view row(name) {
            <span
              class="emoji"
              aria-hidden="true"
              data-icon={project.game.item_named(name)?.icon}
            ></span>
            {name}
          }
        </Combobox>
        <button
          type="button"
          class="ghost icon small"
          aria-label="Remove item {side} {i + 1}"
          on.click={@lines.retain(other => other.id != line.id)}
        >
          <Icon name={icons.x}/>
        </button>
        if not line.name.is_blank() and project.game.item_named(line.name) is none {
          <small>"This will be a new item."</small>
        }
      </div>
    }
    <button type="button" class="ghost small" aria-label="Add an item {side}" on.click={add_line()}>
      <Icon name={icons.plus}/>"Add an item"
    </button>
  </div>
}

// Enter picks the first, so that's the item that has this very name, or else the shortest.
fn names_like(typed: Str) -> List<Text> {
  exact = project.game.item_named(typed)?.name
  var names = project.game.ranked_items().map(item => item.name)
  names.retain(name => name == exact or text_search.contains(name, typed))
  if not typed.is_blank() { names.sort_by(name => (name != exact, name.size)) }
  names.truncate(min(names.size, 50))
  names
}
