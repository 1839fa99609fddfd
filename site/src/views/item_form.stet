// The dialog for adding, changing or deleting an item.
import unicode
import widgets/dialog
import ../place
import ../project
import ../rules/economy { Item }
import ../rules/item_icons
import ./forms { FormDialog, OutdatedWarning }

type Opened = closed | adding | editing(Item)

var opened = Opened.closed

pub fn add() { @opened = :adding }

pub fn open(item: Item) { @opened = :editing(item) }

pub view ItemDialog() {
  if @opened is :editing(item) {
    <Form key={item.id} saved={item}/>
  } else if @opened is :adding {
    <Form key="new" saved={none}/>
  }
}

action delete(item: Item) {
  skip if running

  count = project.game.exchanges.count(exchange => exchange.mentions(item.id))
  detail = "This also deletes the {count.with_noun("exchange", "exchanges")} that it's part of."
  if count > 0
      and not await dialog.confirm(
        "Delete {item.name}?",
        detail: detail,
        accept: "Delete them all",
        decline: "Keep it",
        is_destructive: true,
      ) {
    return
  }

  project.change(it => it.economy.remove_item(item.id))
  @opened = :closed
}

view Form(saved: Item?) {
  var name: Text = saved?.name else ""
  var typed_icon: Text = saved?.icon else ""
  var is_currency = saved?.is_currency else false

  live is_changed = @name != (saved?.name else "")
    or @typed_icon != (saved?.icon else "")
    or @is_currency != (saved?.is_currency else false)

  live current: Item? = if saved is some(item) { project.game.item(item.id) } else { none }
  live namesake = project.game.item_named(@name)?.id
  live is_taken = @namesake is not none and @namesake != saved?.id
  live icon: Text = if @typed_icon.is_blank() {
    item_icons.guess(@name)
  } else {
    unicode.first_graphemes(@typed_icon.trim(), 1)
  }

  fn save() {
    id = saved?.id else project.game.unused_item_id()
    item = Item { id, name: unicode.trim(@name), icon: @icon, is_currency: @is_currency }
    project.change(it => it.economy.put_item(item))
    if place.screen == :explore { place.center(id) }
    @opened = :closed
  }

  <FormDialog
    aria-label="Item"
    is_changed={@is_changed}
    on.save={save()}
    on.dismiss={@opened = :closed}
  >
    <h2>
      if saved is none { "New item" } else { "Edit item" }
    </h2>
    <div class="naming">
      <label>"Name" <input maxlength="40" value={edit @name}/></label>
      <label>"Icon" <input placeholder={@icon} value={edit @typed_icon}/></label>
    </div>
    if @is_taken {
      <p class="alert danger" role="alert">"Another item has that name."</p>
    }
    <label>
      <input type="checkbox" checked={edit @is_currency}/>"It's a currency, so count profits in it"
    </label>
    <div class="icon-choices" role="radiogroup" aria-label="Icons">
      for (choice, words) in item_icons.choices key choice {
        <label>
          <input
            type="radio"
            class="sr-only"
            name="icon"
            aria-label={words}
            checked={choice == @icon}
            on.change={@typed_icon = choice}
          />
          {choice}
        </label>
      }
    </div>
    if @current != saved { <OutdatedWarning noun="item" name_now={@current?.name}/> }
    <footer>
      if @current is some(item) {
        <button type="button" class="ghost danger delete" on.click={delete(item)}>"Delete"</button>
      }
      <button type="button" on.click={@opened = :closed}>"Cancel"</button>
      <button class="primary" disabled={unicode.trim(@name).is_empty() or @is_taken}>"Save"</button>
    </footer>
  </FormDialog>
}
