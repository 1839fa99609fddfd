// The keyboard shortcuts, and the palette that runs them or jumps to an item.
import widgets/shortcuts { Command }
import ./place
import ./project
import ./rules/entry { Entry }
import ./rules/exchange { ItemId }
import ./views/exchange_form
import ./views/item_form

type Action = palette | undo | redo | new_exchange | new_item | center(ItemId)

var listener = shortcuts.Listener()
var is_palette_open = false

live shortcut_list: List<Command<Action>> = [
  Command { id: Action.new_exchange, label: "New exchange", keys: "n" },
  Command { id: Action.new_item, label: "New item", keys: "i" },
  Command { id: Action.undo, label: "Undo", keys: "mod+z" },
  Command { id: Action.redo, label: "Redo", keys: "mod+shift+z" },
  Command { id: Action.palette, label: "Find an item or a command", keys: "mod+k" },
]

live jumps = project.game.ranked_items()
  .map(item => Command { id: Action.center(item.id), label: "{item.icon} {item.name}" })

pub fn press(event: KeyEvent) {
  if @listener.press(event, @shortcut_list) is some(chosen) { run(chosen) }
}

pub fn open_palette() { @is_palette_open = true }

fn run(chosen: Action) {
  match chosen {
    :palette => open_palette()
    :undo => project.undo_change()
    :redo => project.redo_change()
    :new_exchange => exchange_form.open(Entry {})
    :new_item => item_form.add()
    :center(id) => place.center(id)
  }
}

pub view Palette() {
  if @is_palette_open {
    <shortcuts.Palette
      commands={@shortcut_list + @jumps}
      on.run={run(value)}
      on.close={@is_palette_open = false}
    />
  }
}
