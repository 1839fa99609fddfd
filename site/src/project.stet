// The designer's work, which is saved in the browser. Every change goes through `change`, so every
// change can be undone.
import json { Json }
import storage
import extra/undo
import ./rules/economy { Economy }
import ./rules/sample
import ./rules/trail { Trail }

const storage_key = "gold-project"

pub const max_length = 8

// How many exchanges a loop may have, and still be searched for.
pub type Length = Int where 2 <= it <= max_length

pub data Project { economy: Economy, trail: Trail = Trail {}, longest: Length = 6 }

Project is Json

var history = undo.History<Project>.new(max_steps: 200)

// An Undo after another tab's change would erase that change.
live saved = storage.slot(
  storage_key,
  Project { economy: sample.economy() },
  on.outside_change: @history.clear(),
)

pub live game = @saved.value.economy
pub live followed = @saved.value.trail
pub live longest = @saved.value.longest
pub live is_unreadable = @saved.is_unreadable
pub live can_undo = @history.can_undo()
pub live can_redo = @history.can_redo()

pub fn saved_text() -> Text? { Storage.get(:local, storage_key) }

pub fn change(make_change: fn(edit Project)) {
  var project = copy @saved.value
  @history.change(edit project, it => {
    make_change(edit it)

    // A deleted exchange leaves the tally in the same step, so one Undo brings back both.
    it.trail.stops.retain(stop => it.economy.exchange(stop.exchange) is not none)
  })

  @saved.set(project)
}

pub fn undo_change() {
  var project = copy @saved.value
  if @history.undo(edit project) { @saved.set(project) }
}

pub fn redo_change() {
  var project = copy @saved.value
  if @history.redo(edit project) { @saved.set(project) }
}
