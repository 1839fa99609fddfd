// Following exchanges from item to item, and changing the trail that this leaves.
import extra/sortable
import widgets/toasts
import ./place
import ./project
import ./rules/exchange { Exchange, ItemId }
import ./rules/replay { Batches, Step }
import ./rules/trail { Trail }

pub live steps = project.followed.steps(project.game)

// Adds a batch to the tally, and centers what it gives, unless that's in the center already.
pub fn follow(exchange: Exchange) {
  var has_room = true
  project.change(it => has_room = it.trail.follow(exchange.id))
  if not has_room {
    return toasts.show("The tally is full. Remove a step, or clear it.", kind: :warning)
  }

  products = exchange.products()
  if not products.any(item => item == place.centered?.id) and products.first() is some(product) {
    place.center(product)
  }
}

pub fn set_batches(id: u16, batches: Batches) {
  project.change(it => {
    if it.trail.stops.find_where(stop => stop.id == id) is some(at) {
      it.trail.stops[at].batches = batches
    }
  })
}

pub fn remove(id: u16) {
  project.change(it => it.trail.stops.retain(stop => stop.id != id))
}

pub fn reorder(move: sortable.Move<u16>) {
  project.change(it => move.apply(edit it.trail.stops, stop => stop.id))
}

pub fn clear() { project.change(it => it.trail = Trail {}) }

pub fn replay(round: [Step], prize: ItemId) {
  project.change(it => it.trail = Trail.of(round))
  place.center(prize)
}
