// Where the designer is looking. It's kept in the address, so Back retraces her steps.
import router
import ./project
import ./rules/economy { Item }
import ./rules/exchange { ItemId }

pub table Screen | label: Str {
  explore        | "Explore"
  loops          | "Free profit"
  income         | "Income"
  dead_ends      | "Dead ends"
  exchanges      | "Exchanges"
}

pub live screen = Screen.from_name(router.query("view") else "") else :explore

live asked_for = (router.query("item") else "").to_int()

// If the address names no item that's there, the first currency is in the center.
pub live centered: Item? = project.game.items.first_where(item => Int(item.id) == @asked_for)
  else project.game.ranked_items().first()

pub fn item_link(id: ItemId) -> Href { "?item={Int(id)}" }

pub fn income_link(id: ItemId) -> Href { "?view=income&item={Int(id)}" }

pub fn screen_link(to: Screen) -> Href {
  if @asked_for is some(item) { "?view={to.name}&item={item}" } else { "?view={to.name}" }
}

pub fn center(id: ItemId) {
  if @screen != :explore or @centered?.id != id { router.step(item_link(id)) }
}

pub fn show_income(id: ItemId) { router.step(income_link(id)) }
