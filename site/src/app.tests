import test_tabs { BrowserTab, css, open_tab }
import ./reading { are_whole, finish_search, headlines, open_game, totals }
import ./rules/economy { Economy }
import ./rules/games
import ./rules/helpers { add }

with test_tabs

test "the page opens on gold, with every way to get and spend it" {
  tab = open_tab("/")
  expect tab.texts(css("h1")) == ["Gold"]
  expect tab.texts(css(".sources h3")) == [
    "Daily login",
    "Clear the old mine",
    "Buy a sack of gold",
    "Sell a sword",
    "Recycle jars",
    "Sell an elixir",
    "Sell a dragon shield",
  ]
  expect tab.texts(css(".uses h3"))
    == ["Buy ore", "Buy firewood", "Buy jars", "Buy moonleaf", "Buy fair tickets"]
  expect tab.count(css(".sources .wires path")) == 7 and tab.count(css(".uses .wires path")) == 5
  expect tab.count(css(".wires .limited")) == 2
}

test "a once-only free reward is tagged, has a dotted wire, and gets no warning" {
  tab = open_game(games.starter_game(), "/")
  expect tab.texts(css(".sources .badge")) == ["Once only", "1 a day"]
  expect tab.count(css(".wires .limited")) == 2
  expect tab.texts(css(".summary a")) == ["No free profit at any length", "2 items are dead ends"]
  tab.click("Free profit")
  expect tab.is_visible("No free profit found") and tab.count(css(".gifts")) == 0
  tab.click("Dead ends")
  expect tab.count(css(".no_source h3, .blocked h3")) == 0
}

test "an item is centered from the list or from a card, and Back returns to the last" {
  tab = open_tab("/")
  tab.type("Find an item", "IRON")
  expect tab.texts(css(".rail .name")) == ["Iron ore", "Iron bar"]
  tab.click("Center Iron bar")
  expect tab.texts(css(".sources .item-chip")) == ["3 Iron ore", "1 Firewood", "1 Iron bar"]
  tab.click(css(".uses .item-chip", text: "3 Dragon scale"))
  expect tab.is_visible("No source. Nothing gives a player any.")
  tab.back()
  expect tab.texts(css("h1")) == ["Iron bar"]
}

test "the wires of a shorter side meet their cards" {
  set_time_limit(120s)
  tab = open_tab("/")
  tab.click("Center Elixir")

  // The drawing starts at the grid's second line, so its 3 is the middle of a card on lines 4 to 6.
  expect (tab.attribute(css(".uses .way"), "style") else "").contains("grid-row-start: 4")
  expect tab.attribute(css(".uses .wires path"), "d") == "M0 3 C6 3 4 3 10 3"
}

test "an address that names nothing shows gold" {
  expect open_tab("/?view=nowhere&item=99").texts(css("h1")) == ["Gold"]
}

test "the keyboard jumps to an item, undoes a step and opens a form" {
  tab = open_tab("/?view=exchanges")
  tab.press("ctrl+k")
  tab.type(css(".palette input"), "moonl")
  tab.press("enter")
  expect tab.texts(css("h1")) == ["Moonleaf"]
  tab.click("Follow Brew an elixir")
  expect tab.count(css(".stop")) == 1
  tab.press("ctrl+z")
  expect tab.count(css(".stop")) == 0
  tab.press_in("Find an item", "n")
  expect tab.count(css("dialog")) == 0
  tab.press_in("Redo", "n")
  expect tab.texts(css("dialog h2")) == ["New exchange"]
}

test "every screen fits a phone, where the tally's changes stay in view" {
  set_time_limit(120s)
  tab = open_tab("/")
  tab.resize(360, 740)
  tab.click("Follow Daily login")
  tab.click("Follow Daily login")
  expect tab.texts(css(".strip > *")) == ["Over 2 days", "🪙 +200", "⚡ +60"]
  for screen in ["Free profit", "Income", "Dead ends", "Exchanges", "Explore"] {
    tab.click(screen)
    finish_search(tab)
    expect not tab.overflows_horizontally(css("html"))
  }
}

test "the top bar's five screens and its buttons fit a narrow window" {
  set_time_limit(120s)
  tab = open_tab("/")
  finish_search(tab)
  for width in [770, 930, 1190] {
    tab.resize(width, 800)
    (last, next) = (tab.bounding_box("Exchanges"), tab.bounding_box("Commands"))
    expect last.x + last.width <= next.x and not tab.overflows_horizontally(css("html"))
  }
}

// It has many loops, many free rewards with no limit, and a warning that names 62 exchanges.
fn crowded_game() -> Economy {
  var game = games.ore_shops(20)
  for n in 1..=12 { add(edit game, "Treat {n}", [], [(1, "Candy {n}")]) }
  add(edit game, "Offer", [(1, "Gold")], [(1, "Link 0")], is_once_only: true)
  for n in 1..=60 {
    add(edit game, "Make link {n}", [(1, "Link {n - 1}")], [(1, "Link {n}")])
  }

  add(edit game, "Sale", [(2, "Link 60")], [(90, "Gold")])
  game
}

// The height of each part of each of the screen's columns.
fn heights(tab: BrowserTab) -> List<F64> {
  tab.bounding_boxes(css("main > * > *, .explorer > * > *")).map(box => box.height.round())
}

test "a short window squeezes nothing on any screen, and no warning is cut off" {
  set_time_limit(5m)
  tab = open_game(crowded_game(), "/")
  for n in 1..=8 {
    tab.click("Follow Buy ore {n}")
    tab.click("Center Gold")
  }

  for screen in Screen.all {
    tab.click(screen.label)
    finish_search(tab)
    for width in [900, 1366, 1920] {
      tab.resize(width, 9000)
      at_ease = heights(tab)
      tab.resize(width, 500)
      expect (screen, width, heights(tab)) == (screen, width, at_ease)
    }
  }

  tab.click("Free profit")
  expect are_whole(tab, ".gifts", "li")

  // A line has room for at most four of its 62 names.
  expect tab.bounding_box(css(".unplayed")).height > 16.0 * 20.0
}

test "clicking and typing at random never breaks the page" {
  set_time_limit(10m)
  for screen in Screen.all {
    open_tab("/?view={screen.name}", browser: screen.name).run_random_steps(60)
  }
}

test "README.md's example runs as shown" {
  tab = open_tab("/")
  tab.click("Free profit")
  expect headlines(tab) == ["+30 Gold a round, without limit", "+6 Gold a day", "+280 Gold a day"]
  expect tab.texts(css(".step"))
    == ["2 × Buy jars", "3 × Buy moonleaf", "6 × Brew an elixir", "6 × Sell an elixir"]
  expect totals(tab) == ["Gold 138 168 +30", "Jar 6 6 0", "Moonleaf 12 12 0", "Elixir 6 6 0"]
  expect tab.is_visible("Any one of these would close it")
  expect tab.texts(css(".fixes li:last-child > *"))
    == ["Sell an elixir", "Give 23 Gold, not 28.", "Apply"]
  tab.click("Apply to Sell an elixir")
  expect headlines(tab) == ["+6 Gold a day", "+280 Gold a day"]
  tab.click("Undo")
  expect headlines(tab).size == 3
  tab.click("Explore")
  tab.click("Start your own")
  expect tab.is_visible("Where does your gold come from?")
}
