import random
import test_tabs { BrowserTab, css, open_tab }
import ./reading { finish_search, headlines, open_game }
import ./rules/crafting
import ./rules/exchange { Amount }
import ./rules/helpers { add }
import ./rules/markets

with test_tabs

fn item(number: Int) -> Text { "Item {number}" }

// A shop buys and sells a third of the items. The rest are crafted from two earlier ones and sold,
// and a few can be salvaged. Every exchange gives no more than it takes, so there's no loop.
fn large_game(size: Int) -> Economy {
  var game = Economy(), rng = random.new(1)
  var worth: List<Int> = [1]
  for n in 1..size {
    if n < size / 3 {
      worth.push(10 + n)
      add(edit game, "Buy {n}", [(5 * worth[n], item(0))], [(5, item(n))])
    } else {
      (main, side) = (size / 6 + rng.below(n - size / 6), 1 + rng.below(size / 6 - 1))
      worth.push(2 * worth[main] + 3 * worth[side])
      add(edit game, "Make {n}", [(2, item(main)), (3, item(side))], [(1, item(n))])
      if n % 5 == 0 {
        add(edit game, "Salvage {n}", [(1, item(n))], [(1, item(main)), (2, item(side))])
      }
    }

    add(edit game, "Sell {n}", [(1, item(n))], [(worth[n] * 4 / 5, item(0))])
  }

  game
}

test "one bad price is found among hundreds of sound ones" {
  set_time_limit(300s)
  var game = large_game(200)

  // The hamper sells for one more than five of the first item cost.
  add(edit game, "Wrap", [(5, item(1))], [(1, "Hamper")])
  add(edit game, "Sell hamper", [(1, "Hamper")], [(56, item(0))])
  tab = open_game(game, "/?view=loops")
  expect headlines(tab) == ["+1 Item 0 a round, without limit"]
  expect tab.texts(css(".alert")).is_empty()
}

test "asking for longer loops doesn't lose one that was found" {
  set_time_limit(300s)
  var game = large_game(200)
  add(edit game, "Buy 200", [(1, item(0))], [(1, item(200))])
  for n in 201..205 {
    add(edit game, "Make {n}", [(1, item(n - 1))], [(1, item(n))])
  }

  add(edit game, "Sell 204", [(1, item(204))], [(2, item(0))])
  tab = open_game(game, "/?view=loops")
  expect headlines(tab) == ["+1 Item 0 a round, without limit"]
  tab.type("Longest loop to look for", "8 exchanges")
  expect headlines(tab) == ["+1 Item 0 a round, without limit"]
  expect tab.has_text(css(".alert"), "Some loops of more than 6 exchanges may be missing.")
}

test "a market where everything trades for everything is cleared, though it has too many groups to search" {
  set_time_limit(300s)
  var game = Economy()
  for from in 0..14 {
    for to in 0..14 {
      if from != to {
        add(edit game, "Swap {from} for {to}", [(101 + to, item(from))], [(100 + from, item(to))])
      }
    }
  }

  tab = open_game(game, "/")
  tab.click("No free profit at any length")
  expect tab.is_visible("No free profit found") and tab.count(css(".alert")) == 0
}

test "a market that's too tangled to settle is searched in part, with no all clear" {
  set_time_limit(300s)
  tab = open_game(markets.tangled(), "/")
  expect tab.is_visible("Some loops couldn't be checked")
  tab.click("Free profit")
  expect tab.has_text(css(".alert"), "There was too much to search.")
  expect not tab.is_visible("No free profit found")
}

// Each item buys one of the next, and the last buys back this many of the first.
fn ring_game(size: Int, returned: Amount) -> Economy {
  var game = Economy()
  add(edit game, "Buy", [(9_999_999, item(0))], [(1, item(1))])
  for n in 2..size {
    add(edit game, "Make {n}", [(1, item(n - 1))], [(1, item(n))])
  }

  add(edit game, "Cash in", [(1, item(size - 1))], [(returned, item(0))])
  game
}

test "a long loop is listed once, whether or not the search reaches its length" {
  size = each(6, 7, 8)
  tab = open_game(ring_game(size, 10_000_000), "/?view=loops")
  tab.type("Longest loop to look for", "{size - 1} exchanges")
  expect headlines(tab) == ["+1 Item 0 a round, without limit"]
  expect not tab.is_visible("No free profit found")
  tab.type("Longest loop to look for", "{size} exchanges")
  expect headlines(tab) == ["+1 Item 0 a round, without limit"]
  expect not tab.is_visible("No free profit found")
}

test "one coin too many at the fifteenth of 200 tiers ends the all clear" {
  set_time_limit(300s)
  sound = open_game(crafting.tiers(200), "/?view=loops")
  expect sound.is_visible("No loop leaves a player richer for free, at any length.")
  tab = open_game(crafting.tiers(200, raised: [15]), "/?view=loops")
  expect headlines(tab) == ["+1 Gold a round, without limit"] and tab.count(css(".step")) == 31
  expect tab.is_visible("In this order, a player needs 150 Gold to start with.")
}

test "an all clear goes when another tab raises a price by one" {
  tab = open_game(ring_game(6, 9_999_999), "/?view=loops")
  expect tab.is_visible("No free profit found")
  other = open_tab("/")
  other.click("Edit Cash in")
  other.type("Count gained 1", "10000000")
  other.click("Save")
  expect headlines(tab) == ["+1 Item 0 a round, without limit"]
  expect not tab.is_visible("No free profit found")
}

test "an all clear isn't left standing while a changed game is searched" {
  tab = open_game(ring_game(6, 9_999_999), "/")
  all_clear = css(".summary a:first-child.sound")
  expect tab.count(all_clear) == 1
  tab.click("Edit Cash in")
  tab.type("Count gained 1", "10000000")
  tab.click("Save")
  expect tab.is_visible("Searching for loops…") and tab.count(all_clear) == 0
}

test "a loop that has just been closed isn't still called free profit" {
  tab = open_game(ring_game(6, 10_000_000), "/")
  expect tab.is_visible("Loop through Cash in")
  tab.click("Edit Cash in")
  tab.type("Count gained 1", "1")
  tab.click("Save")
  expect tab.is_visible("Searching for loops…") and not tab.is_visible("Loop through Cash in")
}

// All that the page says about loops, apart from the screen that's dimmed during a search.
fn said_of_loops(tab: BrowserTab) -> List<Text> {
  tab.texts(css("nav .count:not(.mild), .leaking, .way:has(.danger) h3, [aria-busy=false] .loop"))
}

test "whatever changes, on any screen, all that's said of loops during the search is still true" {
  set_time_limit(300s)
  screen = each("explore", "loops", "dead_ends", "exchanges")
  clicks: List<Text> = each(
    ["Apply to Buy jars"],
    ["Edit Sell an elixir", "Delete"],
    ["Economy", "Start an empty economy"],
  )
  (tab, other) = (open_tab("/?view={screen}"), open_tab("/?view=loops"))
  finish_search(other)
  expect not said_of_loops(tab).is_empty()
  for target in clicks { other.click(target) }

  meanwhile = said_of_loops(tab)
  finish_search(other)
  expect meanwhile.filter(said => not said_of_loops(tab).has(said)) == []
}
