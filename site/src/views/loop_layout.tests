// Free profit in windows of real sizes. These tests run in Chromium.
import test_tabs { css }
import ../reading { are_whole, headlines, open_game, totals }
import ../rules/crafting
import ../rules/games
import ../rules/helpers { add }

with test_tabs

test "eight loops each show their whole route and badge on a desktop" {
  set_time_limit(120s)
  tab = open_game(games.ore_shops(8), "/?view=loops")
  tab.resize(1366, 768)
  expect headlines(tab) == List.filled(8, "+6 Gold a day")
  expect tab.texts(css(".loop:has(.primary) > *"))
    == ["+6 Gold a day", "Buy ore 4 → Sell ore 4", "Uses the update"]
  expect are_whole(tab, ".loop", "> *")
}

test "ten loops and two warnings can be read in full, in a list that scrolls" {
  set_time_limit(120s)
  var game = games.ore_shops(10)
  add(edit game, "Offer", [(1, "Gold")], [(5, "Shard")], is_once_only: true)
  add(edit game, "Sale", [(10, "Shard")], [(90, "Gold")])
  add(edit game, "Treat", [], [(1, "Candy")])
  tab = open_game(game, "/?view=loops")
  for (width, height) in [(1366, 768), (1920, 1080), (390, 800)] {
    tab.resize(width, height)
    expect headlines(tab).size == 10 and tab.count(css(".found .warning")) == 2
    expect are_whole(tab, ".loop", "> *") and are_whole(tab, ".gifts", "> *")

    // Its text takes three lines or more.
    expect tab.bounding_box(css(".unplayed")).height > 70.0
    tab.click(css(".loop:last-child"))
    expect tab.texts(css(".step")) == ["3 × Buy ore 10", "3 × Sell ore 10"]
  }
}

test "the headline of a loop with hundreds of leftovers is all on the first screen" {
  set_time_limit(5m)
  tab = open_game(crafting.lattice(20, 30), "/?view=loops")
  tab.resize(1366, 768)
  expect tab.bounding_boxes(css(".loop, .detail h2")).all(box => box.y + box.height <= 768.0)
  gains = totals(tab).filter(row => row.contains("+"))
  net = gains[0].cut('+').1 else panic("it's a gain")
  expect gains[0].starts_with("Gold ") and gains.size > 300
  expect tab.texts(css(".loop b, .detail h2"))
    == List.filled(2, "+{net} Gold and {gains.size - 1} other items a round, without limit")
}

test "a loop of 30 steps is a numbered list, with its average and smallest round, and fits a phone" {
  set_time_limit(120s)
  tab = open_game(crafting.bundled_chain(14, 26, 100), "/?view=loops")
  tab.resize(360, 740)
  expect headlines(tab) == ["+196 Gold a day"] and tab.count(css(".ring")) == 0
  expect tab.texts(css(".loop .muted")) == ["30 exchanges: Start → … → Buy 14 → Make 14 → Sell"]
  expect tab.texts(css(".average strong")) == List.filled(2, "200 Gold a day")
  expect tab.texts(css(".step"))[27..] == ["14 × Buy 14", "98 × Make 14", "98 × Sell"]
  expect tab.texts(css(".smallest p"))
    == ["These batches, for +14 Gold. A player needs 168 Gold to start with."]
  expect tab.texts(css(".smallest li"))[27..] == ["1 × Buy 14", "7 × Make 14", "7 × Sell"]
  expect tab.count(css(".fixes li")) == 30 and not tab.overflows_horizontally(css("html"))
}
