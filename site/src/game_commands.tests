import test_tabs { css, open_tab, wait }
import ./place { Screen }
import ./reading { headlines, open_game, totals }
import ./rules/games
import ./rules/helpers { economy_of, gold, ore, trade }

with test_tabs

test "a designer starts from nothing, and finds her first loop" {
  tab = open_tab("/")
  tab.click("Start your own")
  for screen in ["Free profit", "Dead ends", "Exchanges", "Explore"] { tab.click(screen) }
  tab.click("Add an exchange")
  tab.type("Item paid 1", "Seed")
  tab.type("Item gained 1", "Seed")
  tab.type("Count gained 1", "3")
  tab.type("Daily limit, in batches", "4")
  tab.click("Save")
  expect tab.texts(css("h1")) == ["Seed"]
  tab.reload()
  tab.click("Economy")
  tab.click("Load the sample game")
  tab.click("Cancel")
  tab.click("Free profit")
  expect headlines(tab) == ["+8 Seed a day"]
  tab.click("Economy")
  tab.click("Load the sample game")
  tab.click("Replace")
  expect headlines(tab).size == 3
}

test "a bad file changes nothing, and a good one replaces the game and clears the tally" {
  text = economy_file.write(economy_of([trade(6, [(gold, 2)], [(ore, 1)])]))
  tab = open_tab("/")
  tab.click("Follow Buy ore")
  tab.add_file("bad.json", "application/json", "[1]".bytes)
  tab.add_file("good.json", "application/json", text.bytes)
  tab.type(css("input[type=file]"), "bad.json")
  wait(1s)
  expect tab.has_text(css(".toast"), "That file wasn't opened") and totals(tab).size == 2
  tab.type(css("input[type=file]"), "good.json")
  wait(1s)
  expect tab.count(css(".rail li")) == 5 and totals(tab).is_empty()
  tab.click("Download")
  expect tab.downloads().map(file => file.text()) == [text]
}

test "once the update has shipped, its loops are live" {
  tab = open_tab("/?view=loops")
  tab.click("Economy")
  tab.click("Mark the update as shipped")
  expect headlines(tab).size == 3
  expect tab.texts(css(".loop .badge")) == ["Already live", "Already live", "Already live"]
}

test "saved work that can't be read is reported on every screen, and can be downloaded" {
  set_time_limit(120s)
  screen = each(Screen.all)
  saved = each("damaged", `{"economy":{"items":[],"exchanges":[]},"longest":9}`)
  tab = open_tab("/?view={screen.name}")
  tab.store(:local, "gold-project", saved)
  tab.reload()
  expect tab.has_text(css(".alert"), "couldn't be read")
  tab.click("Download what was saved")
  expect tab.downloads().map(file => file.text()) == ["{saved}"]
}

test "the sample's loops aren't passed off as those of work that couldn't be read" {
  tab = open_tab("/?view=loops")
  tab.store(:local, "gold-project", "damaged")
  tab.reload()
  expect tab.screen().contains("couldn't be read")
}

test "a file in UTF-16 isn't said to be empty" {
  tab = open_tab("/")
  tab.add_file("game.json", "application/json", [255, 254, 123, 0, 125, 0])
  tab.type(css("input[type=file]"), "game.json")
  wait(1s)
  expect tab.has_text(css(".toast"), "That file wasn't opened: it couldn't be read as UTF-8 text.")
}

test "a file that's refused is told what's really wrong with it" {
  good = economy_file.write(economy_of([]))
  (bytes, reason) = each(
    (concat([""]), "is empty"),
    (good.bytes.replace("Ore", [0xc9, 'p', 0xe9, 'e']), "UTF-8"),
    (concat(["\u{feff}", good.replace("Ore", "Gold")]), "a name of its own"),
    (concat([good.replace("is_currency", "currency")]), "currency"),
  )
  tab = open_tab("/")
  tab.add_file("game.json", "application/json", bytes)
  tab.type(css("input[type=file]"), "game.json")
  wait(1s)
  expect tab.has_text(css(".toast"), reason) and tab.is_disabled("Undo")
}

test "once only survives a reload and a download, and a file that adds a limit to it is refused" {
  set_time_limit(120s)
  game = games.starter_game()
  tab = open_game(game, "/")
  tab.reload()
  tab.click("Download")
  text = tab.downloads()[0].text()
  expect economy_file.parse(text) == game

  other = open_tab("/", browser: "other")
  both = text.replace(`"is_once_only": true`, `"is_once_only": true, "daily_limit": 1`)
  other.add_file("game.json", "application/json", text.bytes)
  other.add_file("both.json", "application/json", both.bytes)
  for name in ["game.json", "both.json"] {
    other.type("Open a file", name)
    wait(1s)
  }

  expect other.has_text(css(".toast"), "can't both be once only and have a daily limit")
  other.click("Download")
  expect other.downloads().map(file => file.text()) == [text]
}

test "work that was saved before there were once-only exchanges opens as it was" {
  saved = """
    \{"economy":\{"items":[\{"id":0,"name":"Gold","icon":"🪙","is_currency":true}],"exchanges":[
    \{"id":1,"name":"Starter pack","kind":"reward","pays":[],"gets":[[0,5000]],"daily_limit":1,
    "is_new":false}]},"trail":\{"stops":[]},"longest":6}
    """
  tab = open_tab("/")
  tab.store(:local, "gold-project", saved)
  tab.reload()
  expect tab.texts(css(".way h3, .way .badge")) == ["Starter pack", "1 a day"]
}
