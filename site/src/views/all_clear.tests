// The all clear, and the warnings that hold it back, on Free profit and in the explorer's summary.
import test_tabs { css }
import ../reading { finish_search, headlines, open_game }
import ../rules/economy { Economy }
import ../rules/exchange { Exchange }
import ../rules/games
import ../rules/helpers { add, coal, economy_of, free_reward, gold, ingot, once, ore, trade }

with test_tabs

test "a sound economy gets an all clear at any length" {
  tab = open_game(economy_of([trade(1, [(gold, 2)], [(ore, 1)])]), "/?view=loops")
  expect tab.is_visible("No loop leaves a player richer for free, at any length.")
  tab.click("Explore")
  expect tab.texts(css(".summary a")) == ["No free profit at any length", "5 items are dead ends"]
}

test "there's no all clear while a loop is too large to replay" {
  tab = open_game(games.too_large_to_replay(), "/")
  tab.click("Some loops couldn't be checked")
  expect tab.has_text(css(".alert"), "Check Trade 1, Trade 2, Trade 3 and Trade 4.")
  expect not tab.is_visible("No free profit found")
}

test "a loop that needs a once-only offer twice gets a warning, and no replay or all clear" {
  offer = once(trade(1, [(gold, 10)], [(ore, 5)]))
  tab = open_game(economy_of([offer, trade(2, [(ore, 10)], [(gold, 100)])]), "/?view=loops")
  expect headlines(tab).is_empty() and not tab.is_visible("No free profit found")
  expect tab.texts(css(".unplayed")) == [
    "Check Trade 1 and Trade 2. Their rates add up to a profit, but no round of just these was found that does Trade 1 only once.",
  ]
}

test "a loop that can't keep to its two once-only offers gets one warning, at any length of search" {
  set_time_limit(120s)
  var game = Economy()
  add(edit game, "Offer", [(10, "Gold")], [(1, "Key")], is_once_only: true)
  add(edit game, "Permit", [(10, "Gold")], [(1, "Pass")], is_once_only: true)
  add(edit game, "Chest", [(2, "Key"), (1, "Pass")], [(500, "Gold")])
  tab = open_game(game, "/?view=loops")

  // At 2, it's the whole game's check that finds it, and that takes once-only exchanges last.
  for (longest, names) in [(6, "Offer, Permit and Chest"), (2, "Chest, Offer and Permit")] {
    tab.type("Longest loop to look for", "{longest} exchanges")
    expect headlines(tab).is_empty() and not tab.is_visible("No free profit found")
    expect tab.texts(css(".warning")) == [
      "Check {names}. Their rates add up to a profit, but no round of just these was found that does Offer and Permit only once.",
    ]
  }
}

test "a loop through a once-only offer pays once, and holds back the all clear until it's fixed" {
  set_time_limit(120s)
  offer = once(trade(1, [(gold, 10)], [(ore, 100)]))
  tab = open_game(economy_of([offer, trade(2, [(ore, 1)], [(gold, 5)])]), "/?view=loops")
  expect headlines(tab) == ["+490 Gold in all, once only"] and tab.count(css(".average")) == 0
  expect tab.texts(css(".step")) == ["1 × Trade 1", "100 × Trade 2"]
  expect tab.texts(css(".steps .badge")) == ["Once only"]
  expect tab.has_text(css(".detail"), "This is the most Gold that these exchanges can ever make.")
  tab.click("Explore")
  expect tab.texts(css(".summary a"))[0] == "1 loop makes a free profit"
  tab.click("Free profit")
  expect tab.texts(css(".fixes li p")) == ["Charge 500 Gold, not 10.", "Charge 50 Ore, not 1."]
  tab.click("Apply to Trade 1")
  expect headlines(tab).is_empty() and tab.is_visible("No free profit found")
}

test "a free reward with no limit is named, and holds back the all clear on both screens" {
  ad = Exchange { ..free_reward(1, [(ore, 5)]), name: "Watch an ad" }
  tab = open_game(economy_of([ad, trade(2, [(ore, 10)], [(gold, 500)])]), "/?item=1")
  expect tab.texts(css(".summary a"))[..2]
    == ["No loop of any length was found", "1 free reward has no daily limit"]
  expect tab.count(css(".summary .sound")) == 0
  tab.click("Follow Watch an ad")
  expect tab.texts(css(".outcome b")) == ["Ahead,"]

  tab.click("1 free reward has no daily limit")
  expect headlines(tab).is_empty() and tab.texts(css(".gifts .row b")) == ["Watch an ad"]
  expect not tab.is_visible("No free profit found")
  tab.click("Edit Watch an ad")
  tab.type("Daily limit, in batches", "5")
  tab.click("Save")
  finish_search(tab)
  expect tab.count(css(".gifts")) == 0 and tab.is_visible("No free profit found")
  tab.click("Explore")
  expect tab.texts(css(".summary a")) == ["No free profit at any length", "4 items are dead ends"]
}

test "beside any loops, only the rewards with no price and no limit are counted" {
  game = economy_of([
    free_reward(1, [(gold, 5)]),
    Exchange { ..free_reward(2, [(gold, 5)]), daily_limit: 1 },
    Exchange { ..trade(3, [(gold, 5)], [(ore, 1)]), kind: :reward },
    trade(4, [], [(coal, 1)]),
    free_reward(5, [(ingot, 1)]),
  ])
  tab = open_game(game, "/")
  expect tab.texts(css(".summary a"))[..2]
    == ["1 loop makes a free profit, 1 without limit", "2 free rewards have no daily limit"]
  tab.click("Free profit")
  expect headlines(tab) == ["+1 Coal a round, without limit"]
  expect tab.texts(css(".gifts .row b")) == ["Trade 1", "Trade 5"]
}
