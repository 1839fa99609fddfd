# Reviews

## 2027-01-08, of c11bb58

I tried the built page in Chromium:

- The ticket's cases for the tally, Income and the form. Odd limits and batch counts, shortcuts and Back with a form open, two tabs, full storage, and Undo after replacing a game or deleting an item.
- Files that were cut short, doubled or nested, or had a repeated key, markup in names, or negative or 64-bit ids.
- About 1,300 drawn games with once-only exchanges and daily limits. I added up some 1,100 of their loops again, and compared the small ones' best rounds with brute force. No gain was wrong, and nothing panicked or hung.
- Games of up to 2,000 exchanges. Each was answered within 2 seconds.

I saw no false all clear, no wrong income, and no work lost without a warning.

### Bugs

In 1 and 2, the page does warn that "Some loops … may be missing", and Income does say "without limit".

**1. Once-only quests hide a loop that has no limit.**

- Input: Daily deal is 5 Gold → 1 Bar, 1 a day. Sell bar is 1 Bar → 50 Gold. Buy ore is 10 Gold → 1 Ore. Smelt is 1 Ore → 1 Bar. After those come 59 quests, each a once-only reward of 1 Ore → 100 Gold.
- Right answer: Free profit starts with Buy ore → Smelt → Sell bar, "+40 Gold a round, without limit", as it does with no quests, or with 58. It's the game's worst leak, and has only 3 steps. README.md says that once-only loops hide none that can be repeated, and the designer can't close story quests to make room.
- What it did: it listed "+45 Gold a day" and the 59 once-only loops. No loop was "without limit", with the search at 6 or at 8.

**2. Choosing a longer search loses the worst loop.**

- Input: 10 Gold → 1 T1, five recipes 1 T1 → 1 T2 and so on up to T6, and 1 T6 → 1,000 Gold. Then, for each n from 1 to 60: 10 Gold → 1 An, 1 An → 1 Bn, and 1 Bn → 11 Gold, 1 a day. Set "Longest loop to look for" to 2, and then to 6, the default.
- Right answer: "+990 Gold a round, without limit", which is first in the list at 2, is still listed at 6. README.md says "Choosing a longer search never finds less". It also lets a full list leave loops out, but here a loop that was listed goes, and shares nothing with those that stay.
- What it did: at 3, 6 and 8 it listed only 60 loops of "+1 Gold a day". Even 8 doesn't show this loop of 7.

**3. On Income, Enter swaps an item that's typed in full for another.** This one is minor.

- Input: free rewards of 3 Rose and of 7 Rosé, each 1 a day. On Income, type "Rosé" in "Choose an item", and press Enter.
- Right answer: 7 Rosé a day. The page accepts these as two items, and that's the whole name of one.
- What it did: it chose Rose, and gave "3 Rose a day". Ctrl+K, "Rosé" and Enter also centers Rose.

### For the owner to decide

README.md names or allows each of these. I saw each, and it could mislead a designer.

- **A limited loop can hide an unlimited one, with no warning that the list is cut short.** Take bug 2's seven T exchanges alone, and enter before them a deal of 5 Gold → 1 T6, 1 a day. The only loop listed is "+995 Gold a day". With the deal entered last, both are listed. The ticket accepts the rule on shared payouts behind this.
- **A sound game and a leaking one get the same once-only warning.** With a once-only offer of 1 Gold → 5 Ore, and a sale of 10 Ore → 90 Gold, no player can profit, but there's no all clear. Add 10 Gold → 1 Ore, and a player can make +39 Gold, but no loop is listed, and the warning is the same.
- **A once-only loop's fix can be far larger than one batch needs.** With a once-only offer of 85 Gold → 19 Ore, and that same sale, the loop pays +5 Gold. The fix is to charge 171 Gold. At 91, no player can profit, though the warning above stays.
- **A once-only loop can look slower than it is.** A once-only offer is 2 Gems → 4 Gold and 8 Bar, and 1 Bar → 8 Gems is 3 a day. The headline is "+4 Gold and +62 Gems over 3 days", though the 4 Gold can be had on the first day. The smallest round does show those batches.
- **A loop that makes Gold can be reported as making only leftovers.** 10 Gold → 3 Jar, and 2 Jar → 10 Gold, 1 a day, is "+1 Jar a day", with no average. Income shows that it pays 3.33 Gold a day.
- **An update that adds the only source of a tool seems to change nothing.** Mine is 1 Pick → 1 Pick and 100 Gold, 1 a day, and only a new reward gives a Pick. Gold's income is 100 both with the update and without it, since a player is assumed to have any tools.

## 2027-01-08, second review, of 1d07f60

The code is as it was for the review above, so its three bugs are still open. I tried the built page in Chromium, where that review didn't:

- About 1,400 drawn games with tools, by-products, thin margins, loops of up to 16 steps, and amounts and limits of up to ten million. I checked their all clears, incomes, 590 averages and 5,900 fixes against an exact solver of my own, and added up 960 smallest rounds again. I also checked the dead ends of 200 small games. All were right.
- 10,500 random clicks and entries in 42 runs, each then undone and redone in full, reloaded, and opened as a file. Nothing panicked or was lost.
- The largest tally, dragging its steps, double clicks, the table's search, sort and filters, files in other encodings, and unreadable saved work.
- How the screens look with many loops, steps and items, and how long a loop's fixes take in deep crafting games.

I saw no wrong figure.

### Bugs

**1. On a desktop, the list of loops is crushed once it's taller than the window.**

- Input: for each n from 1 to 8, Buy ore n is 10 Gold → 1 Ore n, and Sell ore n is 1 Ore n → 12 Gold, 3 a day. Mark only Sell ore 4 as new. Open Free profit in a window of 1366 × 768.
- Right answer: eight cards that scroll, each with its gain, its route and its badge, as on a phone. The fourth says "Uses the update", which is what the designer came to find out.
- What it did: the cards shrank to under half their height, and each covered the text of the one above. The routes were cut in half and the badges hidden, so the list was eight like cards of "+6 Gold a day". Scrolling doesn't uncover them. It starts at 5 loops in that window, and at 8 in one of 1920 × 1080.
- Warnings are crushed too. Go up to n = 10, and add a once-only offer of 1 Gold → 5 Gem, a sale of 10 Gem → 90 Gold, and a free reward with no limit. The warning that starts "Check" was cut to half of its first line, and the cards' borders ran through their headlines.

**2. A long loop's fixes take minutes, in a game of the size that README.md says is settled in seconds.**

- Input: 601 exchanges, over items Tt-j, for tiers t from 0 to 19 and j from 0 to 29. Each T0-j costs 10 Gold. Each other Tt-j has a recipe that takes, from the tier below, 1 + (t + j) mod 5 of item j, 1 + (t × j) mod 4 of item j + 1, and 2 of item j + 5, counting items mod 30. It gives as many as it takes in all. Sell is 1 T19-0 → 12 Gold. Open Free profit.
- Right answer: within seconds, a fix such as "Give 10 Gold, not 12" for Sell, or else word that there was too much to work out. The page finds this loop of 466 steps in about 2 seconds, and gives the all clear as quickly once that price is changed by hand. README.md gives no limit or wait for fixes.
- What it did: it showed "Looking for changes that would close it…", with no fix and no progress, for 95 to 100 seconds. Going to Explore and back cost another 100. Drawn games with uneven yields were worse. One of 301 exchanges in 30 tiers took nearly 4 minutes, and three of 301 to 601 had no fix when I stopped them after 4.

### For the owner to decide

README.md names or allows each of these, and I saw each.

- **A loop's gain can be a thousandth of what it leads to.** Buy jars is 15 Gold → 3 Jar. Recycle is 2 Jar → 11 Gold and 1 Stamp, 6 a day. Redeem is 1 Stamp → 1,000 Gold. The only loop is "+6 Gold and +6 Stamp a day", and Redeem isn't marked "In a loop", since a loop with a shorter one inside it isn't listed. Income shows 6,006 Gold a day.
- **A long loop's headline can fill several screens.** In bug 2 it names 362 leftovers in heading type, over 2,000 pixels high, and "without limit" comes last.
- **By-products can reach the whole game's limit at 600 exchanges and 20 tiers.** In one drawn game, three recipes in ten also gave a raw material, one in ten had a daily limit, and a top item sold for a fifth over its cost. No loop was listed, and Gold's income "Couldn't be settled". The page did warn. README.md's examples of reaching the limit are much less ordinary games.
- **A small raise to a live reward looks like a large one.** Edit a lone daily login from 100 Gold to 110, and Income's difference is +110, not +10. That screen does say that an edited exchange is left out whole.
- **A file that names a missing item is refused without saying so.** The whole reason is `breaks a rule on "items" and "exchanges"`, with no exchange or id to look for.
