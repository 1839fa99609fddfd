# Reviews

## 2027-01-08, of c11bb58

I tried the built page in Chromium:

- The ticket's cases for the tally, Income and the form. Odd limits and batch counts, shortcuts and Back with a form open, two tabs, full storage, and Undo after replacing a game or deleting an item.
- Files that were cut short, doubled or nested, or had a repeated key, markup in names, or negative or 64-bit ids.
- About 1,300 drawn games with once-only exchanges and daily limits. I added up some 1,100 of their loops again, and compared the small ones' best rounds with brute force. No gain was wrong, and nothing panicked or hung.
- Games of up to 2,000 exchanges. Each was answered within 2 seconds.

I saw no false all clear, no wrong income, and no work lost without a warning.

### Bugs

In 1 and 2, the page does warn that "Some loops … may be missing", and Income does say "without limit".

**1. Once-only quests hide a loop that has no limit.**

- Input: Daily deal is 5 Gold → 1 Bar, 1 a day. Sell bar is 1 Bar → 50 Gold. Buy ore is 10 Gold → 1 Ore. Smelt is 1 Ore → 1 Bar. After those come 59 quests, each a once-only reward of 1 Ore → 100 Gold.
- Right answer: Free profit starts with Buy ore → Smelt → Sell bar, "+40 Gold a round, without limit", as it does with no quests, or with 58. It's the game's worst leak, and has only 3 steps. README.md says that once-only loops hide none that can be repeated, and the designer can't close story quests to make room.
- What it did: it listed "+45 Gold a day" and the 59 once-only loops. No loop was "without limit", with the search at 6 or at 8.

**2. Choosing a longer search loses the worst loop.**

- Input: 10 Gold → 1 T1, five recipes 1 T1 → 1 T2 and so on up to T6, and 1 T6 → 1,000 Gold. Then, for each n from 1 to 60: 10 Gold → 1 An, 1 An → 1 Bn, and 1 Bn → 11 Gold, 1 a day. Set "Longest loop to look for" to 2, and then to 6, the default.
- Right answer: "+990 Gold a round, without limit", which is first in the list at 2, is still listed at 6. README.md says "Choosing a longer search never finds less". It also lets a full list leave loops out, but here a loop that was listed goes, and shares nothing with those that stay.
- What it did: at 3, 6 and 8 it listed only 60 loops of "+1 Gold a day". Even 8 doesn't show this loop of 7.

**3. On Income, Enter swaps an item that's typed in full for another.** This one is minor.

- Input: free rewards of 3 Rose and of 7 Rosé, each 1 a day. On Income, type "Rosé" in "Choose an item", and press Enter.
- Right answer: 7 Rosé a day. The page accepts these as two items, and that's the whole name of one.
- What it did: it chose Rose, and gave "3 Rose a day". Ctrl+K, "Rosé" and Enter also centers Rose.

### For the owner to decide

README.md names or allows each of these. I saw each, and it could mislead a designer.

- **A limited loop can hide an unlimited one, with no warning that the list is cut short.** Take bug 2's seven T exchanges alone, and enter before them a deal of 5 Gold → 1 T6, 1 a day. The only loop listed is "+995 Gold a day". With the deal entered last, both are listed. The ticket accepts the rule on shared payouts behind this.
- **A sound game and a leaking one get the same once-only warning.** With a once-only offer of 1 Gold → 5 Ore, and a sale of 10 Ore → 90 Gold, no player can profit, but there's no all clear. Add 10 Gold → 1 Ore, and a player can make +39 Gold, but no loop is listed, and the warning is the same.
- **A once-only loop's fix can be far larger than one batch needs.** With a once-only offer of 85 Gold → 19 Ore, and that same sale, the loop pays +5 Gold. The fix is to charge 171 Gold. At 91, no player can profit, though the warning above stays.
- **A once-only loop can look slower than it is.** A once-only offer is 2 Gems → 4 Gold and 8 Bar, and 1 Bar → 8 Gems is 3 a day. The headline is "+4 Gold and +62 Gems over 3 days", though the 4 Gold can be had on the first day. The smallest round does show those batches.
- **A loop that makes Gold can be reported as making only leftovers.** 10 Gold → 3 Jar, and 2 Jar → 10 Gold, 1 a day, is "+1 Jar a day", with no average. Income shows that it pays 3.33 Gold a day.
- **An update that adds the only source of a tool seems to change nothing.** Mine is 1 Pick → 1 Pick and 100 Gold, 1 a day, and only a new reward gives a Pick. Gold's income is 100 both with the update and without it, since a player is assumed to have any tools.
