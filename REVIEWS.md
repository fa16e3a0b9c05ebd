# Reviews

## 2027-01-08, at fc6874d

### What was tried

- Random play on credit in 1,200 craters, with 8,290 waits and 17,162 rains. Each wait was compared
  with pressing on by hand, and each game with its replay. Everyone's cash, debt and seizures were
  checked against separate sums, and each loss against its warning. Nothing differed or panicked.
- In Chromium: double taps on "Cancel" and "Build", Escape, odd text in a bid, waits in two tabs, a
  new game during a wait's storm, a save that was replaced and put back, one cut short, one of 4,000
  moves, and random presses. A game of 29 years loads in under 2 seconds. None of these went wrong.
- Phones upright and sideways, and the page's animations in real time. These gave the bugs below.

### Bugs

All are in crater 1. None changes a game's money or its save.

**1. On a phone held sideways, a plot's card can have no room for its buttons.**

- Input: in a new game, open the bids and let it rain. Bid $10k for J13, and press "P6" in the flood
  warning. The window is 740 by 280, about what a phone of 360 by 740 leaves under its browser's bars.
- Right: P6's card can be read and "Scrap" can be pressed. That's what the warning is for, and this
  year's rain floods P6.
- Seen: the card is 39 px high, and shows only its heading. However it's scrolled, none of "Scrap"
  comes into sight. The same happens at 568 by 260. With the bank's warning up too, the card is 11 px
  high. At 844 by 340, with both warnings and a bid, the card and all three lists share a strip of
  24 px. Turning the phone upright gets round it.

**2. The map shows rent being paid when none is.**

- Input: in a new game, bid $100k for J13, open the bids and let it rain. In year 2, before opening
  the bids, build a hotel on J13.
- Right: no rent floats up. Rent is paid only after a rain, and J13 was vacant for the last one.
- Seen: "+$15k" floats up from J13, just as a real rent does, while cash goes from $266k to $106k.
  Scrap P6 and press Undo, and its "+$26k" floats up a second time. A test's screenshot doesn't show
  this, but `.payout` has the text, and the running page shows it.

**3. The gauge falls short of the news in a game's last storm.** This one is small.

- Input: scrap P6, bid $100k for J13, open the bids and build a hotel there. Pass to year 15, and wait
  5 years.
- Right: the gauge climbs to 112 cm. The news gives 58 and 54 cm, and README.md says that a wait's
  gauge "counts all of the rain".
- Seen: it stops at 100 cm.

### For the owner to decide

- **Should a wait stop when a building floods unwarned?** The warnings cover only the wet outlook's
  rain, and about one year in six was wetter. In the random games, 99 of 1,810 floods of the player's
  buildings came unwarned, as did 8 of 930 seizures. In a new game in crater 7, wait 5 years: L7 floods
  in year 3, with 102 cm against an outlook of 98, and the wait goes on for two more years.
- **Should vacant land get a warning, or a line of news?** It gets neither, and a wait is for those
  who hold land. In a new game in crater 1, bid $40k for M3, open the bids, scrap P6 and wait 5 years.
  Both plots flood, and the news names neither.
- **Is it right that a wait stops at a warning?** The ticket doesn't ask for that, though README.md
  explains it. In a new game in crater 1, waiting 5 years passes only one.
- **Should a save that can't be read be lost at the next move?** The page says so first, but offers
  no way to keep it. Nor can a game be got back once "New game" has replaced it.
