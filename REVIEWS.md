# Reviews

## 2027-01-08, at fc6874d

### What was tried

- Random play on credit in 1,200 craters, with 8,290 waits and 17,162 rains. Each wait was compared
  with pressing on by hand, and each game with its replay. Everyone's cash, debt and seizures were
  checked against separate sums, and each loss against its warning. Nothing differed or panicked.
- In Chromium: double taps on "Cancel" and "Build", Escape, odd text in a bid, waits in two tabs, a
  new game during a wait's storm, a save that was replaced and put back, one cut short, one of 4,000
  moves, and random presses. A game of 29 years loads in under 2 seconds. None of these went wrong.
- Phones upright and sideways, and the page's animations in real time. These gave the bugs below.

### Bugs

All are in crater 1. None changes a game's money or its save.

**1. On a phone held sideways, a plot's card can have no room for its buttons.**

- Input: in a new game, open the bids and let it rain. Bid $10k for J13, and press "P6" in the flood
  warning. The window is 740 by 280, about what a phone of 360 by 740 leaves under its browser's bars.
- Right: P6's card can be read and "Scrap" can be pressed. That's what the warning is for, and this
  year's rain floods P6.
- Seen: the card is 39 px high, and shows only its heading. However it's scrolled, none of "Scrap"
  comes into sight. The same happens at 568 by 260. With the bank's warning up too, the card is 11 px
  high. At 844 by 340, with both warnings and a bid, the card and all three lists share a strip of
  24 px. Turning the phone upright gets round it.

**2. The map shows rent being paid when none is.**

- Input: in a new game, bid $100k for J13, open the bids and let it rain. In year 2, before opening
  the bids, build a hotel on J13.
- Right: no rent floats up. Rent is paid only after a rain, and J13 was vacant for the last one.
- Seen: "+$15k" floats up from J13, just as a real rent does, while cash goes from $266k to $106k.
  Scrap P6 and press Undo, and its "+$26k" floats up a second time. A test's screenshot doesn't show
  this, but `.payout` has the text, and the running page shows it.

**3. The gauge falls short of the news in a game's last storm.** This one is small.

- Input: scrap P6, bid $100k for J13, open the bids and build a hotel there. Pass to year 15, and wait
  5 years.
- Right: the gauge climbs to 112 cm. The news gives 58 and 54 cm, and README.md says that a wait's
  gauge "counts all of the rain".
- Seen: it stops at 100 cm.

### For the owner to decide

- **Should a wait stop when a building floods unwarned?** The warnings cover only the wet outlook's
  rain, and about one year in six was wetter. In the random games, 99 of 1,810 floods of the player's
  buildings came unwarned, as did 8 of 930 seizures. In a new game in crater 7, wait 5 years: L7 floods
  in year 3, with 102 cm against an outlook of 98, and the wait goes on for two more years.
- **Should vacant land get a warning, or a line of news?** It gets neither, and a wait is for those
  who hold land. In a new game in crater 1, bid $40k for M3, open the bids, scrap P6 and wait 5 years.
  Both plots flood, and the news names neither.
- **Is it right that a wait stops at a warning?** The ticket doesn't ask for that, though README.md
  explains it. In a new game in crater 1, waiting 5 years passes only one.
- **Should a save that can't be read be lost at the next move?** The page says so first, but offers
  no way to keep it. Nor can a game be got back once "New game" has replaced it.

## 2027-01-08, a second review, at 1b51a33

### What was tried

This looked where the review above didn't. The code is the same, so its bugs and questions stand.

- Craters 1 to 45,000, each played to the end with the player only passing. None panicked, and every
  "stays dry" and every sure flood came true, in every year and outlook. They last 6 to 30 years.
- In Chromium: a tie for the win, a rival who ends below zero, a crater with six passes, and a game
  with 44 plots. Also 456 random actions, with the panels and the map's pixels compared 38 times with
  a freshly loaded tab's. None of these went wrong.
- Holding Enter on the next step, odd text in a loan and a crater's number, blocked storage and dark
  mode. None of these went wrong either.
- Laptop and tablet windows, large amounts on a phone, and a graphics reset. These gave the bugs below.

### Bugs

All are in the page. Phones were emulated, and the exact sizes may depend on the font.

**1. On a phone, a loan of $1,250k reads as $250k before it's taken.**

- Input: on a touch screen of 390 by 844, open the Bank tab and type 1250 in "Amount to borrow". A new
  game shows it, though its limit is too low to go on.
- Right: the field reads "$ 1250 k". It's the only place that gives the amount before "Borrow" is
  pressed, and such loans are allowed. One game in crater 178 had a limit of $2,336k in year 20.
- Seen: it reads "$ 250 k", just as if 250 had been typed. Once it loses the focus, it reads
  "$ 1… k". In that game, "Borrow" then lent $1,250k. A card's "Ask at least" shows all four digits.

**2. In a small laptop's window, the map's top and bottom are cut off.**

- Input: open crater 4 in a window of 1366 by 657, about what a screen of 1366 by 768 leaves under
  its browser's bars.
- Right: the unzoomed map shows the whole crater, with each gap's range. README.md also says that a
  zoomed map "pans to show the whole of the chosen plot".
- Seen: the map's frame is 527 by 468, and "Zoom out" is disabled. Windy Gap's range, which is the
  lowest of the three, can't be read until the map is dragged. The frame was too short in each window
  tried that was at least 1100 wide and 560 to 657 high. At 1280 by 585, crater 1 loses the name of
  Widow's Gap, and "Zoom in" covers the top of Goat Gap's range. Zoom in twice there and press the up
  arrow three times, and a quarter of G7's height is out of the frame.

**3. After the browser resets its graphics, the contour map is gone until a reload.**

- Input: open crater 1 with an accelerated canvas, and have Chromium restart its GPU process, as it
  does after a driver's reset. Here that was DevTools' `Browser.crashGpuProcess`, with the flags
  `--use-gl=angle --use-angle=swiftshader --enable-unsafe-swiftshader --ignore-gpu-blocklist
  --enable-gpu-rasterization`. Then open the bids and let it rain.
- Right: the map is drawn again once the browser has restored the canvases, which it did. The game is
  played by studying the contours.
- Seen: the map goes blank, with no message. By year 2 the water, plots and labels are back, but the
  ground and its contours aren't. A reload brings them back, and the game is intact.

### For the owner to decide

- **Should the bank's warning allow for your bids?** README.md says that it doesn't, so it can first
  appear when the bids are open and can't be undone. In crater 167, scrap E10, build a hotel there and
  pass a year. Borrow $110k, and bid $132k each for F2 and H14. The bank gives no warning until both
  are won. Let it rain, and it seizes both.
- **Should the page work in high contrast?** With forced colors, the rainfall record's bars vanish,
  and a card's strips and their key lose their colors. "Each year's rain" still has the figures.
- **Should the gauge stay in sight on a zoomed map?** In crater 1, open the bids, zoom in twice, choose
  P6 from "Your land" and let it rain. The gauge is wholly outside the frame.
