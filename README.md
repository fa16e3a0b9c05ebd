# Lakefront for Now

This is a game of developing land in a volcanic crater that's filling with rain. Waterfront plots
earn the highest rents, and the waterfront keeps climbing, so you buy tomorrow's shoreline and get
your money out of today's. You play against three rivals. When the lake finds the lowest gap in the
rim, it stops rising. The permanent shore is then valued, and the richest developer wins.

The game is a web page written in Stet, whose pages are experimental. It has been tried only in
Chromium.

## How to play

Run this in the project's folder, and then open http://127.0.0.1:8080. It needs Stet and node.

    stet run --watch

A game lasts about 16 years, and each year has three steps.

1. **You bid.** Pick plots on the map, with a click or the arrow keys, and make up to three sealed
   bids. You can offer your own plots for sale too.
2. **You build** vineyards, bathhouses and hotels, and haul them uphill or scrap them before they
   flood.
3. **You let it rain.** Five hollows fill, spill and merge, and whatever is still dry pays rent.

The slider under the map shows where the shore would be after some dry, average or wet years. The
three gaps in the rim are under cloud, so nobody knows just where the lake will stop. The Bank tab
lends you money, and "Wait" passes several years at once. "How to play", on the page, has the rents
and prices.

### A first year

Your first game is in crater 1. You start with $250k and a bathhouse on plot P6.

1. Press J11 in the Auction list. It only has a view of the lake, but the water is coming.
2. Type 100 in "Bid up to", and press "Bid". That leaves you $150k to spend.
3. Press "Open the bids". You win, and pay the next highest bid, which is $23k, so you have $227k.
4. Press "You bought J11", and then "Build $60k" beside the bathhouse. You have $167k.
5. Press "Let it rain". The year brings 44 cm, which puts J11 on the waterfront. Your two bathhouses
   earn $52k, and you begin year 2 with $219k.

The page now warns that a wet year could flood your building on P6. Press "P6" in the warning and
then "Scrap +$24k", and you have $243k for the next shoreline.

## What is proved, and what is only tested

A rule that's proved holds in every crater, whatever moves are made. These are the main ones, and
the sections below say just how far each proof goes.

- A hollow spills into its neighbor only after reaching the pass between them.
- No plot has two owners, a flooded building earns nothing, and the richest developer wins.
- The highest bidder wins each auction, and nobody spends what they don't have or borrows past their
  limit.
- Rivals bid from the same facts that you see, and neither they nor the advice can look up a secret.
- A wait leaves the game just as if you had pressed the buttons yourself.

The rest is only tested, which means that it has been tried on many examples.

- **Nothing on screen is proved,** including the warnings, the news and what each button does. Tests
  read back the page's figures and lists, sample the map's pixels, and try windows of many sizes.
  Phones are only emulated.
- Saving and Undo are only tested, except that loading a save is proved to skip no move.
- The tables of rents, costs and land prices are only tested, as is the rain that each outlook
  expects.
- That the game never crashes or hangs, and always ends, is only tested, in whole games of random and
  reckless moves. A few conditions, such as that a buyer can pay, are checked as the game runs.

## The rules

Under each heading here, the rules in the list are proved, and those in the paragraphs are not. It's
also proved that a move is accepted just when the rules allow it, and that a refused one changes
nothing.

### The water

- A hollow holds just its own rain and what has crossed its passes, and water crosses only from a
  side that has reached the pass. Until it reaches one, a hollow is as high as its water can fill it.
  Above a pass, both sides are level. No level ever falls.
- Each pass is the lowest way between its two hollows, and none is missed.
- The water leaves at the lowest point of the rim, which is within the survey's range. Given the check
  below, every hollow is under that height until the game ends, and is then level with it. No move is
  taken afterward.
- A plot is waterfront just when it's dry, next to a flooded one, and at most 12 m above that water.
  The same building earns more there than on any plot that isn't.

When a crater is made, the game works out each hollow's level for every centimeter of rain. It then
**checks** that all the hollows reach the lowest gap's height together, and that none passes it. Land
that failed would be made again, but in one run over all 99,999 craters, none did.

Only tests cover which ground belongs to each hollow, which plots are neighbors, and the size of lake
that a hotel is paid for. They also cover that a lake which has reached a pass rises as far as its
water allows, which gap the water leaves by, and that it could run from there to the map's edge.

A lake that reaches two passes of the same height fills one neighbor first. Only the pass that takes
the overflow is shown as spilling. The other reads "… has reached the pass", keeps the plain mark,
and makes no news.

### Land and money

- No plot is in two developers' hands, or up for auction twice. A plot changes hands only when the
  bids are opened, and only if it's dry and up for auction. An owned plot is there only if its owner
  offered it or the bank seized it, and your bid for unowned land puts it there.
- Bidding, offering and withdrawing cost nothing. Nobody makes over three bids, bids twice for a
  plot, or bids more in all than they have. Nobody's cash is ever below zero.
- A plot sells just when a bid meets its reserve. The highest bidder wins, you win ties, and the price
  is the next bid or the reserve. The buyer gets the plot with its building, any seller gets the
  price, and nothing else moves, except that a seized plot's price pays its seller's debt first.
- Building, hauling and scrapping cost what the price list says, and change no other plot. A haul
  takes its building uphill to a vacant plot. Nobody can work on a plot that's flooded, up for auction
  or not theirs, and you can't spend what you've bid. Rivals work by the same rules, and their works
  never touch your cash, your debt or your buildings.
- A plot floods when the water is above its middle, and keeps its owner. Its building then earns
  nothing, while a dry one always earns something. Each rain pays each developer just the rents of
  the buildings that it leaves dry.
- A developer's worth is their cash, their dry land and three years of their rents, less their debt.
  They win just when nobody is worth more.

Only tests cover the plots and cash that a game starts with, the distance between two plots, and what
a rival thinks a plot is worth. Rivals see the lots that you call, as you see theirs.

### The bank

- Each developer has one debt. Their credit limit is half of their dry land and buildings, valued as
  if the water stopped now, and rounded down. A seized plot still counts toward it.
- While bidding or building, you can borrow any amount from $1k that keeps you within your limit. You
  can repay any amount from $1k up to your debt, from cash that isn't in bids. Each changes your cash
  and debt by its amount and nothing else, so it leaves your worth alone. Rivals borrow by the same
  rules, and repay all they can after building.
- Once a rain's rents are paid, every debt grows by 30%, rounded up. The bank then calls in whatever
  is above the new limit, as far as the developer's cash goes.
- It seizes plots for the coming auction only from a developer who's still above their limit. It takes
  only dry plots, and none after the last rain.
- Its list of what to seize has the most valuable plot first, and then the lowest, and stops once the
  reserves cover the shortfall. A plot's value is its closing price and three years of its rent.
- A seized plot's reserve is the land office's price plus its building's scrap value. It's still its
  owner's, but they can't withdraw, offer, bid for or work on it until the bids are opened.

Only tests cover that the bank seizes that list and no more whenever someone is short, and that a tie
goes by letter and number. Its lots are listed before the rivals'. What a rival builds on credit is
only tested too, as is that it borrows just what it lacks for each work. A rival whose doomed building
has been seized offers its next one, if it has another.

### Warnings

Two warnings cover any rain up to the wet outlook's. **About one year in six is wetter than that,**
and can flood a building or bring a seizure with no warning.

- The flood warning names a dry building of yours just when such a rain could flood it, with the
  lowest gap as high as the survey allows.
- The bank's warning is up just when you own dry land and such a rain could leave you short. Its
  figure is the most that you could be short. If such a rain brings a seizure of yours, the warning
  was up just before it.

While you bid, the bank's warning counts the cash in your bids as yours, and no lot as sold. It's
worked out again when the bids are opened, which is always before the rain. A vacant plot gets no
flood warning, and no line of news when it floods. Once the lake is full, there are no more warnings.

### Waiting

While bidding or building, "Wait" passes up to 2, 3, 4 or 5 years. If this year's bids are already
open, its rain is the first.

- After a wait, you have the very game that you'd get by opening the bids and letting it rain for as
  many years. Nothing of yours is bought, sold, built or scrapped, and nothing is borrowed for you,
  **but any of your plots can flood.** The bank can still take your cash, and seize land for the next
  auction.
- A wait is refused just when the game is over, or you have a bid in or a plot up for auction, which
  includes one that the bank has seized.
- It never passes more years than you chose. **It stops at the start of any later year that has
  either warning, or in which a plot of yours has been seized.** Otherwise it passes fewer only if the
  lake fills.

So a warning that's already up doesn't keep you from waiting, and counts for that year's rain alone.
If a wetter year floods a building unwarned, the wait goes on. You can't start a wait in a storm, and
Undo can't go back into one.

### Forecasts and secrets

"The board" is what every developer knows: the plots' heights, the survey, how far any rain would
raise the water, the rain so far, and everyone's land, money and lots.

- Given the same board, rivals make the same bids, whatever the coming weather, the gap's true height
  and the size of your bids. No move puts one of those secrets on the board: two games that look alike
  stay alike under the same moves, until different rain falls or one of them ends.
- Flood advice and rent estimates are worked out from the board alone. No part of the page can look up
  the weather, play a copy of the game ahead, or ask where the water will leave.
- Given the check on each crater, a plot that's shown as "never" or "stays dry" is dry for the whole
  game. A plot is said to flood for sure just when it's below every gap's range, or no higher than
  the lowest lake, and it's then under water by the end.
- If every year brings exactly the chosen outlook's rain, a building that's left standing earns within
  each range on its card, wherever the lowest gap is.

Only tests cover that the lowest gap may be anywhere in its surveyed range, and that cloud covers the
gaps. The heights of the plots near a gap do hint at it, though no rival or advice reads them that
way. The map is drawn from the true heights, which the rest of the page could read.

The year in which a plot is said to flood is only a forecast. "Your land" and a plot's card take it
from the outlooks, and say "maybe" or "may" if the plot's fate depends on the lowest gap.

For each building and each haul, a card gives its rent this year, its rent in all, and what the
building alone would count for at the end, which isn't part of "in all". Each range runs over every
height at which the lake could still stop, and tests find it no wider than it needs to be. The card's
colored strips and the slider assume that the lake stops halfway through those heights, and the key
under the strips gives that guess.

## The page

These are the page's own rules and limits, and none of them is proved.

### Saves

- The game is saved in the browser after every move, though a browser that's killed may lose its last
  minute. All tabs play one game. If a tab has missed another's save, its next press only catches it
  up.
- A crater's number fixes its land and its weather, so you can play one again or give it to a friend.
  "New game" is final: the game that it replaces can't be got back.
- A save is a crater's number, a list of moves, and whether the game has a bank. One from before there
  was a bank goes on without one, even if no move was made in it, and shows no Bank tab and no debts.
- After a change to the rules or the terrain, an old save plays out differently, and stops at the
  first move that's no longer allowed. Tests replay old saves to catch such a change. The page says
  if a save stops short or can't be read, and the next move replaces it.

### Storms and news

- Each year's news follows its rain, and the last year's is below the winner. A reload drops it.
- Each rent floats up just once, as the storm that paid it ends, from the plot that earned it.
- A wait is one storm, which is shown over its first year with the bids open. Its gauge counts the
  rain of all its years, and the rents that then float up are the last year's. The news gives each
  year in turn, and says if a warning or a seizure stopped the wait.

### The map

- In any window the map's frame is square. Until it's zoomed it holds the whole crater, with each
  gap's name and range clear of the zoom buttons.
- Whenever the choice changes or an arrow key is pressed, a zoomed map pans to show the whole of the
  chosen plot, unless it's already in sight and clear of the zoom buttons. The page scrolls to it too.
  You can then scroll or zoom away from it.
- The labels are drawn over the plots and their outlines. They move aside for each other and the
  passes' marks, and a short way for lots and owned plots. A tag that's crowded off its lot is tied to
  it by a line. A merged lake shows its level under its first hollow's name.
- The labels are in type of at least 9 pixels on any screen, so they hide more of a small map until
  it's zoomed. The contours' heights and the owners' initials shrink with the map.
- If the browser resets its graphics, the map is drawn again as soon as the browser has recovered.

### Small windows

- On a phone, the chosen plot is kept above its card, which has your cash in its heading.
- The warnings stay just above the next step's button. In a window that's under 500 px high and has
  two columns, they go under the map with the buttons.
- In a window as small as 568 by 260, a card or a list has at least 100 px, whatever warnings are up.
  A card may then cover its plot.
- A field for money shows the whole of its amount, in any window from 320 px wide. It has room for
  five digits, and grows for more.

### Limits

- The gauge stops counting once the lake is full, so in the last storm it can fall short of the news.
- The gauge can be outside a zoomed map's frame, and the chosen plot's ring can be clipped at its edge.
- Forced colors, as in a high contrast mode, hide the rainfall's bars and the colors of a card's
  strips. "Each year's rain" still has the figures.

## The code

    stet test           # runs the tests, which need Chromium
    stet test --scripts # also runs the scripts in test/, which reset the browser's graphics
    stet prove          # proves the claims
    stet release        # writes the site to site/dist

In site/src, land/ makes the crater and fills it, and rules/ is the game. Neither has a var or a
view. map/ draws the map, views/ has the panels, and session.stet holds the game in hand. To read the
claims, start at `Game.play` and `Crater.new`. For secrets, read rules/secrecy.stet, and for a wait,
rules/waiting.stet.

A view's styles and tests are beside it, under its name. site/style.css has the colors and the
layouts, and site/shared.css has the classes that several views use. The tests share their games in
rules/sample_games.tests, their steps in views/player.tests, and their windows in views/sight.tests.

The page uses Stet's look, zoomable, data_table, undo, dialog, tabs, toasts, tooltips and icons. It
leaves out widgets/shortcuts, since its only keys are Escape and the arrows on the map. The lots,
standings, passes, years of rain and the bank's figures are short lists with no column headings, so
they aren't data tables. The reason that "Wait" is disabled is a line above it, and not a tooltip,
so that it shows on a phone.
