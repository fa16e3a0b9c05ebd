# Lakefront for Now

A game of developing land in a volcanic crater that's filling with rain. Waterfront plots earn the
highest rents, and the waterfront keeps climbing, so you buy tomorrow's shoreline and get your money
out of today's. It's a web page written in Stet, whose pages are experimental. It has been tried
only in Chromium.

    stet run --watch    # serves it at http://127.0.0.1:8080
    stet test           # runs the tests, which need Chromium
    stet test --scripts # also runs the scripts in test/, which need node
    stet prove          # proves the claims
    stet release        # writes the site to site/dist

## Playing

A game lasts about 16 years, and each year has three steps.

1. **Bid.** Pick plots on the map, with a click or the arrow keys, and make up to three sealed bids
   against three rivals. You can offer your own plots for sale too.
2. **Build** vineyards, bathhouses and hotels. Haul them uphill or scrap them before they flood.
3. **Let it rain.** Five hollows fill, spill and merge, and whatever is still dry pays rent.

The slider under the map shows where the shore would be after some dry, average or wet years. The
three gaps in the rim are under cloud, so nobody knows just where the lake will stop. When it finds
the lowest, the permanent shore is valued and the richest developer wins. "How to play" has the
figures.

In any window the map's frame is square, and until it's zoomed it holds the whole crater, with each
gap's name and range clear of the zoom buttons. A zoomed map pans to show the whole of the chosen
plot, whenever the choice changes or an arrow key is pressed. It stays still if the plot is already
in sight and clear of the zoom buttons. The page scrolls to it too. On a phone it's kept above its
card, which has your cash in its heading. You can still scroll or zoom away from it.

In a window as small as 568 by 260, a card or a list has at least 100 px, whatever warnings are up.
The warnings stay just above the next step's button, and a card may then cover its plot. In a window
that's under 500 px high and has two columns, the warnings and the buttons go under the map.

"Your land" and a plot's card take their dates from the outlooks, and say "maybe" or "may" of any
plot whose fate depends on the lowest gap. Just above "Let it rain", a warning names each building of
yours that one year of the wet outlook would flood, if that gap were as high as the survey allows. A
still wetter year can flood a building without warning. Once the lake is full, there are no more
warnings.

A card gives three figures for each building and each haul: its rent this year, its rent in all, and
what the building alone would count for at the end, which isn't part of "in all". They take the
chosen outlook's rain, and run from the least to the most over every height at which the lake could
still stop. The card's colored strips and the slider assume that it stops halfway through those
heights, and the key under the strips gives that guess.

If the browser resets its graphics, the map is drawn again as soon as the browser has recovered.

A field for money shows the whole of its amount, in any window from 320 px wide. It has room for five
digits, and grows for more.

The game is saved in the browser after every move. A crater's number fixes its land and its weather,
so you can play one again, or give it to a friend.

### The bank

Each developer has one debt, which comes off their worth. Their credit limit is half of their dry
land and buildings, valued as if the water stopped now, and rounded down. While bidding or building,
the Bank tab lets you borrow up to that limit, or repay from cash that isn't in bids. Once a rain's
rents are paid:

1. Interest of 30%, rounded up, is added to each debt.
2. The bank calls in whatever is above the new limit, as far as the developer's cash goes.
3. If they're still short, it seizes their dry plots for the coming auction, until the reserves cover
   the shortfall. It takes the most valuable first, then the lowest, then the first by letter and
   number. The last rain brings no seizures.

A seized plot's reserve is the land office's price plus its building's scrap value. It's still its
owner's, but they can do nothing with it until the bids are opened. Its price pays off their debt,
and they get the rest. Rivals borrow just what they lack for each work, and then repay all they can.

Beside the flood warning, another gives the most that a call could leave you short, over every rain
from none to the wet outlook's. A game that was saved before there was a bank goes on without one.

### Waiting

While bidding or building, "Wait" passes up to 2, 3, 4 or 5 years. Each year the bids are opened and
it rains, with no move of yours, and if this year's bids are already open, its rain is the first.
The water rises in one storm, and the news then gives each year in turn. Undo can't go back into a
wait. You can't start one in a storm, or while you have a bid in or a plot up for auction, which
includes one that the bank has seized.

A wait ends early if the lake fills. **It also stops at the start of any later year that has a flood
warning or the bank's warning, or in which a plot of yours has been seized,** and the news says
which. A year that's wetter than the wet outlook can still flood a building unwarned, and the wait
then goes on. A warning that's already up doesn't keep you from waiting, but it counts for that
year's rain alone.

## The rules that it keeps

These gaps apply to all of the rules below.

- **Nothing on screen is proved,** including the warnings, the news and what each button does. Page
  tests read back the main figures and lists, sample the map's pixels, and check its labels' sizes
  and places. They also try the fields for money, the cards, the lists and the map's frame in windows
  of many sizes, and read back the rents that float up. Phones are only emulated. The scripts in
  test/ compare pictures of the map before and after a graphics reset.
- **Saving and Undo are only tested,** except that loading a save is proved to skip no move.
- **The figures are only tested:** the tables of rents, costs and land prices, and the rain that each
  outlook expects.
- **That the game never crashes or hangs, and always ends, is only tested,** in whole games of random
  and reckless moves. A few conditions, such as that a buyer can pay, are checked as the game runs.

### The water

The game works out each hollow's level for every centimeter of rain when a crater is made.

| Rule | Proved | Only tested |
|-|-|-|
| A hollow spills into its neighbor only after reaching the pass between them. | A hollow holds just its own rain and what has crossed its passes. Water crosses only from a side that has reached the pass. Until it reaches one, a hollow is as high as its water can fill it. Above a pass, both sides are level. No level falls. Each pass is the lowest way between its two hollows, and none is missed. | Which ground belongs to each hollow. That a lake which has reached a pass rises as far as its water allows. Which passes are said to be spilling. |
| The game ends when the water finds the lowest gap. | The water leaves at the lowest point of the rim, which is within the survey's range. Given the check below, every hollow is under that height until the game ends, and is then level with it. No move is taken afterward. | That the water could run from that point to the edge of the map, and which gap the point is in. |
| Waterfront plots earn the highest rents. | A plot is waterfront just when it's dry, next to a flooded one, and at most 12 m above that water. The same building earns more there than on any plot that isn't. | Which plots are neighbors, and the size of lake that a hotel is paid for. |

One thing is **checked as each crater is made**, and not proved: that all the hollows reach the
lowest gap's height together, and none passes it. Land that failed would be thrown away and made
again. In one run over all 99,999 craters, none failed.

### Land and money

| Rule | Proved | Only tested |
|-|-|-|
| Each plot has one owner at most. | No plot is in two developers' hands, or up for auction twice. A plot changes hands only when the bids are opened, and only if it's dry and up for auction. An owned plot is there only if its owner offered it or the bank seized it. | The plots and cash that a game starts with. |
| A flooded building earns exactly nothing. | A building's rent is 0 if the water is above the middle of its plot, and more than 0 if not. Each rain pays each developer just the rents of their buildings that it leaves dry. Only dry buildings count in the final accounts. | |
| Auctions are fair. | A plot sells just when a bid for it meets its reserve. The highest bidder wins, you win ties, and the price is the next bid or the reserve. The buyer gets the plot with its building, any seller gets the price, and nothing else moves. A seized plot's price pays its seller's debt first. Nobody makes over three bids, bids twice for a plot, or bids more in all than they have. Nobody's cash is ever below zero. | What a rival thinks a plot is worth. |
| Buildings can be hauled uphill, at a price. | Building, hauling and scrapping cost what the price list says, and change no other plot. A haul takes its building uphill to a vacant plot. Nobody can work on a plot that's flooded, up for auction or not theirs, and you can't spend what you've bid. Rivals work by the same rules, and their works never touch your cash, your debt or your buildings. | The distance between two plots. |
| The richest developer wins. | A developer wins just when nobody is worth more. Worth is cash, dry land and three years of rents, less debt. | |

It's also proved that a move is accepted just when the rules allow it, that a refused one changes
nothing, and that bidding, offering and withdrawing cost nothing.

### The bank

| Rule | Proved | Only tested |
|-|-|-|
| Nobody borrows past their limit, and borrowing or repaying changes nobody's worth. | In a game with a bank, you can borrow just the amounts from $1k that keep you within your limit. You can repay just those from $1k up to your debt, from cash that isn't in bids. Each changes your cash and debt by its amount, and nothing else. Rivals borrow by the same rules, and then repay all they can. | What a rival builds on credit, that it borrows just what it lacks, and that a game with no bank plays as it used to. |
| Each rain brings interest and a call. | Every debt grows by 30%, rounded up. Each developer then pays whatever is above their new limit, or all their cash if that's less. | |
| A plot is auctioned against its owner's will only if that year's call left them short. | The bank seizes only dry plots, only after a rain that doesn't end the game, and only from a developer who's still above their limit. The reserve is the land office's price plus the scrap value. The owner can't withdraw, offer, bid for or work on the plot until the bids are opened. The bank's list of what to seize is in the order given above, and stops once the reserves cover the shortfall. | That the bank then seizes that list and no more, whenever someone is short. That a tie goes by letter and number. |

### A wait

| Rule | Proved |
|-|-|
| After a wait, the game is just as if you had got there by hand. | It's the very game that you'd get by opening the bids and letting it rain for as many years. |
| A wait never passes more years than you chose, and never bids, builds, sells or borrows for you. | It passes fewer only if the lake is full, a warning is up, or a plot of yours is up for auction. Its only moves are opening the bids and the rain. No plot or building of yours is bought, sold, built or scrapped, **but any of them can flood,** and the bank can still take your cash and seize land for the next auction. A wait is refused, and changes nothing, just when the game is over, or you have a bid in or a plot up for auction. |
| A wait skips no warning. | It never goes on into a later year that begins with a warning, or with a plot of yours up for auction. The first year's warnings are the ones that were up when you chose to wait. |

### Warnings

The warnings cover any rain up to the wet outlook's. **About one year in six is wetter than that,**
and can flood a building or bring a seizure with no warning, during a wait too. A vacant plot never
gets a flood warning, or a line of news when it floods.

| Rule | Proved |
|-|-|
| No building of yours floods without a warning, unless more fell than the wet outlook said. | The warning names a dry building of yours just when some rain up to the wet outlook's could flood it, with the lowest gap as high as the survey allows. |
| None of your land is seized unwarned, unless more fell than the wet outlook said. | If a rain up to the wet outlook's brings a seizure of yours, there was a warning just before it. There's one just when you own dry land and such a rain could leave you short. Its figure is the most that you could be short. |

### Secrets and advice

Here "the board" is what every developer knows: the plots' heights, the survey, how far any rain
would raise the water, the rain so far, and everyone's land, money and lots.

| Rule | Proved | Only tested |
|-|-|-|
| Rivals bid from the same rainfall history that you see. | Given the same board, rivals make the same bids, whatever the coming weather, the gap's true height and the size of your bids. No move puts one of those secrets on the board: two games that look alike stay alike under the same moves, until different rain falls or one of them ends. | That the lowest gap may be anywhere in its surveyed range. The heights of the plots near a gap do hint at it, though no rival or advice reads them that way. |
| Flood advice and rent estimates give away no gap's true height, and no rain that's to come. | Both are worked out from the board alone. No part of the page can look up the weather, play a copy of the game ahead, or ask where the water will leave. | That cloud covers the gaps. The map is drawn from the true heights, which the rest of the page could read. |
| A plot that's shown as "never" or "stays dry" never floods. | Given the check on each crater, such a plot is dry for the whole game. A plot is said to flood for sure just when it's below every gap's range, or no higher than the lowest lake, and it's then under water by the end. | The year in which it's said to flood, which is only a forecast. |
| If the rain falls just as the chosen outlook says, a building that's left standing earns within each range on its card. | If every year brings exactly that rain, all three figures come within their ranges, wherever the lowest gap is. | That the ranges are no wider than they need to be. |

## Choices where the brief is silent

- A plot floods when the water is above its middle. It keeps its owner, and is worth nothing. Its
  building can no longer be hauled, scrapped or sold.
- A waterfront plot is next to a flooded one, and at most 12 m above that water.
- A lake that reaches two passes of the same height fills one neighbor first, and then the other.
  Only the pass that takes the overflow is shown as spilling. The other reads "… has reached the
  pass", keeps the plain mark, and makes no news.
- The map's labels are drawn over its plots and outlines. They move aside for each other and the
  passes' marks, and a short way for lots and owned plots. A tag that's crowded off its lot is tied
  to it by a line. A merged lake shows its level under its first hollow's name.
- Those labels are in type of at least 9 pixels on any screen, so they hide more of a small map until
  it's zoomed. The contours' heights and the owners' initials shrink with the map.
- A bid for unowned land puts it up for auction. Rivals see those lots, as you see theirs.
- Each year's news follows its rain, and the last year's is below the winner. A reload drops it.
- Each rent floats up just once, as the storm that paid it ends, from the plot that earned it.
- A wait's storm is shown over its first year, with the bids open, and its gauge counts the rain of
  all its years. The rents that then float up from the map are the last year's.
- A save is a crater's number, a list of moves, and whether the game has a bank. After a change to the
  rules or the terrain, an old save plays out differently, and stops at the first move that's no
  longer allowed. The page says so if a save stops short or can't be read, and the next move replaces
  it. A test replays an old save, to catch such a change.
- A save from before the bank has none even if no move was made in it. Such a game shows no Bank tab
  and no debts.
- A plot's value to the bank, when it picks what to seize, is what the plot adds to its owner's
  property: its closing price and three years of its rent. A seized plot still counts toward the limit.
- The bank's lots are listed before the rivals'. A rival whose doomed building has been seized offers
  its next one, if it has another.
- While you bid, the bank's warning counts the cash in your bids as yours, and no lot as sold. It's
  worked out again when the bids are opened, which is always before the rain.
- "New game" is final: the game that it replaces can't be got back.
- All tabs play one game. If a tab has missed another's save, its next press only catches it up.
- A browser that's killed may lose its last minute of moves.

## Limits

- The gauge stops counting once the lake is full, so in the last storm it can fall short of the news.
- The gauge can be outside a zoomed map's frame.
- Forced colors, as in a high contrast mode, hide the rainfall's bars and the colors of a card's
  strips. "Each year's rain" still has the figures.

## The code

In site/src, land/ makes the crater and fills it, and rules/ is the game. Neither has a var or a
view. map/ paints the canvases, views/ has the panels, and session.stet holds the game in hand. To
read the claims, start at `Game.play` and `Crater.new`. For secrets, read rules/secrecy.stet, and for
a wait, `pass_years`.

The page uses Stet's look, zoomable, data_table, undo, dialog, tabs, toasts, tooltips and icons. It
leaves out widgets/shortcuts, since its only keys are Escape and the arrows on the map. The lots,
standings, passes, years of rain and the bank's figures are short lists with no column headings, so
they aren't data tables. The reason that "Wait" is disabled is a line above it, and not a tooltip,
so that it shows on a phone.
