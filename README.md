# Lakefront for Now

A game of developing land in a volcanic crater that's filling with rain. Waterfront plots earn the
highest rents, and the waterfront keeps climbing, so you buy tomorrow's shoreline and get your money
out of today's. It's a web page written in Stet, whose pages are experimental. It has been tried
only in Chromium.

    stet run --watch    # serves it at http://127.0.0.1:8080
    stet test           # runs the tests, which need Chromium
    stet prove          # proves the claims
    stet release        # writes the site to site/dist

## Playing

A game lasts about 16 years, and each year has three steps.

1. **Bid.** Pick plots on the map, with a click or the arrow keys, and make up to three sealed bids
   against three rivals. You can offer your own plots for sale too.
2. **Build** vineyards, bathhouses and hotels. Haul them uphill or scrap them before they flood.
3. **Let it rain.** Five hollows fill, spill and merge, and whatever is still dry pays rent.

The slider under the map shows where the shore would be after some dry, average or wet years. The
three gaps in the rim are under cloud, so nobody knows just where the lake will stop. When it finds
the lowest, the permanent shore is valued and the richest developer wins. "How to play" has the
figures.

A zoomed map pans to show the whole of the chosen plot, whenever the choice changes or an arrow key
is pressed. It stays still if the plot is already in sight and clear of the zoom buttons. The page
scrolls to it too. On a phone it's kept above its card, which has your cash in its heading. You can
still scroll or zoom away from it.

"Your land" and a plot's card take their dates from the outlooks, and say "maybe" or "may" of any
plot whose fate depends on the lowest gap. Just above "Let it rain", a warning names each building of
yours that one year of the wet outlook would flood, if that gap were as high as the survey allows. A
still wetter year can flood a building without warning. Once the lake is full, there are no more
warnings.

A card gives three figures for each building and each haul: its rent this year, its rent in all, and
what the building alone would count for at the end, which isn't part of "in all". They take the
chosen outlook's rain, and run from the least to the most over every height at which the lake could
still stop. The card's colored strips and the slider assume that it stops halfway through those
heights, and the key under the strips gives that guess.

The game is saved in the browser after every move. A crater's number fixes its land and its weather,
so you can play one again, or give it to a friend.

### The bank

Each developer has one debt, which comes off their worth. Their credit limit is half of their dry
land and buildings, valued as if the water stopped now, and rounded down. While bidding or building,
the Bank tab lets you borrow up to that limit, or repay from cash that isn't in bids. Once a rain's
rents are paid:

1. Interest of 30%, rounded up, is added to each debt.
2. The bank calls in whatever is above the new limit, as far as the developer's cash goes.
3. If they're still short, it seizes their dry plots for the coming auction, until the reserves cover
   the shortfall. It takes the most valuable first, then the lowest, then the first by letter and
   number. The last rain brings no seizures.

A seized plot's reserve is the land office's price plus its building's scrap value. It's still its
owner's, but they can do nothing with it until the bids are opened. Its price pays off their debt,
and they get the rest. Rivals borrow just what they lack for each work, and then repay all they can.

Beside the flood warning, another gives the most that a call could leave you short, over every rain
from none to the wet outlook's. A game that was saved before there was a bank goes on without one.

### Waiting

While bidding or building, "Wait" passes up to 2, 3, 4 or 5 years. Each year the bids are opened and
it rains, with no move of yours, and if this year's bids are already open, its rain is the first.
The water rises in one storm, and the news then gives each year in turn. Undo can't go back into a
wait. You can't start one in a storm, or while you have a bid in or a plot up for auction, which
includes one that the bank has seized.

A wait ends early if the lake fills. **It also stops at the start of any later year that has a flood
warning or the bank's warning, or in which a plot of yours has been seized,** and the news says
which. Otherwise a building could flood, or land be seized, with no warning that you could have seen.
A warning that's already up doesn't keep you from waiting, but it counts for that year's rain alone.

## The rules that it keeps

The proofs are about calls that return. That the water settles, that a game reaches its end and that
nothing panics is only tested, in whole games of random and reckless moves. A `require` is checked
as the game runs, as is the one that a buyer can pay.

### The water

| Rule | Proved | Only tested |
|-|-|-|
| A hollow spills into its neighbor only after reaching the pass between them. | This holds for every row of the table of levels that the game reads. A hollow holds exactly its own rain and what has crossed its passes, and water crosses only from a side that has reached the pass. Until it reaches one, a hollow is at least as high as its own rain can fill it. Above a pass, both sides are level. No level falls. Each pass is the lowest step between its two hollows, and none is missed. | Which hollow each point of the map drains into, handing each hollow its points' heights, that a lake which has reached a pass rises as far as its water allows, and that a pass is shown as spilling just when it takes the overflow. |
| The game ends when the water finds the lowest gap. | The outlet is the lowest step from any hollow to the land outside. It's within its gap's surveyed range, and no gap's range is wholly below it. Given the check below, every hollow is lower than the outlet until the game ends, and is then level with it. No move is taken afterward. | That the water could run from that step to the edge of the map, and which gap the step is in. |
| Waterfront plots earn the highest rents. | On every board, a plot is waterfront just when it's dry, next to a flooded one, and at most 12 m above that water. A building earns more there than on any plot that isn't. | Which plots are neighbors, the figures in the table of rents, and the size of lake that a hotel is paid for. |

One thing is **checked as each crater is made**, and not proved: that no hollow gets to the outlet's
height before the others, and that the last centimeter of rain takes none past it. Land that failed
would be thrown away and made again. In one run over all 99,999 craters, none failed.

### Land and money

| Rule | Proved | Only tested |
|-|-|-|
| Each plot has one owner at most. | No plot is in two developers' hands, or up for auction twice. A plot changes hands only when the bids are opened, and only if it's dry, it's up for auction, and any owner put it there or had it seized. | The plots and cash that a game starts with. |
| A flooded building earns exactly nothing. | A building's rent is 0 if its hollow's level is above the middle of its plot, and more than 0 if not. Before the bank's call, the rain adds to each developer's cash just the rents of their own buildings that it leaves dry. Only those count in the final accounts. | The figures in the table of rents. |
| Auctions are fair. | Each lot gets all the bids for its plot, and no others. It sells just when one meets its reserve. The highest bidder wins, you win ties, and the price is the next bid or the reserve. The plot goes to the buyer with its building, the price goes from the buyer to any seller, or first to their debt if the plot was seized, and nothing else moves. Nobody makes over three bids, bids twice for a lot, or bids more in all than they have. Nobody's cash is ever below zero. | The land office's prices, and what a rival thinks a plot is worth. |
| Buildings can be hauled uphill, at a price. | Building, hauling and scrapping cost what the price list says, and change only their own plots. A haul goes uphill to a vacant plot, and keeps its building. Nobody can work on a plot that's flooded, up for auction or not theirs, and you can't spend what you've bid. Rivals build by the same code, and never touch your cash, your debt or your buildings. | Each building's cost and fee, and the distance between two plots. |
| The richest developer wins. | A developer wins just when nobody's worth is higher. That's their cash, the closing prices of their dry plots and three years of their rents, less their debt. | The figures in the table of closing prices. |

It's also proved that a move is accepted just when the rules allow it, that a refused one changes
nothing, and that bidding, offering and withdrawing cost nothing.

### The bank

| Rule | Proved | Only tested |
|-|-|-|
| Nobody borrows past their limit, and borrowing or repaying changes nobody's worth. | A loan is made just when the game has a bank, it's at least $1k, and it leaves the debt within half of the developer's property. A repayment is taken just when it's at least $1k, and within the debt and the cash that isn't in bids. Each moves that developer's cash and debt by its amount, and nothing else. Rivals borrow by the same code, and end their works with no debt or no cash. | What a rival builds on credit, that it borrows just what it lacks, and that a game with no bank plays as it used to. |
| Each rain brings interest and a call. | Every debt grows by 30%, rounded up. Each developer then pays whatever is above their new limit, or all their cash if that's less. | The news of it. |
| A plot is auctioned against its owner's will only if that year's call left them short. | Only a rain that doesn't end the game adds a seized lot, and only for a dry plot whose owner is still above their limit. Its reserve is the land office's price plus the scrap value. The bank takes plots in the order given above, until the reserves cover the shortfall or none is left. Its owner can't withdraw, offer, bid for or work on one, and no lot outlasts its auction. | That the bank goes on to seize after every such rain, that plots are numbered in order of letter and number, and the words on the lots and results. |

### A wait

| Rule | Proved | Only tested |
|-|-|-|
| After a wait, the game is just as if you had got there by hand. | It's the very game that opening the bids and letting it rain gives, for the same number of years. | That the page saves it and shows it, so that a reload keeps it. The storm, the news, and that Undo can't go back. |
| A wait never passes more years than you chose, and never bids, builds, sells or borrows for you. | No more rains fall than you chose, and fewer only if the lake is full, a warning is up, or a plot of yours is up for auction. The only moves are opening the bids and the rain, and you keep the same plots and buildings. A wait is refused, and changes nothing, just when the game is over, or you have a bid in or a plot up for auction. | That each button asks for the years that it says, and the reasons that the page gives. |
| A wait skips no warning. | No year of a wait but the first begins with either warning, or with a plot of yours up for auction. Opening the bids in a wait changes neither warning, so the first year's are the ones that were up when you chose to wait. | That the warnings are on screen. |

### Secrets and advice

| Rule | Proved | Only tested |
|-|-|-|
| Rivals bid from the same rainfall history that you see. | Given the same board, rivals make the same bids, whatever the coming weather, the gap's height and your sealed bids. The board's record is just the rain that has fallen. The size of a bid leaves no mark on the board. Two games with the same chart and record start alike, and stay alike under the same moves, until different rain falls or one of them ends. | That the outlet may be anywhere in its surveyed range. The heights of the plots near a gap do hint at it, though no rival or advice reads them that way. |
| Flood advice and rent estimates give away no gap's true height, and no rain that's to come. | Both are worked out from the board alone, which keeps those secrets, as above. No panel can look up the weather, play a copy of the game, or read the outlet before the end. The table of levels runs to the top of the survey's range, wherever the outlet is. | What the panels show, and that cloud covers the gaps. The map is drawn from the true heights, which any panel could read. |
| A plot that's shown as "never" or "stays dry" never floods. | Given the check on each crater, such a plot is dry for the whole game, and one that's said for sure to flood is under water by the end. A firm date is given just when the plot is below every gap's range, or no higher than the lowest water. | The dates. |
| If the rain falls just as the chosen outlook says, a building that's left standing earns within each range on its card. | Wherever the outlet is, as the board's years pass with that rain, the building's first rent, the sum of its rents, and three years of its last rent are each within their range. | That the ranges are no wider than they need to be, that an outlook expects some rain, and the card's words. |
| No building of yours floods without a warning, unless more fell than the wet outlook said. | The warning's list has a dry building of yours just when some rain, up to the wet outlook's, would flood it by the table of levels. | The wet outlook's figure, and that the warning is on screen. |
| None of your land is seized unwarned, unless more fell than the wet outlook said. | If a rain of no more than the wet outlook's brings a seizure of yours, there was a warning just before it. There's one just when you own dry land, and some such rain would leave you short by the table of levels. Its figure is the largest such shortfall. | The wet outlook's figure, and that the warning is on screen. |

Nothing that's drawn is proved. Nor are saving and undo, except that a replay skips no move. Page
tests read back the main figures and lists, and sample the map's pixels. The map's labels are
listed before they're drawn, and tests check their sizes and places in random craters.

## Choices where the brief is silent

- A plot floods when the water is above its middle. It keeps its owner, and is worth nothing. Its
  building can no longer be hauled, scrapped or sold.
- A waterfront plot is next to a flooded one, and at most 12 m above that water.
- A lake that reaches two passes of the same height fills one neighbor first, and then the other.
  Only the pass that takes the overflow is shown as spilling. The other reads "… has reached the
  pass", keeps the plain mark, and makes no news.
- The map's labels are drawn over its plots and outlines. They move aside for each other and the
  passes' marks, and a short way for lots and owned plots. A tag that's crowded off its lot is tied
  to it by a line. A merged lake shows its level under its first hollow's name.
- Those labels are in type of at least 9 pixels on any screen, so they hide more of a small map until
  it's zoomed. The contours' heights and the owners' initials shrink with the map.
- A bid for unowned land puts it up for auction. Rivals see those lots, as you see theirs.
- Each year's news follows its rain, and the last year's is below the winner. A reload drops it.
- A wait's storm is shown over its first year, with the bids open, and its gauge counts all of the
  rain. The rents that then float up from the map are the last year's.
- A save is a crater's number, a list of moves, and whether the game has a bank. After a change to the
  rules or the terrain, an old save plays out differently, and stops at the first move that's no
  longer allowed. The page says so if a save stops short or can't be read, and the next move replaces
  it. A test replays an old save, to catch such a change.
- A save from before the bank has none even if no move was made in it. Such a game shows no Bank tab
  and no debts.
- A plot's value to the bank, when it picks what to seize, is what the plot adds to its owner's
  property: its closing price and three years of its rent. A seized plot still counts toward the limit.
- The bank's lots are listed before the rivals'. A rival whose doomed building has been seized offers
  its next one, if it has another.
- While you bid, the bank's warning counts the cash in your bids as yours, and no lot as sold. It's
  worked out again when the bids are opened, which is always before the rain.
- All tabs play one game. If a tab has missed another's save, its next press only catches it up.
- A browser that's killed may lose its last minute of moves.

## The code

In site/src, land/ makes the crater and fills it, and rules/ is the game. Neither has a var or a
view. map/ paints the canvases, views/ has the panels, and session.stet holds the game in hand. To
read the claims, start at `Game.play` and `Crater.new`. For secrets, read rules/secrecy.stet, and for
a wait, `pass_years`.

The page uses Stet's look, zoomable, data_table, undo, dialog, tabs, toasts, tooltips and icons. It
leaves out widgets/shortcuts, since its only keys are Escape and the arrows on the map. The lots,
standings, passes, years of rain and the bank's figures are short lists with no column headings, so
they aren't data tables. The reason that "Wait" is disabled is a line above it, and not a tooltip,
so that it shows on a phone.
