# Lakefront for Now

A game of developing land in a volcanic crater that's filling with rain. Waterfront plots earn the
highest rents, and the waterfront keeps climbing, so you buy tomorrow's shoreline and get your money
out of today's. It's a web page written in Stet, whose pages are experimental. It has been tried
only in Chromium.

    stet run --watch    # serves it at http://127.0.0.1:8080
    stet test           # runs the tests, which need Chromium
    stet prove          # proves the claims
    stet release        # writes the site to site/dist

## Playing

A game lasts about 16 years, and each year has three steps.

1. **Bid.** Pick plots on the map, with a click or the arrow keys, and make up to three sealed bids
   against three rivals. You can offer your own plots for sale too.
2. **Build** vineyards, bathhouses and hotels. Haul them uphill or scrap them before they flood.
3. **Let it rain.** Five hollows fill, spill and merge, and whatever is still dry pays rent.

The slider under the map shows where the shore would be after some dry, average or wet years. The
three gaps in the rim are under cloud, so nobody knows just where the lake will stop. When it finds
the lowest, the permanent shore is valued and the richest developer wins. "How to play" has the
figures.

"Your land" and a plot's card take their dates from the outlooks, and say "maybe" or "may" of any
plot whose fate depends on the lowest gap. Before the rain, a warning names each building of yours
that one year of the wet outlook would flood, if that gap were as high as the survey allows. A still
wetter year can flood a building without warning. Once the lake is full, there are no more warnings.

The game is saved in the browser after every move. A crater's number fixes its land and its weather,
so you can play one again, or give it to a friend.

## The rules that it keeps

The proofs are about calls that return. That the water settles and that nothing panics is only
tested.

| Rule | Proved | Only tested |
|-|-|-|
| A hollow spills into its neighbor only after reaching the pass between them. | A hollow holds exactly its own rain and what has crossed its passes. Water crosses only from a side that has reached the pass. Above a pass, both sides are level. No level falls. | Finding the hollows and passes on the map, that a lake rises as far as its water allows, and copying the levels into the table that the game reads. |
| Rivals bid from the same rainfall history that you see. | Nothing, though their code is handed only a `Board`, which has no future rain, true gap height or sealed bid. | Their bids are the same whatever the coming weather, the gap's height or the size of your bid. |
| Each plot has one owner at most. | No plot is in two developers' hands, and land changes hands only when the bids are opened. | Only the plots that were up for auction change hands. |
| A flooded building earns exactly nothing. | A building's rent is 0 if its hollow's level is above the middle of its plot, and more than 0 if not. Rents are counted after the rain, and a developer whose land is all flooded gets none. | The amounts, and adding them up. |
| Waterfront plots earn the highest rents. | In a crater of five hollows, a building earns more on any waterfront plot than on any other. | Which plots are on the waterfront. |
| The game ends when the water finds the lowest gap. | It ends exactly when the rain reaches the amount that was worked out for that gap, and takes no move afterward. | Finding the lowest gap, and that amount. |
| A plot that's shown as "never" or "stays dry" never floods. | That advice is given only for a plot at or above the top of some gap's surveyed range. A firm date is given just when the plot is below every gap's range, or no higher than the lowest water. | That the lake stops within the survey's range, and the dates. |
| No building of yours floods without a warning, unless more fell than the wet outlook said. | In any numbered crater, the warning's list has a dry building of yours just when some rain, up to the wet outlook's, would flood it by the table of levels that the game reads. | The wet outlook's figure, and that the table ends at the highest level that the survey allows. |
| Flood advice gives away no gap's true height, and no rain that's to come. | Nothing, though it too is worked out from a `Board` alone. | The board is the same whatever the coming weather or the gap's height. |
| Auctions are fair. | A lot sells just when a bid meets its reserve. The highest bidder wins, and pays the next bid or the reserve. A sale takes the price from the buyer and pays any seller. Nobody is ever in debt. | Bringing each lot its bids, passing the result to the ledger, and that you win ties. |

It's also proved that a refused move changes nothing. Nothing that's drawn is proved. Page tests
read back the main figures and lists, and sample the map's pixels.

## Choices where the brief is silent

- A plot floods when the water is above its middle. It keeps its owner, and is worth nothing. Its
  building can no longer be hauled, scrapped or sold.
- A waterfront plot is next to a flooded one, and at most 12 m above that water.
- A bid for unowned land puts it up for auction. Rivals see those lots, as you see theirs.
- Each year's news follows its rain, and the last year's is below the winner. A reload drops it.
- A save is a crater's number and a list of moves. After a change to the rules or the terrain, an old
  save plays out differently, and stops at the first move that's no longer allowed.

## The code

In site/src, land/ makes the crater and fills it, and rules/ is the game. Neither has a var or a
view. map/ paints the canvases, views/ has the panels, and session.stet holds the game in hand.

The page uses Stet's look, zoomable, data_table, undo, dialog, tabs, toasts, tooltips and icons. It
leaves out widgets/shortcuts, since its only keys are Escape and the arrows on the map. The lots,
standings and passes are short lists with no column headings, so they aren't data tables.
