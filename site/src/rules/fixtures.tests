// A crater that's simple enough to work out by hand.
import ../land/chart { Chart, Gap, Ground, Hollow }
import ../land/crater { Crater }
import ../land/drainage { Saddle }
import ../land/lakes { Pass }
import ../land/lattice { Position }
import ../land/plots
import ./advice { buildings_at_risk, seizure_risk }
import ./bank { unused_credit }
import ./board { Board }
import ./forecast { Outlook }
import ./game { Game, Move }
import ./sites { sites_after }
import ./works { Work }

pub fn plot(name: Str) -> Size { plots.named(name) else panic("there's no such plot") }

// The ground is a ramp, with row A at 0 m and each row 10 m above the last. The water rises 10 m
// for every 100 cm of rain. The west and east halves merge at 25 m, and the gap is near 70 m.
pub fn ramp() -> Chart {
  center = Position { x: 0.0, y: 0.0 }
  Chart {
    hollows: [Hollow { name: "West", center, floor: 0 }, Hollow { name: "East", center, floor: 0 }],
    saddles: [Saddle { pass: Pass { first: 0, second: 1, height: 250 }, point: 0 }],
    gaps: [Gap { name: "Goat Gap", center, lowest: 650, highest: 750 }],
    grounds: plots.all.map(it => Ground {
      height: 100 * ("ABCDEFGHJKLMNPQRS".find(it.name[0]) else panic("there's no such row")),
      hollow: if it.center.x < 0.0 { 0 } else { 1 },
    }),
    stages: List.filled_by(751, rainfall => [rainfall, rainfall]),
  }
}

// Rows A and B are flooded, so C is the waterfront. You own C4, C5 and E6, and Noa Ark owns D5.
// Everyone has $300k.
pub fn ramp_board() -> Board {
  var board = Board(Frozen.of(ramp()), [100, 20, 80, 30, 10, 60], 150, 300)
  for name in ["C4", "C5", "E6"] { board.ledger.sell(plot(name), :you, 0) }
  board.ledger.sell(plot("D5"), :ark, 0)
  board
}

// In crater 1, you buy three plots, and borrow all you can to build on them. It's just before the
// first rain.
pub fn overbuilding() -> List<Move> {
  ["D4", "J13", "Q2"].map(name => Move.bid(plot(name), 50)) + [
    :open_bids, :work(:build(plot("D4"), :hotel)), :borrow(211), :work(:build(plot("J13"), :hotel)),
    :work(:build(plot("Q2"), :bathhouse)),
  ]
}

// In crater 1, you scrap P6 and build a hotel on J13, which is on the waterfront from year 14. It's
// just before the first rain.
pub fn hotel_game() -> List<Move> {
  [
    :work(:scrap(plot("P6"))), :bid(plot("J13"), 100), :open_bids,
    :work(:build(plot("J13"), :hotel)),
  ]
}

// In crater 1, you build two hotels far from the water, with a loan that outgrows their rent. It's
// just before the first rain, and the bank's warning comes in year 3.
pub fn creeping_debt() -> List<Move> {
  [Move.work(:scrap(plot("P6")))] + ["L13", "A2", "M6"].map(name => Move.bid(plot(name), 50)) + [
    :open_bids, :work(:build(plot("L13"), :hotel)), :borrow(75), :work(:build(plot("A2"), :hotel)),
  ]
}

// In crater 1, you put vineyards on all you can get of the land that a wet year 15 would flood. In
// that year you borrow to your limit, build and scrap until the bank warns you, and offer a plot.
pub fn every_warning() -> List<Move> {
  var game = Game(Crater(1)), later = Game(Crater(1))
  for _ in 1..15 {
    for move in [Move.open_bids, :rain] { later.play(move) }
  }

  wet = later.board.rainfall + Outlook.wet.yearly_rain(later.board.history)
  sites = sites_after(later.board.chart.value, wet)
  doomed = plots.matching(it => sites[it].zone == :flooded and not later.board.is_flooded(it))

  // The moves that the rules refuse, such as a fourth bid, are left out.
  for _ in 1..15 {
    for low in doomed {
      game.play(:bid(low, game.free_cash() / 4)) catch _ { continue }
    }

    game.play(:open_bids)
    for low in doomed {
      game.play(:work(:build(low, :vineyard))) catch _ { continue }
    }

    game.play(:rain)
  }

  game.play(:borrow(unused_credit(game.board, :you)))
  site = buildings_at_risk(game.board)[0]
  while seizure_risk(game.board) is none {
    for work in [Work.scrap(site), :build(site, :bathhouse)] { game.play(:work(work)) }
  }

  game.play(:offer(site, 500))
  game.moves
}
