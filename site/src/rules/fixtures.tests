// Plots by name, and a made-up crater that's simple enough to work out by hand.
import ../land/chart { Chart, Gap, Ground, Hollow }
import ../land/drainage { Saddle }
import ../land/lakes { Pass }
import ../land/lattice { Position }
import ../land/plots
import ./board { Board }

pub fn plot(name: Str) -> Size { plots.named(name) else panic("there's no such plot") }

// The ground is a ramp, with row A at 0 m and each row 10 m above the last. The water rises 10 m
// for every 100 cm of rain. The west and east halves merge at 25 m, and the gap is near 70 m.
pub fn ramp() -> Chart {
  center = Position { x: 0.0, y: 0.0 }
  Chart {
    hollows: [Hollow { name: "West", center, floor: 0 }, Hollow { name: "East", center, floor: 0 }],
    saddles: [Saddle { pass: Pass { first: 0, second: 1, height: 250 }, point: 0 }],
    gaps: [Gap { name: "Goat Gap", center, lowest: 650, highest: 750 }],
    grounds: plots.all.map(it => Ground {
      height: 100 * ("ABCDEFGHJKLMNPQRS".find(it.name[0]) else panic("there's no such row")),
      hollow: if it.center.x < 0.0 { 0 } else { 1 },
    }),
    stages: List.filled_by(751, rainfall => [rainfall, rainfall]),
  }
}

// Rows A and B are flooded, so C is the waterfront. You own C4, C5 and E6, and Noa Ark owns D5.
// Everyone has $300k.
pub fn ramp_board() -> Board {
  var board = Board(Frozen.of(ramp()), [100, 20, 80, 30, 10, 60], 150, 300)
  for name in ["C4", "C5", "E6"] { board.ledger.sell(plot(name), :you, 0) }
  board.ledger.sell(plot("D5"), :ark, 0)
  board
}
