import ../land/plots
import ./fixtures { plot, ramp_board }

fn seized(take board: Board, shortfall: Int) -> Text {
  board.ledger.add_interest(:you, bank.credit_limit(board, :you) + shortfall)
  seizures(board, :you).map(lot => "{plots.all[lot.plot].name} {lot.reserve}").join(", ")
}

// C4 and C5 are on the waterfront, and E6 is inland.
test "the bank seizes plots until their reserves cover the shortfall, or none is left" {
  (shortfall, expected) = each(
    (-1, ""),
    (0, ""),
    (1, "C4 20"),
    (20, "C4 20"),
    (21, "C4 20, C5 20"),
    (41, "C4 20, C5 20, E6 5"),
    (999, "C4 20, C5 20, E6 5"),
  )
  expect seized(ramp_board(), shortfall) == expected
}

// The hotel has the highest reserve, but adds just $17k to your property.
test "the most valuable plot goes first, counting its building's rent" {
  var board = ramp_board()
  board.ledger.set_building(plot("C5"), :vineyard)
  board.ledger.set_building(plot("E6"), :hotel)
  expect seized(board, 999) == "C5 32, C4 20, E6 69"
}

test "of equal plots the lowest goes first, then the first by number, and never a flooded one" {
  var chart = fixtures.ramp()
  chart.grounds[plot("S1")].height = 900
  var board = Board(Frozen.of(chart), [100, 20, 80], 150, 0)
  for name in ["M10", "S1", "A1", "M9", "L2"] { board.ledger.sell(plot(name), :you, 0) }
  expect seized(board, 999) == "S1 5, L2 5, M9 5, M10 5"
}
