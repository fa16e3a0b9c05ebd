import ../land/crater { Crater }
import ../land/plots
import ./fixtures { ramp }
import ./record { CraterNumber }
import ./sample_games { boards_of }

// The board before each of a crater's rains and after the last, if you had a hotel on every plot.
fn boards_with_hotels(crater: Crater) -> List<Board> {
  var board = Game(crater).board
  for plot in 0..plots.all.size {
    if board.ledger.owner(plot) != :you { board.ledger.sell(plot, :you, 0) }
    board.ledger.set_building(plot, :hotel)
  }

  boards_of(crater, board)
}

test "whatever is said for sure of a plot comes true" (number: CraterNumber) {
  set_time_limit(120s)
  years = boards_with_hotels(Crater(number))
  end = years[years.size - 1]
  for board in years[..years.size - 1] {
    for outlook in Outlook.all {
      forecast = Forecast(board, outlook)
      for plot in 0..plots.all.size {
        advice = flooding(board, forecast, plot)
        if advice is :stays_dry { expect not end.is_flooded(plot) }
        if advice is :floods(_) { expect end.is_flooded(plot) }
      }
    }
  }
}

test "no building floods unwarned, unless more falls than the wet outlook said" (
  number: CraterNumber,
) {
  set_time_limit(120s)
  years = boards_with_hotels(Crater(number))
  for year in 1..years.size {
    (before, after) = (years[year - 1], years[year])
    if after.history[before.history.size] > Outlook.wet.yearly_rain(before.history) { continue }
    warned = buildings_at_risk(before)
    expect before.dry_plots_of(:you).filter(it => after.is_flooded(it) and not warned.has(it)) == []
  }
}

// The wet outlook is 90 cm. Row H is at 70 m, which is the middle of the survey's range, and row J
// is at 80 m, which is above its top.
test "the warning names just your dry buildings that a wet year could reach" {
  (rainfall, expected) =
    each((510, ""), (511, "G1"), (610, ""), (611, "H1 H2"), (700, "H1 H2"), (749, ""))
  var board = Board(Frozen.of(ramp()), [10, 50, 90], rainfall, 0)
  for name in ["G1", "H1", "H2", "H3", "H4", "J1"] {
    board.ledger.sell(fixtures.plot(name), if name == "H3" { :ark } else { :you }, 0)
    if name != "H4" { board.ledger.set_building(fixtures.plot(name), :hotel) }
  }

  expect buildings_at_risk(board).map(it => plots.all[it].name).join(" ") == expected
}

// Your hotel on E6 is inland until row C floods, after 51 cm, and the wet outlook is 90 cm. So the
// worst is a dry year, when you'd owe $130k with a limit of $8k and $4k of rent.
test "the bank's warning gives the worst of every rain, which may be a light one" {
  var board = Board(Frozen.of(ramp()), [10, 50, 90], 150, 0)
  board.ledger.sell(fixtures.plot("E6"), :you, 0)
  board.ledger.set_building(fixtures.plot("E6"), :hotel)
  board.ledger.add_interest(:you, 100)
  expect seizure_risk(board) == 118

  (cash, expected) = each((117, some(1)), (118, none))
  board.ledger.charge(:you, -cash)
  expect seizure_risk(board) == expected
}

// Row H is at 70 m, and row J is above the top of the survey's range.
test "the bank's warning takes the gap to be as high as can be, and needs dry land to seize" {
  (name, expected) = each(("G1", none), ("H1", some(130)), ("J1", some(120)))
  var board = Board(Frozen.of(ramp()), [10, 50, 300], 700, 0)
  board.ledger.sell(fixtures.plot(name), :you, 0)
  board.ledger.add_interest(:you, 100)
  expect seizure_risk(board) == expected
}
