import ../land/crater { Crater }
import ./game { Game }
import ./ledger { Ledger }
import ./record { CraterNumber }
import ./sample_games { boards_of }
import ../land/plots

// The lowest gap is in its own range, no higher than any other can be, and above the water.
fn possible_outlets(board: Board) -> List<Int> {
  List.filled_by(1000, height => height).filter(height => {
    board.chart.gaps.any(gap => gap.lowest <= height)
      and board.chart.gaps.all(gap => height <= gap.highest)
      and board.levels().any(level => level < height)
  })
}

data Takings { first_year: Int, all_years: Int, in_accounts: Int }

// Gives you this one building and nothing else, and passes the years until the lake is full.
fn play_out(take board: Board, building: Building, plot: Size, rain: Int, outlet: Int) -> Takings {
  board.ledger = Ledger(0)
  board.ledger.sell(plot, :you, 0)
  board.ledger.set_building(plot, building)
  brim = board.chart.stages.find_where(it => it.all(level => level >= outlet))
    else panic("the table is too short")

  board.rain_and_pay_rents(rain, brim)
  first_year = board.ledger.cash(:you)
  while board.rainfall < brim { board.rain_and_pay_rents(rain, brim) }

  fortune = board.fortune(:you)
  Takings { first_year, all_years: fortune.cash, in_accounts: fortune.buildings }
}

fn expect_bounds(bounds: Bounds, amounts: [Int]) {
  expect amounts.min() == bounds.least and amounts.max() == bounds.most
}

test "each range runs from the least to the most that's earned, wherever the gap turns out to be" (
  number: CraterNumber,
  outlook: Outlook,
  building: Building,
  year: u8,
  choice: u8,
) {
  set_time_limit(120s)
  crater = Crater(number)
  boards = boards_of(crater, Game(crater).board).filter(it => it.rainfall < crater.outlet.rainfall)
  for board in [boards[year % boards.size], boards[boards.size - 1]] {
    // The gap matters most near the last shore.
    dry = plots
      .matching(it => not board.is_flooded(it))
      .sorted_by(it => (board.height(it) - crater.outlet.height).abs())
    (futures, rain) = (Futures(board, outlook), outlook.yearly_rain(board.history))
    for plot in [dry[0], dry[choice % dry.size]] {
      takings = possible_outlets(board).map(it => play_out(board, building, plot, rain, it))
      estimate = futures.estimate(building, plot)
      expect_bounds(estimate.this_year, takings.map(it => it.first_year))
      expect_bounds(estimate.in_all, takings.map(it => it.all_years))
      expect_bounds(estimate.at_end, takings.map(it => it.in_accounts))
    }
  }
}
