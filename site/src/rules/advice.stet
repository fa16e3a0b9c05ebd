// What the player is told about floods. It's worked out from a Board, so it can't give away a gap's
// true height or the coming rain.
import ./board { Board, is_under_water }
import ./forecast { Forecast, Outlook }

// `years` counts rains from now, and the coming rain is 1.
pub type Flooding = floods(years: Int) | stays_dry

pub fn flooding(board: Board, forecast: Forecast, plot: Size) -> Flooding {
  // The lake will rise further, to the lowest gap, and each gap is within its surveyed range.
  spec height = board.height(plot)
  spec must_flood = (every gap in board.chart.gaps { height < gap.lowest })
    or (every level in board.levels() { height <= level })
  spec is_above_a_gap = any gap in board.chart.gaps { height >= gap.highest }
  claim (result is :floods(_)) == must_flood
  claim (result is :stays_dry) == (is_above_a_gap and not must_flood)

  :floods(forecast.years_until(plot, :flooded) else return :stays_dry)
}

// The player's buildings that a wet year could flood.
pub fn buildings_at_risk(board: Board) -> List<Size> {
  // A dry building of yours is named just when some rain, up to the wet outlook's, would flood it.
  spec wet = Outlook.wet.yearly_rain(board.history)
  claim every plot: Size {
    result.has(plot)
      == (has_your_dry_building(board, plot) and any rain in 0..=wet {
        is_under_water(board.chart.value, board.rainfall + rain, plot)
      })
  }

  forecast = Forecast(board, :wet)
  board.dry_plots_of(:you).filter(plot => {
    board.ledger.building(plot) is not none and forecast.years_until(plot, :flooded) == 1
  })
}

spec fn has_your_dry_building(board: Board, plot: Size) -> Bool {
  board.ledger.owner(plot) == :you
    and board.ledger.building(plot) is not none
    and not board.is_flooded(plot)
}
