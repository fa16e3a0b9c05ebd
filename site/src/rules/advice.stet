// What the player is told about floods and seizures. It's worked out from a Board, so it can't give
// away a gap's true height or the coming rain.
import ../land/chart { only_rises }
import ./bank { call_in, excess_debt }
import ./board { Board, is_under_water, property_worth, same_land_same_worth }
import ./forecast { Forecast, Outlook, fate }
import ./game { Game, share_a_crater, the_lake_stops_at_the_outlet }
import ./ledger { has_same_land, rents_due }
import ./sites { is_flooded, sites_after }

// `years` counts rains from now, and the coming rain is 1.
pub type Flooding = floods(years: Int) | may_flood(years: Int) | may_stay_dry | stays_dry

// A forecast only guesses where the lake will stop. So it gives the date, and the survey says how
// sure the flood is.
pub fn flooding(board: Board, forecast: Forecast, plot: Size) -> Flooding {
  // The lake will rise further, to the lowest gap, and each gap is within its surveyed range.
  spec height = board.height(plot)
  spec must_flood = (every gap in board.chart.gaps { height < gap.lowest })
    or (every level in board.levels() { height <= level })
  spec is_above_a_gap = any gap in board.chart.gaps { height >= gap.highest }
  claim (result is :floods(_)) == must_flood
  claim (result is :stays_dry) == (is_above_a_gap and not must_flood)

  years = forecast.years_until(plot, :flooded)
  match fate(board, plot) {
    :doomed => :floods(years else panic("a forecast reaches every plot that must flood"))
    :uncertain => :may_flood(years else return :may_stay_dry)
    :safe => :stays_dry
  }
}

// A plot that's said to stay dry is dry at every moment of the game. One that's given a firm date
// is under water by the end.
pub proof fn sure_advice_comes_true(now: Game, later: Game, forecast: Forecast, plot: Size) {
  require share_a_crater(now, later) and now.phase != :over and plot < now.board.sites.size

  spec is_dry = not later.board.is_flooded(plot)
  spec has_escaped = is_dry and later.phase == :over
  claim if flooding(now.board, forecast, plot) returns :stays_dry { is_dry }
  claim if flooding(now.board, forecast, plot) returns :floods(_) { not has_escaped }

  // The sentence on a plot's card comes straight from its fate.
  claim if fate(now.board, plot) returns :safe { is_dry }
  claim if fate(now.board, plot) returns :doomed { not has_escaped }

  // The lake still has some way to rise.
  the_lake_stops_at_the_outlet(now)

  // It rises to the outlet, which is within the survey's range, and no further.
  the_lake_stops_at_the_outlet(later)
}

// The player's buildings that a wet year would flood, if the lowest gap were as high as the survey
// allows. That's the level at which the chart's stages end.
pub fn buildings_at_risk(board: Board) -> List<Size> {
  // A dry building of yours is named just when some rain, up to the wet outlook's, would flood it.
  // The water only rises in any chart that Crater.new makes.
  spec wet = Outlook.wet.yearly_rain(board.history)
  claim not only_rises(board.chart.stages) or every plot: Size {
    result.has(plot)
      == (has_your_dry_building(board, plot) and any rain in 0..=wet {
        is_under_water(board.chart.value, board.rainfall + rain, plot)
      })
  }

  levels = board.chart.levels_after(board.rainfall + Outlook.wet.yearly_rain(board.history))
  board.dry_plots_of(:you).filter(plot => {
    board.ledger.building(plot) is not none and is_flooded(board.chart.grounds[plot], levels)
  })
}

spec fn has_your_dry_building(board: Board, plot: Size) -> Bool {
  is_your_dry_land(board, plot) and board.ledger.building(plot) is not none
}

spec fn is_your_dry_land(board: Board, plot: Size) -> Bool {
  board.ledger.owner(plot) == :you and board.sites.get(plot)?.zone != :flooded
}

// The most that the bank's call could leave the player short, or none if it could seize nothing of
// theirs. More rain may bring a plot to the waterfront, so the wettest year isn't always the worst.
pub fn seizure_risk(board: Board) -> Int? {
  spec wet = Outlook.wet.yearly_rain(board.history)
  spec has_dry_land = any plot: Size { is_your_dry_land(board, plot) }

  claim (result is not none) == (has_dry_land and any rain in 0..=wet { short_by(board, rain) > 0 })
  claim if result is some(worst) {
    (every rain in 0..=wet { short_by(board, rain) <= worst })
      and any rain in 0..=wet { short_by(board, rain) == worst }
  }

  if board.ledger.debt(:you) == 0 or board.dry_plots_of(:you).is_empty() { return none }
  var worst = 0
  for rain in 0..=Outlook.wet.yearly_rain(board.history) {
    worst = max(worst, shortfall_after(copy board, rain))
  }

  if worst > 0 { worst } else { none }
}

// None of your land is seized unwarned, unless more fell than the wet outlook said. Nothing calls
// this. It's proved to return true.
pub fn no_seizure_comes_unwarned(take game: Game) -> ProofOnly<Bool> {
  claim result

  (risk, wet) = (seizure_risk(game.board), Outlook.wet.yearly_rain(game.board.history))
  game.play(:rain) catch _ { return proof_only(true) }
  board = game.board
  proof_only(
    board.history[board.history.size - 1] > wet
      or risk is not none
      or every lot in board.lots { board.ledger.owner(lot.plot) != :you }
  )
}

// The warnings depend on the water and on what's yours, and not on what the rivals do.
pub proof fn warnings_ignore_rivals(one: Board, other: Board) {
  require identical(one.chart, other.chart) and one.has_bank == other.has_bank
  require identical(one.history, other.history) and one.rainfall == other.rainfall
  require one.sites == other.sites
  require has_same_land(one.ledger, other.ledger, :you)
  require one.ledger.cash(:you) == other.ledger.cash(:you)
  require one.ledger.debt(:you) == other.ledger.debt(:you)
  claim have_same_warnings(one, other)

  prove every rain: Int { short_by(one, rain) == short_by(other, rain) } by {
    if 0 <= one.rainfall + rain <= Int.max_value() {
      same_land_same_worth(
        one.ledger,
        other.ledger,
        :you,
        sites_after(one.chart.value, one.rainfall + rain),
      )
    }
  }
}

pub spec fn have_same_warnings(one: Board, other: Board) -> Bool {
  (if seizure_risk(one) returns first and seizure_risk(other) returns second { first == second })
    and if buildings_at_risk(one) returns first and buildings_at_risk(other) returns second {
      every plot: Size { first.has(plot) == second.has(plot) }
    }
}

// How far your debt and its interest would be above your limit and your cash, after this much rain.
spec fn short_by(board: Board, rain: Int) -> Int {
  rainfall = board.rainfall + rain
  if not (0 <= rainfall <= Int.max_value()) { return 0 }
  (ledger, sites) = (board.ledger, sites_after(board.chart.value, rainfall))
  owed = ledger.debt(:you) + (3 * ledger.debt(:you) + 9) / 10
  limit = if board.has_bank { property_worth(ledger.deeds, :you, sites) / 2 } else { 0 }
  owed - limit - ledger.cash(:you) - rents_due(ledger.deeds, :you, sites)
}

// No outlet stops this rain, so the water can rise to where the chart's stages end.
fn shortfall_after(take board: Board, rain: Int) -> Int {
  claim result == max(0, short_by(old board, rain))

  board.rain_and_pay_rents(rain, board.rainfall + rain)
  call_in(edit board, :you)
  excess_debt(board, :you)
}
