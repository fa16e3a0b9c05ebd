import random
import ../land/crater { Crater }
import ../land/plots
import ./bank { unused_credit }
import ./buildings { Building }
import ./fixtures { plot }
import ./forecast { Outlook }
import ./game { Move }
import ./record { CraterNumber, replay }
import ./sample_games { creeping_debt, game_after, hotel_game, overbuilding }

// The years that were passed, and what cut the wait short.
fn wait_for(edit game: Game, most: Int) -> (List<Int>, Interruption?) {
  wait = wait_years(edit game, most)
  (wait.years.map(year => year.number), wait.interruption)
}

test "a wait opens each year's bids, unless they're open already, and lets it rain" {
  var game = game_after(hotel_game())
  expect wait_for(edit game, 2) == ([1, 2], none)
  expect wait_for(edit game, 2) == ([3, 4], none)
  expect game.moves
    == hotel_game() + [:rain, :open_bids, :rain, :open_bids, :rain, :open_bids, :rain]
}

test "a wait ends when the lake fills, and there's none after that" {
  var game = game_after(hotel_game())
  for most in [5, 5, 3] { expect wait_for(edit game, most).0.size == most }
  expect wait_for(edit game, 5) == ([14, 15, 16], none) and game.phase == :over
  expect wait_years(edit game, 2) fails Refusal.game_over
}

test "you can't wait with a bid in, or with a plot that you've offered or the bank has seized" {
  (moves, refusal) = each<(List<Move>, Refusal)>(
    ([Move.bid(plot("J13"), 100)], Refusal.wait_with_bid),
    ([Move.offer(plot("P6"), 100)], Refusal.wait_with_lot),
    (overbuilding() + [:rain, :open_bids, :rain], Refusal.wait_with_lot),
  )
  var game = game_after(moves)
  expect wait_years(edit game, 2) fails refusal
  expect game == game_after(moves)
}

test "a wait stops at a flood warning, and the next one goes past it" {
  var game = game_after([])
  expect wait_for(edit game, 5) == ([1], :flood_warning)
  expect game.phase == :bidding and buildings_at_risk(game.board) == [plot("P6")]
  expect wait_for(edit game, 3) == ([2, 3, 4], none) and game.board.is_flooded(plot("P6"))
}

test "a wait stops at the bank's warning, but isn't cut short by one that comes as it ends" {
  (most, interruption) = each((5, some(Interruption.bank_warning)), (2, none))
  var game = game_after(creeping_debt())
  expect wait_for(edit game, most) == ([1, 2], interruption)
  expect game.phase == :bidding and seizure_risk(game.board) == 8
}

test "a warning that was up before the wait counts for one rain, and a seizure stops it too" {
  var game = game_after(overbuilding())
  expect buildings_at_risk(game.board) == [plot("D4")]
  expect wait_for(edit game, 5) == ([1], :flood_warning)
  expect wait_for(edit game, 5) == ([2], :seizure) and game.board.is_seized(plot("J13"))
}

// Buys a plot and builds on credit, and perhaps lets it rain, so that a wait starts in either step.
fn speculate(edit game: Game, edit rng: random.Rng) {
  if game.phase == :bidding {
    _ = game.play(:bid(rng.below(plots.all.size), 20)) catch _ {}
    game.play(:open_bids)
  }

  for owned in game.board.dry_plots_of(:you) {
    _ = game.play(:borrow(rng.below(unused_credit(game.board, :you) + 1))) catch _ {}
    _ = game.play(:work(:build(owned, Building.all[rng.below(3)]))) catch _ {}
  }

  if rng.below(2) == 0 { game.play(:rain) }
}

fn has_warning(board: Board) -> Bool {
  not buildings_at_risk(board).is_empty() or seizure_risk(board) is not none
}

fn is_selling(board: Board) -> Bool {
  board.dry_plots_of(:you).any(plot => board.lot(plot) is not none)
}

// A player who presses the two buttons until there's something to see.
fn wait_by_hand(take game: Game, most: Int) -> Game {
  for _ in 0..most {
    if game.phase == :bidding { game.play(:open_bids) }
    game.play(:rain)
    if game.phase == :over or has_warning(game.board) or is_selling(game.board) { break }
  }

  game
}

// Whatever the year took was warned of on `seen`, unless more fell than the wet outlook said.
fn expect_no_surprise(year: PassedYear, seen: Board?) {
  rain = year.after.history[year.after.history.size - 1]
  if rain > Outlook.wet.yearly_rain(year.before.history) { return }
  for owned in year.before.dry_plots_of(:you) {
    if year.after.is_flooded(owned) and year.before.ledger.building(owned) is not none {
      expect seen is some(board) and buildings_at_risk(board).has(owned)
    }

    if year.after.is_seized(owned) {
      expect seen is some(board) and seizure_risk(board) is not none
    }
  }
}

test "in whole games, a wait is the same as pressing on by hand, and takes nothing unwarned" (
  number: CraterNumber,
  seed: u32,
  has_bank: Bool,
) {
  set_time_limit(240s)
  crater = Crater(number)
  var game = Game(crater, has_bank: has_bank), rng = random.new(seed)
  while game.phase != :over {
    speculate(edit game, edit rng)
    if game.phase == :over or is_selling(game.board) { continue }
    (start, most) = (copy game, 2 + rng.below(4))
    years = wait_years(edit game, most).years
    expect game == wait_by_hand(start, most)
    expect years.size == game.board.history.size - start.board.history.size
    expect game.board.ledger.plots_of(:you) == start.board.ledger.plots_of(:you)
    for at, year in years {
      expect_no_surprise(year, if at == 0 { start.board } else { none })
    }
  }

  expect replay(crater, game.moves, has_bank) == game
}
