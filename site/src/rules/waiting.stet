// Passing several years at once, with no move of the player's.
import ./advice { buildings_at_risk, have_same_warnings, seizure_risk, warnings_ignore_rivals }
import ./bidding { only_a_bidder_buys }
import ./board { Board }
import ./game { Game, Move }
import ./ledger { has_same_land }
import ./refusal { Refusal }

pub const shortest_wait = 2
pub const longest_wait = 5

// The board just before a year's rain, and just after it.
pub data PassedYear { number: Int, before: Board, after: Board }

// Something that the player has to see before another year goes by.
pub type Interruption = seizure | flood_warning | bank_warning

// `interruption` is what cut the wait short, unless the lake's filling did.
pub data Wait { years: List<PassedYear>, interruption: Interruption? }

spec fn may_wait(game: Game) -> Bool {
  game.phase != :over and game.envelope.count() == 0 and has_nothing_for_sale(game.board)
}

spec fn has_nothing_for_sale(board: Board) -> Bool {
  every lot in board.lots { board.ledger.owner(lot.plot) != :you }
}

spec fn is_quiet(board: Board) -> Bool {
  has_nothing_for_sale(board)
    and buildings_at_risk(board).is_empty()
    and seizure_risk(board) is none
}

pub fn check_wait(game: Game) {
  claim succeeds == may_wait(game)

  if game.phase == :over { fail Refusal.game_over }
  if game.envelope.count() > 0 { fail Refusal.wait_with_bid }
  if has_plot_at_auction(game.board) { fail Refusal.wait_with_lot }
}

fn has_plot_at_auction(board: Board) -> Bool {
  board.lots.any(lot => board.ledger.owner(lot.plot) == :you)
}

// This reads only the board, so where a wait stops gives away no secret.
fn interruption_on(board: Board) -> Interruption? {
  if has_plot_at_auction(board) { return :seizure }
  if not buildings_at_risk(board).is_empty() { return :flood_warning }
  if seizure_risk(board) is not none { return :bank_warning }
  none
}

// The first year's warnings were on screen when the player chose to wait. A later year's weren't,
// so the wait stops there.
pub fn wait_years(edit game: Game, most: Size) -> Wait {
  claim succeeds == may_wait(old game)
  claim if fails { identical(game, old game) }
  claim fails or by_hand(old game, result.years.size) is some(same) and identical(game, same)

  // No more years pass than were asked for, and fewer only if there's something to see.
  claim fails or game.board.history.size == old game.board.history.size + result.years.size
  claim fails or result.years.size <= most
  claim fails or result.years.size == most or game.phase == :over or not is_quiet(game.board)

  // No warning and no seized plot goes by unseen.
  claim fails or every passed in 1..result.years.size {
    by_hand(old game, passed) is some(later) and is_quiet(later.board)
  }

  // Nothing is bid, built, sold or borrowed for the player.
  claim has_only_passed(old game, game)

  check_wait(game)
  var years = List<PassedYear>()
  while years.size < most and game.phase != :over {
    invariant by_hand(old game, years.size) is some(same) and identical(game, same)
    invariant years.size <= most and game.envelope.count() == 0
    invariant every passed in 1..years.size {
      by_hand(old game, passed) is some(later) and is_quiet(later.board)
    }

    if not years.is_empty() and interruption_on(game.board) is some(interruption) {
      return Wait { years, interruption }
    }

    years.push(wait_one_year(edit game))
  }

  Wait { years, interruption: none }
}

fn wait_one_year(edit game: Game) -> PassedYear {
  proved require may_wait(game)
  claim succeeds and has_only_passed(old game, game)
  claim year_by_hand(old game) is some(same) and identical(game, same)
  claim game.board.history.size == old game.board.history.size + 1 and game.envelope.count() == 0

  if game.phase == :bidding { sit_out_auction(edit game) }
  (number, before) = (game.year(), copy game.board)
  game.play(:rain)
  PassedYear { number, before, after: game.board }
}

fn sit_out_auction(edit game: Game) {
  proved require may_wait(game) and game.phase == :bidding
  claim succeeds and has_only_passed(old game, game)
  claim after_pressing(old game, :open_bids) is some(same) and identical(game, same)
  claim game.phase == :building and game.board.history == old game.board.history

  // The warnings that come just before the rain are the ones that the year began with.
  claim have_same_warnings(game.board, old game.board)

  game.play(:open_bids)
  proof only_a_bidder_buys(game.outcomes, old game.board, old game.envelope)
  proof warnings_ignore_rivals(game.board, old game.board)
}

// The only moves since have opened the bids or let it rain, and the player has the same plots, with
// the same buildings on them.
spec fn has_only_passed(before: Game, after: Game) -> Bool {
  before.moves.size <= after.moves.size
    and (every at, move in after.moves {
      if at < before.moves.size { move == before.moves[at] } else { move is :open_bids | :rain }
    })
    and has_same_land(before.board.ledger, after.board.ledger, :you)
}

// The game after pressing "Open the bids" and "Let it rain" for this many years.
spec fn by_hand(game: Game, years: Int) -> Game? {
  if years <= 0 { game } else { year_by_hand(try by_hand(game, years - 1)) }
}

spec fn year_by_hand(game: Game) -> Game? {
  after_pressing(
    if game.phase == :bidding { try after_pressing(game, :open_bids) } else { game },
    :rain,
  )
}

fn after_pressing(take game: Game, move: Move) -> Game? {
  game.play(move) catch _ { return none }
  game
}
