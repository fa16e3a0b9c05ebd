// Passing several years at once, with no move of the player's.
import ./advice { buildings_at_risk, seizure_risk }
import ./board { Board }
import ./game { Game }
import ./refusal { Refusal }

pub const shortest_wait = 2
pub const longest_wait = 5

// The board just before a year's rain, and just after it.
pub data PassedYear { number: Int, before: Board, after: Board }

// Something that the player has to see before another year goes by.
pub type Interruption = seizure | flood_warning | bank_warning

// `interruption` is what cut the wait short, unless the lake's filling did.
pub data Wait { years: List<PassedYear>, interruption: Interruption? }

pub fn check_wait(game: Game) {
  if game.phase == :over { fail Refusal.game_over }
  if game.envelope.count() > 0 { fail Refusal.wait_with_bid }
  if has_plot_at_auction(game.board) { fail Refusal.wait_with_lot }
}

fn has_plot_at_auction(board: Board) -> Bool {
  board.lots.any(lot => board.ledger.owner(lot.plot) == :you)
}

// This reads only the board, so where a wait stops gives away no secret.
fn interruption_on(board: Board) -> Interruption? {
  if has_plot_at_auction(board) { return :seizure }
  if not buildings_at_risk(board).is_empty() { return :flood_warning }
  if seizure_risk(board) is not none { return :bank_warning }
  none
}

// The first year's warnings were on screen when the player chose to wait. A later year's weren't,
// so the wait stops there.
pub fn pass_years(edit game: Game, most: Int) -> Wait {
  check_wait(game)
  var years = List<PassedYear>()
  while years.size < most and game.phase != :over {
    if not years.is_empty() and interruption_on(game.board) is some(interruption) {
      return Wait { years, interruption }
    }

    years.push(pass_year(edit game))
  }

  Wait { years, interruption: none }
}

fn pass_year(edit game: Game) -> PassedYear {
  if game.phase == :bidding { game.play(:open_bids) }
  (number, before) = (game.year(), copy game.board)
  game.play(:rain)
  PassedYear { number, before, after: game.board }
}
