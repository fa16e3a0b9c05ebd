// Nobody can act on a secret. Each function here plays two games that differ in the coming weather,
// the true height of the gap or the player's sealed bids, and compares them. Nothing calls these.
// They're proved to return true for any two games.
part of game

// Two craters with the same chart and the same rainfall record start with the same board.
pub fn the_start_keeps_secrets(one: Crater, other: Crater, has_bank: Bool) -> ProofOnly<Bool> {
  proved require identical(one.chart, other.chart)
  proved require every year in 0..9 {
    weather.rain_in(one.number, year) == weather.rain_in(other.number, year)
  }

  claim result

  (first, second) = (Game(one, has_bank: has_bank), Game(other, has_bank: has_bank))
  proof_only(look_alike(first, second))
}

// Two games that look alike take the same moves, and go on looking alike until different rain
// falls in them, or one lake finds its gap.
pub fn a_move_keeps_secrets(take one: Game, take other: Game, move: Move) -> ProofOnly<Bool> {
  proved require look_alike(one, other)
  claim result

  (first, second) = (refusal_of(edit one, move), refusal_of(edit other, move))
  is_revealed = move is :rain
    and (one.board.history != other.board.history or one.phase == :over or other.phase == :over)
  proof_only(first == second and (is_revealed or look_alike(one, other)))
}

// The board shows that a plot is wanted, and never how much was bid for it.
pub fn a_bid_stays_sealed(
  take one: Game,
  take other: Game,
  plot: Size,
  low: Int,
  high: Int,
) -> ProofOnly<Bool> {
  proved require identical(one.board, other.board)
  claim result

  one.play(:bid(plot, low)) catch _ { return proof_only(true) }
  other.play(:bid(plot, high)) catch _ { return proof_only(true) }
  proof_only(identical(one.board, other.board))
}

// With the same board in front of them, the rivals make the same bids, whatever else differs.
pub fn rivals_bid_from_the_board(take one: Game, take other: Game) -> ProofOnly<Bool> {
  proved require identical(one.board, other.board)
  claim result

  one.play(:open_bids) catch _ { return proof_only(true) }
  other.play(:open_bids) catch _ { return proof_only(true) }
  proof_only(
    one.outcomes.size == other.outcomes.size and every at,
    outcome in one.outcomes {
      rivals_part(outcome.bids) == rivals_part(other.outcomes[at].bids)
    },
  )
}

spec fn rivals_part(bids: [Bid]) -> List<Bid> { bids.filter(bid => bid.bidder != :you) }

// The player can't tell these games apart, except by their craters' numbers.
spec fn look_alike(one: Game, other: Game) -> Bool {
  identical(one.board, other.board)
    and one.phase == other.phase
    and identical(one.envelope, other.envelope)
    and identical(one.outcomes, other.outcomes)
}

fn refusal_of(edit game: Game, move: Move) -> Refusal? {
  game.play(move) catch refusal { return refusal }
  none
}
