import ./fixtures { plot, ramp_board }

// You have two waterfront plots and an inland one, which come to $205k.
test "the limit is half of your dry land and three years' rent, rounded down" {
  var board = ramp_board()
  expect credit_limit(board, :you) == 102 and credit_limit(board, :dunes) == 0

  board.ledger.set_building(plot("C4"), :hotel)
  expect credit_limit(board, :you) == (205 + 3 * 40) / 2

  // Row C floods, which gives E6 a view.
  board.rain_and_pay_rents(51, 700)
  expect credit_limit(board, :you) == 10
}

test "you can borrow from $1k up to your limit, and are worth no more for it" {
  var board = ramp_board()
  expect borrow(edit board, :you, each(Int.min_value(), -1, 0)) fails Refusal.no_amount
  expect borrow(edit board, :you, each(103, Int.max_value())) fails Refusal.over_limit

  borrow(edit board, :you, 101)
  borrow(edit board, :you, 1)
  expect borrow(edit board, :you, 1) fails Refusal.over_limit
  expect board.ledger.cash(:you) == 402 and board.ledger.debt(:you) == 102
  expect board.fortune(:you).total() == 300 + 205
}

test "you can repay up to your debt, from cash that isn't in bids" {
  var board = ramp_board()
  borrow(edit board, :you, 100)
  expect repay(edit board, :you, each(Int.min_value(), 0), 0) fails Refusal.no_amount
  expect repay(edit board, :you, 101, 0) fails Refusal.more_than_owed
  expect repay(edit board, :you, 41, 360) fails Refusal.too_dear

  repay(edit board, :you, 40, 360)
  repay(edit board, :you, 60, 0)
  expect board == ramp_board()
}

test "losing a building can leave you over your limit, with nothing left to borrow" {
  var board = ramp_board()
  board.ledger.set_building(plot("C4"), :hotel)
  borrow(edit board, :you, 162)
  board.ledger.set_building(plot("C4"), none)
  expect unused_credit(board, :you) == 0 and board.ledger.debt(:you) == 162
}

expect [0, 1, 3, 4, 10, 11, 89].map(debt => interest_on(debt)) == [0, 1, 1, 2, 3, 4, 27]

// Your limit is $102k, and a debt of $100k grows to $130k.
test "the bank calls in just what's over the limit, or all your cash if that's less" {
  (borrowed, cash, expected) = each(
    (78, 50, (50, 102)),
    (79, 50, (49, 102)),
    (100, 28, (0, 102)),
    (100, 27, (0, 103)),
    (100, 0, (0, 130)),
  )
  var board = ramp_board()
  borrow(edit board, :you, borrowed)
  board.ledger.charge(:you, board.ledger.cash(:you) - cash)
  call_in(edit board, :you)
  expect (board.ledger.cash(:you), board.ledger.debt(:you)) == expected
}
