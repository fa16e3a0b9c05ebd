import ./fixtures { plot, ramp_board }

fn with_hotel() -> Board {
  var board = ramp_board()
  Work.build(plot("C4"), :hotel).carry_out(edit board, :you)
  board
}

test "a hotel is built, hauled two plots and 20 m uphill, and scrapped" {
  var board = with_hotel()
  expect board.ledger.cash(:you) == 140
  expect hauls_from(board, :you, plot("C4")) == [Haul { to: plot("E6"), price: 30 + 4 + 10 }]

  Work.haul(plot("C4"), plot("E6")).carry_out(edit board, :you)
  expect board.ledger.cash(:you) == 96
  expect board.ledger.building(plot("C4")) is none and board.ledger.building(plot("E6")) == :hotel

  Work.scrap(plot("E6")).carry_out(edit board, :you)
  expect board.ledger.cash(:you) == 160 and board.ledger.building(plot("E6")) is none
}

test "work that breaks a rule is refused" {
  var board = with_hotel()
  expect Work.build(plot("C5"), :hotel).carry_out(edit board, :you) fails Refusal.too_dear
  expect Work.build(plot("C5"), :vineyard)
    .carry_out(edit board, :you, held_back: 111) fails Refusal.too_dear
  expect Work.build(plot("C4"), :vineyard).price(board, :you) fails Refusal.occupied
  expect Work.haul(plot("C4"), plot("C5")).price(board, :you) fails Refusal.not_uphill
  expect Work.haul(plot("C4"), plot("D5")).price(board, :you) fails Refusal.not_yours
  expect Work.scrap(plot("C4")).price(board, :ark) fails Refusal.not_yours
  expect Work.scrap(plot("C5")).price(board, :you) fails Refusal.vacant
}

test "a building earns nothing in the year that it floods, and can't be saved afterward" {
  var board = with_hotel()
  board.rain_and_pay_rents(50, 700)
  expect board.ledger.cash(:you) == 180
  expect board.fortune(:you).total() == 180 + (100 + 100 + 5) + 3 * 40

  board.rain_and_pay_rents(1, 700)
  expect board.ledger.cash(:you) == 180
  expect board.fortune(:you).total() == 180 + 20
  expect Work.haul(plot("C4"), plot("E6")).price(board, :you) fails Refusal.flooded
  expect Work.scrap(plot("C4")).price(board, :you) fails Refusal.flooded
}
