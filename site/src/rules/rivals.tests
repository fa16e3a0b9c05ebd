import ./fixtures { plot, ramp_board }

test "a low plot tempts the rival who expects drought, and not the one who expects floods" {
  var board = ramp_board()
  board.lots = [Lot { plot: plot("D4"), reserve: 5, caller: :you }]
  expect Rival.dunes.bids(board).map(it => it.plot) == [plot("D4")]
  expect Rival.ark.bids(board).is_empty()
}

test "a rival hauls a building out of the water's way, or scraps it if there's nowhere to go" {
  var board = ramp_board()
  board.ledger.sell(plot("D5"), :lately, 0)
  board.ledger.sell(plot("C4"), :ark, 0)
  board.ledger.set_building(plot("C4"), :bathhouse)
  expect Rival.ark.next_work(board) == :scrap(plot("C4"))

  board.ledger.sell(plot("C4"), :dunes, 0)
  expect Rival.dunes.next_work(board) is none

  board.ledger.sell(plot("D5"), :dunes, 0)
  board.rain_and_pay_rents(50, 700)
  expect Rival.dunes.next_work(board) == :haul(plot("C4"), plot("D5"))
}

test "a rival keeps to three bids, and to its cash" {
  var board = ramp_board()
  board.ledger.charge(:dunes, each(0, 280, 300))
  board.lots = ["D1", "D2", "D3", "D4"].map(it => Lot { plot: plot(it), reserve: 1, caller: :you })
  bids = Rival.dunes.bids(board)
  expect bids.size <= 3 and bids.sum(it => it.amount) <= board.ledger.cash(:dunes)
}

test "a rival doesn't offer a plot that the bank has seized" {
  var board = ramp_board()
  for name in ["C6", "C7"] {
    board.ledger.sell(plot(name), :lately, 0)
    board.ledger.set_building(plot(name), :bathhouse)
  }

  expect Rival.lately.offer(board)?.plot == plot("C6")
  board.lots = [Lot { plot: plot("C6"), reserve: 44, caller: none }]
  expect Rival.lately.offer(board)?.plot == plot("C7")
}
