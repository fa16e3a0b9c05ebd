// The amounts are yours, Noa Ark's, and so on.
fn sale(reserve: Int, amounts: [Int]) -> Sale? {
  bids =
    List.filled_by(amounts.size, i => Bid { bidder: Developer.all[i], plot: 0, amount: amounts[i] })
  decide(reserve, bids)
}

expect sale(10, [30, 70, 45, 5]) == Sale { buyer: :ark, price: 45 }
expect sale(10, [5, 9, 80]) == Sale { buyer: :dunes, price: 10 }
expect sale(10, [10]) == Sale { buyer: :you, price: 10 }
expect sale(10, [40, 40]) == Sale { buyer: :you, price: 40 }
expect sale(10, [9, 9]) is none
expect sale(10, []) is none
