// Sealed bids. The highest wins, and pays only what the next highest offered.
import ./ledger { Developer }

pub const bids_a_year = 3

// `caller` put the plot up for auction, either to buy it or to sell it. If no developer did, the
// bank has seized it.
pub data Lot { key plot: Size, reserve: Int, caller: Developer? }

pub fn Lot.is_seized(self) -> Bool { @caller is none }

pub data Bid { bidder: Developer, plot: Size, amount: Int }

pub data Sale { buyer: Developer, price: Int }

// Of equal bids, the first wins.
pub fn decide(reserve: Int, bids: [Bid]) -> Sale? {
  claim (result is none) == (every bid in bids { bid.amount < reserve })
  claim if result is some(sale) {
    any winner in 0..bids.size {
      bids[winner].bidder == sale.buyer
        and sale.price <= bids[winner].amount
        and is_fair_price(sale.price, reserve, bids, winner)
        and every earlier in bids[..winner] { earlier.amount < bids[winner].amount }
    }
  }

  var winner = 0
  for at, bid in bids {
    // The winner so far is the first of the highest bids.
    invariant every earlier in bids[..at] { earlier.amount <= bids[winner].amount }
    invariant every earlier in bids[..winner] { earlier.amount < bids[winner].amount }

    if bid.amount > bids[winner].amount { winner = at }
  }

  best = try bids.get(winner)
  if best.amount < reserve { return none }
  var price = reserve
  for at, bid in bids {
    invariant is_fair_price(price, reserve, bids[..at], winner)

    if at != winner { price = max(price, bid.amount) }
  }

  Sale { buyer: best.bidder, price }
}

// The price meets the reserve and every losing bid, and is no higher than that needs.
spec fn is_fair_price(price: Int, reserve: Int, bids: [Bid], winner: Int) -> Bool {
  price >= reserve
    and (every at, bid in bids { at == winner or bid.amount <= price })
    and (price == reserve or any at, bid in bids { at != winner and bid.amount == price })
}
