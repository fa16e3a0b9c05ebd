// A year's auction, from the player's first bid to the last sale.
import ./auction { Bid, Lot, Sale, bids_a_year, decide }
import ./bank { limit_of }
import ./board { Board }
import ./ledger { Developer, Ledger }
import ./refusal { Refusal }
import ./rivals { Rival }
import ./seizure { is_seized_from, seizures }
import ./works { check_usable }

// The player's sealed bids. They're kept off the board, so that no rival can read them.
pub type Envelope { amounts: Map<Size, Int> = Map() }

pub fn Envelope.new() -> Envelope { Envelope {} }

pub fn Envelope.amount(self, plot: Size) -> Int? { @amounts.get(plot) }

pub fn Envelope.count(self) -> Int { @amounts.size }

pub fn Envelope.total(self) -> Int { @amounts.values().sum() }

// No plot is up for auction twice, under water or for nothing. Only the bank can put one there
// against its owner's will.
pub spec fn has_fair_lots(board: Board) -> Bool {
  (every lot in board.lots { is_fair_lot(lot, board) }) and every later, lot in board.lots {
    every earlier in 0..later { board.lots[earlier].plot != lot.plot }
  }
}

spec fn is_fair_lot(lot: Lot, board: Board) -> Bool {
  owner = board.ledger.owner(lot.plot)
  lot.reserve > 0
    and board.sites.get(lot.plot)?.zone != :flooded
    and if lot.is_seized() { owner is not none } else { owner is none or owner == lot.caller }
}

// The player has at most three bids, and can pay for them all. Each is for a plot that's up for
// auction and isn't theirs, and meets its reserve.
pub spec fn Envelope.is_valid(self, board: Board) -> Bool {
  @amounts.size <= 3
    and @amounts.values().sum() <= board.ledger.cash(:you)
    and every plot, amount in @amounts {
      amount > 0
        and board.ledger.owner(plot) != :you
        and any lot in board.lots { lot.plot == plot and lot.reserve <= amount }
    }
}

// A new bid takes the place of any that the player has made for the same plot.
pub spec fn Envelope.allows_bid(self, board: Board, plot: Size, amount: Int) -> Bool {
  owner = board.ledger.owner(plot)
  not board.is_flooded(plot)
    and (owner is none or (owner != :you and board.lot(plot) is not none))
    and (@amounts.has(plot) or @amounts.size < 3)
    and amount >= board.reserve(plot)
    and @amounts.values().sum() - (@amounts.get(plot) else 0) + amount <= board.ledger.cash(:you)
}

// Makes a bid, or changes one. A bid for unowned land also puts it up for auction.
pub fn Envelope.bid(edit self, edit board: Board, plot: Size, amount: Int) {
  proved require has_fair_lots(board) and @is_valid(board)
  claim has_fair_lots(board) and @is_valid(board)

  @check_bid(board, plot, amount)
  if board.lot(plot) is none {
    board.lots.push(Lot { plot, reserve: board.reserve(plot), caller: :you })
  }

  @amounts[plot] = amount
}

pub fn Envelope.check_bid(self, board: Board, plot: Size, amount: Int) {
  owner = board.ledger.owner(plot)
  if board.is_flooded(plot) { fail Refusal.flooded }
  if owner == :you { fail Refusal.already_yours }
  if owner is not none and board.lot(plot) is none { fail Refusal.not_for_sale }
  if not @amounts.has(plot) and @count() >= bids_a_year { fail Refusal.too_many_bids }
  if amount < board.reserve(plot) { fail Refusal.below_reserve }
  if amount > @most_for(board, plot) { fail Refusal.too_dear }
}

// The player has to be able to pay for all of their bids at once.
pub fn Envelope.most_for(self, board: Board, plot: Size) -> Int {
  board.ledger.cash(:you) - @total() + (@amount(plot) else 0)
}

// Takes back the player's bid for a plot, or their offer of it.
pub fn Envelope.withdraw(edit self, edit board: Board, plot: Size) {
  proved require has_fair_lots(board) and @is_valid(board)
  claim has_fair_lots(board) and @is_valid(board)

  if not @amounts.has(plot) and board.lot(plot)?.caller != :you {
    fail if board.is_seized(plot) { Refusal.seized } else { Refusal.nothing_to_withdraw }
  }

  @amounts.retain((other, _) => other != plot)
  board.lots.retain(lot => lot.plot != plot or lot.caller != :you)
}

pub fn offer(edit board: Board, plot: Size, reserve: Int) {
  check_usable(board, :you, plot)
  if reserve < 1 { fail Refusal.no_price }
  board.lots.push(Lot { plot, reserve, caller: :you })
}

// Each seized lot is from a developer who owes more than their limit.
pub spec fn seizes_only_from_the_short(board: Board) -> Bool {
  every lot in board.lots {
    not lot.is_seized()
      or (board.ledger.owner(lot.plot) is some(owner)
        and is_seized_from(lot, board, owner)
        and board.ledger.debt(owner) > limit_of(board, owner))
  }
}

// A year's auction begins with what the bank has seized, and then the rivals' lots.
pub fn call_lots(edit board: Board) {
  proved require board.lots.is_empty()
  claim has_fair_lots(board) and seizes_only_from_the_short(board)
  claim every lot in board.lots { lot.caller != :you }
  claim every developer: Developer {
    every lot in seizures(old board, developer) { board.lots.has(lot) }
  }

  seized = Developer.all.map(developer => seizures(board, developer))
  for done, lots in seized {
    invariant has_fair_lots(board) and seizes_only_from_the_short(board)
    invariant every lot in board.lots {
      lot.is_seized() and board.ledger.owner(lot.plot) is some(owner) and Int(owner) < done
    }

    invariant every at in 0..done {
      every lot in seized[at] { board.lots.has(lot) }
    }

    board.lots += lots
  }

  for rival in Rival.all {
    invariant has_fair_lots(board) and seizes_only_from_the_short(board)
    invariant every lot in board.lots { lot.caller != :you }
    invariant every lots in seized {
      every lot in lots { board.lots.has(lot) }
    }

    if rival.nomination(board) is some(lot) { board.lots.push(lot) }
    if rival.offer(board) is some(lot) { board.lots.push(lot) }
  }
}

pub data Outcome { lot: Lot, seller: Developer?, bids: List<Bid>, sale: Sale? }

// The rivals' bids for a plot. They're worked out from the board, and from nothing else.
pub spec fn rivals_bids_for(plot: Size, board: Board) -> List<Bid> {
  (Rival.ark.bids(board) + Rival.dunes.bids(board) + Rival.lately.bids(board)).filter(
    bid => bid.plot == plot
  )
}

spec fn Envelope.bids_for(self, plot: Size) -> List<Bid> {
  if @amount(plot) is some(amount) { [Bid { bidder: :you, plot, amount }] } else { [] }
}

// A lot gets every bid that was made for its plot and no other, and goes to the best of them.
spec fn Outcome.is_fair(self, lot: Lot, board: Board, envelope: Envelope) -> Bool {
  @lot == lot
    and @seller == board.ledger.owner(lot.plot)
    and @bids == envelope.bids_for(lot.plot) + rivals_bids_for(lot.plot, board)
    and @sale == decide(lot.reserve, @bids)
}

pub spec fn are_fair(outcomes: [Outcome], board: Board, envelope: Envelope) -> Bool {
  outcomes.size == board.lots.size
    and every at, lot in board.lots { outcomes[at].is_fair(lot, board, envelope) }
}

// What a developer was paid for this lot, or less than zero if they bought it.
pub spec fn Outcome.proceeds(self, developer: Developer) -> Int {
  sale = @sale else return 0
  if developer == sale.buyer { -sale.price } else if @seller == developer { sale.price } else { 0 }
}

// What this lot fetched, if the bank had seized it from this developer.
spec fn Outcome.forced_price(self, developer: Developer) -> Int {
  if @lot.is_seized() and @seller == developer { @sale?.price else 0 } else { 0 }
}

// The developer has paid for what they bought and been paid for what they sold, except that the
// price of a seized plot has gone toward their debt first.
pub spec fn has_settled_up(
  developer: Developer,
  outcomes: [Outcome],
  before: Ledger,
  after: Ledger,
) -> Bool {
  paid_off = min(before.debt(developer), outcomes.sum(it => it.forced_price(developer)))
  after.debt(developer) == before.debt(developer) - paid_off
    and after.cash(developer)
      == before.cash(developer) + outcomes.sum(it => it.proceeds(developer)) - paid_off
}

// Each plot that was sold has gone to its buyer, and its price to its seller or their debt. No
// other plot or money has changed hands.
pub spec fn is_settled(outcomes: [Outcome], before: Ledger, after: Ledger) -> Bool {
  (every outcome in outcomes {
    after.owner(outcome.lot.plot) == (outcome.sale?.buyer else outcome.seller)
  })
    and (every plot: Size {
      after.owner(plot) == before.owner(plot)
        or any outcome in outcomes { outcome.lot.plot == plot }
    })
    and (every plot: Size { after.building(plot) == before.building(plot) })
    and every developer: Developer { has_settled_up(developer, outcomes, before, after) }
}

// A plot changes hands only if it's dry and up for auction, and any owner put it there or had it
// seized.
pub spec fn only_lots_change_hands(before: Board, after: Ledger) -> Bool {
  every plot: Size {
    owner = before.ledger.owner(plot)
    after.owner(plot) == owner
      or (before.sites.get(plot)?.zone != :flooded and any lot in before.lots {
        lot.plot == plot and (owner is none or owner == lot.caller or lot.is_seized())
      })
  }
}

// The player's bid is opened first, so it wins a tie.
pub fn open_bids(edit board: Board, envelope: Envelope) -> List<Outcome> {
  proved require has_fair_lots(board)
  claim board.lots.is_empty()
  claim are_fair(result, old board, envelope)
  claim is_settled(result, old board.ledger, board.ledger)
  claim only_lots_change_hands(old board, board.ledger)

  theirs = Rival.all.flat_map(rival => rival.bids(board))
  lots = replace(edit board.lots, [])
  var outcomes = List<Outcome>()
  for done, lot in lots {
    invariant outcomes.size == done
    invariant every at in 0..done { outcomes[at].is_fair(lots[at], old board, envelope) }
    invariant is_settled(outcomes, old board.ledger, board.ledger)

    var bids = List<Bid>()
    if envelope.amount(lot.plot) is some(amount) {
      bids.push(Bid { bidder: :you, plot: lot.plot, amount })
    }

    bids += theirs.filter(bid => bid.plot == lot.plot)
    sale = decide(lot.reserve, bids)
    outcome = Outcome { lot, seller: board.ledger.owner(lot.plot), bids, sale }
    spec (earlier, last, midway) = (outcomes, outcome, board.ledger)
    outcome.settle(edit board)
    outcomes.push(outcome)
    prove every developer: Developer {
      has_settled_up(developer, outcomes, old board.ledger, board.ledger)
    } by {
      sales_add_up(developer, earlier, last, old board.ledger, midway, board.ledger)
    }
  }

  outcomes
}

fn Outcome.settle(self, edit board: Board) {
  proved require @seller == board.ledger.owner(@lot.plot)
  claim every plot: Size {
    owner = if plot == @lot.plot {
      @sale?.buyer else @seller
    } else {
      (old board).ledger.owner(plot)
    }

    board.ledger.owner(plot) == owner
      and board.ledger.building(plot) == (old board).ledger.building(plot)
  }

  claim every developer: Developer {
    @forced_price(developer) >= 0
      and has_settled_up(developer, [self], old board.ledger, board.ledger)
  }

  sale = @sale else return
  board.ledger.sell(@lot.plot, sale.buyer, sale.price)
  if @lot.is_seized() and @seller is some(owner) {
    bank.take_proceeds(edit board, owner, sale.price)
  }
}

// Paying off a debt one sale at a time comes to the same as paying it from all of them at once.
proof fn sales_add_up(
  developer: Developer,
  earlier: [Outcome],
  last: Outcome,
  before: Ledger,
  midway: Ledger,
  after: Ledger,
) {
  require has_settled_up(developer, earlier, before, midway)
  require has_settled_up(developer, [last], midway, after) and last.forced_price(developer) >= 0
  claim has_settled_up(developer, earlier + [last], before, after)
}

// You win a lot just when no rival bids more, so you win ties. You never pay more than you bid.
pub proof fn you_win_unless_outbid(board: Board, envelope: Envelope, lot: Lot, outcome: Outcome) {
  require outcome.is_fair(lot, board, envelope)

  spec yours = envelope.amount(lot.plot)
  claim (outcome.sale?.buyer == :you)
    == (yours is some(amount)
      and amount >= lot.reserve
      and every bid in rivals_bids_for(lot.plot, board) { bid.amount <= amount })
  claim if outcome.sale is some(sale) and sale.buyer == :you {
    yours is some(amount) and sale.price <= amount
  }
}

// If you've made no bid, you buy nothing.
pub proof fn only_a_bidder_buys(outcomes: [Outcome], board: Board, envelope: Envelope) {
  require are_fair(outcomes, board, envelope) and envelope.count() == 0
  claim every outcome in outcomes { outcome.sale?.buyer != :you }

  prove every at, outcome in outcomes { outcome.sale?.buyer != :you } by {
    you_win_unless_outbid(board, envelope, board.lots[at], outcome)
  }
}
