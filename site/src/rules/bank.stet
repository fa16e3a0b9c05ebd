// The bank lends against dry land and buildings, on the same terms to every developer.
import ./board { Board, property_worth }
import ./ledger { Developer, Ledger, rents_due }
import ./refusal { Refusal }

pub const interest_percent = 30

// The most that a developer may owe. A game without a bank gives nobody any credit.
pub fn credit_limit(board: Board, developer: Developer) -> Int {
  claim result == limit_of(board, developer)

  if board.has_bank { board.fortune(developer).property() / 2 } else { 0 }
}

pub spec fn limit_of(board: Board, developer: Developer) -> Int {
  if board.has_bank {
    property_worth(board.ledger.deeds, developer, board.sites) / 2
  } else {
    0
  }
}

pub fn unused_credit(board: Board, developer: Developer) -> Int {
  max(0, credit_limit(board, developer) - board.ledger.debt(developer))
}

pub spec fn may_borrow(board: Board, developer: Developer, amount: Int) -> Bool {
  board.has_bank
    and amount >= 1
    and board.ledger.debt(developer) + amount <= limit_of(board, developer)
}

pub spec fn may_repay(board: Board, developer: Developer, amount: Int, held_back: Int) -> Bool {
  board.has_bank
    and 1 <= amount <= board.ledger.debt(developer)
    and amount <= board.ledger.cash(developer) - held_back
}

// The developer's cash and debt have both grown by this much, and the ledger is otherwise as it
// was. A repayment is less than zero.
pub spec fn has_lent(before: Ledger, after: Ledger, developer: Developer, amount: Int) -> Bool {
  identical(after.deeds, before.deeds) and every anyone: Developer {
    lent = if anyone == developer { amount } else { 0 }
    after.cash(anyone) == before.cash(anyone) + lent
      and after.debt(anyone) == before.debt(anyone) + lent
  }
}

pub fn check_loan(board: Board, developer: Developer, amount: Int) {
  if not board.has_bank { fail Refusal.no_bank }
  if amount < 1 { fail Refusal.no_amount }
  if amount > unused_credit(board, developer) { fail Refusal.over_limit }
}

pub fn borrow(edit board: Board, developer: Developer, amount: Int) {
  claim succeeds == may_borrow(old board, developer, amount)
  claim if fails { identical(board, old board) }
  claim if succeeds { has_lent(old board.ledger, board.ledger, developer, amount) }

  // Nobody borrows past their limit, or is any richer or poorer for a loan.
  claim if succeeds { board.ledger.debt(developer) <= limit_of(board, developer) }
  claim every anyone: Developer { board.worth(anyone) == (old board).worth(anyone) }

  check_loan(board, developer, amount)
  board.ledger.lend(developer, amount)
}

// `held_back` is money that's promised to bids, and so can't be paid.
pub fn check_repayment(board: Board, developer: Developer, amount: Int, held_back: Int) {
  if not board.has_bank { fail Refusal.no_bank }
  if amount < 1 { fail Refusal.no_amount }
  if amount > board.ledger.debt(developer) { fail Refusal.more_than_owed }
  if amount > board.ledger.cash(developer) - held_back { fail Refusal.too_dear }
}

pub fn repay(edit board: Board, developer: Developer, amount: Int, held_back: Int) {
  claim succeeds == may_repay(old board, developer, amount, held_back)
  claim if fails { identical(board, old board) }
  claim if succeeds { has_lent(old board.ledger, board.ledger, developer, -amount) }
  claim every anyone: Developer { board.worth(anyone) == (old board).worth(anyone) }

  check_repayment(board, developer, amount, held_back)
  board.ledger.pay_back(developer, amount)
}

// A year's interest, rounded up.
pub fn interest_on(debt: Int) -> Int {
  claim 10 * (result - 1) < 3 * debt <= 10 * result

  (debt * interest_percent).ceil_div(100)
}

// How far a developer's debt is above their limit.
pub fn excess_debt(board: Board, developer: Developer) -> Int {
  max(0, board.ledger.debt(developer) - credit_limit(board, developer))
}

// A developer had this cash and this debt once the rents were paid. Interest has been added, and
// their cash has gone toward whatever that leaves above their limit.
pub spec fn is_called_in(board: Board, developer: Developer, cash: Int, debt: Int) -> Bool {
  owed = debt + (3 * debt + 9) / 10
  called = min(cash, max(0, owed - limit_of(board, developer)))
  board.ledger.cash(developer) == cash - called and board.ledger.debt(developer) == owed - called
}

// Each developer has been paid for the buildings that are now dry, and has then met the bank's
// call.
pub spec fn has_closed_the_year(board: Board, before: Ledger) -> Bool {
  identical(board.ledger.deeds, before.deeds) and every developer: Developer {
    cash = before.cash(developer) + rents_due(before.deeds, developer, board.sites)
    is_called_in(board, developer, cash, before.debt(developer))
  }
}

// Adds the year's interest to a developer's debt, and calls in what's above their limit.
pub fn call_in(edit board: Board, developer: Developer) {
  spec before = old board.ledger
  claim is_called_in(board, developer, before.cash(developer), before.debt(developer))

  // Only someone with no cash left is still short.
  claim board.ledger.debt(developer) <= limit_of(board, developer)
    or board.ledger.cash(developer) == 0

  board.ledger.add_interest(developer, interest_on(board.ledger.debt(developer)))
  board.ledger.pay_back(developer, min(excess_debt(board, developer), board.ledger.cash(developer)))
}

// Once a rain's rents are paid, the bank goes through every developer's account.
pub fn call_in_all(edit board: Board) {
  spec before = old board.ledger
  claim identical(board.ledger.deeds, before.deeds)
  claim every developer: Developer {
    is_called_in(board, developer, before.cash(developer), before.debt(developer))
  }

  for done, developer in Developer.all {
    invariant identical(board.ledger.deeds, before.deeds)
    invariant every other: Developer {
      if Int(other) < done {
        is_called_in(board, other, before.cash(other), before.debt(other))
      } else {
        board.ledger.cash(other) == before.cash(other)
          and board.ledger.debt(other) == before.debt(other)
      }
    }

    call_in(edit board, developer)
  }
}

// The price of a seized plot, which its owner has just been paid, goes toward their debt.
pub fn take_proceeds(edit board: Board, owner: Developer, price: Int) {
  board.ledger.pay_back(owner, min(price, board.ledger.debt(owner)))
}
