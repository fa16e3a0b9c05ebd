// The bank lends against dry land and buildings, on the same terms to every developer.
import ./board { Board }
import ./ledger { Developer, Ledger }
import ./refusal { Refusal }

// The most that a developer may owe. A game without a bank gives nobody any credit.
pub fn credit_limit(board: Board, developer: Developer) -> Int {
  claim result == limit_of(board, developer)

  if board.has_bank { board.fortune(developer).property() / 2 } else { 0 }
}

pub spec fn limit_of(board: Board, developer: Developer) -> Int {
  if board.has_bank { board.property_worth(developer) / 2 } else { 0 }
}

pub fn unused_credit(board: Board, developer: Developer) -> Int {
  max(0, credit_limit(board, developer) - board.ledger.debt(developer))
}

pub spec fn may_borrow(board: Board, developer: Developer, amount: Int) -> Bool {
  board.has_bank
    and amount >= 1
    and board.ledger.debt(developer) + amount <= limit_of(board, developer)
}

pub spec fn may_repay(board: Board, developer: Developer, amount: Int, held_back: Int) -> Bool {
  board.has_bank
    and 1 <= amount <= board.ledger.debt(developer)
    and amount <= board.ledger.cash(developer) - held_back
}

// The developer's cash and debt have both grown by this much, and the ledger is otherwise as it
// was. A repayment is less than zero.
pub spec fn has_lent(before: Ledger, after: Ledger, developer: Developer, amount: Int) -> Bool {
  identical(after.deeds, before.deeds) and every anyone: Developer {
    lent = if anyone == developer { amount } else { 0 }
    after.cash(anyone) == before.cash(anyone) + lent
      and after.debt(anyone) == before.debt(anyone) + lent
  }
}

pub fn check_loan(board: Board, developer: Developer, amount: Int) {
  if not board.has_bank { fail Refusal.no_bank }
  if amount < 1 { fail Refusal.no_amount }
  if amount > unused_credit(board, developer) { fail Refusal.over_limit }
}

pub fn borrow(edit board: Board, developer: Developer, amount: Int) {
  claim succeeds == may_borrow(old board, developer, amount)
  claim if fails { identical(board, old board) }
  claim if succeeds { has_lent(old board.ledger, board.ledger, developer, amount) }

  // Nobody borrows past their limit, or is any richer or poorer for a loan.
  claim if succeeds { board.ledger.debt(developer) <= limit_of(board, developer) }
  claim every anyone: Developer { board.worth(anyone) == (old board).worth(anyone) }

  check_loan(board, developer, amount)
  board.ledger.lend(developer, amount)
}

// `held_back` is money that's promised to bids, and so can't be paid.
pub fn check_repayment(board: Board, developer: Developer, amount: Int, held_back: Int) {
  if not board.has_bank { fail Refusal.no_bank }
  if amount < 1 { fail Refusal.no_amount }
  if amount > board.ledger.debt(developer) { fail Refusal.more_than_owed }
  if amount > board.ledger.cash(developer) - held_back { fail Refusal.too_dear }
}

pub fn repay(edit board: Board, developer: Developer, amount: Int, held_back: Int) {
  claim succeeds == may_repay(old board, developer, amount, held_back)
  claim if fails { identical(board, old board) }
  claim if succeeds { has_lent(old board.ledger, board.ledger, developer, -amount) }
  claim every anyone: Developer { board.worth(anyone) == (old board).worth(anyone) }

  check_repayment(board, developer, amount, held_back)
  board.ledger.pay_back(developer, amount)
}
