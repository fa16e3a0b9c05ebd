// The Bank tab: what the player owes, and the forms for borrowing and repaying.
import ../rules/bank { credit_limit, interest_on, interest_percent, unused_credit }
import ../rules/game { Game, Move }
import ../session
import ../words { money }
import ./money_field { MoneyField, problem_with }

pub view Loans() {
  live board = session.game.board
  live debt = @board.ledger.debt(:you)

  <dl class="account">
    <Figure label="Your debt" amount={@debt}/>
    <Figure label="Credit limit" amount={credit_limit(@board, :you)}/>
    <Figure label="You can still borrow" amount={unused_credit(@board, :you)}/>
    <Figure label="Coming interest, at {interest_percent}%" amount={interest_on(@debt)}/>
  </dl>
  <LoanForm dealing={:borrow}/>
  <LoanForm dealing={:repay}/>
  <small class="muted">
    "Your limit is half of your dry property. "
    "After each rain, the bank calls in what you owe above it."
  </small>
}

view Figure(label: Str, amount: Int) {
  <div><dt>{label}</dt><dd>{money(amount)}</dd></div>
}

table Dealing | label: Str {
  borrow      | "Borrow"
  repay       | "Repay"
}

fn Dealing.move(self, amount: Int) -> Move {
  match self {
    :borrow => :borrow(amount)
    :repay => :repay(amount)
  }
}

fn Dealing.check(self, game: Game, amount: Int) {
  match self {
    :borrow => bank.check_loan(game.board, :you, amount)
    :repay => bank.check_repayment(game.board, :you, amount, game.envelope.total())
  }
}

// The field is emptied after each move, so that a press that bounces can't make a second.
view LoanForm(dealing: Dealing) {
  var amount: Int? = none
  live problem = problem_with(@amount, it => dealing.check(session.game, it))

  fn submit() {
    session.play(dealing.move(@amount else return))
    @amount = none
  }

  <form class="trade loan" on.submit={submit()}>
    <MoneyField label="Amount to {dealing.name}" amount={edit @amount}/>
    <button disabled={@problem is not none or session.storm is not none}>{dealing.label}</button>
    <small role="status" class.danger={@amount is not none}>{@problem else ""}</small>
  </form>
}
