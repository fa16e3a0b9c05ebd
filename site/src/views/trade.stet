// The forms for bidding on a plot and for selling one.
import ../rules/buildings { list_price }
import ../session
import ../words { money }
import ./money_field { MoneyField, problem_with }

pub view Trade(plot: Size) {
  live owner = session.game.board.ledger.owner(plot)

  if session.game.phase != :bidding {
    if @owner is none {
      <p class="muted">"You can bid for it next year, if it’s still dry."</p>
    }
  } else if @owner == :you and session.game.board.is_seized(plot) {
    <p class="seized">
      <b class="danger">"Seized by the bank. "</b>
      "It’s up for auction from {money(session.game.board.reserve(plot))}, "
      "and is yours to use again if it goes unsold."
    </p>
  } else if @owner == :you {
    <OfferForm plot={plot}/>
  } else if @owner is none or session.game.board.lot(plot) is not none {
    <BidForm plot={plot}/>
  } else {
    <p class="muted">"It isn’t for sale."</p>
  }
}

view BidForm(plot: Size) {
  live placed = session.game.envelope.amount(plot)
  live reserve = session.game.board.reserve(plot)
  live suggested = @placed else @reserve
  var amount: Int? = @suggested
  live problem =
    problem_with(@amount, it => session.game.envelope.check_bid(session.game.board, plot, it))

  task follow_bid {
    restart on @suggested

    @amount = @suggested
  }

  <form class="trade" on.submit={session.play(:bid(plot, @amount else return))}>
    <MoneyField label="Bid up to" amount={edit @amount}/>
    <button class="primary" disabled={@problem is not none or @amount == @placed}>
      if @placed is none { "Bid" } else { "Change" }
    </button>
    if @placed is not none { <Withdraw plot={plot}/> }
    <small role="status" class.danger={@problem is not none}>
      {@problem else "If you win, you pay the next highest bid, and at least {money(@reserve)}."}
    </small>
  </form>
}

view OfferForm(plot: Size) {
  live suggested = list_price(session.game.board.sites[plot].zone)
    + (session.game.board.ledger.building(plot)?.cost else 0)
  var amount: Int? = @suggested

  // A price that was for the bare plot, or for another building, no longer applies.
  task follow_building {
    restart on @suggested

    @amount = @suggested
  }

  if session.game.board.lot(plot) is some(lot) {
    <div class="trade">
      <span>"You’re selling it for {money(lot.reserve)} or more."</span>
      <Withdraw plot={plot}/>
    </div>
  } else {
    <form class="trade" on.submit={session.play(:offer(plot, @amount else return))}>
      <MoneyField label="Ask at least" amount={edit @amount}/>
      <button disabled={(@amount else 0) < 1}>"Sell at auction"</button>
    </form>
  }
}

view Withdraw(plot: Size) {
  <button type="button" class="link" on.click={session.play(:withdraw(plot))}>"Withdraw"</button>
}
