// The forms for bidding on a plot and for selling one.
import ../rules/auction { bids_a_year }
import ../rules/buildings { list_price }
import ../session
import ../words { money }

pub view Trade(plot: Size) {
  live owner = session.game.board.ledger.owner(plot)

  if session.game.phase != :bidding {
    if @owner is none {
      <p class="muted">"You can bid for it next year, if it’s still dry."</p>
    }
  } else if @owner == :you and session.game.board.is_seized(plot) {
    <p class="seized">
      <b class="danger">"Seized by the bank. "</b>
      "It’s up for auction from {money(session.game.board.reserve(plot))}, "
      "and is yours to use again if it goes unsold."
    </p>
  } else if @owner == :you {
    <OfferForm plot={plot}/>
  } else if @owner is none or session.game.board.lot(plot) is not none {
    <BidForm plot={plot}/>
  } else {
    <p class="muted">"It isn’t for sale."</p>
  }
}

fn problem_with_bid(plot: Size, amount: Int?) -> Text? {
  whole = amount else return "Enter a whole number of thousands."
  session.game.envelope.check_bid(session.game.board, plot, whole) catch refusal {
    return refusal.message
  }

  none
}

view BidForm(plot: Size) {
  live placed = session.game.envelope.amount(plot)
  live reserve = session.game.board.reserve(plot)
  live suggested = @placed else @reserve
  var amount: Int? = @suggested
  live problem = problem_with_bid(plot, @amount)

  task follow_bid {
    restart on @suggested

    @amount = @suggested
  }

  <form class="trade" on.submit={session.play(:bid(plot, @amount else return))}>
    <MoneyField label="Bid up to" amount={edit @amount}/>
    <button class="primary" disabled={@problem is not none or @amount == @placed}>
      if @placed is none { "Bid" } else { "Change" }
    </button>
    if @placed is not none { <Withdraw plot={plot}/> }
    <small role="status" class.danger={@problem is not none}>
      {@problem else "If you win, you pay the next highest bid, and at least {money(@reserve)}."}
    </small>
  </form>
}

view OfferForm(plot: Size) {
  live suggested = list_price(session.game.board.sites[plot].zone)
    + (session.game.board.ledger.building(plot)?.cost else 0)
  var amount: Int? = @suggested

  // A price that was for the bare plot, or for another building, no longer applies.
  task follow_building {
    restart on @suggested

    @amount = @suggested
  }

  if session.game.board.lot(plot) is some(lot) {
    <div class="trade">
      <span>"You’re selling it for {money(lot.reserve)} or more."</span>
      <Withdraw plot={plot}/>
    </div>
  } else {
    <form class="trade" on.submit={session.play(:offer(plot, @amount else return))}>
      <MoneyField label="Ask at least" amount={edit @amount}/>
      <button disabled={(@amount else 0) < 1}>"Sell at auction"</button>
    </form>
  }
}

// `size` is for a browser that can't fit a field to what's in it.
pub view MoneyField(label: Str, edit amount: Int?) {
  <label>
    {label}
    <span class="input">
      "$" <input aria-label={label} inputmode="numeric" size="6" value={edit @amount}/> "k"
    </span>
  </label>
}

view Withdraw(plot: Size) {
  <button type="button" class="link" on.click={session.play(:withdraw(plot))}>"Withdraw"</button>
}
