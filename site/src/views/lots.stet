// The plots that are up for auction, and then what became of them.
import ../land/plots
import ../rules/auction { Lot }
import ../rules/bidding { Outcome }
import ../rules/ledger { Developer }
import ../session
import ../words { money, whom }
import ./parts { Badge }

fn origin(lot: Lot, owner: Developer?) -> Text {
  caller = lot.caller
    else return "Seized by the bank from {whom(owner else panic("the bank seizes only owned land"))}"
  "{if owner is none { "Wanted" } else { "Offered" }} by {whom(caller)}"
}

pub view Lots() {
  <ul class="rows lots">
    for lot in session.game.board.lots {
      <li>
        <button class="plain" on.click={session.select(lot.plot)}>
          <Badge developer={lot.caller}/>
          <span>
            <b>"{plots.all[lot.plot].name} · {session.game.board.sites[lot.plot].zone.label}"</b>
            <small>{origin(lot, session.game.board.ledger.owner(lot.plot))}</small>
          </span>
          if session.game.envelope.amount(lot.plot) is some(amount) {
            <strong class="figure yours">"You bid {money(amount)}"</strong>
          } else {
            <span class="figure muted">"from {money(lot.reserve)}"</span>
          }
        </button>
      </li>
    }
  </ul>
  if session.game.board.lots.is_empty() { <p class="muted">"Nothing is up for auction."</p> }
}

fn headline(outcome: Outcome) -> Text {
  name = plots.all[outcome.lot.plot].name
  sale = outcome.sale else return "{name} went unsold"
  seller = outcome.seller else return "{sale.buyer.label} bought {name}"
  "{sale.buyer.label} bought {name} from {whom(seller)}"
}

fn list_bids(outcome: Outcome) -> Text {
  if outcome.bids.is_empty() { return "No bids" }
  outcome.bids
    .sorted_by(bid => -bid.amount)
    .map(bid => "{bid.bidder.label} {money(bid.amount)}")
    .join(" · ")
}

pub view Results() {
  <ul class="rows results">
    for outcome in session.game.outcomes key outcome.lot.plot {
      <li>
        <button class="plain" on.click={session.select(outcome.lot.plot)}>
          <Badge developer={outcome.sale?.buyer else outcome.lot.caller}/>
          <span>
            <b>{headline(outcome)}</b>
            if outcome.lot.is_seized() { <small>{origin(outcome.lot, outcome.seller)}</small> }
            <small>{list_bids(outcome)}</small>
          </span>
          if outcome.sale is some(sale) { <strong class="figure">{money(sale.price)}</strong> }
        </button>
      </li>
    }
  </ul>
  if session.game.outcomes.is_empty() { <p class="muted">"Nothing was up for auction."</p> }
}
