// The panel in which the player takes their turn.
import widgets/tabs
import ../rules/auction { bids_a_year }
import ../session
import ../words { cash_caption, money }
import ./footer { Footer }
import ./holdings { Holdings }
import ./loans { Loans }
import ./lots { Lots, Results }
import ./parts { Bulletin }
import ./plot_card { PlotCard }
import ./verdict { Verdict }

table Listing | label: Str {
  auction     | "Auction"
  land        | "Your land"
  bank        | "Bank"
}

var listing = Listing.auction

// Each step begins with the auction's lots or its results in view.
task show_auction {
  restart on session.game.phase, session.game.board.has_bank

  @listing = :auction
}

// A plot's card is above the lists, so it could otherwise open out of sight.
task show_card {
  restart on session.selected, session.game.phase

  await next_draw()
  Window.scroll("papers", 0, 0)
}

pub view Desk() {
  live held_back = session.game.envelope.total()
  live in_bids = if @held_back > 0 { ", and {money(@held_back)} in bids" } else { "" }

  <section class="desk" aria-label="Your turn">
    <header>
      <h2>"Year {session.game.year()}" <small>{session.game.phase.label}</small></h2>
      <p class="cash">
        <strong>{money(session.game.free_cash())}</strong>
        <small>"{cash_caption(session.game.phase)}{@in_bids}"</small>
      </p>
    </header>
    <div class="papers" id="papers">
      if session.selected is some(plot) { <PlotCard key={plot} plot={plot}/> }
      if not session.game.board.has_bank {
        <small class="muted">
          "This game was saved before the bank opened. A new game has a bank."
        </small>
      }
      if session.game.revealed_outlet() is some(outlet) {
        <Verdict board={session.game.board} outlet={outlet} news={session.news}/>
      } else {
        if session.selected is none { <Briefing/> }
        <Lists/>
      }
    </div>
    if session.game.phase == :bidding {
      <p class="bid-count">
        "You’ve made {session.game.envelope.count()} of your {bids_a_year} bids."
      </p>
    }
    <Footer/>
  </section>
}

view Briefing() {
  if session.news is some(news) {
    <Bulletin news={news}/>
  } else if session.game.year() == 1 and session.game.phase == :bidding {
    <div class="news">
      <h3>"The crater has stopped draining"</h3>
      <p>
        "Waterfront plots earn the highest rents, and the waterfront climbs with every rain. "
        "Buy tomorrow’s shoreline, and get your money out of today’s. "
        "When the lake finds a gap in the rim, the richest developer wins. You’re in red."
      </p>
    </div>
  }

  if session.game.phase == :bidding {
    <p>
      <b>"Pick plots on the map, and bid for up to {bids_a_year}."</b>
      " Your rivals may bid for them too."
    </p>
  } else if session.game.phase == :building {
    <p>
      <b>"Pick a plot of yours to build, haul or scrap."</b>
      " Rent is paid after the rain, on whatever is still dry."
    </p>
  }
}

view Lists() {
  <tabs.Tabs
    id="lists"
    aria-label="Lists"
    items={Listing.all.filter(it => it != :bank or session.game.board.has_bank)}
    selected={@listing}
    on.select={@listing = value}
  >
    view label(item) { {item.label} }
  </tabs.Tabs>
  <tabs.Panel id="lists">
    match @listing {
      :auction => if session.game.phase == :bidding { <Lots/> } else { <Results/> }
      :land => <Holdings/>
      :bank => <Loans/>
    }
  </tabs.Panel>
}
