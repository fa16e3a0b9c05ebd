// The panel in which the player takes their turn.
import icons { Icon }
import widgets/tabs
import ../rules/auction { bids_a_year }
import ../session
import ../words { money }
import ./holdings { FloodWarning, Holdings }
import ./lots { Lots, Results }
import ./plot_card { PlotCard }

table Listing | label: Str {
  auction     | "Auction"
  land        | "Your land"
}

var listing = Listing.auction

// Each step begins with the auction's lots or its results in view.
task show_auction {
  restart on session.game.phase

  @listing = :auction
}

pub view Desk() {
  live held_back = session.game.envelope.total()

  <section class="desk" aria-label="Your turn">
    <header>
      <h2>"Year {session.game.year()}" <small>{session.game.phase.label}</small></h2>
      <p class="cash">
        <strong>{money(session.game.free_cash())}</strong>
        <small>
          if @held_back > 0 { "to spend, and {money(@held_back)} in bids" } else { "to spend" }
        </small>
      </p>
    </header>
    <div class="papers" key={(session.selected, session.game.phase)}>
      if session.selected is some(plot) { <PlotCard plot={plot}/> }
      <Lists/>
    </div>
    <FloodWarning/>
    <footer>
      <button disabled={not session.can_undo} on.click={session.take_back()}>
        <Icon name={icons.undo_2}/>"Undo"
      </button>
      <NextStep/>
    </footer>
  </section>
}

view Lists() {
  <tabs.Tabs
    id="lists"
    aria-label="Lists"
    items={Listing.all}
    selected={@listing}
    on.select={@listing = value}
  >
    view label(item) { {item.label} }
  </tabs.Tabs>
  <tabs.Panel id="lists">
    match @listing {
      :auction => if session.game.phase == :bidding { <Lots/> } else { <Results/> }
      :land => <Holdings/>
    }
  </tabs.Panel>
}

// One button takes both steps, so that it keeps the focus. A double click mustn't take them both.
view NextStep() {
  live is_bidding = session.game.phase == :bidding

  if session.game.phase != :over {
    <button
      class="primary"
      on.click={
        if event.click_count < 2 {
          session.play(if @is_bidding { :open_bids } else { :rain })
        }
      }
    >
      <Icon name={if @is_bidding { icons.gavel } else { icons.cloud_rain }}/>
      if @is_bidding { "Open the bids" } else { "Let it rain" }
    </button>
  }
}
