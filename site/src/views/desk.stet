// The panel in which the player takes their turn.
import icons { Icon }
import ../rules/auction { bids_a_year }
import ../session
import ../words { money }
import ./lots { Lots, Results }
import ./plot_card { PlotCard }

pub view Desk() {
  live held_back = session.game.envelope.total()

  <section class="desk" aria-label="Your turn">
    <header>
      <h2>"Year {session.game.year()}" <small>{session.game.phase.label}</small></h2>
      <p class="cash">
        <strong>{money(session.game.free_cash())}</strong>
        <small>
          if @held_back > 0 { "to spend, and {money(@held_back)} in bids" } else { "to spend" }
        </small>
      </p>
    </header>
    <div class="papers" key={(session.selected, session.game.phase)}>
      if session.selected is some(plot) { <PlotCard plot={plot}/> }
      if session.game.phase == :bidding { <Lots/> } else { <Results/> }
    </div>
    <footer><NextStep/></footer>
  </section>
}

view NextStep() {
  live is_bidding = session.game.phase == :bidding

  if session.game.phase != :over {
    <button class="primary" on.click={session.play(if @is_bidding { :open_bids } else { :rain })}>
      <Icon name={if @is_bidding { icons.gavel } else { icons.cloud_rain }}/>
      if @is_bidding { "Open the bids" } else { "Let it rain" }
    </button>
  }
}
