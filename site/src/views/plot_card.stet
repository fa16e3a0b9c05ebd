// Everything about the chosen plot, and what the player can do with it.
import browser
import icons { Icon }
import ../land/chart { Feature }
import ../land/plots
import ../rules/board { Board }
import ../session
import ../words { cash_caption, meters, money }
import ./construction { Construction }
import ./covers
import ./prospects { Prospects }
import ./trade { Trade }

table feature_label(feature: Feature) -> Str {
  :ordinary    => ""
  :hot_spring  => " · Hot spring"
  :sunny_slope => " · Sunny slope"
}

fn ownership(board: Board, plot: Size) -> Text {
  deed = board.ledger.deeds.get(plot) else return "Unowned"
  thing = deed.building?.name else "vacant plot"
  if deed.owner == :you { "Your {thing}" } else { "{deed.owner.label}’s {thing}" }
}

pub view PlotCard(plot: Size) {
  live site = session.game.board.sites[plot]

  <section
    class="plot-card"
    aria-label="Chosen plot"
    tabindex="-1"
    on.mount={covers.watch(:card, element)}
  >
    <header>
      <h3 aria-live="polite">"Plot {plots.all[plot].name}"</h3>
      <span class="zone zone-{@site.zone.name}">{@site.zone.label}</span>
      // This shows only on a phone, where the card hides the desk's own figure.
      <p class="card-cash">
        <strong>{money(session.game.free_cash())}</strong>
        <small>{cash_caption(session.game.phase)}</small>
      </p>
      <button class="ghost icon small end" aria-label="Close" on.click={session.select(none)}>
        <Icon name={icons.x}/>
      </button>
    </header>
    <p class="facts">
      "{ownership(session.game.board, plot)} · {meters(session.game.board.height(plot))}"
      {feature_label(@site.feature)}
    </p>
    if @site.zone == :flooded {
      <p class="muted">"The lake has this plot for good, and it earns nothing."</p>
    } else if session.game.phase != :over {
      <Prospects plot={plot}/>
      <Construction plot={plot}/>
      <Trade plot={plot}/>
    }
  </section>
}
