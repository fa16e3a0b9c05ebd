// What could be built on a plot, and what can be done with a building that's there.
import ../land/plots
import ../outlook
import ../rules/buildings { Building }
import ../rules/estimate { Bounds, Estimate }
import ../rules/works { Work, hauls_from }
import ../session
import ../sprites
import ../words { money, money_between }
import ./parts { Sprite }

fn amount(bounds: Bounds) -> Text { money_between(bounds.least, bounds.most) }

// Each figure has a span, so that a line breaks only between two of them.
view Earnings(estimate: Estimate) {
  <small class="earnings">
    <span>"{amount(estimate.this_year)} this year,"</span>
    " "
    <span>"{amount(estimate.in_all)} in all,"</span>
    " "
    <span>"{amount(estimate.at_end)} at the end"</span>
  </small>
}

pub view Construction(plot: Size) {
  <h4>"Rent to come, by the {outlook.chosen.name} outlook"</h4>
  <ul class="rows works">
    if session.game.board.ledger.building(plot) is some(building) {
      <WorkRow building={building} plot={plot} work={:scrap(plot)} verb="Scrap"/>
      <Hauls building={building} plot={plot}/>
    } else {
      for building in Building.all {
        <WorkRow building={building} plot={plot} work={:build(plot, building)} verb="Build"/>
      }
    }
  </ul>
}

view Hauls(building: Building, plot: Size) {
  live hauls = hauls_from(session.game.board, :you, plot)
  live is_movable = Work.scrap(plot).quote(session.game.board, :you) is not none

  for haul in @hauls {
    <WorkRow building={building} plot={haul.to} work={:haul(plot, haul.to)} verb="Haul"/>
  }
  if @is_movable and @hauls.is_empty() {
    <li><small>"To haul it, you need a vacant plot further uphill."</small></li>
  }
}

// `plot` is where the building would earn its rent.
view WorkRow(building: Building, plot: Size, work: Work, verb: Str) {
  live title = if work is :haul(_, _) { "To {plots.all[plot].name}" } else { "{building.label}" }

  <li>
    <div>
      <Sprite shapes={sprites.of_building(building)}/>
      <span><b>{@title}</b><Earnings estimate={outlook.futures.estimate(building, plot)}/></span>
      if work.quote(session.game.board, :you) is some(price) {
        <button
          class="small figure"
          aria-label="{verb} {@title} for {money(price.abs())}"
          disabled={price > session.game.free_cash() or session.storm is not none}
          on.click={session.play(:work(work))}
        >
          "{verb} {if price < 0 { "+" } else { "" }}{money(price.abs())}"
        </button>
      } else if work is :build(_, _) {
        <span class="figure muted">"costs {money(building.cost)}"</span>
      }
    </div>
  </li>
}
