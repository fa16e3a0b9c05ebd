// The facts that every developer shares: the standings, the rainfall record and the passes.
import ../land/lakes { Pass }
import ../outlook
import ../rules/ledger { Developer }
import ../rules/rivals { Rival }
import ../rules/weather { most_rain, years_on_record }
import ../session
import ../words { meters, money }
import ./parts { Badge }

pub view Almanac() {
  <aside class="almanac">
    <section>
      <h4>
        if session.game.phase == :over { "Final worth" } else { "Worth, if the water stopped now" }
      </h4>
      <Standings/>
    </section>
    <section><h4>"Rainfall record"</h4><RainChart/></section>
    <section><h4>"Passes"</h4><Passes/></section>
  </aside>
}

fn habit(developer: Developer) -> Text {
  rival = Rival.all.first_where(it => it.developer == developer) else return ""
  " · {rival.outlook.name} outlook"
}

view Standings() {
  <ol class="rows standings">
    for developer in session.game.board.standings() {
      fortune = session.game.board.fortune(developer)
      <li>
        <div>
          <Badge developer={developer}/>
          <span>
            <b>{developer.label}</b><small>"{money(fortune.cash)} cash{habit(developer)}"</small>
            if session.game.board.has_bank {
              <small class="debt">"{money(fortune.debt)} debt"</small>
            }
          </span>
          <strong class="figure">{money(fortune.total())}</strong>
        </div>
      </li>
    }
  </ol>
}

fn percent_of_most(rain: Int) -> F64 { 100.0 * F64(rain) / F64(most_rain) }

fn describe_year(index: Int, rain: Int) -> Text {
  if index >= years_on_record { return "Year {index - years_on_record + 1}: {rain} cm" }
  "{(years_on_record - index).with_noun("year", "years")} before you came: {rain} cm"
}

view RainChart() {
  live expected = outlook.chosen.yearly_rain(session.game.board.history)

  <div class="rain-chart">
    for index, rain in session.game.board.history key index {
      <i
        role="img"
        class.played={index >= years_on_record}
        style.height="{percent_of_most(rain)}%"
        aria-label={describe_year(index, rain)}
        data-tip={describe_year(index, rain)}
      ></i>
    }
    <span style.bottom="{percent_of_most(@expected)}%"></span>
  </div>
  <p class="basis">"The line is {@expected} cm, the average of {outlook.chosen.basis}."</p>

  // A bar's tooltip needs a mouse.
  <details class="rain-figures">
    <summary>"Each year’s rain"</summary>
    <ol class="rows">
      for index, rain in session.game.board.history key index {
        <li>{describe_year(index, rain)}</li>
      }
    </ol>
  </details>
}

fn describe_pass(pass: Pass) -> Text {
  (chart, levels) = (session.game.board.chart, session.game.board.levels())
  hollows = chart.hollows
  if pass.joins(levels) { return "Merged" }
  if chart.spilling_side(pass, levels) is some(from) {
    return "{hollows[from].name} is spilling over"
  }

  if pass.reached_side(levels) is some(side) { return "{hollows[side].name} has reached the pass" }
  higher = if levels[pass.first] >= levels[pass.second] { pass.first } else { pass.second }
  "{hollows[higher].name} has {meters(pass.height - levels[higher])} to go"
}

view Passes() {
  live hollows = session.game.board.chart.hollows

  <ul class="rows passes">
    for saddle in session.game.board.chart.joining_saddles() key saddle.pass {
      <li>
        <div>
          <span>
            <b>"{@hollows[saddle.pass.first].name} – {@hollows[saddle.pass.second].name}"</b>
            <small>{describe_pass(saddle.pass)}</small>
          </span>
          <span class="figure">{meters(saddle.pass.height)}</span>
        </div>
      </li>
    }
  </ul>
}
