// A plot's years to come, by each reading of the rainfall record.
import ../outlook
import ../rules/advice
import ../rules/forecast { Fate, Outlook, fate, likely_final_level }
import ../rules/sites { Zone }
import ../session
import ../words { meters }

table describe(verdict: Fate) -> Str {
  :doomed    => "It’s below every gap, so it will flood."
  :uncertain => "It may stay dry. That depends on the lowest gap."
  :safe      => "It’s above the lowest gap, so it never floods."
}

fn date(years: Int) -> Text {
  if years == 1 { "this year" } else { "in year {session.game.year_of_rain(years)}" }
}

fn flooding(plot: Size, reading: Outlook) -> Text {
  match advice.flooding(session.game.board, outlook.forecast_for(reading).value, plot) {
    :floods(years) => "floods {date(years)}"
    :may_flood(years) => "may flood {date(years)}"
    :may_stay_dry => "may stay dry"
    :stays_dry => "stays dry"
  }
}

pub view Prospects(plot: Size) {
  live longest = Outlook.all.map(it => outlook.forecast_for(it).years.size).max() else 1

  <ul class="prospects" aria-label="The years ahead">
    for reading in Outlook.all {
      <li>
        <span>{reading.label}</span>
        <span class="years" aria-hidden="true">
          for year, site in outlook.forecast_for(reading).sites_of(plot) key year {
            <i class="zone-{site.zone.name}" style.width="{100.0 / F64(@longest)}%"></i>
          }
        </span>
        <span class="flooding">{flooding(plot, reading)}</span>
      </li>
    }
  </ul>
  <StripKey/>
  <p class="fate muted">{describe(fate(session.game.board, plot))}</p>
}

view StripKey() {
  live guess = meters(likely_final_level(session.game.board))

  <div class="strip-key muted">
    <ul aria-label="Key to the strips">
      for zone in reverse Zone.all {
        <li><i class="zone-{zone.name}"></i>{zone.label}</li>
      }
    </ul>
    <p>"A block is a year. The strips assume a gap at {@guess}."</p>
  </div>
}
