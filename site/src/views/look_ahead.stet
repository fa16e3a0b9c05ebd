// The controls under the map, which show where a forecast puts the water, and the map's key.
import ../outlook
import ../rules/forecast { Outlook, likely_final_level }
import ../session
import ../sprites
import ../words { meters }
import ./parts { Sprite }

fn caption() -> Text {
  if outlook.years_ahead == 0 { return "Slide to see tomorrow’s shoreline" }
  year = session.game.year_of_rain(outlook.years_ahead)
  if outlook.years_ahead < outlook.forecast.years.size {
    return "A guess at the end of year {year}"
  }

  "Full in year {year}, if the lowest gap is at {meters(likely_final_level(session.game.board))}"
}

pub view LookAhead() {
  <section class="look-ahead" aria-label="Forecast">
    <label>
      <span>{caption()}</span>
      <input
        type="range"
        aria-label="Years ahead"
        min="0"
        max={outlook.forecast.years.size}
        value={outlook.years_ahead}
        on.input={outlook.look_ahead(value)}
      />
    </label>
    <div class="segmented" role="group" aria-label="Outlook">
      for reading in Outlook.all {
        <button
          aria-label="{reading.label} outlook"
          aria-pressed={reading == outlook.chosen}
          data-tip="The average of {reading.basis}"
          on.click={outlook.choose(reading)}
        >
          {reading.label}
          <small>"{reading.yearly_rain(session.game.board.history)} cm"</small>
        </button>
      }
    </div>
  </section>
}

pub view Legend() {
  <ul class="legend" aria-label="Key to the map">
    <li><i class="zone-waterfront"></i>"Waterfront"</li>
    <li><Sprite shapes={sprites.of_feature(:hot_spring)} half_width={9}/>"Hot spring"</li>
    <li><Sprite shapes={sprites.of_feature(:sunny_slope)} half_width={9}/>"Sunny slope"</li>
    <li><b>") ("</b>"Pass"</li>
    <li>"Contours every 5 m"</li>
  </ul>
}
