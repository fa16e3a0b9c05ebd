// The rules, as the player reads them.
import widgets/dialog
import ../rules/auction { bids_a_year }
import ../rules/bank { interest_percent }
import ../rules/buildings { Building, closing_price, closing_years }
import ../rules/sites { Site, Zone, highest_bank }
import ../rules/waiting { longest_wait, shortest_wait }
import ../sprites
import ../words { money }
import ./parts { Sprite }

table bonus(building: Building) -> Str {
  :vineyard  => "Half as much again on a sunny slope."
  :bathhouse => "Half as much again on a hot spring."
  :hotel     => "A fifth more for each other hollow that joins its lake."
}

fn plain_rent(building: Building, zone: Zone) -> Text {
  money(building.rent(Site { zone, lake_size: if zone == :inland { 0 } else { 1 } }))
}

pub view Help(on.close) {
  <dialog.Dialog aria-label="How to play" class="help" on.close={on.close()}>
    <h2 tabindex="-1" autofocus>"How to play"</h2>
    <ol>
      <li>
        <b>"Bid. "</b>
        "Each year, make sealed bids for up to {bids_a_year} plots, "
        "and offer any of your own for sale. The highest bidder pays the next highest bid, "
        "and you win ties."
      </li>
      <li>
        <b>"Build. "</b>
        "Haul a building uphill to a vacant plot of yours before the water comes, "
        "or scrap it for two fifths of its cost."
      </li>
      <li>
        <b>"Let it rain. "</b>
        "Each hollow fills until it reaches a pass, and then spills into its neighbor. "
        "A plot is lost once the water covers its middle. Then the dry buildings pay rent."
      </li>
    </ol>
    <p>
      <b>"Wait "</b>
      "passes {shortest_wait} to {longest_wait} years at once, with no move of yours. "
      "It stops early if a later year brings a warning, or the bank seizes your land. "
      "You can’t wait while you have a bid in or a plot up for auction."
    </p>
    <p>
      "A "<span class="zone zone-waterfront">"Waterfront"</span>
      " plot is next to a flooded one, and at most {highest_bank / 10} m above the water. "
      "Any other within two plots of a flooded one has a "
      <span class="zone zone-lake_view">"Lake view"</span>
      ", and the rest are "<span class="zone zone-inland">"Inland"</span>"."
    </p>
    <ul class="rows">
      for building in Building.all { <Terms building={building}/> }
    </ul>
    <p>
      <b>"The bank "</b>
      "lends up to half of what your dry land and buildings would count for if the water stopped "
      "now. Borrow or repay in the Bank tab. After each rain it adds {interest_percent}% interest, "
      "and calls in from your cash whatever you owe above your new limit."
    </p>
    <p>
      <b>"If you’re still short, "</b>
      "the bank seizes your most valuable plots for the next auction, each at the land office’s "
      "price plus its building’s scrap value. You can’t use a seized plot unless it goes unsold. "
      "Its price pays off your debt, and you get the rest. Your rivals borrow on the same terms."
    </p>
    <p>
      <b>"Your rivals "</b>
      "see only what you see. Noa Ark expects the wettest years to come again, "
      "Sunny Dunes the driest, and Max Lately the last three."
    </p>
    <p>
      <b>"The game ends "</b>
      "when the lake reaches the lowest of three gaps, whose true heights are hidden by cloud. "
      "Each plot on that shore then counts for {money(closing_price(:waterfront))}, "
      "and each dry building for {closing_years} years of rent. Debts come off, "
      "and the richest developer wins."
    </p>
    <footer><button class="primary" on.click={on.close()}>"Back to the crater"</button></footer>
  </dialog.Dialog>
}

view Terms(building: Building) {
  <li>
    <div>
      <Sprite shapes={sprites.of_building(building)}/>
      <span>
        <b>"{building.label}, {money(building.cost)}. "</b>
        "Earns {plain_rent(building, :waterfront)} on the waterfront, "
        "{plain_rent(building, :lake_view)} with a view, {plain_rent(building, :inland)} inland."
        <small>{bonus(building)}</small>
      </span>
    </div>
  </li>
}
