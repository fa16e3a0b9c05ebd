// A table of the player's dry land, with whatever floods soonest at the top.
import fields
import extra/data_table { column }
import ../land/plots
import ../outlook
import ../rules/advice { buildings_at_risk, flooding }
import ../session
import ../words { money }

data Holding { plot: Size, name: Text, building: Text, rent: Int, years_left: Int }
Holding is fields.Fields

// This sorts the plots that aren't expected to flood after all the others.
const forever = 1000

fn holding(plot: Size) -> Holding {
  Holding {
    plot,
    name: plots.all[plot].name,
    building: session.game.board.ledger.building(plot)?.label else "Vacant",
    rent: session.game.board.rent(plot),
    years_left: match flooding(session.game.board, outlook.forecast.value, plot) {
      :floods(years) => years
      :stays_dry => forever
    },
  }
}

pub view Holdings() {
  live rows = session.game.board.dry_plots_of(:you).map(plot => holding(plot))
  live columns = [
    column("name", "Plot", width: 60),
    column("building", "Use", width: 90),
    column("rent", "Rent", width: 70, numeric: true),
    column("years_left", "Floods", width: 90, numeric: true),
  ]
  live table =
    data_table.table(@rows, it => it.name, @columns, default_sort: "years_left", is_paged: false)

  <data_table.Table
    table={@table}
    label="Your land"
    empty="You own no dry land. Pick a plot on the map, and bid for it."
    cards={false}
    class="holdings"
  >
    view cell(row, field) {
      match field {
        "name" => <button class="link" on.click={session.select(row.plot)}>{row.name}</button>
        "building" => "{row.building}"
        "rent" => "{money(row.rent)}"
        else => <FloodDate years_left={row.years_left}/>
      }
    }
  </data_table.Table>
}

view FloodDate(years_left: Int) {
  if years_left == forever {
    <span class="muted">"no"</span>
  } else if years_left == 1 {
    <strong class="danger">"this year"</strong>
  } else {
    "year {session.game.year() + years_left - 1}"
  }
}

// Warns of the player's buildings that a wet year would flood.
pub view FloodWarning() {
  live at_risk = buildings_at_risk(session.game.board)

  if not @at_risk.is_empty() {
    <p class="flood-warning">
      "A wet year would flood your {if @at_risk.size == 1 { "building" } else { "buildings" }} on"
      for plot in @at_risk {
        " "
        <button class="link" on.click={session.select(plot)}>{plots.all[plot].name}</button>
      }
    </p>
  }
}
