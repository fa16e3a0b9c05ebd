// A table of the player's dry land, with whatever floods soonest at the top.
import fields
import extra/data_table { column }
import ../land/plots
import ../outlook
import ../rules/advice { Flooding }
import ../session
import ../words { money }

data Holding { plot: Size, name: Text, building: Text, rent: Int, flood_order: Int }
Holding is fields.Fields

// This sorts the plots that have no date after all the others.
const undated = 1000

fn flooding_of(plot: Size) -> Flooding {
  advice.flooding(session.game.board, outlook.forecast.value, plot)
}

fn holding(plot: Size) -> Holding {
  Holding {
    plot,
    name: plots.all[plot].name,
    building: session.game.board.ledger.building(plot)?.label else "Vacant",
    rent: session.game.board.rent(plot),
    flood_order: match flooding_of(plot) {
      :floods(years) | :may_flood(years) => years
      :may_stay_dry => undated
      :stays_dry => undated + 1
    },
  }
}

pub view Holdings() {
  live rows = session.game.board.dry_plots_of(:you).map(plot => holding(plot))
  live columns = [
    column("name", "Plot", width: 48),
    column("building", "Use", width: 78),
    column("rent", "Rent", width: 52, numeric: true),
    column("flood_order", "Floods", width: 96, numeric: true),
  ]
  live table =
    data_table.table(@rows, it => it.name, @columns, default_sort: "flood_order", is_paged: false)

  <data_table.Table
    table={@table}
    label="Your land"
    empty="You own no dry land. Pick a plot on the map, and bid for it."
    cards={false}
    class="holdings narrow-table"
  >
    view cell(row, field) {
      match field {
        "name" => <button class="link" on.click={session.select(row.plot)}>{row.name}</button>
        "building" => "{row.building}"
        "rent" => "{money(row.rent)}"
        else => <FloodDate flooding={flooding_of(row.plot)}/>
      }
    }
  </data_table.Table>
}

view FloodDate(flooding: Flooding) {
  match flooding {
    :floods(1) => <strong class="danger">"this year"</strong>
    :may_flood(1) => <strong class="danger">"maybe this year"</strong>
    :floods(years) => "year {session.game.year_of_rain(years)}"
    :may_flood(years) => "maybe year {session.game.year_of_rain(years)}"
    :may_stay_dry => "maybe"
    :stays_dry => <span class="muted">"never"</span>
  }
}
