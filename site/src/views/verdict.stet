// The end of the game: where the water left, who won, and who owns the permanent shore.
import fields
import extra/data_table { column }
import ../colors { color_of }
import ../land/crater { Outlet }
import ../news { News }
import ../rules/board { Board }
import ../rules/buildings { closing_price, closing_years }
import ../rules/ledger { Developer }
import ../words { listed, meters, money }
import ./parts { Badge, Bulletin }

fn headline(winners: [Developer]) -> Text {
  match winners {
    [:you] => "You win!"
    [rival] => "{rival.label} wins"
    else => "{listed(winners.map(it => "{it.label}"))} tie"
  }
}

pub view Verdict(board: Board, outlet: Outlet, news: News?) {
  <div class="news verdict" role="status">
    <h3>{headline(board.winners())}</h3>
    <p>
      "The water found {board.chart.gaps[outlet.gap].name} at {meters(outlet.height)}, "
      "and will rise no further."
    </p>
  </div>
  if news is some(last_year) { <Bulletin news={last_year}/> }
  <h4>"Who owns the permanent shore"</h4>
  <Shore board={board}/>
  <h4>"Final accounts"</h4>
  <Accounts board={board}/>
  <small class="muted">
    "A shore plot counts for {money(closing_price(:waterfront))}, "
    "a lake view for {money(closing_price(:lake_view))} "
    "and an inland plot for {money(closing_price(:inland))}. "
    "A dry building counts for {closing_years} years of its rent."
  </small>
}

view Shore(board: Board) {
  <ul class="shore">
    for developer in Developer.all.sorted_by(it => -board.shore_of(it).size) {
      owned = board.shore_of(developer)
      <li>
        <b>{developer.label}</b>
        <span>
          for _ in owned { <i style.background-color={color_of(developer)}></i> }
        </span>
        <span class="figure">{owned.size.with_noun("plot", "plots")}</span>
      </li>
    }
  </ul>
}

data Account { name: Text, cash: Int, property: Int, debt: Int, total: Int }
Account is fields.Fields

fn account(board: Board, developer: Developer) -> Account {
  fortune = board.fortune(developer)
  Account {
    name: developer.label,
    cash: fortune.cash,
    property: fortune.property(),
    debt: fortune.debt,
    total: fortune.total(),
  }
}

view Accounts(board: Board) {
  live rows = Developer.all.map(developer => account(board, developer))
  live columns = [
    column("name", "Name"),
    column("cash", "Cash", numeric: true),
    column("property", "Property", numeric: true),
    column("debt", "Debt", numeric: true),
    column("total", "Total", numeric: true),
  ].filter(it => board.has_bank or it.field != "debt")
  live table = data_table.table(@rows, it => it.name, @columns, default_sort: "-total")

  <data_table.Table
    table={@table}
    label="Final accounts"
    cards={false}
    class="accounts narrow-table"
  >
    view cell(row, field) {
      match field {
        "name" => "{row.name}"
        "cash" => "{money(row.cash)}"
        "property" => "{money(row.property)}"
        "debt" => "{money(row.debt)}"
        else => <b>{money(row.total)}</b>
      }
    }
  </data_table.Table>
}

expect headline([:you]) == "You win!"
expect headline([:ark]) == "Noa Ark wins"
expect headline([:you, :lately]) == "You and Max Lately tie"
