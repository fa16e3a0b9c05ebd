// Tells the player what a year's rain did, or a wait's.
import ./land/lakes { Pass }
import ./land/plots
import ./rules/bank { excess_debt, interest_on }
import ./rules/board { Board }
import ./rules/forecast { Outlook }
import ./rules/ledger { Developer }
import ./rules/waiting { Interruption, Wait }
import ./words { listed, money, whom }

// The news of a wait has each of its years' own, oldest first, and its `rents` are the last year's.
pub data News { headline: Text, lines: List<Text>, rents: List<Rent>, years: List<PastYear> = [] }

// What a rain paid the player for one plot.
pub data Rent { key plot: Size, amount: Int }

pub data PastYear { key number: Int, news: News }

pub fn News.new(before: Board, after: Board) -> News {
  rent = after.ledger.income(:you, after.sites)
  var lines: List<Text> = [
    if rent > 0 { "You collected {money(rent)} in rent." } else { "You collected no rent." },
  ]
  lines += Developer.all.filter_map(developer => losses(developer, before, after))
  lines += bank_statement(before, after)
  lines += Developer.all.filter_map(developer => seized_from(developer, after))
  lines += after.chart.joining_saddles().filter_map(it => change_at(it.pass, before, after))
  if is_one_lake(after) and not is_one_lake(before) { lines.push("It’s all one lake now.") }

  News {
    headline: headline(after.history[after.history.size - 1], before.history),
    lines,
    rents: rents_paid(after),
  }
}

pub fn News.of_wait(wait: Wait) -> News {
  News {
    headline: "You waited {wait.years.size.with_noun("year", "years")}.",
    lines: if wait.interruption is some(it) {
      ["The wait stopped early, {reason(it)}."]
    } else {
      []
    },
    rents: rents_paid(wait.years[wait.years.size - 1].after),
    years: wait.years.map(it => PastYear { number: it.number, news: News(it.before, it.after) }),
  }
}

fn rents_paid(after: Board) -> List<Rent> {
  rents = after.ledger.plots_of(:you).map(plot => Rent { plot, amount: after.rent(plot) })
  rents.filter(it => it.amount > 0)
}

table reason(interruption: Interruption) -> Str {
  :seizure       => "because land of yours is up for auction"
  :flood_warning => "because a wet year could flood a building of yours"
  :bank_warning  => "because the bank could seize your land"
}

fn headline(rain: Int, earlier: [Int]) -> Text {
  usual = Outlook.average.yearly_rain(earlier)
  kind = if earlier.all(it => it < rain) {
    "The wettest year on record"
  } else if earlier.all(it => it > rain) {
    "The driest year on record"
  } else if rain * 5 > usual * 6 {
    "A wet year"
  } else if rain * 5 < usual * 4 {
    "A dry year"
  } else {
    "An ordinary year"
  }

  "{kind}: {rain} cm"
}

fn losses(developer: Developer, before: Board, after: Board) -> Text? {
  drowned = before.dry_plots_of(developer).filter(plot => after.is_flooded(plot))
  lost = drowned.filter_map(
    plot => "the {(try after.ledger.building(plot)).name} on {plots.all[plot].name}"
  )
  if lost.is_empty() { none } else { "{developer.label} lost {listed(lost)}." }
}

fn bank_statement(before: Board, after: Board) -> List<Text> {
  interest = interest_on(before.ledger.debt(:you))
  called = before.ledger.debt(:you) + interest - after.ledger.debt(:you)
  shortfall = excess_debt(after, :you)
  var lines = List<Text>()
  if interest > 0 {
    lines.push("The bank added {money(interest)} in interest to your debt.")
  }

  if called > 0 { lines.push("It called in {money(called)}.") }
  if shortfall > 0 {
    lines.push("With no cash left, you were {money(shortfall)} short.")
  }

  lines
}

fn seized_from(developer: Developer, board: Board) -> Text? {
  seized = board.lots.filter(lot => lot.is_seized() and board.ledger.owner(lot.plot) == developer)
  if seized.is_empty() { return none }
  "The bank seized {listed(seized.map(lot => plots.all[lot.plot].name))} from {whom(developer)}."
}

fn is_one_lake(board: Board) -> Bool {
  board.chart.joining_saddles().all(it => it.pass.joins(board.levels()))
}

fn change_at(pass: Pass, before: Board, after: Board) -> Text? {
  hollows = after.chart.hollows
  if pass.joins(after.levels()) and not pass.joins(before.levels()) {
    return "{hollows[pass.first].name} and {hollows[pass.second].name} merged."
  }

  from = try after.chart.spilling_side(pass, after.levels())
  if before.chart.spilling_side(pass, before.levels()) == from { return none }
  "{hollows[from].name} began to spill into {hollows[pass.other_side(from)].name}."
}

expect headline(91, [30, 60, 90]) == "The wettest year on record: 91 cm"
expect headline(90, [30, 60, 90]) == "A wet year: 90 cm"
expect headline(72, [30, 60, 90]) == "An ordinary year: 72 cm"
expect headline(30, [30, 60, 90]) == "A dry year: 30 cm"
expect headline(29, [30, 60, 90]) == "The driest year on record: 29 cm"
