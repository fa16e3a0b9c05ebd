import random
import test_tabs { BrowserTab, css, open_tab, wait }
import vectors { vec2 }
import ../land/crater { Crater }
import ../land/plots
import ../rules/fixtures
import ../rules/game { Game, Move }
import ../rules/record { replay }
import ../words { money }
import ./player { bid, cash, pick, press_through_years, rain, saved_record, wait_years, with_save }

with test_tabs

// Each rent that's floating up, after the name of the plot that it's over.
fn floating(tab: BrowserTab) -> List<Text> {
  amounts = tab.texts(css(".payout"))
  List.filled_by(amounts.size, at => {
    style =
      tab.attribute(css(".payout:nth-of-type({at + 1})"), "style") else panic("it has no place")
    spot = vec2(percent_in(style, "left") - 50.0, percent_in(style, "top") - 48.0) * 10.0
    "{plots.all[plots.at(spot) else panic("it's over no plot")].name} {amounts[at]}"
  })
}

fn percent_in(style: Str, side: Str) -> F64 {
  rest = style.cut_text("{side}:").1 else panic("the style has no {side}")
  rest.cut('%').0.trim().to_float() else panic("that's no percentage")
}

test "a rent floats up as its storm ends, and building, scrapping and Undo float none" {
  set_time_limit(120s)
  tab = open_tab("/")
  bid(tab, "J13", 100)
  tab.click("Open the bids")
  rain(tab)
  expect floating(tab) == ["P6 +$26k"] and cash(tab) == "$266k"

  wait(3s)
  pick(tab, "J13")
  tab.click("Build Hotel for $160k")
  expect cash(tab) == "$106k" and floating(tab) == []
  pick(tab, "P6")
  tab.click("Scrap Bathhouse for $24k")
  tab.click("Undo")
  expect cash(tab) == "$106k" and floating(tab) == []

  press_through_years(tab, 1)
  expect floating(tab) == ["J13 +$15k"] and cash(tab) == "$121k"
}

fn saved_game(tab: BrowserTab) -> Game { replay(Crater(1), saved_record(tab).moves, true) }

// What's floating is each plot's rent from the last rain, and adds up to the news's figure.
fn expect_rents_as_paid(tab: BrowserTab) {
  board = saved_game(tab).board
  earners = board.ledger.plots_of(:you).filter(it => board.rent(it) > 0)
  expect floating(tab) == earners.map(it => "{plots.all[it].name} +{money(board.rent(it))}")

  total = earners.sum(it => board.rent(it))
  collected = if total == 0 { "no rent" } else { "{money(total)} in rent" }
  expect tab.has_text(css(".news p:last-child"), "You collected {collected}.")
}

// Builds, hauls or scraps on a plot of yours, or takes a move back.
fn tinker(tab: BrowserTab, choice: Int) {
  if choice % 3 == 0 and tab.is_enabled("Undo") {
    tab.click("Undo")
    return
  }

  owned = saved_game(tab).board.dry_plots_of(:you)
  pick(tab, plots.all[owned[choice % owned.size]].name)
  works = [1, 2, 3].map(row => css(".works li:nth-child({row}) button:enabled"))
  allowed = works.filter(it => tab.count(it) == 1)
  if not allowed.is_empty() { tab.click(allowed[choice / 12 % allowed.size]) }
}

test "whatever you do, just the last rain's rents float up, and just once" {
  set_time_limit(240s)
  var rng = random.new(each(1, 2, 3))
  bids = ["M3", "J13", "Q2"].map(name => Move.bid(fixtures.plot(name), 50))
  tab = with_save(1, bids + [:open_bids, :work(:build(fixtures.plot("J13"), :vineyard)), :rain])
  expect floating(tab) == []

  for turn in 0..4 {
    if turn % 2 == 0 { press_through_years(tab, 1) } else { wait_years(tab, 2) }
    expect_rents_as_paid(tab)

    // The first few moves come while the rents are still in the air, and the rest after.
    for _ in 0..8 {
      before = floating(tab)
      tinker(tab, rng.below(360))
      wait(500ms)
      expect floating(tab) == before or floating(tab) == []
    }

    expect floating(tab) == []
  }
}
