import test_tabs { BrowserTab, css, open_tab, wait }
import ../colors { color_of }
import ./player { bid, border_of, cash, pass_years, pick }

with test_tabs

test "the winner of a contested plot pays the runner-up's bid, and a loser pays nothing" {
  tab = open_tab("/")
  bid(tab, "J11", 100)
  bid(tab, "M10", 18)
  expect cash(tab) == "$132k" and tab.is_visible("to spend, and $118k in bids")
  expect tab.texts(css(".lots .figure"))
    == ["from $5k", "You bid $100k", "You bid $18k", "from $41k"]

  tab.click("Open the bids")
  expect tab.texts(css(".results b"))[1..3] == ["You bought J11", "Max Lately bought M10"]
  expect tab.texts(css(".results small"))[1] == "You $100k · Sunny Dunes $23k · Max Lately $21k"
  expect tab.texts(css(".results .figure"))[1..3] == ["$23k", "$18k"]
  expect cash(tab) == "$227k"
  expect border_of(tab, "J11") == color_of(:you) and border_of(tab, "M10") == color_of(:lately)
}

test "a bid can be changed or withdrawn, and a half-typed one isn't carried to another plot" {
  tab = open_tab("/")
  bid(tab, "M3", 40)
  tab.type("Bid up to", "250")
  tab.click("Change")
  expect cash(tab) == "$0k" and tab.is_visible("Wanted by you")

  tab.click("Withdraw")
  expect cash(tab) == "$250k" and not tab.is_visible("Wanted by you")
  pick(tab, "J4")
  expect tab.value("Bid up to") == "20"
}

test "a bid that can't be made says why" {
  tab = open_tab("/")
  pick(tab, "M3")
  for (typed, reason) in [
    ("9", "That’s less than the reserve."),
    ("251", "You don’t have that much to spend."),
    ("12.5", "Enter a whole number of thousands."),
    ("", "Enter a whole number of thousands."),
  ] {
    tab.type("Bid up to", typed)
    expect tab.is_disabled("Bid") and tab.is_visible(reason)
  }

  pick(tab, "F7")
  expect tab.is_visible("It isn’t for sale.") and tab.count(css(".trade")) == 0
  pick(tab, "L4")
  expect tab.is_visible("Under water") and tab.count(css(".trade")) == 0
}

test "selling a plot pays you, and hands it over" {
  tab = open_tab("/")
  pick(tab, "P6")
  tab.type("Ask at least", "30")
  tab.click("Sell at auction")
  expect tab.is_visible("You’re selling it for $30k or more.")

  tab.click("Open the bids")
  expect tab.is_visible("Sunny Dunes bought P6 from you")
  expect tab.texts(css(".results .figure")).last() == "$43k" and cash(tab) == "$293k"
  expect border_of(tab, "P6") == color_of(:dunes)
}

test "after Undo, the field has the bid that stands" {
  tab = open_tab("/")
  bid(tab, "J11", 90)
  tab.type("Bid up to", "15")
  tab.click("Change")
  tab.click("Undo")
  expect tab.value("Bid up to") == "90"
}

test "the asking price counts a building that you've just put up" {
  tab = open_tab("/")
  bid(tab, "M3", 10)
  pass_years(tab, 1)
  pick(tab, "M3")
  tab.click("Build Hotel for $160k")
  expect tab.value("Ask at least") == "170"
}

fn card(tab: BrowserTab) -> (List<Text>, Text?) {
  field = css(".plot-card input")
  (tab.texts(css(".plot-card")), if tab.count(field) > 0 { tab.value(field) } else { none })
}

test "after any move or Undo, an open card reads just as it would if it were opened afresh" {
  set_time_limit(120s)
  tab = open_tab("/")
  bid(tab, "M3", 10)
  pass_years(tab, 1)
  bid(tab, "N4", 50)
  for (name, button) in [
    ("N4", "Withdraw"), ("N4", "Undo"), ("N4", "Undo"), ("N4", "Bid"),
    ("P6", "Scrap Bathhouse for $24k"), ("P6", "Build Hotel for $160k"), ("P6", "Sell at auction"),
    ("P6", "Withdraw"), ("P6", "Haul To M3 for $40k"), ("M3", "Undo"),
  ] {
    // Two quick clicks on one plot would zoom the map.
    wait(1s)
    pick(tab, name)
    tab.click(button)
    wait(1s)
    left_open = card(tab)
    shown = tab.texts(css(".plot-card h3"))[0].replace("Plot ", "")
    tab.click("Close")
    pick(tab, shown)
    expect left_open == card(tab)
  }
}

// M3 floods after 298 cm more. The outlooks expect 48, 69, 53 and 99 cm a year, and after the
// first year's 44 cm they expect 45, 67, 54 and 99.
test "a plot's card says when each outlook would flood it" {
  tab = open_tab("/")
  pick(tab, "M3")
  expect tab.texts(css(".facts")) == ["Unowned · 49.0 m"]
  expect tab.texts(css(".flooding")) == [7, 5, 6, 4].map(year => "floods in year {year}")

  pass_years(tab, 1)
  pick(tab, "M3")
  expect tab.texts(css(".flooding")) == [7, 5, 6, 4].map(year => "floods in year {year}")
}

test "a plot's card draws its years on the waterfront, and says what the survey means for it" {
  tab = open_tab("/")
  pick(tab, "M3")
  shore_years =
    [1, 2, 3, 4].map(row => tab.count(css(".prospects li:nth-child({row}) .zone-waterfront")))
  expect shore_years == [5, 3, 4, 3]

  // The lake will stop between 69.3 and 76.3 m. These plots are at 49.0, 72.0 and 77.4 m.
  for (name, verdict) in [("M3", "it will flood"), ("M2", "may stay dry"), ("K7", "never floods")] {
    pick(tab, name)
    expect tab.has_text(css(".fate"), verdict)
  }
}

test "with three bids in, a fourth is refused, but one can be raised by all that you have to spend" {
  set_time_limit(120s)
  tab = open_tab("/")
  for name in ["J13", "Q2", "M3"] { bid(tab, name, 20) }
  expect cash(tab) == "$190k"

  pick(tab, "N4")
  expect tab.is_disabled("Bid")
  expect remarks(tab) == ["You’ve made all your bids for this year. Withdraw one first."]

  pick(tab, "Q2")
  tab.type("Bid up to", "210")
  expect tab.is_enabled("Change")
  expect remarks(tab) == ["If you win, you pay the next highest bid, and at least $5k."]
  tab.type("Bid up to", "211")
  expect tab.is_disabled("Change") and remarks(tab) == ["You don’t have that much to spend."]
}

fn remarks(tab: BrowserTab) -> List<Text> { tab.texts(css(".plot-card .trade small")) }

test "an asking price has to be a whole number from 1, and its form gives no reason" {
  tab = open_tab("/")
  pick(tab, "P6")
  expect tab.is_visible("To haul it, you need a vacant plot further uphill.")
  expect tab.value("Ask at least") == "80"
  form = tab.texts(css(".trade"))
  for typed in ["0", "2.5", ""] {
    tab.type("Ask at least", typed)
    expect tab.is_disabled("Sell at auction") and remarks(tab) == []
    expect tab.texts(css(".trade")) == form
  }

  tab.type("Ask at least", "1")
  expect tab.is_enabled("Sell at auction")
}
