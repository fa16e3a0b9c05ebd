import test_tabs { BrowserTab, css, open_tab }
import ../colors { color_of }
import ./player { bid, border_of, cash, pick, press_through_years }

with test_tabs

test "the winner of a contested plot pays the runner-up's bid, and a loser pays nothing" {
  tab = open_tab("/")
  bid(tab, "J11", 100)
  bid(tab, "M10", 18)
  expect cash(tab) == "$132k" and tab.is_visible("to spend, and $118k in bids")
  expect tab.texts(css(".lots .figure"))
    == ["from $5k", "You bid $100k", "You bid $18k", "from $41k"]

  tab.click("Open the bids")
  expect tab.texts(css(".results b"))[1..3] == ["You bought J11", "Max Lately bought M10"]
  expect tab.texts(css(".results small"))[1] == "You $100k · Sunny Dunes $23k · Max Lately $21k"
  expect tab.texts(css(".results .figure"))[1..3] == ["$23k", "$18k"]
  expect cash(tab) == "$227k"
  expect border_of(tab, "J11") == color_of(:you) and border_of(tab, "M10") == color_of(:lately)
}

test "a bid can be changed or withdrawn, and a half-typed one isn't carried to another plot" {
  tab = open_tab("/")
  bid(tab, "M3", 40)
  tab.type("Bid up to", "250")
  tab.click("Change")
  expect cash(tab) == "$0k" and tab.is_visible("Wanted by you")

  tab.click("Withdraw")
  expect cash(tab) == "$250k" and not tab.is_visible("Wanted by you")
  pick(tab, "J4")
  expect tab.value("Bid up to") == "20"
}

test "a bid that's typed but never placed costs nothing" {
  tab = open_tab("/")
  pick(tab, "M3")
  tab.type("Bid up to", "90")
  expect tab.is_visible("You’ve made 0 of your 3 bids.")
  tab.click("Open the bids")
  expect cash(tab) == "$250k"
}

test "a bid that can't be made says why" {
  tab = open_tab("/")
  pick(tab, "M3")
  for (typed, reason) in [
    ("9", "That’s less than the reserve."),
    ("251", "You don’t have that much to spend."),
    ("12.5", "Enter a whole number of thousands."),
    ("", "Enter a whole number of thousands."),
  ] {
    tab.type("Bid up to", typed)
    expect tab.is_disabled("Bid") and tab.is_visible(reason)
  }

  pick(tab, "F7")
  expect tab.is_visible("It isn’t for sale.") and tab.count(css(".trade")) == 0
  pick(tab, "L4")
  expect tab.is_visible("Under water") and tab.count(css(".trade")) == 0
}

test "selling a plot pays you, and hands it over" {
  tab = open_tab("/")
  pick(tab, "P6")
  tab.type("Ask at least", "30")
  tab.click("Sell at auction")
  expect tab.is_visible("You’re selling it for $30k or more.")

  tab.click("Open the bids")
  expect tab.is_visible("Sunny Dunes bought P6 from you")
  expect tab.texts(css(".results .figure")).last() == "$43k" and cash(tab) == "$293k"
  expect border_of(tab, "P6") == color_of(:dunes)
}

test "after Undo, the field has the bid that stands" {
  tab = open_tab("/")
  bid(tab, "J11", 90)
  tab.type("Bid up to", "15")
  tab.click("Change")
  tab.click("Undo")
  expect tab.value("Bid up to") == "90"
}

test "the asking price counts a building that you've just put up" {
  tab = open_tab("/")
  bid(tab, "M3", 10)
  press_through_years(tab, 1)
  pick(tab, "M3")
  tab.click("Build Hotel for $160k")
  expect tab.value("Ask at least") == "170"
}

test "with three bids in, a fourth is refused, but one can be raised by all that you have to spend" {
  set_time_limit(120s)
  tab = open_tab("/")
  for name in ["J13", "Q2", "M3"] { bid(tab, name, 20) }
  expect cash(tab) == "$190k"

  pick(tab, "N4")
  expect tab.is_disabled("Bid")
  expect remarks(tab) == ["You’ve made all your bids for this year. Withdraw one first."]

  pick(tab, "Q2")
  tab.type("Bid up to", "210")
  expect tab.is_enabled("Change")
  expect remarks(tab) == ["If you win, you pay the next highest bid, and at least $5k."]
  tab.type("Bid up to", "211")
  expect tab.is_disabled("Change") and remarks(tab) == ["You don’t have that much to spend."]
}

fn remarks(tab: BrowserTab) -> List<Text> { tab.texts(css(".plot-card .trade small")) }

test "an asking price has to be a whole number from 1, and its form gives no reason" {
  tab = open_tab("/")
  pick(tab, "P6")
  expect tab.is_visible("To haul it, you need a vacant plot further uphill.")
  expect tab.value("Ask at least") == "80"
  form = tab.texts(css(".trade"))
  for typed in ["0", "2.5", ""] {
    tab.type("Ask at least", typed)
    expect tab.is_disabled("Sell at auction") and remarks(tab) == []
    expect tab.texts(css(".trade")) == form
  }

  tab.type("Ask at least", "1")
  expect tab.is_enabled("Sell at auction")
}
