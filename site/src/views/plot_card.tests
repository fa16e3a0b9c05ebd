import test_tabs { BrowserTab, css, open_tab, wait }
import ./player { bid, pick, press_through_years, rain, with_bathhouse }

with test_tabs

test "once the bids are open, an unowned plot's card gives its facts and what buildings cost" {
  tab = open_tab("/")
  tab.click("Open the bids")
  pick(tab, "J13")
  expect tab.texts(css(".facts")) == ["Unowned · 82.5 m · Hot spring"]
  expect tab.texts(css(".works .figure")) == ["costs $30k", "costs $60k", "costs $160k"]
  expect tab.is_visible("You can bid for it next year, if it’s still dry.")

  pick(tab, "L4")
  expect tab.texts(css(".plot-card > :not(header)"))
    == ["Unowned · 16.4 m", "The lake has this plot for good, and it earns nothing."]
}

test "once the lake is full, a phone's card has just its zone, your cash and its facts" {
  set_time_limit(120s)
  tab = with_bathhouse(1, "Q2", 16)
  rain(tab)
  tab.resize(390, 844)
  pick(tab, "Q2")
  expect tab.texts(css(".plot-card > header :is(.zone, .card-cash)"))
    == ["Waterfront", "$463k in cash"]
  expect tab.texts(css(".plot-card > :not(header)")) == ["Your bathhouse · 72.4 m · Hot spring"]
}

fn card(tab: BrowserTab) -> (List<Text>, Text?) {
  field = css(".plot-card input")
  (tab.texts(css(".plot-card")), if tab.count(field) > 0 { tab.value(field) } else { none })
}

test "after any move or Undo, an open card reads just as it would if it were opened afresh" {
  set_time_limit(120s)
  tab = open_tab("/")
  bid(tab, "M3", 10)
  press_through_years(tab, 1)
  bid(tab, "N4", 50)
  for (name, button) in [
    ("N4", "Withdraw"), ("N4", "Undo"), ("N4", "Undo"), ("N4", "Bid"),
    ("P6", "Scrap Bathhouse for $24k"), ("P6", "Build Hotel for $160k"), ("P6", "Sell at auction"),
    ("P6", "Withdraw"), ("P6", "Haul To M3 for $40k"), ("M3", "Undo"),
  ] {
    // Two quick clicks on one plot would zoom the map.
    wait(1s)
    pick(tab, name)
    tab.click(button)
    wait(1s)
    left_open = card(tab)
    shown = tab.texts(css(".plot-card h3"))[0].replace("Plot ", "")
    tab.click("Close")
    pick(tab, shown)
    expect left_open == card(tab)
  }
}
