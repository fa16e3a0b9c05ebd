import test_tabs { css, open_tab }
import ./player { pick, rain, with_bathhouse }

with test_tabs

test "once the bids are open, an unowned plot's card gives its facts and what buildings cost" {
  tab = open_tab("/")
  tab.click("Open the bids")
  pick(tab, "J13")
  expect tab.texts(css(".facts")) == ["Unowned · 82.5 m · Hot spring"]
  expect tab.texts(css(".works .figure")) == ["costs $30k", "costs $60k", "costs $160k"]
  expect tab.is_visible("You can bid for it next year, if it’s still dry.")

  pick(tab, "L4")
  expect tab.texts(css(".plot-card > :not(header)"))
    == ["Unowned · 16.4 m", "The lake has this plot for good, and it earns nothing."]
}

test "once the lake is full, a phone's card has just its zone, your cash and its facts" {
  set_time_limit(120s)
  tab = with_bathhouse(1, "Q2", 16)
  rain(tab)
  tab.resize(390, 844)
  pick(tab, "Q2")
  expect tab.texts(css(".plot-card > header :is(.zone, .card-cash)"))
    == ["Waterfront", "$463k in cash"]
  expect tab.texts(css(".plot-card > :not(header)")) == ["Your bathhouse · 72.4 m · Hot spring"]
}
