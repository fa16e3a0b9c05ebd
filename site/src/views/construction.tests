import test_tabs { BrowserTab, css, open_tab }
import ../rules/fixtures { plot }
import ./player { bid, cash, pick, press_through_years, rain, with_bathhouse, with_save }

with test_tabs

// M3 is at 49.0 m, and costs $10k. It has a view of Thimble for one year, is on its shore for the
// next, on the shore of Thimble and Saucer for a third, and floods in the fourth.
fn after_buying_uphill() -> BrowserTab {
  tab = open_tab("/")
  bid(tab, "M3", 10)
  tab.click("Open the bids")
  tab
}

test "a hotel's rent follows the water, and stops when it floods" {
  set_time_limit(120s)
  tab = after_buying_uphill()
  pick(tab, "P6")
  tab.click("Scrap Bathhouse for $24k")
  pick(tab, "M3")
  tab.click("Build Hotel for $160k")
  expect cash(tab) == "$104k"

  rain(tab)
  expect cash(tab) == "${104 + 15}k"
  for total in [15 + 40, 15 + 40 + 48, 15 + 40 + 48] {
    press_through_years(tab, 1)
    expect cash(tab) == "${104 + total}k"
  }

  pick(tab, "M3")
  expect tab.is_visible("Under water") and tab.count(css(".works")) == 0
}

test "a vacant plot's card adds up what each building would earn" {
  tab = after_buying_uphill()
  pick(tab, "M3")

  // On average rain, it has a view for a year and the shore for three, and the last is after a
  // merge.
  expect tab.texts(css(".works small")) == [
    "$6k this year, ${6 + 3 * 10}k in all, $0k at the end",
    "$6k this year, ${6 + 3 * 26}k in all, $0k at the end",
    "$15k this year, ${15 + 2 * 40 + 48}k in all, $0k at the end",
  ]
}

fn estimates_of(tab: BrowserTab, name: Str) -> List<Text> {
  pick(tab, name)
  tab.texts(css(".works b + small"))
}

// Q2 is at 72.4 m, and in year 16 the lake could still stop anywhere from 71.7 to 76.3 m.
test "a building whose fate depends on the gap is given a range" {
  set_time_limit(120s)
  (year, reading, expected) = each(
    (16, "Average", "$0k–$39k this year, $0k–$39k in all, $0k–$117k at the end"),
    (13, "Average", "$39k this year, $78k–$156k in all, $0k–$117k at the end"),
    (13, "Wet", "$39k this year, $39k–$117k in all, $0k–$117k at the end"),
  )
  tab = with_bathhouse(1, "Q2", year)
  tab.click("{reading} outlook")
  expect estimates_of(tab, "Q2") == [expected]
}

test "a figure that doesn't depend on the gap is one amount" {
  tab = open_tab("/")
  expect estimates_of(tab, "P6") == ["$26k this year, $52k in all, $0k at the end"]
  expect estimates_of(tab, "J13")[2] == "$15k this year, $321k–$753k in all, $81k–$216k at the end"
}

test "a haul's row says what the building would earn there, and fits any screen" {
  set_time_limit(120s)
  tab = with_save(1, [:bid(plot("Q2"), 100), :open_bids])
  there = estimates_of(tab, "Q2")[1]
  expect there.ends_with(" in all, $0k–$117k at the end")
  expect estimates_of(tab, "P6") == ["$26k this year, $52k in all, $0k at the end", there]
  for width in [1280, 800, 390, 320] {
    tab.resize(width, 800)
    expect not tab.overflows_horizontally(css(".plot-card, .works div"))
  }
}

test "a hauled building earns at its new plot, and the list of your land follows it" {
  tab = after_buying_uphill()
  pick(tab, "P6")
  tab.click("Haul To M3 for ${8 + 2 * 4 + 2}k")
  expect tab.texts(css(".facts")) == ["Your bathhouse · 49.0 m"] and cash(tab) == "$222k"

  tab.click("Your land")
  expect tab.texts(css(".holdings td"))
    == ["P6", "Vacant", "$0k", "year 3", "M3", "Bathhouse", "$6k", "year 5"]
  rain(tab)
  expect cash(tab) == "$228k"
}

test "a double click builds once, and doesn't scrap what it built" {
  tab = after_buying_uphill()
  pick(tab, "M3")
  tab.double_click("Build Vineyard for $30k")
  expect cash(tab) == "$210k"
}
