import test_tabs { BrowserTab, css, open_tab }
import ./player { pick, with_bathhouse }

with test_tabs

fn rows_of(tab: BrowserTab, name: Str) -> List<Text> {
  pick(tab, name)
  tab.texts(css(".flooding"))
}

// The lake will stop between 69.3 and 76.3 m, and those are the heights of G2 and K1.
test "a card's rows are no surer than the survey" {
  tab = open_tab("/")
  expect rows_of(tab, "P6") == [3, 3, 3, 2].map(year => "floods in year {year}")
  expect rows_of(tab, "G2") == [20, 14, 18, 10].map(year => "may flood in year {year}")
  expect rows_of(tab, "B7") == ["may stay dry"; 4]
  expect rows_of(tab, "K1") == ["stays dry"; 4]
}

// By year 16 the water is at 71.6 m, so the guess is halfway from 71.7 to 76.3 m.
test "the strips have a key, which gives the height of gap that they assume" {
  set_time_limit(120s)
  (year, height) = each((1, "72.8 m"), (16, "74.0 m"))
  tab = with_bathhouse(1, "Q2", year)
  pick(tab, "Q2")
  names = ["inland", "lake_view", "waterfront", "flooded"].flat_map(
    zone => tab.texts(css(".strip-key li:has(.zone-{zone})"))
  )
  expect names == ["Inland", "Lake view", "Waterfront", "Under water"]
  expect tab.is_visible("A block is a year. The strips assume a gap at {height}.")
}

test "a card's longest rows aren't cut off, on any screen" {
  set_time_limit(120s)
  (year, row) = each((1, "may flood in year 24"), (16, "may flood this year"))
  tab = with_bathhouse(1, "Q2", year)
  expect rows_of(tab, "Q2")[0] == row
  for width in [1280, 800, 390, 320] {
    tab.resize(width, 800)
    expect not tab.overflows_horizontally(css(".plot-card, .flooding"))
  }
}
