import test_tabs { BrowserTab, css, open_tab }
import ./player { pick, press_through_years, with_bathhouse }

with test_tabs

fn rows_of(tab: BrowserTab, name: Str) -> List<Text> {
  pick(tab, name)
  tab.texts(css(".flooding"))
}

// The lake will stop between 69.3 and 76.3 m, and those are the heights of G2 and K1.
test "a card's rows are no surer than the survey" {
  tab = open_tab("/")
  expect rows_of(tab, "P6") == [3, 3, 3, 2].map(year => "floods in year {year}")
  expect rows_of(tab, "G2") == [20, 14, 18, 10].map(year => "may flood in year {year}")
  expect rows_of(tab, "B7") == ["may stay dry"; 4]
  expect rows_of(tab, "K1") == ["stays dry"; 4]
}

// By year 16 the water is at 71.6 m, so the guess is halfway from 71.7 to 76.3 m.
test "the strips have a key, which gives the height of gap that they assume" {
  set_time_limit(120s)
  (year, height) = each((1, "72.8 m"), (16, "74.0 m"))
  tab = with_bathhouse(1, "Q2", year)
  pick(tab, "Q2")
  names = ["inland", "lake_view", "waterfront", "flooded"].flat_map(
    zone => tab.texts(css(".strip-key li:has(.zone-{zone})"))
  )
  expect names == ["Inland", "Lake view", "Waterfront", "Under water"]
  expect tab.is_visible("A block is a year. The strips assume a gap at {height}.")
}

test "a card's longest rows aren't cut off, on any screen" {
  set_time_limit(120s)
  (year, row) = each((1, "may flood in year 24"), (16, "may flood this year"))
  tab = with_bathhouse(1, "Q2", year)
  expect rows_of(tab, "Q2")[0] == row
  for width in [1280, 800, 390, 320] {
    tab.resize(width, 800)
    expect not tab.overflows_horizontally(css(".plot-card, .flooding"))
  }
}

// M3 floods after 298 cm more. The outlooks expect 48, 69, 53 and 99 cm a year, and after the
// first year's 44 cm they expect 45, 67, 54 and 99.
test "a plot's card says when each outlook would flood it" {
  tab = open_tab("/")
  pick(tab, "M3")
  expect tab.texts(css(".facts")) == ["Unowned · 49.0 m"]
  expect tab.texts(css(".flooding")) == [7, 5, 6, 4].map(year => "floods in year {year}")

  press_through_years(tab, 1)
  pick(tab, "M3")
  expect tab.texts(css(".flooding")) == [7, 5, 6, 4].map(year => "floods in year {year}")
}

test "a plot's card draws its years on the waterfront, and says what the survey means for it" {
  tab = open_tab("/")
  pick(tab, "M3")
  shore_years =
    [1, 2, 3, 4].map(row => tab.count(css(".prospects li:nth-child({row}) .zone-waterfront")))
  expect shore_years == [5, 3, 4, 3]

  // The lake will stop between 69.3 and 76.3 m. These plots are at 49.0, 72.0 and 77.4 m.
  for (name, verdict) in [("M3", "it will flood"), ("M2", "may stay dry"), ("K7", "never floods")] {
    pick(tab, name)
    expect tab.has_text(css(".fate"), verdict)
  }
}
