import test_tabs { css, open_tab }
import ./player { bid, pass_years, with_bathhouse }

with test_tabs

// D4 is at 69.8 m. The lake is at 69.4 m, is forecast to stop at 69.7 m, and can't pass 70.0 m.
test "you're warned of a flood that's above the forecast's last shore" {
  tab = with_bathhouse(8, "D4", 16)
  tab.click("Your land")
  expect tab.texts(css(".holdings td:last-child")) == ["maybe"]
  expect tab.texts(css(".flood-warning")) == ["A wet year could flood your building on D4"]
}

test "on a phone, the warning is on screen before the rain" {
  tab = open_tab("/")
  tab.resize(390, 700)
  pass_years(tab, 1)
  tab.click("Open the bids")
  expect tab.bounding_box(css(".flood-warning")).y < tab.bounding_box("Let it rain").y
}

test "your land is sorted by date, then maybe, then never" {
  tab = open_tab("/")
  bids = [("Q2", 100), ("B7", 80), ("K7", 70)]
  for at in each([0, 1, 2], [2, 1, 0]) { bid(tab, bids[at].0, bids[at].1) }
  tab.click("Open the bids")
  tab.click("Your land")
  expect tab.texts(css(".holdings td:first-child")) == ["P6", "Q2", "B7", "K7"]
  expect tab.texts(css(".holdings td:last-child")) == ["year 3", "maybe year 17", "maybe", "never"]
}

test "the longest dates aren't cut off, on any screen" {
  set_time_limit(120s)
  (year, date) = each((1, "maybe year 17"), (16, "maybe this year"))
  tab = with_bathhouse(1, "Q2", year)
  tab.click("Your land")
  expect tab.texts(css(".holdings td")).last() == date
  for width in [1280, 800, 390, 320] {
    tab.resize(width, 800)
    expect not tab.overflows_horizontally(css("html, .holdings, .holdings :is(th, td)"))
  }
}
