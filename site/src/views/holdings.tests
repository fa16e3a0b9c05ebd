import test_tabs { BrowserTab, css, open_tab }
import ../rules/fixtures { plot }
import ../rules/game { Move }
import ../rules/sample_games { overbuilding }
import ./player { WindowSize, bid, cash, pass_years, pick, with_bathhouse, with_save }
import ./sight { expect_in_sight, whole_window, windows }

with test_tabs

// D4 is at 69.8 m. The lake is at 69.4 m, is forecast to stop at 69.7 m, and can't pass 70.0 m.
test "you're warned of a flood that's above the forecast's last shore" {
  tab = with_bathhouse(8, "D4", 16)
  tab.click("Your land")
  expect tab.texts(css(".holdings td:last-child")) == ["maybe"]
  expect tab.texts(css(".flood-warning")) == ["A wet year could flood your building on D4"]
}

test "on a phone, the warning is on screen before the rain" {
  tab = open_tab("/")
  tab.resize(390, 700)
  pass_years(tab, 1)
  tab.click("Open the bids")
  expect tab.bounding_box(css(".flood-warning")).y < tab.bounding_box("Let it rain").y
}

// You have a vineyard on each of these low plots, and it's just before the first rain.
fn with_vineyards(names: [Str]) -> BrowserTab {
  var moves = names.map(name => Move.bid(plot(name), 50))
  moves.push(:open_bids)
  moves += names.map(name => Move.work(:build(plot(name), :vineyard)))
  with_save(1, moves)
}

fn expect_flood_warning(tab: BrowserTab, size: WindowSize) {
  expect_in_sight(tab, css(".flood-warning"), whole_window(size))
  expect not tab.bounding_box(css(".flood-warning")).overlaps(tab.bounding_box("Let it rain"))
}

test "the whole warning is in sight in any window, however it's scrolled and with a card open" {
  set_time_limit(120s)
  tab = with_vineyards(["L10", "D10", "L12"][..each(1, 3)])
  for size in windows {
    tab.resize(size.0, size.1)
    for distance in [5000.0, -5000.0] {
      tab.scroll_by("Let it rain", 0.0, distance)
      expect_flood_warning(tab, size)
    }

    tab.click(css(".flood-warning button", text: "L10"))
    expect_flood_warning(tab, size)
    tab.click("Close")
  }
}

test "the bank's warning is in sight in any window too, between the flood's and the next step" {
  set_time_limit(120s)
  tab = with_save(1, overbuilding() + [:rain, :open_bids])
  tab.click(css(".flood-warning button", text: "D4"))
  for size in windows {
    tab.resize(size.0, size.1)
    expect_flood_warning(tab, size)
    (flood, bank) =
      (tab.bounding_box(css(".flood-warning")), tab.bounding_box(css(".bank-warning")))
    expect flood.y < bank.y and bank.y + bank.height <= tab.bounding_box("Let it rain").y
    expect_in_sight(tab, css(".bank-warning"), whole_window(size))
  }
}

test "on a phone, a long warning covers neither a card nor the end of the page" {
  tab = with_vineyards(["L10", "D10", "L12"])
  tab.resize(320, 568)
  tab.click(css(".flood-warning button", text: "L10"))
  tab.scroll_by("Let it rain", 0.0, 5000.0)
  warning = tab.bounding_box(css(".flood-warning"))
  expect warning.height > 40.0
  for box in tab.bounding_boxes(css(".plot-card, .almanac")) {
    expect box.y + box.height <= warning.y
  }
}

test "your land is sorted by date, then maybe, then never" {
  tab = open_tab("/")
  bids = [("Q2", 100), ("B7", 80), ("K7", 70)]
  for at in each([0, 1, 2], [2, 1, 0]) { bid(tab, bids[at].0, bids[at].1) }
  tab.click("Open the bids")
  tab.click("Your land")
  expect tab.texts(css(".holdings td:first-child")) == ["P6", "Q2", "B7", "K7"]
  expect tab.texts(css(".holdings td:last-child")) == ["year 3", "maybe year 17", "maybe", "never"]
}

test "the longest dates aren't cut off, on any screen" {
  set_time_limit(120s)
  (year, date) = each((1, "maybe year 17"), (16, "maybe this year"))
  tab = with_bathhouse(1, "Q2", year)
  tab.click("Your land")
  expect tab.texts(css(".holdings td")).last() == date
  for width in [1280, 800, 390, 320] {
    tab.resize(width, 800)
    expect not tab.overflows_horizontally(css("html, .holdings, .holdings :is(th, td)"))
  }
}

test "your land's dates follow the chosen outlook, and a card gives every outlook's" {
  tab = open_tab("/")
  pass_years(tab, 1)
  tab.click("Your land")
  expect tab.texts(css(".holdings td")) == ["P6", "Bathhouse", "$26k", "year 3"]
  tab.click("Wet outlook")
  expect tab.texts(css(".holdings td:last-child")) == ["this year"]

  pick(tab, "P6")
  expect tab.texts(css(".flooding"))
    == ["floods in year 4", "floods in year 3", "floods in year 3", "floods this year"]
}

test "your land can be sorted by its rent" {
  tab = open_tab("/")
  bid(tab, "J13", 100)
  tab.click("Open the bids")
  pick(tab, "J13")
  tab.click("Build Vineyard for $30k")
  expect cash(tab) == "$210k"

  tab.click("Your land")
  expect tab.texts(css(".holdings td"))
    == ["P6", "Bathhouse", "$26k", "year 3", "J13", "Vineyard", "$6k", "never"]
  tab.click(css(".holdings th button", text: "Rent"))
  expect tab.texts(css(".holdings td:first-child")) == ["J13", "P6"]
}
