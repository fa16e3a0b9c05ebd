import test_tabs { css, open_tab }
import ./player { bid, cash, pick, press_through_years, with_bathhouse }

with test_tabs

test "your land is sorted by date, then maybe, then never" {
  tab = open_tab("/")
  bids = [("Q2", 100), ("B7", 80), ("K7", 70)]
  for at in each([0, 1, 2], [2, 1, 0]) { bid(tab, bids[at].0, bids[at].1) }
  tab.click("Open the bids")
  tab.click("Your land")
  expect tab.texts(css(".holdings td:first-child")) == ["P6", "Q2", "B7", "K7"]
  expect tab.texts(css(".holdings td:last-child")) == ["year 3", "maybe year 17", "maybe", "never"]
}

test "the longest dates aren't cut off, on any screen" {
  set_time_limit(120s)
  (year, date) = each((1, "maybe year 17"), (16, "maybe this year"))
  tab = with_bathhouse(1, "Q2", year)
  tab.click("Your land")
  expect tab.texts(css(".holdings td")).last() == date
  for width in [1280, 800, 390, 320] {
    tab.resize(width, 800)
    expect not tab.overflows_horizontally(css("html, .holdings, .holdings :is(th, td)"))
  }
}

test "your land's dates follow the chosen outlook, and a card gives every outlook's" {
  tab = open_tab("/")
  press_through_years(tab, 1)
  tab.click("Your land")
  expect tab.texts(css(".holdings td")) == ["P6", "Bathhouse", "$26k", "year 3"]
  tab.click("Wet outlook")
  expect tab.texts(css(".holdings td:last-child")) == ["this year"]

  pick(tab, "P6")
  expect tab.texts(css(".flooding"))
    == ["floods in year 4", "floods in year 3", "floods in year 3", "floods this year"]
}

test "your land can be sorted by its rent" {
  tab = open_tab("/")
  bid(tab, "J13", 100)
  tab.click("Open the bids")
  pick(tab, "J13")
  tab.click("Build Vineyard for $30k")
  expect cash(tab) == "$210k"

  tab.click("Your land")
  expect tab.texts(css(".holdings td"))
    == ["P6", "Bathhouse", "$26k", "year 3", "J13", "Vineyard", "$6k", "never"]
  tab.click(css(".holdings th button", text: "Rent"))
  expect tab.texts(css(".holdings td:first-child")) == ["J13", "P6"]
}

test "a flooded plot leaves the list of your land" {
  tab = open_tab("/")
  press_through_years(tab, 2)
  tab.click("Your land")
  expect tab.has_text(css(".holdings"), "You own no dry land.")
}
