import test_tabs { css, open_tab }
import ./views/player { cash, open_page, rain }

with test_tabs

test "the first year goes just as README.md tells it" {
  set_time_limit(120s)
  tab = open_tab("/")
  expect tab.is_visible("Crater 1") and cash(tab) == "$250k"
  tab.click(css(".lots li:nth-child(2) button"))
  expect tab.is_visible("Plot J11")
  tab.type("Bid up to", "100")
  tab.click("Bid")
  expect cash(tab) == "$150k"

  tab.click("Open the bids")
  expect tab.is_visible("You $100k · Sunny Dunes $23k · Max Lately $21k") and cash(tab) == "$227k"
  tab.click(css(".results b", text: "You bought J11"))
  tab.click("Build Bathhouse for $60k")
  expect cash(tab) == "$167k"

  rain(tab)
  expect tab.texts(css(".news > *")) == ["A dry year: 44 cm", "You collected $52k in rent."]
  expect cash(tab) == "$219k"
  expect tab.texts(css(".flood-warning")) == ["A wet year could flood your building on P6"]

  tab.click(css(".flood-warning button", text: "P6"))
  tab.click("Scrap Bathhouse for $24k")
  expect cash(tab) == "$243k" and tab.count(css(".flood-warning")) == 0
}

test "on a phone, a tap opens a plot's card in view, and nothing runs off the side" {
  tab = open_page(window: (390, 800), is_touch: true)
  tab.tap(css(".layers"))
  expect tab.is_visible("Plot J8") and tab.bounding_box("Bid").y < 700.0
  expect not tab.overflows_horizontally(css("html"))

  tab.tap("Bid")
  expect tab.is_visible("You’ve made 1 of your 3 bids.")
}

test "random clicks, typing and reloads never break the page" {
  set_time_limit(120s)
  tab = open_tab("/")
  tab.set_frame_rate(2)
  tab.run_random_steps(60)
}
