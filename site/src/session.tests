import test_tabs { css, open_tab, wait }
import ./views/player { cash, center_of, color_at, pass_years, pick }

with test_tabs

test "each year's news gives the rain, the rent, the losses and the spills" {
  tab = open_tab("/")
  pass_years(tab, 1)
  expect tab.texts(css(".news > *")) == ["A dry year: 44 cm", "You collected $26k in rent."]
  expect tab.texts(css(".payout")) == ["+$26k"]

  pass_years(tab, 1)
  expect tab.is_visible("A wet year: 128 cm") and tab.count(css(".payout")) == 0
  expect tab.has_text(css(".news"), "You collected no rent. You lost the bathhouse on P6.")
  expect tab.has_text(css(".news"), "Kettle began to spill into Saucer.")

  pass_years(tab, 1)
  expect tab.has_text(css(".news"), "Thimble and Saucer merged. Ember began to spill into Ladle.")
  expect not tab.has_text(css(".news"), "P6")
}

test "once the rain has begun, it's too late to save a building from it" {
  tab = open_tab("/")
  pass_years(tab, 1)
  tab.click("Open the bids")
  expect tab.texts(css(".flood-warning")) == ["A wet year would flood your building on P6"]

  tab.click("Let it rain")
  wait(300ms)
  pick(tab, "P6")
  expect color_at(tab, "water", center_of("P6")).a == 0
  expect tab.is_disabled("Scrap Bathhouse for $24k")
  tab.click("Raining…")

  wait(5s)
  expect color_at(tab, "water", center_of("P6")).a == 255
  expect cash(tab) == "$276k" and tab.has_text(css(".desk h2"), "Year 3")
}
