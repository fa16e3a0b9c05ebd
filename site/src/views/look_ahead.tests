import test_tabs { open_tab }
import ./player { center_of, color_at }

with test_tabs

// M3 needs 298 cm more, which is five average years or four wet ones.
test "looking ahead floods the map by the chosen outlook, until the next step" {
  tab = open_tab("/")
  tab.type("Years ahead", "3")
  expect color_at(tab, "water", center_of("M3")).a == 0
  tab.type("Years ahead", "5")
  expect color_at(tab, "water", center_of("M3")).a > 0
    and tab.is_visible("A guess at the end of year 5")
  tab.click("Dry outlook")
  expect color_at(tab, "water", center_of("M3")).a == 0

  tab.type("Years ahead", "20")
  tab.click("Wet outlook")
  expect tab.is_visible("Full in year 12, if the lowest gap is at 72.8 m")

  tab.click("Open the bids")
  expect tab.value("Years ahead") == "0" and color_at(tab, "water", center_of("M3")).a == 0
}
