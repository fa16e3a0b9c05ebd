import test_tabs { BrowserTab, css, in_row, open_tab, wait }
import ./player { after_passing, pick, press_through_years }

with test_tabs

test "the rainfall record gains each year's rain, and the outlooks follow it" {
  tab = open_tab("/")
  expect tab.texts(css(".segmented small")) == ["48 cm", "69 cm", "53 cm", "99 cm"]

  press_through_years(tab, 2)
  expect tab.texts(css(".segmented small")) == ["45 cm", "72 cm", "75 cm", "118 cm"]
  expect tab.attribute(css(".rain-chart i:last-of-type"), "aria-label") == "Year 2: 128 cm"
  heights = [10, 11].map(n => tab.bounding_box(css(".rain-chart i:nth-of-type({n})")).height)
  expect (heights[1] / heights[0]).is_near(128.0 / 44.0, 0.02)

  tab.click("Wet outlook")
  expect tab.is_visible("The line is 118 cm, the average of the wettest third of the years.")
}

// All the words that appear as you tab through the page, and open whatever is folded away.
fn seen_by_keyboard(tab: BrowserTab) -> Text {
  var seen = ""
  for _ in 0..30 {
    tab.press("tab")
    if tab.count(css("details:not([open]) > summary:focus")) > 0 { tab.press("enter") }
    wait(500ms)
    seen.add(tab.texts(css("main, [role=tooltip]")).join(" "))
  }

  seen
}

test "a year's rain can be read without a mouse" {
  expect seen_by_keyboard(open_tab("/")).contains("7 years before you came: 150 cm")
}

test "a tap lists the whole record, oldest first" {
  tab = open_tab("/")
  press_through_years(tab, 1)
  tab.resize(320, 568)
  tab.tap("Each year’s rain")
  years = tab.texts(css(".rain-figures li"))
  expect years.size == 10
  expect years[0] == "9 years before you came: 56 cm" and years[9] == "Year 1: 44 cm"
}

test "whatever a tooltip tells the mouse, the keyboard can find too" {
  set_time_limit(120s)
  tab = open_tab("/")
  press_through_years(tab, 1)
  pick(tab, "P6")
  page = tab.bounding_box(css("main"))
  tips = tab.bounding_boxes(css("[data-tip]")).flat_map(box => {
    tab.point_at(css("main"), box.x + box.width / 2.0 - page.x, box.y + box.height - 3.0 - page.y)
    wait(1s)
    tab.texts(css("[role=tooltip]"))
  })

  expect tips.has("Year 1: 44 cm")
  seen = seen_by_keyboard(tab)
  expect tips.filter(tip => not seen.contains(tip)) == []
}

test "the passes go from dry to spilling to merged" {
  tab = open_tab("/")
  expect tab.texts(css(".passes .figure")) == ["44.0 m", "50.5 m", "54.7 m", "55.0 m"]
  expect tab.texts(css(".passes small"))[..2]
    == ["Thimble has 16.3 m to go", "Kettle has 12.7 m to go"]

  press_through_years(tab, 3)
  expect tab.texts(css(".passes small"))
    == ["Merged", "Kettle is spilling over", "Ember is spilling over", "Ladle has 3.1 m to go"]
}

fn state_of(tab: BrowserTab, pass: Str) -> Text { tab.texts(in_row(pass, css("small"))).join("") }

// Both of Kettle's passes are at 56.9 m.
test "of two passes at one height, only the one that takes the overflow is spilling" {
  set_time_limit(120s)
  tab = after_passing(124, 1)
  press_through_years(tab, 1)
  expect tab.has_text(css(".news"), "Kettle began to spill into Ember.")
  expect not tab.has_text(css(".news"), "Pumice")
  for years in [0, 4] {
    press_through_years(tab, years)
    expect state_of(tab, "Kettle – Ember") == "Kettle is spilling over"
    expect state_of(tab, "Kettle – Pumice") == "Kettle has reached the pass"
  }
}

test "the second of two tied passes begins to spill once the first has merged" {
  set_time_limit(120s)
  tab = after_passing(386, 3)
  expect state_of(tab, "Ember – Sulfur") == "Ember is spilling over"
  expect state_of(tab, "Saucer – Ember") == "Ember has reached the pass"

  press_through_years(tab, 1)
  expect state_of(tab, "Ember – Sulfur") == "Merged"
  expect state_of(tab, "Saucer – Ember") == "Ember is spilling over"
  expect tab.has_text(css(".news"), "Ember and Sulfur merged.")
  expect tab.has_text(css(".news"), "Ember began to spill into Saucer.")
}

test "your worth is your cash, your land and three years' rent, until the land floods" {
  tab = open_tab("/")
  expect tab.texts(css(".standings .figure"))[0] == "${250 + 100 + 3 * 26}k"

  press_through_years(tab, 3)
  place =
    tab.texts(css(".standings b")).find_where(it => it == "You") else panic("you aren't listed")
  expect tab.texts(css(".standings .figure"))[place] == "${250 + 26}k"
}

test "the standings show everyone's debt" {
  set_time_limit(120s)
  tab = after_passing(1, 4)
  expect tab.texts(css(".standings .debt")) == ["$0k debt"; 4]

  tab.click("Open the bids")
  for (name, debt) in [("You", 0), ("Noa Ark", 0), ("Sunny Dunes", 234), ("Max Lately", 85)] {
    expect tab.texts(in_row(name, css(".debt"))) == ["${debt}k debt"]
  }
}
