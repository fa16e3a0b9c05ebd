import random
import test_tabs { BoundingBox, BrowserTab, css, open_tab, wait }
import ../rules/sample_games { every_warning }
import ./player {
  WindowSize, bid, borrow, cash, open_page, pick, press_through_years, rain, with_save,
}
import ./sight { expect_in_sight, is_in_sight, random_windows, whole_window, windows }

with test_tabs

// Only a phone's card has your cash in its heading.
fn is_card_fixed(tab: BrowserTab) -> Bool { tab.is_visible(css(".card-cash")) }

// The band of the window in which a card or a list can be seen. On a phone, the footer is as wide
// as the window, and the lists scroll with the page.
fn opening(tab: BrowserTab, size: WindowSize) -> BoundingBox {
  (whole, footer) = (whole_window(size), tab.bounding_box(css(".desk > footer")))
  if footer.x == 0.0 and not is_card_fixed(tab) { return BoundingBox { ..whole, height: footer.y } }
  holder = tab.bounding_box(css(if is_card_fixed(tab) { ".plot-card" } else { ".papers" }))
  floor = if footer.overlaps(holder) { footer.y } else { whole.height }
  top = max(0.0, holder.y)
  BoundingBox { ..whole, y: top, height: min(floor, holder.y + holder.height) - top }
}

// Turns the wheel to bring a line into sight, and expects all of it there, with nothing over it.
fn reach(tab: BrowserTab, line: Str, size: WindowSize) {
  // This can take several turns, since a long table scrolls before whatever holds it does.
  var band = opening(tab, size)
  for _ in 0..20 {
    was = tab.bounding_box(line)
    tab.scroll_by(line, 0.0, was.y + was.height + 4.0 - band.y - band.height)
    band = opening(tab, size)
    if is_in_sight(tab.bounding_box(line), band) { break }
  }

  expect band.height >= 100.0
  expect_in_sight(tab, line, band, x: 10.0)
}

fn scrap_from_warning(tab: BrowserTab, size: WindowSize) {
  tab.click(css(".flood-warning button", text: "P6"))
  wait(1s)
  for line in [css(".facts"), css(".fate"), "Scrap Bathhouse for $24k"] { reach(tab, line, size) }

  tab.click("Scrap Bathhouse for $24k")
}

test "on a phone held sideways, a building that's about to flood can be scrapped" {
  set_time_limit(120s)
  tab = open_page(is_touch: true)
  press_through_years(tab, 1)
  bid(tab, "J13", 10)
  tab.resize(740, 280)
  scrap_from_warning(tab, (740, 280))
  expect cash(tab) == "$290k"
}

test "on a phone held sideways, you can repay and scrap under both warnings" {
  set_time_limit(120s)
  size = each((568, 260), (740, 280), (844, 340))
  tab = open_page(is_touch: true)
  for name in ["J13", "Q2"] { bid(tab, name, 100) }
  tab.click("Open the bids")
  pick(tab, "J13")
  tab.click("Build Hotel for $160k")
  rain(tab)
  borrow(tab, 100)
  pick(tab, "Q2")
  tab.click("Build Hotel for $160k")
  bid(tab, "D3", 20)
  tab.click("Close")
  warnings = css(".flood-warning, .bank-warning")
  expect tab.texts(warnings) == [
    "A wet year could flood your building on P6",
    "The bank could seize your land after this rain. You could be $14k short.",
  ]

  tab.resize(size.0, size.1)
  tab.type("Amount to repay", "1")
  reach(tab, "Repay", size)
  scrap_from_warning(tab, size)
  expect cash(tab) == "$60k" and tab.count(warnings) == 0
}

// Scrolls on to a part's last line. Each line on the way passes through the opening, so it can be
// read if it's short enough to fit under a fixed card's heading.
fn expect_readable(tab: BrowserTab, part: Str, last: Str, size: WindowSize) {
  reach(tab, css("{part} {last}"), size)
  for notice in tab.bounding_boxes(css(".desk > footer > *")) {
    expect is_in_sight(notice, whole_window(size))
  }

  heading = if is_card_fixed(tab) {
    tab.bounding_box(css(".plot-card > header")).height
  } else {
    0.0
  }

  lines = tab.bounding_boxes(css("{part} :is(p, li, tr, small, label, button)"))
  room = opening(tab, size).height - heading
  expect lines.all(line => line.height <= room)
}

test "in any window and under every warning, a card and each list have 100 px and can be read" {
  set_time_limit(360s)
  is_touch = each(true, false)
  var rng = random.new(if is_touch { 1 } else { 2 })
  drawn = random_windows(edit rng, 4, (568, 260), (1268, 600))

  // The last move is refused, which brings the save's warning.
  tab = with_save(1, every_warning() + [:rain], is_touch: is_touch)
  expect tab.count(css(".desk > footer > p")) == 4 and tab.count(css(".flood-warning button")) == 14

  for size in windows + drawn {
    tab.resize(size.0, size.1)
    for (list, last) in [
      ("Auction", "li:last-child"),
      ("Your land", "tr:last-of-type td:first-child"),
      ("Bank", "> small"),
    ] {
      reach(tab, list, size)
      tab.click(list)
      expect_readable(tab, "[role=tabpanel]", last, size)
    }

    tab.click(css(".flood-warning button:last-child"))
    wait(1s)
    reach(tab, css(".facts"), size)
    expect_readable(tab, ".plot-card", ".trade", size)
    for notice in [".save-warning", ".flood-warning", ".bank-warning"] {
      tab.point_at(css(notice), 20.0, 2.0)
    }

    tab.click("Close")
  }
}

test "each step begins on the Auction tab, whichever was chosen before" {
  tab = open_tab("/")
  chosen = css("[role=tab][aria-selected=true]")
  tab.click("Bank")
  expect tab.texts(chosen) == ["Bank"]
  tab.click("Open the bids")
  expect tab.texts(chosen) == ["Auction"]
  expect tab.texts(css(".results li:last-child :is(b, small, .figure)"))
    == ["Sunny Dunes bought K12 from Max Lately", "Sunny Dunes $43k", "$41k"]

  tab.click("Your land")
  expect tab.texts(chosen) == ["Your land"]
  rain(tab)
  expect tab.has_text(css(".desk h2"), "Year 2") and tab.texts(chosen) == ["Auction"]
}
