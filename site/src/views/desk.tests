import random
import test_tabs { BoundingBox, BrowserTab, css, open_tab, wait }
import ../rules/sample_games { every_warning, hotel_game }
import ./player {
  WindowSize, bid, borrow, cash, double_tap, open_page, pass_years, pick, rain, save_elsewhere,
  saved_record, with_save,
}
import ./sight { expect_in_sight, is_in_sight, random_windows, whole_window, windows }

with test_tabs

test "a double tap opens the bids, and doesn't go on to the rain" {
  tab = open_tab("/")
  double_tap(tab, "Open the bids")
  wait(3s)
  expect tab.texts(css(".desk h2")) == ["Year 1 Build before the rain"]
}

type Slip = double_click | double_tap | held_enter

// Returns how many moves that added to the game.
fn fumble(tab: BrowserTab, button: Str, slip: Slip) -> Int {
  before = saved_record(tab).moves.size
  wait(1s)
  match slip {
    :double_click => tab.double_click(button)
    :double_tap => double_tap(tab, button)
    :held_enter => {
      tab.focus(button)
      tab.key_down("enter")
      tab.key_repeat("enter")
      tab.key_up("enter")
    }
  }

  wait(3s)
  saved_record(tab).moves.size - before
}

test "a press that bounces makes just one move, on every button that makes any" {
  set_time_limit(120s)
  slip = each(Slip.all)
  tab = open_tab("/")
  bid(tab, "M3", 10)
  pass_years(tab, 1)
  pick(tab, "N4")
  expect fumble(tab, "Bid", slip) == 1

  tab.click("Bank")
  for (field, amount, button) in [
    ("Amount to borrow", 20, "Borrow"), ("Amount to repay", 5, "Repay"),
  ] {
    tab.type(field, "{amount}")
    expect (button, fumble(tab, button, slip)) == (button, 1)
  }

  pick(tab, "P6")
  for button in [
    "Scrap Bathhouse for $24k", "Build Bathhouse for $60k", "Haul To M3 for $18k",
    "Sell at auction", "Withdraw", "Open the bids", "Let it rain",
  ] {
    expect (button, fumble(tab, button, slip)) == (button, 1)
  }
}

test "a press that bounces neither answers the question of how long to wait, nor waits twice" {
  set_time_limit(120s)
  slip = each(Slip.all)
  tab = with_save(1, hotel_game() + [:rain])
  tab.set_frame_rate(2)
  expect fumble(tab, "Wait", slip) == 0 and tab.count(css("dialog")) == 1
  expect fumble(tab, "2 years", slip) == 4 and tab.count(css("dialog")) == 0
}

test "tapping to hurry the rain doesn't open next year's bids" {
  tab = open_tab("/")
  tab.set_frame_rate(10)
  tab.click("Open the bids")
  tab.click("Let it rain")
  wait(1500ms)
  for is_raining in [true, false] {
    expect tab.is_visible("Raining…") == is_raining
    tab.finger_down(css(".turn-buttons .primary"), 20.0, 20.0)
    tab.finger_up()
    wait(400ms)
  }

  expect tab.texts(css(".desk h2")) == ["Year 2 Bid for land"]
}

test "the next step keeps the focus from year to year, and never takes it from elsewhere" {
  tab = open_tab("/")
  tab.set_frame_rate(2)
  tab.focus("Open the bids")
  for next in ["Let it rain", "Open the bids", "Let it rain"] {
    tab.press("enter")
    wait(3s)
    expect tab.is_focused(next)
  }

  tab.press("enter")
  tab.focus("Wet outlook")
  wait(3s)
  expect tab.is_visible("Open the bids") and tab.is_focused("Wet outlook")
}

test "a toast covers neither the warning nor the next step" {
  tab = open_tab("/")
  tab.resize(each(390, 1280), 700)
  pass_years(tab, 1)
  save_elsewhere(tab, `{"moves":["open_bids","rain","open_bids"]}`, is_heard: false)
  tab.click("Open the bids")
  wait(1s)
  toast = tab.bounding_box(css(".toast"))
  expect toast.y + toast.height <= tab.bounding_box(css(".flood-warning")).y
}

// Only a phone's card has your cash in its heading.
fn is_card_fixed(tab: BrowserTab) -> Bool { tab.is_visible(css(".card-cash")) }

// The band of the window in which a card or a list can be seen. On a phone, the footer is as wide
// as the window, and the lists scroll with the page.
fn opening(tab: BrowserTab, size: WindowSize) -> BoundingBox {
  (whole, footer) = (whole_window(size), tab.bounding_box(css(".desk > footer")))
  if footer.x == 0.0 and not is_card_fixed(tab) { return BoundingBox { ..whole, height: footer.y } }
  holder = tab.bounding_box(css(if is_card_fixed(tab) { ".plot-card" } else { ".papers" }))
  floor = if footer.overlaps(holder) { footer.y } else { whole.height }
  top = max(0.0, holder.y)
  BoundingBox { ..whole, y: top, height: min(floor, holder.y + holder.height) - top }
}

// Turns the wheel to bring a line into sight, and expects all of it there, with nothing over it.
fn reach(tab: BrowserTab, line: Str, size: WindowSize) {
  // This can take several turns, since a long table scrolls before whatever holds it does.
  var band = opening(tab, size)
  for _ in 0..20 {
    was = tab.bounding_box(line)
    tab.scroll_by(line, 0.0, was.y + was.height + 4.0 - band.y - band.height)
    band = opening(tab, size)
    if is_in_sight(tab.bounding_box(line), band) { break }
  }

  expect band.height >= 100.0
  expect_in_sight(tab, line, band, x: 10.0)
}

fn scrap_from_warning(tab: BrowserTab, size: WindowSize) {
  tab.click(css(".flood-warning button", text: "P6"))
  wait(1s)
  for line in [css(".facts"), css(".fate"), "Scrap Bathhouse for $24k"] { reach(tab, line, size) }

  tab.click("Scrap Bathhouse for $24k")
}

test "on a phone held sideways, a building that's about to flood can be scrapped" {
  set_time_limit(120s)
  tab = open_page(is_touch: true)
  pass_years(tab, 1)
  bid(tab, "J13", 10)
  tab.resize(740, 280)
  scrap_from_warning(tab, (740, 280))
  expect cash(tab) == "$290k"
}

test "on a phone held sideways, you can repay and scrap under both warnings" {
  set_time_limit(120s)
  size = each((568, 260), (740, 280), (844, 340))
  tab = open_page(is_touch: true)
  for name in ["J13", "Q2"] { bid(tab, name, 100) }
  tab.click("Open the bids")
  pick(tab, "J13")
  tab.click("Build Hotel for $160k")
  rain(tab)
  borrow(tab, 100)
  pick(tab, "Q2")
  tab.click("Build Hotel for $160k")
  bid(tab, "D3", 20)
  tab.click("Close")
  warnings = css(".flood-warning, .bank-warning")
  expect tab.texts(warnings) == [
    "A wet year could flood your building on P6",
    "The bank could seize your land after this rain. You could be $14k short.",
  ]

  tab.resize(size.0, size.1)
  tab.type("Amount to repay", "1")
  reach(tab, "Repay", size)
  scrap_from_warning(tab, size)
  expect cash(tab) == "$60k" and tab.count(warnings) == 0
}

// Scrolls on to a part's last line. Each line on the way passes through the opening, so it can be
// read if it's short enough to fit under a fixed card's heading.
fn expect_readable(tab: BrowserTab, part: Str, last: Str, size: WindowSize) {
  reach(tab, css("{part} {last}"), size)
  for notice in tab.bounding_boxes(css(".desk > footer > *")) {
    expect is_in_sight(notice, whole_window(size))
  }

  heading = if is_card_fixed(tab) {
    tab.bounding_box(css(".plot-card > header")).height
  } else {
    0.0
  }

  lines = tab.bounding_boxes(css("{part} :is(p, li, tr, small, label, button)"))
  room = opening(tab, size).height - heading
  expect lines.all(line => line.height <= room)
}

test "in any window and under every warning, a card and each list have 100 px and can be read" {
  set_time_limit(360s)
  is_touch = each(true, false)
  var rng = random.new(if is_touch { 1 } else { 2 })
  drawn = random_windows(edit rng, 4, (568, 260), (1268, 600))

  // The last move is refused, which brings the save's warning.
  tab = with_save(1, every_warning() + [:rain], is_touch: is_touch)
  expect tab.count(css(".desk > footer > p")) == 4 and tab.count(css(".flood-warning button")) == 14

  for size in windows + drawn {
    tab.resize(size.0, size.1)
    for (list, last) in [
      ("Auction", "li:last-child"),
      ("Your land", "tr:last-of-type td:first-child"),
      ("Bank", "> small"),
    ] {
      reach(tab, list, size)
      tab.click(list)
      expect_readable(tab, "[role=tabpanel]", last, size)
    }

    tab.click(css(".flood-warning button:last-child"))
    wait(1s)
    reach(tab, css(".facts"), size)
    expect_readable(tab, ".plot-card", ".trade", size)
    for notice in [".save-warning", ".flood-warning", ".bank-warning"] {
      tab.point_at(css(notice), 20.0, 2.0)
    }

    tab.click("Close")
  }
}

test "each step begins on the Auction tab, whichever was chosen before" {
  tab = open_tab("/")
  chosen = css("[role=tab][aria-selected=true]")
  tab.click("Bank")
  expect tab.texts(chosen) == ["Bank"]
  tab.click("Open the bids")
  expect tab.texts(chosen) == ["Auction"]
  expect tab.texts(css(".results li:last-child :is(b, small, .figure)"))
    == ["Sunny Dunes bought K12 from Max Lately", "Sunny Dunes $43k", "$41k"]

  tab.click("Your land")
  expect tab.texts(chosen) == ["Your land"]
  rain(tab)
  expect tab.has_text(css(".desk h2"), "Year 2") and tab.texts(chosen) == ["Auction"]
}
