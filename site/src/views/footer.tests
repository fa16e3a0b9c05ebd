import test_tabs { BrowserTab, css, open_tab, wait }
import ../rules/fixtures { plot }
import ../rules/game { Move }
import ../rules/sample_games { hotel_game, overbuilding }
import ./player {
  WindowSize, bid, double_tap, pick, press_through_years, save_elsewhere, saved_record,
  with_bathhouse, with_save,
}
import ./sight { expect_in_sight, whole_window, windows }

with test_tabs

test "you're warned before a wet year floods a building" {
  set_time_limit(120s)
  tab = open_tab("/")
  expect tab.count(css(".flood-warning")) == 0
  bid(tab, "K5", 20)
  tab.click("Open the bids")
  pick(tab, "K5")
  tab.click("Build Vineyard for $30k")
  expect tab.texts(css(".flood-warning")) == ["A wet year could flood your building on K5"]
}

// D4 is at 69.8 m. The lake is at 69.4 m, is forecast to stop at 69.7 m, and can't pass 70.0 m.
test "you're warned of a flood that's above the forecast's last shore" {
  tab = with_bathhouse(8, "D4", 16)
  tab.click("Your land")
  expect tab.texts(css(".holdings td:last-child")) == ["maybe"]
  expect tab.texts(css(".flood-warning")) == ["A wet year could flood your building on D4"]
}

test "on a phone, the warning is on screen before the rain" {
  tab = open_tab("/")
  tab.resize(390, 700)
  press_through_years(tab, 1)
  tab.click("Open the bids")
  expect tab.bounding_box(css(".flood-warning")).y < tab.bounding_box("Let it rain").y
}

// You have a vineyard on each of these low plots, and it's just before the first rain.
fn with_vineyards(names: [Str]) -> BrowserTab {
  var moves = names.map(name => Move.bid(plot(name), 50))
  moves.push(:open_bids)
  moves += names.map(name => Move.work(:build(plot(name), :vineyard)))
  with_save(1, moves)
}

fn expect_flood_warning(tab: BrowserTab, size: WindowSize) {
  expect_in_sight(tab, css(".flood-warning"), whole_window(size))
  expect not tab.bounding_box(css(".flood-warning")).overlaps(tab.bounding_box("Let it rain"))
}

test "the whole warning is in sight in any window, however it's scrolled and with a card open" {
  set_time_limit(120s)
  tab = with_vineyards(["L10", "D10", "L12"][..each(1, 3)])
  for size in windows {
    tab.resize(size.0, size.1)
    for distance in [5000.0, -5000.0] {
      tab.scroll_by("Let it rain", 0.0, distance)
      expect_flood_warning(tab, size)
    }

    tab.click(css(".flood-warning button", text: "L10"))
    expect_flood_warning(tab, size)
    tab.click("Close")
  }
}

test "the bank's warning is in sight in any window too, between the flood's and the next step" {
  set_time_limit(120s)
  tab = with_save(1, overbuilding() + [:rain, :open_bids])
  tab.click(css(".flood-warning button", text: "D4"))
  for size in windows {
    tab.resize(size.0, size.1)
    expect_flood_warning(tab, size)
    (flood, bank) =
      (tab.bounding_box(css(".flood-warning")), tab.bounding_box(css(".bank-warning")))
    expect flood.y < bank.y and bank.y + bank.height <= tab.bounding_box("Let it rain").y
    expect_in_sight(tab, css(".bank-warning"), whole_window(size))
  }
}

test "on a phone, a long warning covers neither a card nor the end of the page" {
  tab = with_vineyards(["L10", "D10", "L12"])
  tab.resize(320, 568)
  tab.click(css(".flood-warning button", text: "L10"))
  tab.scroll_by("Let it rain", 0.0, 5000.0)
  warning = tab.bounding_box(css(".flood-warning"))
  expect warning.height > 40.0
  for box in tab.bounding_boxes(css(".plot-card, .almanac")) {
    expect box.y + box.height <= warning.y
  }
}

test "a toast covers neither the warning nor the next step" {
  tab = open_tab("/")
  tab.resize(each(390, 1280), 700)
  press_through_years(tab, 1)
  save_elsewhere(tab, `{"moves":["open_bids","rain","open_bids"]}`, is_heard: false)
  tab.click("Open the bids")
  wait(1s)
  toast = tab.bounding_box(css(".toast"))
  expect toast.y + toast.height <= tab.bounding_box(css(".flood-warning")).y
}

test "in any window, Undo, Wait and the next step share one row that fits" {
  set_time_limit(120s)
  (width, height) = each((390, 844), (320, 568), (360, 640), (844, 390), (1280, 800))
  tab = open_tab("/")
  tab.resize(width, height)
  (undo, middle, next) =
    (tab.bounding_box("Undo"), tab.bounding_box("Wait"), tab.bounding_box("Open the bids"))
  expect undo.y == middle.y == next.y
  expect undo.x + undo.width < middle.x and middle.x + middle.width < next.x

  // The row's margin is as wide on the right as on the left.
  row = tab.bounding_box(css(".turn-buttons"))
  expect (row.x + row.width - next.x - next.width).is_near(undo.x - row.x, 0.5)
  expect row.x + row.width <= F64(width) and not tab.overflows_horizontally(css(".turn-buttons"))
}

test "a double click opens the bids, and doesn't go on to the rain" {
  tab = open_tab("/")
  tab.double_click("Open the bids")
  expect tab.is_visible("Build before the rain")
}

test "a double tap opens the bids, and doesn't go on to the rain" {
  tab = open_tab("/")
  double_tap(tab, "Open the bids")
  wait(3s)
  expect tab.texts(css(".desk h2")) == ["Year 1 Build before the rain"]
}

type Slip = double_click | double_tap | held_enter

// Returns how many moves that added to the game.
fn fumble(tab: BrowserTab, button: Str, slip: Slip) -> Int {
  before = saved_record(tab).moves.size
  wait(1s)
  match slip {
    :double_click => tab.double_click(button)
    :double_tap => double_tap(tab, button)
    :held_enter => {
      tab.focus(button)
      tab.key_down("enter")
      tab.key_repeat("enter")
      tab.key_up("enter")
    }
  }

  wait(3s)
  saved_record(tab).moves.size - before
}

test "a press that bounces makes just one move, on every button that makes any" {
  set_time_limit(120s)
  slip = each(Slip.all)
  tab = open_tab("/")
  bid(tab, "M3", 10)
  press_through_years(tab, 1)
  pick(tab, "N4")
  expect fumble(tab, "Bid", slip) == 1

  tab.click("Bank")
  for (field, amount, button) in [
    ("Amount to borrow", 20, "Borrow"), ("Amount to repay", 5, "Repay"),
  ] {
    tab.type(field, "{amount}")
    expect (button, fumble(tab, button, slip)) == (button, 1)
  }

  pick(tab, "P6")
  for button in [
    "Scrap Bathhouse for $24k", "Build Bathhouse for $60k", "Haul To M3 for $18k",
    "Sell at auction", "Withdraw", "Open the bids", "Let it rain",
  ] {
    expect (button, fumble(tab, button, slip)) == (button, 1)
  }
}

test "a press that bounces neither answers the question of how long to wait, nor waits twice" {
  set_time_limit(120s)
  slip = each(Slip.all)
  tab = with_save(1, hotel_game() + [:rain])
  tab.set_frame_rate(2)
  expect fumble(tab, "Wait", slip) == 0 and tab.count(css("dialog")) == 1
  expect fumble(tab, "2 years", slip) == 4 and tab.count(css("dialog")) == 0
}

test "tapping to hurry the rain doesn't open next year's bids" {
  tab = open_tab("/")
  tab.set_frame_rate(10)
  tab.click("Open the bids")
  tab.click("Let it rain")
  wait(1500ms)
  for is_raining in [true, false] {
    expect tab.is_visible("Raining…") == is_raining
    tab.finger_down(css(".turn-buttons .primary"), 20.0, 20.0)
    tab.finger_up()
    wait(400ms)
  }

  expect tab.texts(css(".desk h2")) == ["Year 2 Bid for land"]
}

test "the next step keeps the focus from year to year, and never takes it from elsewhere" {
  tab = open_tab("/")
  tab.set_frame_rate(2)
  tab.focus("Open the bids")
  for next in ["Let it rain", "Open the bids", "Let it rain"] {
    tab.press("enter")
    wait(3s)
    expect tab.is_focused(next)
  }

  tab.press("enter")
  tab.focus("Wet outlook")
  wait(3s)
  expect tab.is_visible("Open the bids") and tab.is_focused("Wet outlook")
}
