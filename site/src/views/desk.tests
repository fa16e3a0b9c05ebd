import test_tabs { BrowserTab, css, open_tab, wait }
import ../rules/fixtures { hotel_game }
import ./player { bid, double_tap, pass_years, pick, saved_record, with_save }

with test_tabs

test "a double tap opens the bids, and doesn't go on to the rain" {
  tab = open_tab("/")
  double_tap(tab, "Open the bids")
  wait(3s)
  expect tab.texts(css(".desk h2")) == ["Year 1 Build before the rain"]
}

type Slip = double_click | double_tap | held_enter

// Returns how many moves that added to the game.
fn fumble(tab: BrowserTab, button: Str, slip: Slip) -> Int {
  before = saved_record(tab).moves.size
  wait(1s)
  match slip {
    :double_click => tab.double_click(button)
    :double_tap => double_tap(tab, button)
    :held_enter => {
      tab.focus(button)
      tab.key_down("enter")
      tab.key_repeat("enter")
      tab.key_up("enter")
    }
  }

  wait(3s)
  saved_record(tab).moves.size - before
}

test "a press that bounces makes just one move, on every button that makes any" {
  set_time_limit(120s)
  slip = each(Slip.all)
  tab = open_tab("/")
  bid(tab, "M3", 10)
  pass_years(tab, 1)
  pick(tab, "N4")
  expect fumble(tab, "Bid", slip) == 1

  tab.click("Bank")
  for (field, amount, button) in [
    ("Amount to borrow", 20, "Borrow"), ("Amount to repay", 5, "Repay"),
  ] {
    tab.type(field, "{amount}")
    expect (button, fumble(tab, button, slip)) == (button, 1)
  }

  pick(tab, "P6")
  for button in [
    "Scrap Bathhouse for $24k", "Build Bathhouse for $60k", "Haul To M3 for $18k",
    "Sell at auction", "Withdraw", "Open the bids", "Let it rain",
  ] {
    expect (button, fumble(tab, button, slip)) == (button, 1)
  }
}

test "a press that bounces neither answers the question of how long to wait, nor waits twice" {
  set_time_limit(120s)
  slip = each(Slip.all)
  tab = with_save(1, hotel_game() + [:rain])
  tab.set_frame_rate(2)
  expect fumble(tab, "Wait", slip) == 0 and tab.count(css("dialog")) == 1
  expect fumble(tab, "2 years", slip) == 4 and tab.count(css("dialog")) == 0
}

test "tapping to hurry the rain doesn't open next year's bids" {
  tab = open_tab("/")
  tab.set_frame_rate(10)
  tab.click("Open the bids")
  tab.click("Let it rain")
  wait(1500ms)
  for is_raining in [true, false] {
    expect tab.is_visible("Raining…") == is_raining
    tab.finger_down(css(".turn-buttons .primary"), 20.0, 20.0)
    tab.finger_up()
    wait(400ms)
  }

  expect tab.texts(css(".desk h2")) == ["Year 2 Bid for land"]
}

test "the next step keeps the focus from year to year, and never takes it from elsewhere" {
  tab = open_tab("/")
  tab.set_frame_rate(2)
  tab.focus("Open the bids")
  for next in ["Let it rain", "Open the bids", "Let it rain"] {
    tab.press("enter")
    wait(3s)
    expect tab.is_focused(next)
  }

  tab.press("enter")
  tab.focus("Wet outlook")
  wait(3s)
  expect tab.is_visible("Open the bids") and tab.is_focused("Wet outlook")
}

test "a toast covers neither the warning nor the next step" {
  tab = open_tab("/")
  tab.resize(each(390, 1280), 700)
  pass_years(tab, 1)
  tab.store(:local, "lakefront", `{"moves":["open_bids","rain","open_bids"]}`, is_heard: false)
  tab.click("Open the bids")
  wait(1s)
  toast = tab.bounding_box(css(".toast"))
  expect toast.y + toast.height <= tab.bounding_box(css(".flood-warning")).y
}
