import json
import test_tabs { BrowserTab, css, open_tab, wait }
import ../rules/record { Record }
import ../rules/sample_games { creeping_debt, hotel_game, overbuilding }
import ./player {
  bid, borrow, cash, open_page, pick, press_through_years, save_elsewhere, saved_record, saved_text,
  wait_years, with_save,
}

with test_tabs

fn heading(tab: BrowserTab) -> Text { tab.texts(css(".desk h2")).join("") }

fn leader(tab: BrowserTab) -> Text { tab.texts(css(".standings :is(b, .figure)"))[..2].join(" ") }

// For each year of the news, the word that follows `phrase`.
fn figures_after(tab: BrowserTab, phrase: Str) -> List<Text> {
  tab.texts(css(".news h4 + p")).map(story => "{(story.cut_text(phrase).1 else "").cut(' ').0}")
}

fn scrap_home(tab: BrowserTab) {
  pick(tab, "P6")
  tab.click("Scrap Bathhouse for $24k")
}

test "a wait passes the years, tells each one's news, and can't be undone or reloaded away" {
  set_time_limit(120s)
  tab = open_tab("/")
  scrap_home(tab)
  wait_years(tab, 3)
  expect heading(tab) == "Year 4 Bid for land" and cash(tab) == "$274k"
  expect leader(tab) == "Max Lately $594k"
  expect tab.texts(css(".news :is(h3, h4, b)")) == [
    "You waited 3 years.",
    "Year 1",
    "A dry year: 44 cm.",
    "Year 2",
    "A wet year: 128 cm.",
    "Year 3",
    "An ordinary year: 81 cm.",
  ]
  expect tab.count(css(".news p")) == 3 and tab.is_disabled("Undo")

  tab.reload()
  expect heading(tab) == "Year 4 Bid for land" and cash(tab) == "$274k"
}

test "the hotel is waited for until the lake fills, and the last wait's news is below the winner" {
  set_time_limit(180s)
  tab = with_save(1, hotel_game())
  wait_years(tab, 5)
  expect heading(tab) == "Year 6 Bid for land" and cash(tab) == "$185k"
  expect leader(tab) == "Sunny Dunes $811k"
  expect figures_after(tab, "You collected ") == ["$15k", "$15k", "$15k", "$18k", "$18k"]

  for _ in 0..2 { wait_years(tab, 5) }
  expect heading(tab) == "Year 16 Bid for land" and cash(tab) == "$545k"

  wait_years(tab, 5)
  expect tab.texts(css(".news :is(h3, h4)")) == ["Max Lately wins", "You waited 1 year.", "Year 16"]
  expect leader(tab) == "Max Lately $5,520k"
  expect tab.texts(css(".standings :is(b, .figure)"))[6..] == ["You", "$933k"]
  expect tab.texts(css(".turn-buttons button")) == ["Undo", "Try another crater"]
}

test "the bank goes on adding interest and calling it in during a wait" {
  set_time_limit(120s)
  tab = with_save(1, hotel_game())
  wait_years(tab, 2)
  borrow(tab, 20)
  wait_years(tab, 4)
  expect heading(tab) == "Year 7 Bid for land" and cash(tab) == "$224k"
  expect tab.texts(css(".news h4")) == ["Year 3", "Year 4", "Year 5", "Year 6"]
  expect figures_after(tab, "The bank added ") == ["$6k", "$8k", "$11k", "$12k"]
  expect figures_after(tab, "It called in ") == ["", "", "$8k.", ""]

  tab.click("Bank")
  expect tab.texts(css(".account dd"))[0] == "$49k"
}

test "you're told why you can't wait with a bid or an offer in, and closing the question is free" {
  set_time_limit(120s)
  tab = open_tab("/")
  scrap_home(tab)
  bid(tab, "J13", 100)
  expect tab.is_disabled("Wait") and tab.is_visible("You can’t wait while you have a bid in.")

  tab.click("Withdraw")
  expect tab.is_enabled("Wait") and tab.count(css(".why-not-wait")) == 0
  before = (saved_record(tab), tab.screen())
  tab.click("Wait")
  expect tab.texts(css("dialog button")) == ["2 years", "3 years", "4 years", "5 years", "Cancel"]
  if each(true, false) { tab.click("Cancel") } else { tab.press("escape") }
  wait(3s)
  expect (saved_record(tab), tab.screen()) == before and tab.is_enabled("Undo")
  expect heading(tab) == "Year 1 Bid for land"

  pick(tab, "P6")
  tab.click("Sell at auction")
  expect tab.is_disabled("Wait")
  expect tab.is_visible("You can’t wait while a plot of yours is up for auction.")
}

test "you can wait in a game that was saved before the bank" {
  set_time_limit(120s)
  tab = open_page(saved: `{"crater":1,"moves":` + json.encode(hotel_game() + [:rain]) + "}")
  wait_years(tab, 5)
  expect heading(tab) == "Year 7 Bid for land" and cash(tab) == "$212k"
  expect leader(tab) == "Sunny Dunes $1,350k" and not saved_record(tab).has_bank
}

test "a wait that stops at a warning says so, and leaves you time to act on it" {
  set_time_limit(120s)
  tab = open_tab("/")
  wait_years(tab, 5)
  expect tab.texts(css(".news > *"))[..3] == [
    "You waited 1 year.",
    "The wait stopped early, because a wet year could flood a building of yours.",
    "Year 1",
  ]
  expect tab.texts(css(".flood-warning")) == ["A wet year could flood your building on P6"]
  scrap_home(tab)
  expect heading(tab) == "Year 2 Bid for land" and cash(tab) == "${276 + 24}k"
}

test "a wait stops at the bank's warning, and at a seizure" {
  set_time_limit(120s)
  (moves, waited, reason, can_go_on) = each(
    (creeping_debt(), "2 years", "the bank could seize your land", true),
    (overbuilding() + [:rain], "1 year", "land of yours is up for auction", false),
  )
  tab = with_save(1, moves)
  wait_years(tab, 5)
  expect tab.texts(css(".news > *"))[..2]
    == ["You waited {waited}.", "The wait stopped early, because {reason}."]
  expect heading(tab) == "Year 3 Bid for land" and tab.count(css(".bank-warning")) == 1
  expect tab.is_enabled("Wait") == can_go_on
}

test "a wait is one storm of the usual length, in which no move can be made" {
  set_time_limit(120s)
  tab = open_tab("/")
  scrap_home(tab)
  tab.set_frame_rate(10)
  tab.click("Wait")
  tab.click("3 years")
  saved = saved_record(tab)
  wait(1500ms)
  pick(tab, "J13")
  expect tab.is_visible("Raining…") and tab.is_disabled("Wait") and tab.is_disabled("Undo")
  expect tab.count(css(".trade, .why-not-wait, .save-warning")) == 0

  // The gauge has passed the first two years' rain, on its way to all three's.
  fallen = tab.texts(css(".gauge"))[0].cut(' ').0.to_int() else panic("the gauge has no number")
  expect 44 + 128 < fallen < 44 + 128 + 81

  wait(500ms)
  expect heading(tab) == "Year 4 Bid for land" and tab.is_enabled("Wait")
  expect saved_record(tab) == saved
}

test "after a wait, or a reload during its storm, the page and the save are as they'd be by hand" {
  set_time_limit(180s)
  panels = css(".desk > header, .lots, .desk > footer, .almanac")
  waiter = with_save(1, hotel_game() + [:rain])
  presser = open_page(saved: saved_text(waiter), browser: "other")
  press_through_years(presser, 2)

  waiter.set_frame_rate(2)
  waiter.click("Wait")
  waiter.click("2 years")
  if each(true, false) { waiter.reload() } else { wait(3s) }
  expect heading(waiter) == "Year 4 Bid for land" and waiter.count(panels) == 4
  expect saved_record(waiter) == saved_record(presser)
  expect waiter.texts(panels) == presser.texts(panels)
}

test "a bid that another tab makes while the question is open stops the wait" {
  set_time_limit(120s)
  (one, other) = (open_tab("/"), open_tab("/"))
  one.click("Wait")
  bid(other, "M3", 40)
  one.click("2 years")
  expect one.has_text(css(".toast"), "You can’t wait while you have a bid in.")
  expect heading(one) == "Year 1 Bid for land" and saved_record(one).moves.size == 1
}

test "a wait in a tab that's out of date only catches it up" {
  tab = open_tab("/")
  newer = Record { moves: hotel_game(), has_bank: true }
  save_elsewhere(tab, json.encode(newer), is_heard: false)
  wait_years(tab, 2)
  expect saved_record(tab) == newer and heading(tab) == "Year 1 Build before the rain"
}

test "on a phone, all the news of five years can be scrolled into view" {
  set_time_limit(120s)
  tab = with_save(1, hotel_game(), window: (390, 844))
  wait_years(tab, 5)
  tab.scroll_by(css("html"), 0.0, tab.bounding_box(css(".news")).y - 10.0)
  wait(1s)
  (news, last) = (tab.bounding_box(css(".news")), tab.bounding_box(css(".news p:last-child")))
  expect tab.count(css(".news h4")) == 5 and not tab.overflows_horizontally(css("html"))
  expect 0.0 <= news.y and last.y + last.height <= news.y + news.height
  expect news.y + news.height <= tab.bounding_box(css(".desk > footer")).y
}
