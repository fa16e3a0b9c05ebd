import test_tabs { css, open_tab }
import ./views/player { open_page }

with test_tabs

test "on a phone, a tap opens a plot's card in view, and nothing runs off the side" {
  tab = open_page(window: (390, 800), is_touch: true)
  tab.tap(css(".layers"))
  expect tab.is_visible("Plot J8") and tab.bounding_box("Bid").y < 700.0
  expect not tab.overflows_horizontally(css("html"))

  tab.tap("Bid")
  expect tab.is_visible("You’ve made 1 of your 3 bids.")
}

test "random clicks, typing and reloads never break the page" {
  set_time_limit(120s)
  tab = open_tab("/")
  tab.set_frame_rate(2)
  tab.run_random_steps(60)
}
