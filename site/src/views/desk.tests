import test_tabs { css, open_tab, wait }
import ./player { double_tap }

with test_tabs

test "a double tap opens the bids, and doesn't go on to the rain" {
  tab = open_tab("/")
  double_tap(tab, "Open the bids")
  wait(3s)
  expect tab.texts(css(".desk h2")) == ["Year 1 Build before the rain"]
}
