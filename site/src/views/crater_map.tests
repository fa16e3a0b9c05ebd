import test_tabs { BrowserTab, css, open_tab, wait }
import vectors { vec2 }
import ./player { center_of, click_map, color_at, pick }

with test_tabs

fn is_ringed(tab: BrowserTab, name: Str) -> Bool {
  [-29.0, 29.0].all(x => color_at(tab, "overlay", center_of(name) + vec2(x, 0.0)).a == 255)
}

test "a plot is chosen by a click or the arrow keys, and let go by a click on the rim" {
  tab = open_tab("/")
  pick(tab, "J8")
  expect is_ringed(tab, "J8")

  for key in ["up", "up", "right"] { tab.press_in(css(".layers"), key) }
  expect is_ringed(tab, "G8") and not is_ringed(tab, "J8")

  click_map(tab, vec2(-400.0, -400.0))
  expect not is_ringed(tab, "G8")
}

test "on a zoomed map, a click picks the plot under it, and a drag picks none" {
  tab = open_tab("/")
  tab.click("Zoom in")
  wait(1s)
  pick(tab, "H7")
  expect tab.is_visible("Plot H7")

  tab.press("escape")
  tab.pointer_down()
  tab.point_at(css(".layers"), 500.0, 500.0)
  tab.pointer_up()
  expect tab.count(css(".plot-card")) == 0
}
