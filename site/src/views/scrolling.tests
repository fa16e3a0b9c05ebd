import test_tabs { BrowserTab, css, open_tab, wait }
import vectors { vec2 }
import ../land/plots
import ../rules/fixtures
import ../rules/sample_games { overbuilding }
import ./player { WindowSize, pick, with_save, zoom_in }
import ./sight { box_of, is_in_sight, is_plot_in_frame, whole_window }

with test_tabs

// The whole plot is in the window and clear of its card, and your cash is there to be read.
fn expect_plot_and_cash(tab: BrowserTab, name: Str, cash: Str, size: WindowSize) {
  wait(1s)
  (card, footer) = (tab.bounding_box(css(".plot-card")), tab.bounding_box(css(".desk > footer")))
  expect tab.is_visible("Plot {name}") and is_plot_in_frame(tab, name)
  expect is_in_sight(box_of(tab, name), whole_window(size), covers: [card, footer])

  is_phone = tab.is_visible(css(".card-cash"))
  figure = css(if is_phone { ".card-cash strong" } else { ".cash strong" })
  box = tab.bounding_box(figure)
  expect tab.texts(figure) == [cash] and is_in_sight(box, whole_window(size))
  if is_phone { expect is_in_sight(box, card) }
  expect not tab.overflows_horizontally(css(".plot-card"))
}

test "on a phone, Q2 and your cash stay in sight while its card is open" {
  set_time_limit(120s)
  tab = open_tab("/")
  tab.resize(390, 844)
  pick(tab, "Q2")
  expect_plot_and_cash(tab, "Q2", "$250k", (390, 844))

  tab.type("Bid up to", "100")
  tab.click("Bid")
  expect_plot_and_cash(tab, "Q2", "$150k", (390, 844))
}

test "in any window, a plot and your cash are in sight however it's chosen, under both warnings" {
  set_time_limit(240s)
  (width, height) = each((390, 844), (320, 568), (667, 375), (844, 390))
  tab = with_save(1, overbuilding() + [:rain])
  tab.set_frame_rate(2)
  tab.resize(width, height)
  expect tab.count(css(".flood-warning, .bank-warning")) == 2

  // The list is far down the page, and a long card scrolls.
  tab.click("Your land")
  tab.click(css(".holdings button", text: "Q2"))
  tab.scroll_by(css(".plot-card"), 0.0, 40.0)
  expect_plot_and_cash(tab, "Q2", "$93k", (width, height))

  // The keys go to the southern edge and then the northern, on the whole map and on a zoomed one.
  for zooms in [0, 1] {
    tab.click("Close")
    zoom_in(tab, zooms)
    tab.press_in(css(".layers"), "down")
    var chosen = fixtures.plot("J8")
    for (key, y, presses) in [("down", 1.0, 8), ("up", -1.0, 16)] {
      for _ in 0..presses {
        chosen = plots.next_toward(chosen, vec2(0.0, y))
        tab.press(key)
      }

      expect_plot_and_cash(tab, plots.all[chosen].name, "$93k", (width, height))
    }
  }
}

test "on a phone, a card that grows doesn't cover its plot" {
  set_time_limit(120s)
  tab = with_save(1, overbuilding(), window: (390, 844))
  pick(tab, "Q2")
  expect_plot_and_cash(tab, "Q2", "$46k", (390, 844))
  before = tab.bounding_box(css(".plot-card"))

  tab.click("Scrap Bathhouse for $24k")
  expect_plot_and_cash(tab, "Q2", "${46 + 24}k", (390, 844))
  expect tab.bounding_box(css(".plot-card")).y < before.y
}
