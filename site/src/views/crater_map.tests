import test_tabs { BrowserTab, css, open_tab }
import ../colors { color_of }
import ../land/crater { Crater }
import ../rules/game { Game }
import ./player { border_of, center_of, click_map, color_at, pick }

with test_tabs

test "water is drawn over the flooded stakes, and each owned plot is in its owner's color" {
  tab = open_tab("/")
  board = Game(Crater(1)).board
  for plot, ground in board.chart.grounds {
    // A stake that's right at the shore is under the line that's drawn along it.
    depth = board.levels()[ground.hollow] - ground.height
    if not (20 < depth.abs() < 150) { continue }
    expect (color_at(tab, "water", plots.all[plot].center).a > 0) == (depth > 0)
  }

  for plot, deed in board.ledger.deeds {
    expect border_of(tab, plots.all[plot].name) == color_of(deed.owner)
  }
}

fn is_ringed(tab: BrowserTab, name: Str) -> Bool {
  [-29.0, 29.0].all(x => color_at(tab, "pointer", center_of(name) + vec2(x, 0.0)).a == 255)
}

test "a plot is chosen by a click or the arrow keys, and let go by a click on the rim" {
  tab = open_tab("/")
  pick(tab, "J8")
  expect is_ringed(tab, "J8")

  for key in ["up", "up", "right"] { tab.press_in(css(".layers"), key) }
  expect is_ringed(tab, "G8") and not is_ringed(tab, "J8")

  click_map(tab, vec2(-400.0, -400.0))
  expect not is_ringed(tab, "G8")
}
