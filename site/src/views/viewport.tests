import random
import test_tabs { BrowserTab, css, open_tab, wait }
import vectors { vec2 }
import ../land/crater { Crater }
import ../land/plots
import ../map/frame { Frame }
import ../map/label_layout
import ../rules/fixtures
import ../rules/game { Game }
import ../rules/record { CraterNumber }
import ./player { WindowSize, after_passing, colors_along, open_page, pick, with_save, zoom_in }
import ./sight {
  box_around, is_in_frame, is_in_sight, is_plot_in_frame, random_windows, whole_window, windows,
}

with test_tabs

test "a zoomed map follows the arrow keys, at the same zoom" {
  set_time_limit(120s)
  tab = open_tab("/")
  pick(tab, "J8")
  zoom_in(tab, 2)
  for _ in 0..5 { tab.press_in(css(".layers"), "right") }
  wait(1s)
  expect tab.is_visible("Plot J13") and is_plot_in_frame(tab, "J13")
  expect tab.bounding_box(css(".layers")).width
    .is_near(4.0 * tab.bounding_box(css(".map")).width, 0.01)
}

test "the chosen plot can be dragged out of sight, and a key brings it back, even at the edge" {
  set_time_limit(120s)
  tab = open_tab("/")
  pick(tab, "J15")
  zoom_in(tab, 1)
  expect not is_plot_in_frame(tab, "J15")
  expect_followed(tab, "J15", () => tab.press_in(css(".layers"), "right"))

  tab.point_at(css(".map"), 100.0, 100.0)
  tab.pointer_down()
  tab.point_at(css(".map"), 400.0, 100.0)
  tab.pointer_up()
  wait(1s)
  expect tab.is_visible("Plot J15") and not is_plot_in_frame(tab, "J15")
}

// Takes a step that chooses this plot, and expects the map to move just if it was out of sight.
fn expect_followed(tab: BrowserTab, name: Str, choose: fn()) {
  (before, was_in_sight) = (tab.bounding_box(css(".layers")), is_plot_in_frame(tab, name))
  choose()
  wait(1s)
  after = tab.bounding_box(css(".layers"))
  expect tab.is_visible("Plot {name}") and is_plot_in_frame(tab, name)
  expect (after == before) == was_in_sight and after.width.is_near(before.width, 0.01)
}

// This passes the zoom buttons' corner, and presses on at the crater's edge.
const tour = [
  ("right", 1.0, 0.0, 4), ("down", 0.0, 1.0, 6), ("left", -1.0, 0.0, 10), ("up", 0.0, -1.0, 12),
]

test "however a plot is chosen, the map pans just when that's needed to show all of it" {
  set_time_limit(240s)
  tab = open_tab("/")
  tab.set_frame_rate(2)
  pick(tab, "J8")
  zoom_in(tab, each(1, 2))
  var chosen = fixtures.plot("J8")
  for (key, x, y, presses) in tour {
    for _ in 0..presses {
      chosen = plots.next_toward(chosen, vec2(x, y))
      expect_followed(tab, plots.all[chosen].name, () => tab.press_in(css(".layers"), key))
    }
  }

  for row, lot in Game(Crater(1)).board.lots {
    button = css(".lots li:nth-child({row + 1}) button")
    expect_followed(tab, plots.all[lot.plot].name, () => tab.click(button))
  }
}

// The gaps' names and ranges that are drawn wholly in the frame, and clear of the zoom buttons.
fn legible_gaps(tab: BrowserTab, crater: CraterNumber) -> List<Text> {
  (map, button) = (tab.bounding_box(css(".map")), tab.bounding_box("Zoom in"))
  buttons = vec2(map.x + map.width - button.x, map.y + map.height - button.y)
  game = Game(Crater(crater))
  label_layout.lay_out(game, game.board.levels(), Frame { width: map.width, buttons })
    .filter(label => label.kind is :gap_name | :gap_range)
    // A label that's moved in from the edge touches it, give or take a rounding.
    .filter(label => is_in_frame(tab, box_around(tab, label.area().grown(-0.1))))
    .filter(label => colors_along(tab, label).any(it => it.a == 255 and it.r < 160))
    .map(label => label.text)
}

test "on a small laptop, all three gaps can be read, and the slider is in sight too" {
  set_time_limit(120s)
  tab = with_save(4, [], window: (1366, 657))
  wait(1s)
  expect legible_gaps(tab, 4).sorted()
    == ["70.1–77.1 m", "70.5–77.5 m", "71.2–78.2 m", "Goat Gap", "Raven Gap", "Windy Gap"]
  for part in [css(".map"), "Years ahead"] {
    expect is_in_sight(tab.bounding_box(part), whole_window((1366, 657)))
  }
}

test "on a smaller laptop, no gap is cut off or under the buttons, and nor is a zoomed plot" {
  set_time_limit(120s)
  tab = open_page(window: (1280, 585))
  wait(1s)
  words = legible_gaps(tab, 1)
  expect ["Widow’s Gap", "69.7–76.7 m", "Goat Gap", "73.7–80.7 m"].all(it => words.has(it))

  zoom_in(tab, 2)
  for _ in 0..3 { tab.press_in(css(".layers"), "up") }
  wait(1s)
  expect tab.is_visible("Plot G7") and is_plot_in_frame(tab, "G7")
  expect is_in_sight(tab.bounding_box(css(".map")), whole_window((1280, 585)))
}

// The usual windows, three more that are narrow, and five that have three columns.
fn windows_to_try(seed: Int) -> List<WindowSize> {
  var rng = random.new(seed)
  narrow = random_windows(edit rng, 3, (320, 260), (1100, 1160))
  windows + narrow + random_windows(edit rng, 5, (1100, 560), (2500, 1060))
}

fn expect_whole_map(tab: BrowserTab) {
  (frame, map) = (tab.bounding_box(css(".map")), tab.bounding_box(css(".layers")))
  expect frame == map and frame.width.is_near(frame.height, 0.1)

  // No map is narrower than those that the labels' tests try.
  expect frame.width >= 304.0
}

test "in any window, the frame holds the whole crater, and zoomed in, the whole of the chosen plot" {
  set_time_limit(360s)
  (crater, is_touch) = each((1, true), (4, false))
  tab = with_save(crater, [], is_touch: is_touch)
  tab.set_frame_rate(2)
  for (width, height) in windows_to_try(crater) {
    tab.resize(width, height)
    wait(1s)
    expect_whole_map(tab)
    expect legible_gaps(tab, crater).size == 6

    // From the middle, these go beyond the frame's top and then its bottom.
    zoom_in(tab, 2)
    tab.press_in(css(".layers"), "up")
    var chosen = fixtures.plot("J8")
    for (key, y, presses) in [("up", -1.0, 3), ("down", 1.0, 6)] {
      for _ in 0..presses {
        chosen = plots.next_toward(chosen, vec2(0.0, y))
        tab.press(key)
      }

      wait(1s)
      expect is_plot_in_frame(tab, plots.all[chosen].name)
    }

    tab.press("escape")
    tab.click("Show all")
  }
}

test "the frame holds the whole crater under the slider's longest caption, and with no slider" {
  set_time_limit(120s)
  is_over = each(false, true)
  tab = after_passing(1, if is_over { 16 } else { 0 })
  expect tab.is_visible("Try another crater") == is_over
  if not is_over {
    tab.press_in("Years ahead", "end")
    expect tab.has_text(css(".look-ahead"), "Full in year")
  }

  for (width, height) in windows_to_try(2) {
    tab.resize(width, height)
    expect_whole_map(tab)
  }
}
