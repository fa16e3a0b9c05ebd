// Steps that the page tests share, and the ways to open the page.
//
// Most tests play crater 1. You start with a bathhouse on P6, at 44.8 m beside Ladle. The record
// reads 56, 78, 150, 54, 61, 69, 39, 67 and 53 cm, and the next rains are 44, 128, 81 and 101 cm.
import json
import test_tabs { BrowserTab, TestColor, css, open_blank_tab, wait }
import vectors { vec2 }
import ../land/lattice { Position }
import ../land/plots
import ../map/label_layout { Label }
import ../rules/fixtures { plot }
import ../rules/game { Move }
import ../rules/record { CraterNumber, Record }
import ../rules/sample_games { bathhouse_game, passing }

pub fn center_of(name: Str) -> Position { plots.all[plot(name)].center }

fn on_screen(tab: BrowserTab, position: Position) -> Position {
  (position / 1000.0 + vec2(0.5, 0.5)) * tab.bounding_box(css(".layers")).width
}

pub fn click_map(tab: BrowserTab, position: Position) {
  spot = on_screen(tab, position)
  tab.point_at(css(".layers"), spot.x, spot.y)
  tab.pointer_down()
  tab.pointer_up()
}

pub fn pick(tab: BrowserTab, name: Str) { click_map(tab, center_of(name)) }

pub fn zoom_in(tab: BrowserTab, times: Int) {
  for _ in 0..times {
    tab.click("Zoom in")
    wait(1s)
  }
}

// The second tap lands on whatever the first has left at that spot.
pub fn double_tap(tab: BrowserTab, target: Str) {
  box = tab.bounding_box(target)
  for _ in 0..2 {
    top = css(if tab.count(css("dialog")) > 0 { "dialog" } else { "main" })
    page = tab.bounding_box(top)
    tab.finger_down(top, box.x + box.width - 20.0 - page.x, box.y + box.height / 2.0 - page.y)
    tab.finger_up()
  }
}

pub fn color_at(tab: BrowserTab, layer: Str, position: Position) -> TestColor {
  spot = on_screen(tab, position)
  tab.color_at(css("#{layer}"), spot.x, spot.y)
}

// The color of a plot's western border, which is its owner's.
pub fn border_of(tab: BrowserTab, name: Str) -> Text {
  paint_at(tab, center_of(name) - vec2(24.0, 0.0))
}

pub fn paint_at(tab: BrowserTab, position: Position) -> Text {
  color = color_at(tab, "property", position)
  "#{color.r.hex(2)}{color.g.hex(2)}{color.b.hex(2)}"
}

// The colors that are on top, along the middle of a label.
pub fn colors_along(tab: BrowserTab, label: Label) -> List<TestColor> {
  List.filled_by(13, step => {
    spot = label.center + vec2(F64(step - 6) / 8.0 * label.area().reach.x, 0.0)
    top = color_at(tab, "overlay", spot)
    if top.a > 0 { top } else { color_at(tab, "property", spot) }
  })
}

pub fn bid(tab: BrowserTab, name: Str, amount: Int) {
  pick(tab, name)
  tab.type("Bid up to", "{amount}")
  tab.click("Bid")
}

pub fn borrow(tab: BrowserTab, amount: Int) {
  tab.click("Bank")
  tab.type("Amount to borrow", "{amount}")
  tab.click("Borrow")
}

pub fn repay(tab: BrowserTab, amount: Int) {
  tab.click("Bank")
  tab.type("Amount to repay", "{amount}")
  tab.click("Repay")
}

pub fn cash(tab: BrowserTab) -> Text { tab.texts(css(".cash strong")).join("") }

pub fn rain(tab: BrowserTab) {
  tab.set_frame_rate(2)
  tab.click("Let it rain")
  wait(3s)
}

// Presses "Open the bids" and "Let it rain" for each year.
pub fn press_through_years(tab: BrowserTab, count: Int) {
  for _ in 0..count {
    tab.click("Open the bids")
    rain(tab)
  }
}

pub fn wait_years(tab: BrowserTab, count: Int) {
  tab.set_frame_rate(2)
  tab.click("Wait")
  tab.click("{count} years")
  wait(3s)
}

pub fn with_bathhouse(crater: CraterNumber, name: Str, year: Int) -> BrowserTab {
  with_save(crater, bathhouse_game(name, year))
}

pub fn after_passing(crater: CraterNumber, years: Int) -> BrowserTab {
  with_save(crater, passing(years))
}

// A window's width and height.
pub type WindowSize = (Int, Int)

const usual_window: WindowSize = (1280, 800)
const save_key = "lakefront"

pub fn with_save(
  crater: CraterNumber,
  take moves: List<Move>,
  window: WindowSize = usual_window,
  is_touch: Bool = false,
) -> BrowserTab {
  text = json.encode(Record { crater, moves, has_bank: true })
  open_page(saved: text, window: window, is_touch: is_touch)
}

// `saved` is the save's raw text, which needn't be a game. Tabs of one browser share their save.
pub fn open_page(
  saved: Text? = none,
  window: WindowSize = usual_window,
  is_touch: Bool = false,
  browser: Str = "tab",
) -> BrowserTab {
  tab = open_blank_tab(browser: browser)
  if is_touch { tab.add_touch_screen() }
  tab.resize(window.0, window.1)
  if saved is some(text) { tab.store(:local, save_key, text) }
  tab.visit("/")
  tab
}

// Another tab saves this text. A tab that was frozen at the time wouldn't hear of it.
pub fn save_elsewhere(tab: BrowserTab, text: Str, is_heard: Bool) {
  tab.store(:local, save_key, text, is_heard: is_heard)
}

pub fn saved_text(tab: BrowserTab) -> Text {
  tab.stored(:local, save_key) else panic("nothing is saved")
}

pub fn saved_record(tab: BrowserTab) -> Record { json.decode<Record>(saved_text(tab)) }
