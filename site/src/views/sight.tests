// The windows that the page tests try, and what it means for something to be in sight.
import random
import test_tabs { BoundingBox, BrowserTab, css }
import vectors { vec2 }
import ../map/area { Area }
import ./player { WindowSize, center_of }

// These are on both sides of each change of layout that style.css lists.
pub const windows: List<WindowSize> = [
  // The smallest and the largest, and some common phones.
  (320, 568), (568, 260), (1400, 260), (1920, 1080), (390, 700), (667, 375), (844, 390),

  // The buttons' icons appear.
  (359, 640), (360, 640),

  // One column becomes two.
  (759, 260), (760, 260), (759, 560), (760, 560), (759, 900), (760, 900),

  // The footer moves from under the map to the desk.
  (760, 499), (760, 500),

  // Two columns become three, and the footer gets its full height.
  (1099, 560), (1100, 559), (1100, 560),
]

// Windows that are at least as large as `least`, and smaller than `limit` both ways.
pub fn random_windows(
  edit rng: random.Rng,
  count: Int,
  least: WindowSize,
  limit: WindowSize,
) -> List<WindowSize> {
  List.filled_by(count, _ => {
    (least.0 + rng.below(limit.0 - least.0), least.1 + rng.below(limit.1 - least.1))
  })
}

pub fn whole_window(size: WindowSize) -> BoundingBox {
  BoundingBox { x: 0.0, y: 0.0, width: F64(size.0), height: F64(size.1) }
}

// All of the box is inside the opening that it's seen through, and clear of whatever could cover
// it.
pub fn is_in_sight(box: BoundingBox, opening: BoundingBox, covers: [BoundingBox] = []) -> Bool {
  opening.x <= box.x <= opening.x + opening.width - box.width
    and opening.y <= box.y <= opening.y + opening.height - box.height
    and not covers.any(cover => cover.overlaps(box))
}

// This also points at the target's top and bottom, `x` pixels in, which fails if anything is there.
pub fn expect_in_sight(tab: BrowserTab, target: Str, opening: BoundingBox, x: F64 = 20.0) {
  box = tab.bounding_box(target)
  expect is_in_sight(box, opening)
  for y in [2.0, box.height - 2.0] { tab.point_at(target, x, y) }
}

// Where a part of the map is in the window.
pub fn box_around(tab: BrowserTab, area: Area) -> BoundingBox {
  map = tab.bounding_box(css(".layers"))
  unit = map.width / 1000.0
  corner = vec2(map.x, map.y) + (area.center + vec2(500.0, 500.0) - area.reach) * unit
  size = area.reach * (2.0 * unit)
  BoundingBox { x: corner.x, y: corner.y, width: size.x, height: size.y }
}

// A plot is 54 of the map's 1000 units wide, and 62.4 high.
pub fn box_of(tab: BrowserTab, name: Str) -> BoundingBox {
  box_around(tab, Area { center: center_of(name), reach: vec2(27.0, 31.2) })
}

pub fn is_in_frame(tab: BrowserTab, box: BoundingBox) -> Bool {
  is_in_sight(box, tab.bounding_box(css(".map")), covers: tab.bounding_boxes(css(".map button")))
}

pub fn is_plot_in_frame(tab: BrowserTab, name: Str) -> Bool { is_in_frame(tab, box_of(tab, name)) }
