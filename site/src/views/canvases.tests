import test_tabs { css, open_tab, wait }
import vectors { vec2 }
import ../colors { color_of }
import ../land/crater { Crater }
import ../land/lattice
import ../land/plots
import ../map/frame { Frame }
import ../map/label_layout
import ../rules/game { Game }
import ./player {
  after_passing, border_of, center_of, color_at, colors_along, paint_at, pick, press_through_years,
}

with test_tabs

test "water is drawn over the flooded stakes, and each owned plot is in its owner's color" {
  tab = open_tab("/")
  board = Game(Crater(1)).board
  for plot, ground in board.chart.grounds {
    // A stake that's right at the shore is under the line that's drawn along it.
    depth = board.levels()[ground.hollow] - ground.height
    if not (20 < depth.abs() < 150) { continue }
    expect (color_at(tab, "water", plots.all[plot].center).a > 0) == (depth > 0)
  }

  for plot, deed in board.ledger.deeds {
    expect border_of(tab, plots.all[plot].name) == color_of(deed.owner)
  }
}

test "the waterfront is tinted, and the tint moves uphill with it" {
  tab = open_tab("/")
  expect color_at(tab, "property", center_of("K5")).a > 0
  expect color_at(tab, "property", center_of("M3")).a == 0

  press_through_years(tab, 2)
  expect color_at(tab, "property", center_of("K5")).a == 0
  expect color_at(tab, "property", center_of("M3")).a > 0
}

test "a plot shows the building that's on it" {
  tab = open_tab("/")
  spot = center_of("P6") - vec2(0.0, 4.5)
  (dome, grape) = ("#46b9ad", "#c687d8")
  expect paint_at(tab, spot) == dome

  pick(tab, "P6")
  tab.click("Scrap Bathhouse for $24k")
  tab.click("Build Vineyard for $30k")
  expect paint_at(tab, spot) == grape
}

test "the arrows at a pass point the way that it spills" {
  tab = open_tab("/")
  press_through_years(tab, 2)
  chart = Crater(1).chart
  (saucer, kettle) = (chart.hollows[1].center, chart.hollows[2].center)
  pass = lattice.position(chart.joining_saddles()[1].point)
  downstream = (saucer - kettle).normalize_or_zero() * 25.5
  (ahead, behind) =
    (color_at(tab, "property", pass + downstream), color_at(tab, "property", pass - downstream))
  expect ahead.b > ahead.r and behind.b <= behind.r
}

// Kettle's passes to Ember and to Pumice are the last two, and are both at 56.9 m.
test "a pass that takes no overflow has no arrows, today or under the slider" {
  set_time_limit(120s)
  (years, ahead) = each((2, 0), (0, 4))
  tab = after_passing(124, years)
  tab.type("Years ahead", "{ahead}")
  chart = Crater(124).chart
  have_arrows = chart.joining_saddles()[2..].map(saddle => {
    heading = chart.hollows[saddle.pass.second].center - chart.hollows[saddle.pass.first].center
    paint_at(tab, lattice.position(saddle.point) + heading.normalize_or_zero() * 25.5) == "#0b69b7"
  })

  expect have_arrows == [true, false]
}

test "pass heights and gaps' words are drawn over whatever is under them" {
  set_time_limit(240s)
  tab = open_tab("/")
  game = Game(Crater(1))
  frame = Frame { width: tab.bounding_box(css(".map")).width, buttons: vec2(112.0, 40.0) }
  for label in label_layout.lay_out(game, game.board.levels(), frame) {
    if label.kind is not :pass_height | :gap_name | :gap_range { continue }
    before = colors_along(tab, label)
    expect before.any(it => it.a == 255 and it.r < 120) and before.any(it => it.r > 200)

    nearest = plots.all.min_by(it => (it.center - label.center).length()) else panic("no plots")
    pick(tab, nearest.name)
    tab.hover(css("h1"))
    expect colors_along(tab, label) == before
    tab.click("Close")
    wait(1s)
  }
}

// A capital is about 0.7 of its type's size. The letters are white, and the tag's border is cream.
test "on a phone, a lot's tag is drawn in type of 9 pixels" {
  set_time_limit(120s)
  tab = open_tab("/")
  tab.resize(390, 800)
  wait(1s)
  pixel = 1000.0 / tab.bounding_box(css(".layers")).width
  offsets = List.filled_by(13, step => F64(step - 6) * pixel)
  rows_of_ink = offsets.count(y => offsets.any(x => {
    color = color_at(tab, "overlay", center_of("H7") + vec2(x, y - 30.0))
    color.b >= color.r > 240
  }))

  expect rows_of_ink >= 6
}

// The ground is drawn at its true heights, so only the clouds keep the lowest gap a secret.
test "cloud covers every gap, and the spot where the water will leave" {
  tab = open_tab("/")
  crater = Crater(1)
  for spot in crater.chart.gaps.map(it => it.center) + [lattice.position(crater.outlet.point)] {
    expect color_at(tab, "property", spot).a == 255
  }
}
