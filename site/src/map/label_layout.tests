import ../land/chart { Chart }
import ../land/crater { Crater }
import ../rules/record { CraterNumber }
import ../rules/sample_games { bathhouse_game, game_after, years_of }
import ./area { whole_map }

// The map is 304 pixels wide on the smallest phone, 374 on one of 390, and 624 on a laptop.
type MapWidth = Int where 304 <= it <= 1000

fn frame_of(width: MapWidth) -> Frame { Frame { width: F64(width), buttons: vec2(112.0, 40.0) } }

fn texts_of(labels: [Label], kind: Kind) -> List<Text> {
  labels.filter(it => it.kind == kind).map(it => it.text)
}

test "five hollows that have merged keep their names, and show one level" {
  game = game_after(bathhouse_game("Q2", 16))
  labels = lay_out(game, game.board.levels(), frame_of(624))
  expect labels.count(it => it.text == "71.6 m") == 1 and texts_of(labels, :hollow_name).size == 5
}

// Two lakes that are apart may be at the same level, and each then shows it.
test "each lake shows its level once, after any rain" (number: CraterNumber) {
  set_time_limit(120s)
  game = Game(Crater(number))
  chart = game.board.chart
  for rainfall in 1..chart.stages.size by 7 {
    levels = chart.stages[rainfall]
    var lake_of: List<Int> = [0, 1, 2, 3, 4]
    for saddle in chart.saddles.filter(it => it.pass.joins(levels)) {
      (kept, merged) = (lake_of[saddle.pass.first], lake_of[saddle.pass.second])
      lake_of = lake_of.map(lake => if lake == merged { kept } else { lake })
    }

    expected = [0, 1, 2, 3, 4].filter(it => lake_of.has(it)).map(it => meters(levels[it]))
    expect texts_of(lay_out(game, levels, frame_of(624)), :lake_level).sorted() == expected.sorted()
  }
}

// The ends of the strokes in each pass's mark.
fn strokes_of_marks(chart: Chart, levels: [Int]) -> List<Area> {
  chart.joining_saddles().filter(it => not it.pass.joins(levels)).flat_map(saddle => {
    spiller = chart.spilling_side(saddle.pass, levels)
    from = spiller else saddle.pass.first
    to = saddle.pass.other_side(from)
    ahead = (chart.hollows[to].center - chart.hollows[from].center).normalize_or_zero()
    ends: List<(F64, F64)> = if spiller is none {
      [(-8.0, 8.0), (8.0, 8.0)]
    } else {
      [(-6.0, 8.0), (6.0, 8.0), (18.0, 8.0), (26.0, 0.0)]
    }

    ends.flat_map(((x, y)) => [y, -y].map(aside => Area {
      center: lattice.position(saddle.point) + ahead * x + ahead.perpendicular() * aside,
      reach: vec2(1.5, 1.5),
    }))
  })
}

test "a pass's height is clear of the arrows and the lots around it" {
  (crater, year) = each((124, 4), (1, 1))
  game = years_of(Game(Crater(crater)))[year - 1]
  (board, levels) = (game.board, game.board.levels())
  others = strokes_of_marks(board.chart.value, levels) + board.lots.map(it => Area.of_plot(it.plot))
  covered = lay_out(game, levels, frame_of(624))
    .filter(label => others.any(it => it.overlap(label.area()) > 0.0))
  expect texts_of(covered, :pass_height) == []
}

// Bids for the three plots that are nearest to a pass or a gap.
fn crowd(edit game: Game, choice: Int) {
  board = copy game.board
  spots = board.chart.gaps.map(it => it.center)
    + board.chart.joining_saddles().map(it => lattice.position(it.point))
  nearest = plots
    .matching(it => not board.is_flooded(it) and board.ledger.owner(it) is none)
    .sorted_by(it => (plots.all[it].center - spots[choice % spots.size]).length())
  for wanted in nearest[..min(3, nearest.size)] { game.play(:bid(wanted, game.free_cash() / 2)) }
}

fn expect_clear_labels(take game: Game, choice: Int, frame: Frame) {
  if game.phase != :over { crowd(edit game, choice + game.year()) }
  levels = game.board.levels()
  labels = lay_out(game, levels, frame)
  marks = strokes_of_marks(game.board.chart.value, levels)
  for at, label in labels {
    room = label.area()
    expect room.moved_inside(whole_map) == room
    expect room.overlap(frame.under_buttons(whole_map)) == 0.0
    expect labels[..at].filter(it => it.area().overlap(room) > 0.01) == []
    expect marks.all(it => it.overlap(room) == 0.0)
  }
}

test "no label runs into another, a mark, the buttons or the edge, wherever you bid" (
  number: CraterNumber,
  choice: u8,
) {
  set_time_limit(120s)
  frame = frame_of(each(304, 374, 624))
  for game in years_of(Game(Crater(number))) { expect_clear_labels(game, choice, frame) }
}

test "every label is in type of at least 9 pixels, on a map of any width" (
  number: CraterNumber,
  width: MapWidth,
) {
  set_time_limit(120s)
  frame = frame_of(width)
  for game in years_of(Game(Crater(number))) {
    labels = lay_out(game, game.board.levels(), frame) + [hover_tag(game.board, 0, frame)]
    expect labels.filter(it => it.size * F64(width) / 1000.0 < 9.0).map(it => it.text) == []
  }
}

test "three bids by the zoom buttons leave room for the gap's words, on the smallest phone" {
  for game in years_of(Game(Crater(86559))) { expect_clear_labels(game, 0, frame_of(304)) }
}
