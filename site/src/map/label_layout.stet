// What's written on the map, and where.
import vectors { vec2 }
import ../colors { color_of }
import ../land/chart { Chart }
import ../land/crater { Outlet }
import ../land/lakes { lake_around }
import ../land/lattice { Position, map_size }
import ../land/plots
import ../rules/board { Board }
import ../rules/game { Game }
import ../rules/ledger { Developer }
import ../rules/sites { is_flooded }
import ../words { meters, meters_between, money }
import ./area { Area, whole_map }
import ./frame { Frame }
import ./ink
import ./marks { marks_on }
import ./sheet { Sheet }

pub type Kind = hollow_name | lake_level | pass_height | gap_name | gap_range | tag(color: Text)

// `size` is that of the type, in the map's units. A lot's tag may be crowded off its plot, so it
// has a `stem`, which is the spot that a line ties it to.
pub data Label { kind: Kind, text: Text, size: F64, center: Position, stem: Position? = none }

// The room that a label takes in a wide font. In a wider one, it's squeezed to fit.
pub fn Label.area(self) -> Area {
  var ems = 0.0
  for letter in @text.chars { ems += width_of(letter) }
  width = match @kind {
    :hollow_name | :gap_name => 0.8 * ems
    :lake_level | :pass_height | :gap_range => ems + 0.2
    :tag(_) => ems + 0.8
  }

  height = if @kind is :tag(_) { 1.4 } else { 1.1 }
  Area { center: @center, reach: vec2(width, height) * (@size / 2.0) }
}

table width_of(letter: Char) -> F64 {
  ' ' or '.' or ',' or '·' => 0.38
  'm' or 'M'               => 1.0
  else                     => 0.7
}

// The least size of each kind's type, in the map's units and in pixels.
table least_size(kind: Kind) -> (F64, F64) {
  :hollow_name => (20.0, 10.0)
  :gap_name    => (19.0, 10.0)
  :tag(_)      => (16.0, 9.0)
  else         => (14.0, 9.0)
}

fn size_of(kind: Kind, frame: Frame) -> F64 {
  (units, pixels) = least_size(kind)
  max(units, (pixels * map_size / frame.width).ceil())
}

type Layout { frame: Frame, sheet: Sheet = Sheet(), labels: List<Label> = [] }

// Adds some lines, one below another, as near to a spot as there's room.
fn Layout.add(edit self, lines: [(Kind, Text)], spot: Position, stem: Position? = none) {
  var stack = lines.map(((kind, text)) => Label {
    kind,
    text,
    size: size_of(kind, @frame),
    center: spot,
    stem,
  })

  var reach = vec2(0.0, 0.0)
  for label in stack {
    reach = vec2(max(reach.x, label.area().reach.x), reach.y + label.area().reach.y)
  }

  var top = @sheet.place(Area { center: spot, reach }) - vec2(0.0, reach.y)
  for edit label in stack {
    half = vec2(0.0, label.area().reach.y)
    label.center = top + half
    top = label.center + half
  }

  @labels.append(stack)
}

// `frame` is one that the whole map fills. `levels` may be those of a forecast, and not the board's
// own.
pub fn lay_out(game: Game, levels: [Int], frame: Frame) -> List<Label> {
  (board, chart) = (game.board, game.board.chart.value)
  passes = marks_on(chart, levels)
  var layout = Layout { frame }
  layout.sheet.reserve(frame.under_buttons(whole_map), :buttons)
  for mark in passes { layout.sheet.reserve(mark.area(), :pass_mark) }
  layout.tag_lots(game)

  // Only the tags belong on a plot.
  for plot, _ in board.ledger.deeds {
    if not is_flooded(chart.grounds[plot], levels) {
      layout.sheet.reserve(Area.of_plot(plot), :owned_plot)
    }
  }

  for lot in board.lots {
    layout.sheet.reserve(Area.of_plot(lot.plot).grown(3.0), :lot)
  }

  layout.name_gaps(chart, game.revealed_outlet())
  for mark in passes {
    layout.add([(:pass_height, meters(mark.height))], mark.center + vec2(0.0, 6.0))
  }

  layout.name_hollows(chart, levels)
  layout.labels
}

fn Layout.tag_lots(edit self, game: Game) {
  for lot in game.board.lots {
    plot = plots.all[lot.plot]
    (developer, text) = match game.envelope.amount(lot.plot) {
      some(amount) => (Developer.you, money(amount))
      none => (lot.caller, plot.name)
    }

    top = plot.center - vec2(0.0, 30.0)
    @add([(:tag(color_of(developer)), text)], top, stem: top + vec2(0.0, 8.0))
  }
}

// The words keep to the outer side of a cloud, and to one side of the river, clear of the plots.
fn Layout.name_gaps(edit self, chart: Chart, revealed: Outlet?) {
  if revealed is some(outlet) {
    (gap, blue) = (chart.gaps[outlet.gap], Kind.tag("#0b5a9c"))
    spot = gap.center * 1.03 + gap.center.perpendicular() * 0.16
    @add([(blue, gap.name), (blue, meters(outlet.height))], spot)
    return
  }

  for gap in chart.gaps {
    range = meters_between(gap.lowest, gap.highest)
    @add([(:gap_name, gap.name), (:gap_range, range)], gap.center * 1.03)
  }
}

// A lake's level goes under the name of its first hollow.
fn Layout.name_hollows(edit self, chart: Chart, levels: [Int]) {
  passes = chart.saddles.map(it => it.pass)
  for number, hollow in chart.hollows {
    var lines: List<(Kind, Text)> = [(:hollow_name, hollow.name)]
    if lake_around(number, passes, levels).covers.find(true) == number {
      lines.push((:lake_level, meters(levels[number])))
    }

    @add(lines, hollow.center)
  }
}

// This comes and goes with the pointer, so the other labels make no room for it.
pub fn hover_tag(board: Board, plot: Size, frame: Frame) -> Label {
  kind = Kind.tag(ink.dark)
  text = "{plots.all[plot].name} · {meters(board.height(plot))}"
  Label { kind, text, size: size_of(kind, frame), center: plots.all[plot].center + vec2(0.0, 44.0) }
}
