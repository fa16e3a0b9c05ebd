// What's written on the map, and where.
import vectors { vec2 }
import ../colors { color_of }
import ../land/lakes { lake_around }
import ../land/lattice { Position }
import ../land/plots
import ../rules/game { Game }
import ../words { meters, meters_between, money }
import ./area { Area }

pub type Kind = hollow_name | lake_level | pass_height | gap_name | gap_range | tag(color: Text)

// `size` is that of the type, in the map's units.
pub data Label { kind: Kind, text: Text, size: F64, center: Position }

// The room that a label takes in a wide font.
pub fn Label.area(self) -> Area {
  var ems = 0.0
  for letter in @text.chars { ems += width_of(letter) }
  width = match @kind {
    :hollow_name | :gap_name => 0.8 * ems
    :lake_level | :pass_height | :gap_range => ems + 0.2
    :tag(_) => ems + 0.8
  }

  height = if @kind is :tag(_) { 1.4 } else { 1.1 }
  Area { center: @center, reach: vec2(width, height) * (@size / 2.0) }
}

table width_of(letter: Char) -> F64 {
  ' ' or '.' or ',' or '·' => 0.38
  'm' or 'M'               => 1.0
  else                     => 0.7
}

// `levels` may be those of a forecast, and not the board's own.
pub fn lay_out(game: Game, levels: [Int]) -> List<Label> {
  chart = game.board.chart
  var labels = List<Label>()
  for lot in game.board.lots {
    plot = plots.all[lot.plot]
    text = game.envelope.amount(lot.plot).map(money) else plot.name
    center = plot.center - vec2(0.0, 30.0)
    labels.push(Label {
      kind: :tag(color_of(if game.envelope.amount(lot.plot) is none { lot.caller } else { :you })),
      text,
      size: 16.0,
      center,
    })
  }

  if game.revealed_outlet() is some(outlet) {
    // The name goes on the rim, to one side of the river, where it covers no plot.
    gap = chart.gaps[outlet.gap]
    spot = gap.center * 1.03 + gap.center.perpendicular() * 0.16
    for (text, y) in [(gap.name, -12.0), (meters(outlet.height), 12.0)] {
      labels.push(Label { kind: :tag("#0b5a9c"), text, size: 16.0, center: spot + vec2(0.0, y) })
    }
  } else {
    for gap in chart.gaps {
      // The words keep to the outer side of the cloud, clear of the plots that it overlaps.
      (spot, range) = (gap.center * 1.03, meters_between(gap.lowest, gap.highest))
      labels.push(Label {
        kind: :gap_name,
        text: gap.name,
        size: 19.0,
        center: spot - vec2(0.0, 10.0),
      })

      labels.push(Label {
        kind: :gap_range,
        text: range,
        size: 14.0,
        center: spot + vec2(0.0, 12.0),
      })
    }
  }

  for saddle in chart.joining_saddles().filter(it => not it.pass.joins(levels)) {
    center = lattice.position(saddle.point) + vec2(0.0, 22.0)
    labels.push(Label { kind: :pass_height, text: meters(saddle.pass.height), size: 14.0, center })
  }

  passes = chart.saddles.map(it => it.pass)
  for number, hollow in chart.hollows {
    (spot, level) = (hollow.center, meters(levels[number]))
    labels.push(Label {
      kind: :hollow_name,
      text: hollow.name,
      size: 20.0,
      center: spot - vec2(0.0, 8.0),
    })

    // A lake's level goes under the name of its first hollow.
    if lake_around(number, passes, levels).covers.find(true) != number { continue }
    labels.push(Label {
      kind: :lake_level,
      text: level,
      size: 14.0,
      center: spot + vec2(0.0, 11.0),
    })
  }

  labels
}
