// Writes the labels, once label_layout.stet has placed them.
import browser
import ./ink { Pen }
import ./label_layout { Label }

const water_halo = "rgb(25 85 125 / 0.85)"

// The stems go first, so that none crosses a label.
pub fn write_all(pen: Pen, labels: [Label]) {
  for label in labels {
    (:tag(color), some(stem)) = (label.kind, label.stem) else continue
    line = Path2D()
    line.move_to(stem.x, stem.y)
    line.line_to(label.center.x, label.center.y)
    ink.stroke(pen, line, ink.paper, 7.0)
    ink.stroke(pen, line, color, 4.0)
  }

  for label in labels { write(pen, label) }
}

pub fn write(pen: Pen, label: Label) {
  is_name = label.kind is :hollow_name | :gap_name
  font = if is_name {
    "italic 700 {label.size}px {ink.serif}"
  } else {
    "700 {label.size}px {ink.sans}"
  }

  (color, backing): (Str, Str) = match label.kind {
    :hollow_name | :lake_level => ("#fff", water_halo)
    :gap_name | :gap_range => (ink.dark, ink.cloud_white)
    :pass_height => (ink.dark, ink.paper)
    :tag(tint) => ("#fff", tint)
  }

  reach = label.area().reach
  pill = Path2D()
  pill.round_rect(-reach.x, -reach.y, 2.0 * reach.x, 2.0 * reach.y, reach.y)
  ink.at(pen, label.center, () => {
    if label.kind is not :hollow_name | :lake_level { ink.fill(pen, pill, backing) }
    if label.kind is :tag(_) { ink.stroke(pen, pill, ink.paper, 1.5) }
    ink.write(pen, label.text, font, color, backing, y: 1.0, widest: 2.0 * reach.x)
  })
}
