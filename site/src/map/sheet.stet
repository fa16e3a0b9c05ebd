// Finds room on the map for one label after another.
import ../land/lattice { Position }
import ./area { Area, whole_map }

// `detour` is how far a label would move, in the map's units, rather than lie wholly on the thing.
pub table Obstacle | detour: F64 {
  words            | 1_000_000.0
  buttons          | 1_000_000.0
  pass_mark        | 10_000.0
  lot              | 200.0
  owned_plot       | 120.0
}

// A label tries rings of twelve spots, further and further out.
const shifts: List<Position> =
  List.filled_by(12 * 60, spot => lattice.toward(F64(spot % 12) / 12.0, F64(spot / 12) * 8.0))

pub type Sheet { taken: List<(Area, Obstacle)> }

pub fn Sheet.new() -> Sheet { Sheet { taken: [] } }

pub fn Sheet.reserve(edit self, room: Area, obstacle: Obstacle) { @taken.push((room, obstacle)) }

// Makes whichever shift best weighs what a label hides against how far it strays, and keeps it on
// the map. Returns its new center.
pub fn Sheet.place(edit self, wanted: Area) -> Position {
  var best = wanted, least: F64? = none
  for shift in shifts {
    if least is some(known) and shift.length() >= known { break }
    room = Area { ..wanted, center: wanted.center + shift }.moved_inside(whole_map)
    cost = shift.length() + @cost_of(room)
    if least is some(known) and cost >= known { continue }
    (best, least) = (room, cost)
  }

  @reserve(best, :words)
  best.center
}

// The least overlap counts as a tenth, so that a label doesn't settle for clipping a corner.
fn Sheet.cost_of(self, room: Area) -> F64 {
  var cost = 0.0
  for (other, obstacle) in @taken {
    shared = room.overlap(other)
    if shared > 0.0 {
      cost += obstacle.detour * max(0.1, shared / room.overlap(room))
    }
  }

  cost
}
