// Shapes the ground of a crater: a bowl with hollows and cinder cones in it, and a notched rim.
import random { Rng }
import extra/perlin
import ./lattice { Position }

const hollow_count = 5
const gap_count = 3
pub const rim_radius = 428.0

// A smooth hill, or a dip if its height is negative.
data Mound { center: Position, radius: F64, height: F64 }

// A valley through the rim. `height` is that of its floor, where it crosses the crest.
pub data Notch { center: Position, height: F64 }

// `bottoms` has the lowest point of each hollow.
pub data Relief { heights: List<Int>, bottoms: List<Size>, gaps: List<Notch> }

pub fn Relief.new(edit rng: Rng) -> Relief {
  claim result.bottoms.size == 5 and result.gaps.size == 3

  dips = place_dips(edit rng)
  mounds = dips + place_cones(edit rng)
  notches = place_notches(edit rng)
  noise = perlin.Noise { grid_spacing: 230.0, seed: rng.next(), octaves: 3 }
  heights = List.filled_by(lattice.point_count, point => {
    height_at(lattice.position(point), mounds, notches, noise).to_int_clamped(low: 0)
  })

  bottoms = dips.map(dip => lowest_point_near(dip.center, heights))
  Relief { heights, bottoms, gaps: notches }
}

fn lowest_point_near(center: Position, heights: [Int]) -> Size {
  var nearby = List<Size>()
  for point in 0..lattice.point_count {
    if (lattice.position(point) - center).length() < 60.0 { nearby.push(point) }
  }

  nearby.min_by(point => heights[point]) else panic("a dip is off the map")
}

fn between(edit rng: Rng, low: F64, high: F64) -> F64 { low + rng.float() * (high - low) }

// Bearings that go once round the compass, at roughly even intervals.
fn spread_bearings(edit rng: Rng, count: Size) -> List<F64> {
  first = rng.float()
  List.filled_by(count, i => first + (F64(i) + between(edit rng, -0.13, 0.13)) / F64(count))
}

fn place_dips(edit rng: Rng) -> List<Mound> {
  spread_bearings(edit rng, hollow_count).map(bearing => Mound {
    center: lattice.toward(bearing, between(edit rng, 190.0, 250.0)),
    radius: between(edit rng, 135.0, 175.0),
    height: -between(edit rng, 250.0, 520.0),
  })
}

// One cone stands near the middle, and may be left as an island. The others make headlands.
fn place_cones(edit rng: Rng) -> List<Mound> {
  [(0.0, 50.0), (270.0, 330.0), (270.0, 330.0)].map(((nearest, furthest)) => Mound {
    center: lattice.toward(rng.float(), between(edit rng, nearest, furthest)),
    radius: between(edit rng, 90.0, 125.0),
    height: between(edit rng, 130.0, 300.0),
  })
}

fn place_notches(edit rng: Rng) -> List<Notch> {
  spread_bearings(edit rng, gap_count).map(bearing => Notch {
    center: lattice.toward(bearing, rim_radius),
    height: between(edit rng, 700.0, 770.0),
  })
}

fn height_at(position: Position, mounds: [Mound], notches: [Notch], noise: perlin.Noise) -> F64 {
  (x, y) = (position.x, position.y)
  drift = Position { x: noise.sample(x + 3000.0, y), y: noise.sample(x, y + 3000.0) }
  var height = bowl_height((position + drift * 16.0).length()) + 55.0 * noise.sample(x, y)
  for mound in mounds { height += mound.height_at(position + drift * 42.0) }
  for notch in notches {
    height = min(height, notch.height_at(position + drift * 12.0))
  }

  height
}

fn bowl_height(radius: F64) -> F64 {
  inner = min(radius, rim_radius)
  wall = 330.0 * ((inner - rim_radius) / 42.0).exp()
  600.0 + 150.0 * (inner / rim_radius).powi(2) + wall - 3.4 * (radius - inner)
}

fn Mound.height_at(self, position: Position) -> F64 {
  @height * max(0.0, 1.0 - (position - @center).length_squared() / (@radius * @radius)).powi(2)
}

// The valley falls away on both sides of the crest, and fades out a little way into the crater.
fn Notch.height_at(self, position: Position) -> F64 {
  outward = @center / rim_radius
  along = position.dot(outward) - rim_radius
  across = position.cross(outward)
  floor = if along > 0.0 { -1.6 * along } else { 0.5 * along + 0.004 * along * along }
  @height + floor + 0.075 * across * across
}
