// Makes a whole crater from its number.
import random { Rng }
import ./chart { Chart, Gap, Ground, Hollow, highest_possible, only_rises }
import ./drainage { Drainage, Saddle }
import ./lakes { Pass, lake_around }
import ./lattice
import ./plots { Plot }
import ./relief { Notch, Relief }
import ./water { Water, is_filled_by_rain }

const hollow_names: List<Text> = [
  "Kettle", "Cinder", "Teacup", "Pumice", "Ember", "Thimble", "Sulfur", "Ladle", "Basalt", "Saucer",
]

const gap_names: List<Text> = ["Goat Gap", "Raven Gap", "Mule Gap", "Widow’s Gap", "Windy Gap"]
const hot_spring_count = 12

// How far apart a survey's lowest and highest figures are.
const survey_spread = 70

// Where the water will leave: the gap's number, its lowest point, and the rain that it takes.
pub data Outlet { gap: Size, point: Size, height: Int, rainfall: Int }

pub data Crater { number: Int, chart: Frozen<Chart>, drainage: Drainage, outlet: Outlet }

pub fn Crater.new(number: Int) -> Crater {
  claim only_rises(result.chart.stages)
  claim is_filled_by_rain(
    result.chart.stages,
    result.drainage.grounds(),
    result.chart.saddles.map(it => it.pass),
  )

  var rng = random.stream(number, 0)
  loop {
    relief = Relief(edit rng)
    if Set.of(relief.bottoms).size < relief.bottoms.size { continue }
    drainage = Drainage(relief.heights, relief.bottoms)
    if is_playable(drainage, relief) { return survey(number, drainage, relief, edit rng) }
  }
}

fn inner_saddles(drainage: Drainage) -> List<Saddle> {
  drainage.saddles().filter(it => it.pass.second != drainage.outside)
}

fn way_out(drainage: Drainage) -> Saddle {
  drainage.saddles().first_where(it => it.pass.second == drainage.outside)
    else panic("a crater has a rim")
}

fn gap_at(point: Size, gaps: [Notch]) -> Size? {
  gaps.find_where(gap => (gap.center - lattice.position(point)).length() < 40.0)
}

// Every plot has to be inside the rim. The hollows have to be deep enough to start apart, and have
// to merge well before the water leaves.
fn is_playable(drainage: Drainage, relief: Relief) -> Bool {
  exit = way_out(drainage)
  passes = inner_saddles(drainage).map(it => it.pass)
  floors = relief.bottoms.map(bottom => relief.heights[bottom])
  nearly_full = List.filled(drainage.outside, exit.pass.height - survey_spread)
  plots.all.all(plot => drainage.hollow_of[plot.stake] != drainage.outside)
    and lake_around(0, passes, nearly_full).hollow_count() == drainage.outside
    and passes.all(pass => pass.height > max(floors[pass.first], floors[pass.second]) + 100)
    and gap_at(exit.point, relief.gaps) is not none
}

fn survey(number: Int, take drainage: Drainage, relief: Relief, edit rng: Rng) -> Crater {
  exit = way_out(drainage)
  gap = gap_at(exit.point, relief.gaps) else panic("the water leaves by a gap")
  gaps = survey_gaps(relief.gaps, gap, exit.pass.height, edit rng)
  saddles = inner_saddles(drainage)
  chart = Chart {
    hollows: name_hollows(relief, edit rng),
    grounds: survey_plots(drainage, edit rng),
    stages: fill(drainage.grounds(), saddles.map(it => it.pass), highest_possible(gaps)),
    saddles,
    gaps,
  }

  height = exit.pass.height
  outlet = Outlet { gap, point: exit.point, height, rainfall: chart.rainfall_to_reach(height) }
  Crater { number, chart: Frozen.of(chart), drainage, outlet }
}

fn name_hollows(relief: Relief, edit rng: Rng) -> List<Hollow> {
  names = rng.sample(hollow_names, relief.bottoms.size)
  List.filled_by(names.size, i => {
    bottom = relief.bottoms[i]
    Hollow { name: names[i], center: lattice.position(bottom), floor: relief.heights[bottom] }
  })
}

fn survey_gaps(notches: [Notch], lowest_gap: Size, its_height: Int, edit rng: Rng) -> List<Gap> {
  names = rng.sample(gap_names, notches.size)
  List.filled_by(names.size, i => {
    // The lowest gap was measured on the lattice, which differs a little from the notch as cut.
    height = if i == lowest_gap {
      its_height
    } else {
      notches[i].height.to_int_clamped(low: its_height)
    }

    lowest = height - rng.below(survey_spread + 1)
    Gap { name: names[i], center: notches[i].center, lowest, highest: lowest + survey_spread }
  })
}

fn survey_plots(drainage: Drainage, edit rng: Rng) -> List<Ground> {
  var grounds = plots.all.map(plot => Ground {
    height: drainage.heights[plot.stake],
    hollow: drainage.hollow_of[plot.stake],
    feature: if faces_south(plot, drainage.heights) { :sunny_slope } else { :ordinary },
  })

  for _ in 0..hot_spring_count { grounds[rng.below(grounds.size)].feature = :hot_spring }

  grounds
}

fn faces_south(plot: Plot, heights: [Int]) -> Bool {
  around = List.filled_by(6, direction => {
    heights[lattice.neighbor(plot.stake, direction) else panic("a plot is off the map")]
  })

  (north, south) = (around[4] + around[5], around[1] + around[2])
  north - south >= 50
}

fn fill(grounds: [List<Int>], passes: [Pass], top: Int) -> List<List<Int>> {
  claim only_rises(result)
  claim is_filled_by_rain(result, grounds, passes)

  var water = Water(grounds, passes)
  var stages: List<List<Int>> = [water.levels()]
  while water.levels().any(level => level < top) {
    invariant only_rises(stages) and stages.last() == water.levels()
    invariant water.is_stage(grounds, passes, stages.size - 1, water.levels())
    invariant is_filled_by_rain(stages, grounds, passes)

    water.rain()
    stages.push(water.levels())
  }

  stages
}
