// Makes a whole crater from its number.
import random { Rng }
import ./chart { Chart, Gap, Ground, Hollow, highest_possible, only_rises }
import ./drainage { Drainage, Saddle }
import ./lakes { Pass, lake_around }
import ./lattice
import ./plots { Plot }
import ./relief { Notch, Relief }
import ./water { Water, is_filled_by_rain }

const hollow_names: List<Text> = [
  "Kettle", "Cinder", "Teacup", "Pumice", "Ember", "Thimble", "Sulfur", "Ladle", "Basalt", "Saucer",
]

const gap_names: List<Text> = ["Goat Gap", "Raven Gap", "Mule Gap", "Widow’s Gap", "Windy Gap"]
const hot_spring_count = 12

// How far apart a survey's lowest and highest figures are.
const survey_spread = 70

// Where the water will leave: the gap's number, its lowest point, and the rain that it takes.
pub data Outlet { gap: Size, point: Size, height: Int, rainfall: Int }

// The outlet is within its gap's surveyed range, and no gap's range is wholly below it.
spec fn Outlet.is_within_survey(self, gaps: [Gap]) -> Bool {
  gaps.get(@gap) is some(own)
    and own.lowest <= @height
    and every gap in gaps { @height <= gap.highest }
}

// Its rainfall is the first at which any hollow reaches it, and they're then all exactly as high.
spec fn Outlet.ends_the_rise(self, stages: [List<Int>]) -> Bool {
  0 < @rainfall < stages.size
    and (every level in stages[@rainfall - 1] { level < @height })
    and every level in stages[@rainfall] { level == @height }
}

pub spec fn Outlet.drains(self, chart: Chart) -> Bool {
  only_rises(chart.stages) and @is_within_survey(chart.gaps) and @ends_the_rise(chart.stages)
}

// Some step over the rim is at this height, and none is lower.
spec fn is_lowest_way_out(height: Int, drainage: Drainage) -> Bool {
  (any pass: Pass {
    pass.second == drainage.outside and pass.height == height and drainage.has_step_over(pass)
  })
    and every point in 0..drainage.hollow_of.size {
      every direction in 0..6 {
        if drainage.pass_on_step(point, direction) is some((_, beyond, top)) {
          beyond != drainage.outside or top >= height
        }
      }
    }
}

// Each plot has the height and the hollow of the point in its middle.
spec fn are_as_mapped(grounds: [Ground], drainage: Drainage) -> Bool {
  grounds.size == plots.all.size and every plot, ground in grounds {
    stake = plots.all[plot].stake
    drainage.heights.get(stake) == ground.height and drainage.hollow_of.get(stake) == ground.hollow
  }
}

pub type Crater {
  pub readonly number: Int,
  pub readonly chart: Frozen<Chart>,
  pub readonly drainage: Drainage,
  pub readonly outlet: Outlet,
}
  claim @outlet.drains(@chart.value)

pub fn Crater.new(number: Int) -> Crater {
  claim result.number == number
  claim is_filled_by_rain(
    result.chart.stages,
    result.drainage.grounds(),
    result.chart.saddles.map(it => it.pass),
  )
  claim every levels in result.chart.stages { levels.size == 5 }
  claim ends_at(result.chart.stages, highest_possible(result.chart.gaps))
  claim result.chart.saddles
    == result.drainage.saddles().filter(it => it.pass.second != result.drainage.outside)
  claim are_as_mapped(result.chart.grounds, result.drainage)
  claim is_lowest_way_out(result.outlet.height, result.drainage)

  var rng = random.stream(number, 0)
  loop {
    relief = Relief(edit rng)
    if Set.of(relief.bottoms).size < relief.bottoms.size { continue }
    drainage = Drainage(relief.heights, relief.bottoms)
    if not is_playable(drainage, relief) { continue }
    if survey(number, drainage, relief, edit rng) is some(crater) { return crater }
  }
}

fn inner_saddles(drainage: Drainage) -> List<Saddle> {
  drainage.saddles().filter(it => it.pass.second != drainage.outside)
}

fn way_out(drainage: Drainage) -> Saddle {
  claim is_lowest_way_out(result.pass.height, drainage)

  drainage.saddles().first_where(it => it.pass.second == drainage.outside)
    else panic("a crater has a rim")
}

fn gap_at(point: Size, gaps: [Notch]) -> Size? {
  gaps.find_where(gap => (gap.center - lattice.position(point)).length() < 40.0)
}

// Every plot has to be inside the rim. The hollows have to be deep enough to start apart, and have
// to merge well before the water leaves.
fn is_playable(drainage: Drainage, relief: Relief) -> Bool {
  exit = way_out(drainage)
  passes = inner_saddles(drainage).map(it => it.pass)
  floors = relief.bottoms.map(bottom => relief.heights[bottom])
  nearly_full = List.filled(drainage.outside, exit.pass.height - survey_spread)
  plots.all.all(plot => drainage.hollow_of[plot.stake] != drainage.outside)
    and lake_around(0, passes, nearly_full).hollow_count() == drainage.outside
    and passes.all(pass => pass.height > max(floors[pass.first], floors[pass.second]) + 100)
    and gap_at(exit.point, relief.gaps) is not none
}

// This is none if the lake wouldn't come to rest exactly at its outlet.
fn survey(number: Int, take drainage: Drainage, relief: Relief, edit rng: Rng) -> Crater? {
  proved require relief.gaps.size <= gap_names.size

  exit = way_out(drainage)
  gap = gap_at(exit.point, relief.gaps) else panic("the water leaves by a gap")
  gaps = survey_gaps(relief.gaps, gap, exit.pass.height, edit rng)
  saddles = inner_saddles(drainage)
  chart = Chart {
    hollows: name_hollows(relief, edit rng),
    grounds: survey_plots(drainage, edit rng),
    stages: fill(drainage.grounds(), saddles.map(it => it.pass), highest_possible(gaps)),
    saddles,
    gaps,
  }

  height = exit.pass.height
  outlet = Outlet { gap, point: exit.point, height, rainfall: chart.rainfall_to_reach(height) }
  if not arrives_level(chart, outlet) { return none }
  Crater { number, chart: Frozen.of(chart), drainage, outlet }
}

// No hollow gets to the outlet's height early, and the last centimeter takes none past it.
fn arrives_level(chart: Chart, outlet: Outlet) -> Bool {
  chart.stages[outlet.rainfall - 1].all(level => level < outlet.height)
    and chart.stages[outlet.rainfall].all(level => level == outlet.height)
}

fn name_hollows(relief: Relief, edit rng: Rng) -> List<Hollow> {
  names = rng.sample(hollow_names, relief.bottoms.size)
  List.filled_by(names.size, i => {
    bottom = relief.bottoms[i]
    Hollow { name: names[i], center: lattice.position(bottom), floor: relief.heights[bottom] }
  })
}

fn survey_gaps(notches: [Notch], lowest_gap: Size, its_height: Int, edit rng: Rng) -> List<Gap> {
  claim result.size == min(notches.size, gap_names.size)
  claim every at, gap in result {
    its_height <= gap.highest and (at != lowest_gap or gap.lowest <= its_height)
  }

  names = rng.sample(gap_names, notches.size)
  List.filled_by(names.size, i => {
    // The lowest gap was measured on the lattice, which differs a little from the notch as cut.
    height = if i == lowest_gap {
      its_height
    } else {
      notches[i].height.to_int_clamped(low: its_height)
    }

    lowest = height - rng.below(survey_spread + 1)
    Gap { name: names[i], center: notches[i].center, lowest, highest: lowest + survey_spread }
  })
}

fn survey_plots(drainage: Drainage, edit rng: Rng) -> List<Ground> {
  claim are_as_mapped(result, drainage)

  var grounds = plots.all.map(plot => Ground {
    height: drainage.heights[plot.stake],
    hollow: drainage.hollow_of[plot.stake],
    feature: if faces_south(plot, drainage.heights) { :sunny_slope } else { :ordinary },
  })

  for _ in 0..hot_spring_count { grounds[rng.below(grounds.size)].feature = :hot_spring }

  grounds
}

fn faces_south(plot: Plot, heights: [Int]) -> Bool {
  around = List.filled_by(6, direction => {
    heights[lattice.neighbor(plot.stake, direction) else panic("a plot is off the map")]
  })

  (north, south) = (around[4] + around[5], around[1] + around[2])
  north - south >= 50
}

// The table stops as soon as every hollow has reached this level.
spec fn ends_at(stages: [List<Int>], top: Int) -> Bool {
  stages.size > 0 and every rainfall, levels in stages {
    (rainfall == stages.size - 1) == (every level in levels { level >= top })
  }
}

fn fill(grounds: [List<Int>], passes: [Pass], top: Int) -> List<List<Int>> {
  claim only_rises(result)
  claim is_filled_by_rain(result, grounds, passes)
  claim ends_at(result, top) and every levels in result { levels.size == grounds.size }

  var water = Water(grounds, passes)
  var stages: List<List<Int>> = [water.levels()]
  while water.levels().any(level => level < top) {
    invariant only_rises(stages) and stages.last() == water.levels()

    // The latest row is this water's, so there's a Water behind each row.
    invariant water.is_stage(grounds, passes, stages.size - 1, water.levels())

    water.rain()
    stages.push(water.levels())
  }

  stages
}
