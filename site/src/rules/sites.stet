// Where each plot stands in relation to the water.
import ../land/chart { Chart, Feature, Ground }
import ../land/lakes { lake_around }
import ../land/plots

// How far above the water a plot can be, in decimeters, and still be on the waterfront.
pub const highest_bank = 120

pub table Zone | label: Str {
  flooded      | "Under water"
  waterfront   | "Waterfront"
  lake_view    | "Lake view"
  inland       | "Inland"
}

// `lake_size` is how many hollows have merged in the largest lake that the plot touches or sees.
pub data Site { zone: Zone, lake_size: Size = 0, feature: Feature = :ordinary }

pub fn is_flooded(ground: Ground, levels: [Int]) -> Bool { levels[ground.hollow] > ground.height }

// The plot is next to a flooded one, and at most 12 m above that water.
spec fn is_on_a_bank(grounds: [Ground], levels: [Int], plot: Int) -> Bool {
  any neighbor in neighbors_of(plot) {
    water_over(grounds, levels, neighbor) is some(level)
      and grounds.get(plot) is some(ground)
      and ground.height - level <= 120
  }
}

// A neighbor's neighbor is flooded. Among hexagons, that's any plot within two.
spec fn has_a_view(grounds: [Ground], levels: [Int], plot: Int) -> Bool {
  any near in neighbors_of(plot) {
    near < grounds.size
      and any far in neighbors_of(near) { water_over(grounds, levels, far) is not none }
  }
}

spec fn neighbors_of(plot: Int) -> [Size] {
  if 0 <= plot < plots.all.size { plots.all[plot].neighbors } else { [] }
}

// The level of the water, if it covers this plot.
spec fn water_over(grounds: [Ground], levels: [Int], plot: Int) -> Int? {
  ground = try grounds.get(plot)
  level = try levels.get(ground.hollow)
  if level > ground.height { level } else { none }
}

pub spec fn zone_of(grounds: [Ground], levels: [Int], plot: Int) -> Zone {
  if water_over(grounds, levels, plot) is not none { return :flooded }
  if is_on_a_bank(grounds, levels, plot) { return :waterfront }
  if has_a_view(grounds, levels, plot) { :lake_view } else { :inland }
}

// The site of every plot, once this much rain has fallen. A waterfront plot is next to a flooded
// one, and isn't on a cliff above it. Any other that's within two of a flooded one has a lake view.
pub fn sites_after(chart: Chart, rainfall: Int) -> List<Site> {
  claim result.size == chart.grounds.size
  claim every plot, ground in chart.grounds {
    (result[plot].zone == :flooded) == (chart.levels_after(rainfall)[ground.hollow] > ground.height)
  }

  claim every plot, ground in chart.grounds {
    result[plot].zone == zone_of(chart.grounds, chart.levels_after(rainfall), plot)
      and result[plot].feature == ground.feature
  }

  claim every site in result { site.lake_size <= chart.levels_after(rainfall).size }

  levels = chart.levels_after(rainfall)
  sizes = lake_sizes(chart, levels)
  over = chart.grounds.map(it => if is_flooded(it, levels) { sizes[it.hollow] } else { 0 })
  beside = largest_next_door(over, (plot, neighbor) => {
    chart.grounds[plot].height <= levels[chart.grounds[neighbor].hollow] + highest_bank
  })

  next_door = largest_next_door(over, (_, _) => true)
  in_view = largest_next_door(next_door, (_, _) => true)

  // Every lake has a hollow, so a size above 0 means that there's water.
  prove every plot, size in over {
    (size > 0) == (water_over(chart.grounds, levels, plot) is not none)
  }

  List.filled_by(chart.grounds.size, plot => Site {
    zone: zone_for(is_flooded(chart.grounds[plot], levels), beside[plot] > 0, in_view[plot] > 0),
    lake_size: if beside[plot] > 0 { beside[plot] } else { in_view[plot] },
    feature: chart.grounds[plot].feature,
  })
}

table zone_for(is_under_water: Bool, touches_water: Bool, sees_water: Bool) -> Zone {
  true | _    | _    => :flooded
  _    | true | _    => :waterfront
  _    | _    | true => :lake_view
  _    | _    | _    => :inland
}

fn lake_sizes(chart: Chart, levels: [Int]) -> List<Int> {
  claim result.size == levels.size and every size in result { 1 <= size <= levels.size }

  passes = chart.saddles.map(it => it.pass)
  List.filled_by(levels.size, hollow => lake_around(hollow, passes, levels).hollow_count())
}

// For each plot, the largest size among those of its neighbors that count.
fn largest_next_door(sizes: [Int], counts: fn(Int, Int) -> Bool) -> List<Int> {
  claim result.size == sizes.size
  claim every largest in result { largest == 0 or sizes.has(largest) }
  claim every plot, largest in result {
    (largest > 0)
      == any next in neighbors_of(plot) { (sizes.get(next) else 0) > 0 and counts(plot, next) }
  }

  List.filled_by(sizes.size, plot => {
    var largest = 0
    for neighbor in plots.all[plot].neighbors {
      if sizes[neighbor] > largest and counts(plot, neighbor) { largest = sizes[neighbor] }
    }

    largest
  })
}
