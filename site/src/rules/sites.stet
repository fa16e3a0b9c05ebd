// Where each plot stands in relation to the water.
import ../land/chart { Chart, Feature, Ground }
import ../land/lakes { lake_around }
import ../land/plots

// How far above the water a plot can be, in decimeters, and still be on the waterfront.
pub const highest_bank = 120

pub table Zone | label: Str {
  flooded      | "Under water"
  waterfront   | "Waterfront"
  lake_view    | "Lake view"
  inland       | "Inland"
}

// `lake_size` is how many hollows have merged in the largest lake that the plot touches or sees.
pub data Site { zone: Zone, lake_size: Size = 0, feature: Feature = :ordinary }

pub fn is_flooded(ground: Ground, levels: [Int]) -> Bool { levels[ground.hollow] > ground.height }

// The site of every plot, once this much rain has fallen. A waterfront plot is next to a flooded
// one, and isn't on a cliff above it. Any other that's within two of a flooded one has a lake view.
pub fn sites_after(chart: Chart, rainfall: Int) -> List<Site> {
  claim result.size == chart.grounds.size
  claim every plot, ground in chart.grounds {
    (result[plot].zone == :flooded) == (chart.levels_after(rainfall)[ground.hollow] > ground.height)
  }

  levels = chart.levels_after(rainfall)
  sizes = lake_sizes(chart, levels)
  over = chart.grounds.map(it => if is_flooded(it, levels) { sizes[it.hollow] } else { 0 })
  beside = largest_next_door(over, (plot, neighbor) => {
    chart.grounds[plot].height <= levels[chart.grounds[neighbor].hollow] + highest_bank
  })

  in_view = largest_next_door(largest_next_door(over, (_, _) => true), (_, _) => true)
  List.filled_by(chart.grounds.size, plot => Site {
    zone: zone_for(is_flooded(chart.grounds[plot], levels), beside[plot] > 0, in_view[plot] > 0),
    lake_size: if beside[plot] > 0 { beside[plot] } else { in_view[plot] },
    feature: chart.grounds[plot].feature,
  })
}

table zone_for(is_under_water: Bool, touches_water: Bool, sees_water: Bool) -> Zone {
  true | _    | _    => :flooded
  _    | true | _    => :waterfront
  _    | _    | true => :lake_view
  _    | _    | _    => :inland
}

fn lake_sizes(chart: Chart, levels: [Int]) -> List<Int> {
  passes = chart.saddles.map(it => it.pass)
  List.filled_by(levels.size, hollow => lake_around(hollow, passes, levels).hollow_count())
}

// For each plot, the largest size among those of its neighbors that count.
fn largest_next_door(sizes: [Int], counts: fn(Int, Int) -> Bool) -> List<Int> {
  List.filled_by(sizes.size, plot => {
    var largest = 0
    for neighbor in plots.all[plot].neighbors {
      if sizes[neighbor] > largest and counts(plot, neighbor) { largest = sizes[neighbor] }
    }

    largest
  })
}
