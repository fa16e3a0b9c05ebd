// Where each plot stands in relation to the water.
import ../land/chart { Chart, Feature, Ground }
import ../land/lakes { lake_around }
import ../land/plots

pub table Zone | label: Str {
  flooded      | "Under water"
  waterfront   | "Waterfront"
  lake_view    | "Lake view"
  inland       | "Inland"
}

// `lake_size` is how many hollows have merged in the largest lake that the plot touches or sees.
pub data Site { zone: Zone, lake_size: Size = 0, feature: Feature = :ordinary }

pub fn is_flooded(ground: Ground, levels: [Int]) -> Bool { levels[ground.hollow] > ground.height }

// The site of every plot, once this much rain has fallen. A waterfront plot is next to a flooded
// one, and a plot with a lake view is next to a waterfront one.
pub fn sites_after(chart: Chart, rainfall: Int) -> List<Site> {
  claim result.size == chart.grounds.size
  claim every plot, ground in chart.grounds {
    (result[plot].zone == :flooded) == (chart.levels_after(rainfall)[ground.hollow] > ground.height)
  }

  levels = chart.levels_after(rainfall)
  sizes = lake_sizes(chart, levels)
  over =
    chart.grounds.map(ground => if is_flooded(ground, levels) { sizes[ground.hollow] } else { 0 })
  beside = largest_nearby(over)
  in_view = largest_nearby(beside)
  List.filled_by(chart.grounds.size, plot => Site {
    zone: zone_for(is_flooded(chart.grounds[plot], levels), beside[plot] > 0, in_view[plot] > 0),
    lake_size: if beside[plot] > 0 { beside[plot] } else { in_view[plot] },
    feature: chart.grounds[plot].feature,
  })
}

table zone_for(is_under_water: Bool, touches_water: Bool, sees_water: Bool) -> Zone {
  true | _    | _    => :flooded
  _    | true | _    => :waterfront
  _    | _    | true => :lake_view
  _    | _    | _    => :inland
}

fn lake_sizes(chart: Chart, levels: [Int]) -> List<Int> {
  passes = chart.saddles.map(it => it.pass)
  List.filled_by(levels.size, hollow => lake_around(hollow, passes, levels).hollow_count())
}

fn largest_nearby(sizes: [Int]) -> List<Int> {
  plots.all.map(plot => {
    var largest = 0
    for neighbor in plot.neighbors { largest = max(largest, sizes[neighbor]) }
    largest
  })
}
