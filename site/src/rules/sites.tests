import ../land/crater { Crater }
import ./fixtures { plot, ramp }

fn zones(rainfall: Int) -> List<Zone> {
  ["B3", "C4", "D5", "E6", "F6"].map(name => sites_after(ramp(), rainfall)[plot(name)].zone)
}

test "the zones move uphill once the water is above a plot's stake" {
  expect zones(200) == [:flooded, :waterfront, :lake_view, :inland, :inland]
  expect zones(201) == [:flooded, :flooded, :waterfront, :lake_view, :inland]
}

test "a lake grows when its hollows merge" {
  name = each("D5", "E6")
  expect sites_after(ramp(), 249)[plot(name)].lake_size == 1
  expect sites_after(ramp(), 250)[plot(name)].lake_size == 2
}

test "a plot that's more than 12 m above the water next to it only has a view" {
  var chart = ramp()
  chart.grounds[plot("C4")].height = 290
  expect sites_after(chart, 169)[plot("C4")].zone == :lake_view
  expect sites_after(chart, 170)[plot("C4")].zone == :waterfront
}

// The claims take each plot's neighbors as given, so this measures on the map instead.
fn measured_zone(chart: Chart, levels: [Int], here: Size) -> Zone {
  var zone = Zone.inland
  for there, ground in chart.grounds {
    level = levels[ground.hollow]
    if level <= ground.height { continue }
    if there == here { return :flooded }
    apart = (plots.all[there].center - plots.all[here].center).length() / plots.width
    if apart < 1.01 and chart.grounds[here].height - level <= 120 { zone = :waterfront }
    if apart < 2.01 and zone == :inland { zone = :lake_view }
  }

  zone
}

test "in a real crater, each zone is what a ruler on the map would make it" {
  chart = Crater(each(1..=6)).chart.value
  for rainfall in 0..chart.stages.size by 50 {
    measured =
      List.filled_by(plots.all.size, it => measured_zone(chart, chart.stages[rainfall], it))
    expect sites_after(chart, rainfall).map(site => site.zone) == measured
  }
}
