import ./fixtures { plot, ramp }

fn zones(rainfall: Int) -> List<Zone> {
  ["B3", "C4", "D5", "E6", "F6"].map(name => sites_after(ramp(), rainfall)[plot(name)].zone)
}

test "the zones move uphill once the water is above a plot's stake" {
  expect zones(200) == [:flooded, :waterfront, :lake_view, :inland, :inland]
  expect zones(201) == [:flooded, :flooded, :waterfront, :lake_view, :inland]
}

test "a lake grows when its hollows merge" {
  name = each("D5", "E6")
  expect sites_after(ramp(), 249)[plot(name)].lake_size == 1
  expect sites_after(ramp(), 250)[plot(name)].lake_size == 2
}

test "a plot that's more than 12 m above the water next to it only has a view" {
  var chart = ramp()
  chart.grounds[plot("C4")].height = 290
  expect sites_after(chart, 169)[plot("C4")].zone == :lake_view
  expect sites_after(chart, 170)[plot("C4")].zone == :waterfront
}
