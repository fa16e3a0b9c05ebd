test "a sale moves the deed and its building, and pays the seller" {
  var ledger = Ledger(100)
  ledger.sell(4, :ark, 30)
  ledger.set_building(4, :hotel)
  ledger.sell(4, :you, 45)
  expect Developer.all.map(it => ledger.cash(it)) == [55, 115, 100, 100]
  expect ledger.plots_of(:you) == [4] and ledger.plots_of(:ark).is_empty()
  expect ledger.building(4) == :hotel
}

test "each owner collects on dry buildings, and nothing on flooded ones" {
  sites = [Site { zone: :flooded }, Site { zone: :waterfront }, Site { zone: :lake_view }]
  var ledger = Ledger(0)
  for plot, owner in [Developer.you, Developer.you, Developer.lately] {
    ledger.sell(plot, owner, 0)
    ledger.set_building(plot, :bathhouse)
  }

  ledger.collect_rents(sites)
  expect Developer.all.map(it => ledger.cash(it)) == [26, 0, 0, 6]
}
