// What land and buildings are worth, given a plot's site in each of the years that are left.
import ./buildings { Building, closing_price, closing_years }
import ./sites { Site }

// Money that's a year away is worth this much of money in hand, which could be put to work.
const patience = 0.8

// What a building will bring in if it stands through the coming rain. After that it's scrapped as
// soon as that pays better.
pub fn worth_standing(building: Building, future: [Site]) -> F64 {
  site = future[0]
  if site.zone == :flooded { return 0.0 }
  rent = F64(building.rent(site))
  afterward = if future.size == 1 {
    F64(closing_years) * rent
  } else {
    worth_owning(building, future[1..])
  }

  patience * (rent + afterward)
}

pub fn worth_owning(building: Building, future: [Site]) -> F64 {
  max(F64(building.salvage()), worth_standing(building, future))
}

// The profit from putting up this building in the best year for it, or never.
fn profit_at_best(building: Building, future: [Site]) -> F64 {
  if future.is_empty() or future[0].zone == :flooded { return 0.0 }
  max(profit_now(building, future), patience * profit_at_best(building, future[1..]))
}

pub fn profit_now(building: Building, future: [Site]) -> F64 {
  worth_standing(building, future) - F64(building.cost)
}

pub fn is_time_to_build(building: Building, future: [Site]) -> Bool {
  profit_now(building, future) > patience * profit_at_best(building, future[1..])
}

// What a plot is worth to its owner, with whatever stands on it.
pub fn plot_value(building: Building?, future: [Site]) -> Int {
  claim result >= 0

  var earnings = 0.0
  for choice in Building.all { earnings = max(earnings, profit_at_best(choice, future)) }
  if building is some(standing) {
    earnings = max(earnings + F64(standing.salvage()), worth_standing(standing, future))
  }

  land = F64(closing_price(future[future.size - 1].zone)) * patience.powi(future.size)
  (earnings + land).to_int_clamped(low: 0)
}

const shore = Site { zone: :waterfront, lake_size: 1 }

// One year's rent of 26 and the salvage of 24, both a year away.
expect plot_value(:bathhouse, [shore, Site { zone: :flooded }]) == 40
expect plot_value(none, [shore, Site { zone: :flooded }]) == 0

// A bathhouse is best, at 0.8 × (26 + 78) - 60, and the land adds 0.8 × 100.
expect plot_value(none, [shore]) == 103
