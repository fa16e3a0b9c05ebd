// All that a developer can see. It holds no future rain, no true gap height and no sealed bid.
import ../land/chart { Chart }
import ./auction { Lot }
import ./buildings { Building, closing_price, closing_years, list_price }
import ./ledger { Deed, Developer, Ledger, has_same_land, rent_due, rents_due, same_land_same_sum }
import ./sites { Site, sites_after, zone_of }

pub type Board {
  pub readonly chart: Frozen<Chart>,
  // The rain of each year on record, oldest first.
  pub readonly history: List<Int>,
  // All the rain that the crater has kept since it stopped draining.
  pub readonly rainfall: Int,
  pub readonly sites: List<Site>,
  // A game that was saved before there was a bank goes on without one.
  pub readonly has_bank: Bool,
  pub ledger: Ledger,
  pub lots: List<Lot> = [],
}
  claim @sites.size == @chart.grounds.size
  claim @rainfall >= 0
  claim every ground in @chart.grounds { ground.hollow < levels_at(@chart.value, @rainfall).size }
  claim every plot, site in @sites {
    (site.zone == :flooded) == is_under_water(@chart.value, @rainfall, plot)
  }
  // The zones are always those of today's water.
  claim every plot, site in @sites {
    levels = levels_at(@chart.value, @rainfall)
    site.zone == zone_of(@chart.grounds, levels, plot) and site.lake_size <= levels.size
  }

spec fn levels_at(chart: Chart, rainfall: Int) -> [Int] {
  chart.stages.get(min(rainfall, chart.stages.size - 1)) else []
}

pub spec fn is_under_water(chart: Chart, rainfall: Int, plot: Int) -> Bool {
  ground = chart.grounds[plot]
  levels = chart.stages.get(min(rainfall, chart.stages.size - 1)) else return false
  levels.get(ground.hollow) is some(level) and level > ground.height
}

pub fn Board.new(
  take chart: Frozen<Chart>,
  take history: List<Int>,
  rainfall: Int,
  cash_each: Size,
  has_bank: Bool = true,
) -> Board {
  sites = sites_after(chart.value, rainfall)
  Board { chart, history, rainfall, sites, has_bank, ledger: Ledger(cash_each) }
}

pub fn Board.levels(self) -> List<Int> { @chart.levels_after(@rainfall) }

pub fn Board.is_flooded(self, plot: Size) -> Bool { @sites[plot].zone == :flooded }

pub fn Board.height(self, plot: Size) -> Int { @chart.grounds[plot].height }

pub fn Board.lot(self, plot: Size) -> Lot? { @lots.first_where(lot => lot.plot == plot) }

pub fn Board.is_seized(self, plot: Size) -> Bool { @lot(plot) is some(lot) and lot.is_seized() }

pub fn Board.rent(self, plot: Size) -> Int { @ledger.rent(plot, @sites) }

pub fn Board.dry_plots_of(self, developer: Developer) -> List<Size> {
  @ledger.plots_of(developer).filter(plot => not @is_flooded(plot))
}

// The least that a bid for this plot can be.
pub fn Board.reserve(self, plot: Size) -> Int {
  @lot(plot)?.reserve else list_price(@sites[plot].zone)
}

// A year's rain falls, and then the rents are paid. The crater keeps no more rain than `brim`.
pub fn Board.rain_and_pay_rents(edit self, rain: Int, brim: Int) {
  claim @history == old @history + [rain] and @rainfall == min(old @rainfall + rain, brim)
  claim @sites == sites_after(@chart.value, @rainfall)
  claim identical(@ledger.deeds, old @ledger.deeds)

  // Each developer is paid for the buildings that are now dry, and for nothing else.
  claim every developer: Developer {
    @ledger.cash(developer)
      == (old @ledger).cash(developer) + rents_due(old @ledger.deeds, developer, @sites)
  }

  @history.push(rain)
  @rainfall = min(@rainfall + rain, brim)
  @sites = sites_after(@chart.value, @rainfall)
  @ledger.collect_rents(@sites)
}

pub proof fn only_dry_buildings_earn(board: Board, plot: Size) {
  require plot < board.sites.size and board.ledger.building(plot) is not none
  claim if is_under_water(board.chart.value, board.rainfall, plot) {
    board.rent(plot) == 0
  } else {
    board.rent(plot) > 0
  }
}

// On any board with five hollows, a building earns more on the waterfront than anywhere else.
pub proof fn the_shore_pays_best(board: Board, building: Building, shore: Size, other: Size) {
  require shore < board.sites.size and other < board.sites.size
  require every levels in board.chart.stages { levels.size == 5 }

  spec today = levels_at(board.chart.value, board.rainfall)
  claim if zone_of(board.chart.grounds, today, shore) == :waterfront
      and zone_of(board.chart.grounds, today, other) != :waterfront {
    building.rent(board.sites[shore]) > building.rent(board.sites[other])
  }
}

pub data Fortune { cash: Int, land: Int, buildings: Int, debt: Int }

pub fn Fortune.property(self) -> Int { @land + @buildings }

pub fn Fortune.total(self) -> Int { @cash + @property() - @debt }

pub spec fn Board.worth(self, developer: Developer) -> Int {
  @ledger.cash(developer)
    + property_worth(@ledger.deeds, developer, @sites)
    - @ledger.debt(developer)
}

// A developer's dry land at its closing price, and three years of their rents.
pub spec fn property_worth(deeds: Map<Size, Deed>, developer: Developer, sites: [Site]) -> Int {
  claim result >= 0

  land_worth(deeds, developer, sites) + 3 * rents_due(deeds, developer, sites)
}

spec fn land_worth(deeds: Map<Size, Deed>, developer: Developer, sites: [Site]) -> Int {
  deeds.keys().sum(plot => plot_worth(deeds, developer, sites, plot))
}

spec fn plot_worth(deeds: Map<Size, Deed>, developer: Developer, sites: [Site], plot: Size) -> Int {
  zone = sites.get(plot)?.zone else :flooded
  if deeds.get(plot)?.owner == developer and zone != :flooded {
    Int(closing_price(zone))
  } else {
    0
  }
}

// What others buy and build makes no difference to a developer's rents or property.
pub proof fn same_land_same_worth(one: Ledger, other: Ledger, developer: Developer, sites: [Site]) {
  require has_same_land(one, other, developer)
  claim rents_due(one.deeds, developer, sites) == rents_due(other.deeds, developer, sites)
  claim property_worth(one.deeds, developer, sites) == property_worth(other.deeds, developer, sites)

  same_land_same_sum(
    one,
    other,
    developer,
    plot => rent_due(one.deeds.get(plot), developer, sites.get(plot)),
    plot => rent_due(other.deeds.get(plot), developer, sites.get(plot)),
  )
  same_land_same_sum(
    one,
    other,
    developer,
    plot => plot_worth(one.deeds, developer, sites, plot),
    plot => plot_worth(other.deeds, developer, sites, plot),
  )
}

// What a developer would finish with if the water stayed where it is.
pub fn Board.fortune(self, developer: Developer) -> Fortune {
  // A flooded plot or building counts for nothing in the final accounts either.
  claim result.cash == @ledger.cash(developer)
    and result.land == land_worth(@ledger.deeds, developer, @sites)
  claim result.buildings == 3 * rents_due(@ledger.deeds, developer, @sites)
  claim result.debt == @ledger.debt(developer)

  Fortune {
    cash: @ledger.cash(developer),
    land: @ledger.plots_of(developer).sum(plot => closing_price(@sites[plot].zone)),
    buildings: closing_years * @ledger.income(developer, @sites),
    debt: @ledger.debt(developer),
  }
}

pub fn Board.shore_of(self, developer: Developer) -> List<Size> {
  claim every plot, site in @sites {
    result.has(plot) == (@ledger.owner(plot) == developer and site.zone == :waterfront)
  }

  @ledger.plots_of(developer).filter(plot => @sites[plot].zone == :waterfront)
}

// The developers, richest first.
pub fn Board.standings(self) -> List<Developer> {
  Developer.all.sorted_by(developer => -@fortune(developer).total())
}

pub fn Board.winners(self) -> List<Developer> {
  // A developer wins just when nobody is richer.
  claim every developer: Developer {
    result.has(developer) == (every other: Developer { @worth(other) <= @worth(developer) })
  }

  best = @fortune(@standings()[0]).total()
  Developer.all.filter(developer => @fortune(developer).total() == best)
}
