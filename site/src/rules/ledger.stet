// Who owns what, and how much money each developer has and owes.
import ./buildings { Building }
import ./sites { Site }

pub table Developer | label: Str {
  you               | "You"
  ark               | "Noa Ark"
  dunes             | "Sunny Dunes"
  lately            | "Max Lately"
}

pub data Deed { owner: Developer, building: Building? = none }

// A plot has at most one deed, and a deed has one owner. A plot with no deed is the land office's.
pub type Ledger { pub readonly deeds: Map<Size, Deed>, balances: List<Int>, debts: List<Int> }
  claim @balances.size == Developer.all.size and @debts.size == Developer.all.size
  // Nobody's cash is ever below zero, and the bank never owes anyone.
  claim every balance in @balances { balance >= 0 }
  claim every debt in @debts { debt >= 0 }
  // There's no other way to move money or land, so Game.play can say who may use each.
  claim every method except [sell, charge, collect_rents, lend, pay_back] {
    @balances == old @balances
  }
  claim every method except [lend, pay_back, add_interest] { @debts == old @debts }
  claim every method except [sell, set_building] { identical(@deeds, old @deeds) }

pub fn Ledger.new(cash_each: Size) -> Ledger {
  Ledger {
    deeds: Map(),
    balances: List.filled(Developer.all.size, Int(cash_each)),
    debts: List.filled(Developer.all.size, 0),
  }
}

pub fn Ledger.cash(self, developer: Developer) -> Int { @balances[Int(developer)] }

pub fn Ledger.debt(self, developer: Developer) -> Int { @debts[Int(developer)] }

pub fn Ledger.owner(self, plot: Size) -> Developer? { @deeds.get(plot)?.owner }

pub fn Ledger.building(self, plot: Size) -> Building? { (try @deeds.get(plot)).building }

pub fn Ledger.plots_of(self, developer: Developer) -> List<Size> {
  claim every plot: Size { result.has(plot) == (@owner(plot) == developer) }
  claim result.all_distinct(plot => plot)

  @deeds.keys().filter(plot => @owner(plot) == developer)
}

pub proof fn no_plot_has_two_owners(ledger: Ledger, plot: Size, one: Developer, other: Developer) {
  claim if ledger.plots_of(one).has(plot) and ledger.plots_of(other).has(plot) { one == other }
}

// Gives a plot and whatever stands on it to the buyer, who pays its last owner.
pub fn Ledger.sell(edit self, plot: Size, buyer: Developer, price: Int) {
  require 0 <= price <= @cash(buyer) and @owner(plot) != buyer
  claim @owner(plot) == buyer and @building(plot) == old @building(plot)
  claim every other: Size {
    other == plot or @deeds.get(other) == (old @deeds).get(other)
  }

  claim @cash(buyer) == old @cash(buyer) - price
  claim every other: Developer {
    proceeds = if old @owner(plot) == other { price } else { 0 }
    other == buyer or @cash(other) == (old self).cash(other) + proceeds
  }

  if @owner(plot) is some(seller) { @balances[Int(seller)] += price }
  @balances[Int(buyer)] -= price
  @deeds[plot] = Deed { owner: buyer, building: @building(plot) }
}

// A negative price is a refund.
pub fn Ledger.charge(edit self, developer: Developer, price: Int) {
  require price <= @cash(developer)

  @balances[Int(developer)] -= price
}

pub fn Ledger.lend(edit self, developer: Developer, amount: Int) {
  require amount >= 0

  @balances[Int(developer)] += amount
  @debts[Int(developer)] += amount
}

pub fn Ledger.pay_back(edit self, developer: Developer, amount: Int) {
  require 0 <= amount <= min(@cash(developer), @debt(developer))

  @balances[Int(developer)] -= amount
  @debts[Int(developer)] -= amount
}

pub fn Ledger.add_interest(edit self, developer: Developer, amount: Int) {
  require amount >= 0

  @debts[Int(developer)] += amount
}

pub fn Ledger.set_building(edit self, plot: Size, building: Building?) {
  claim every other: Size { @owner(other) == (old self).owner(other) }

  owner = @owner(plot) else panic("only an owned plot is built on")
  @deeds[plot] = Deed { owner, building }
}

// The rents of a developer's own dry buildings, each counted once.
pub spec fn rents_due(deeds: Map<Size, Deed>, developer: Developer, sites: [Site]) -> Int {
  deeds.keys().sum(plot => rent_due(deeds.get(plot), developer, sites.get(plot)))
}

pub spec fn rent_due(deed: Deed?, developer: Developer, site: Site?) -> Int {
  (some(Deed { owner, building: some(building) }), some(place)) = (deed, site) else return 0
  if owner == developer and place.zone != :flooded { building.rent(place) } else { 0 }
}

// The developer has the same plots in both, with the same buildings on them.
pub spec fn has_same_land(one: Ledger, other: Ledger, developer: Developer) -> Bool {
  every plot: Size {
    (one.owner(plot) == developer) == (other.owner(plot) == developer)
      and (one.owner(plot) != developer or one.building(plot) == other.building(plot))
  }
}

// A sum to which only the developer's plots add doesn't depend on the other deeds, or on their
// order.
pub proof fn same_land_same_sum(
  one: Ledger,
  other: Ledger,
  developer: Developer,
  in_one: fn(Size) -> Int,
  in_other: fn(Size) -> Int,
) {
  require has_same_land(one, other, developer)
  require every plot: Size {
    in_one(plot) == in_other(plot) and (one.owner(plot) == developer or in_one(plot) == 0)
  }

  claim one.deeds.keys().sum(in_one) == other.deeds.keys().sum(in_other)

  spec first = one.deeds.keys().filter(plot => one.owner(plot) == developer)
  spec second = other.deeds.keys().filter(plot => other.owner(plot) == developer)
  prove every plot: Size { first.count_of(plot) == second.count_of(plot) } by {
    counted_once(first, plot)
    counted_once(second, plot)
  }

  prove one.deeds.keys().sum(in_one) == first.sum(in_one)
  prove other.deeds.keys().sum(in_other) == second.sum(in_one)
  permutation_sum(first, second, in_one)
}

proof fn counted_once(plots: [Size], plot: Size) {
  require plots.all_distinct(it => it)
  claim plots.count_of(plot) == Int(plots.has(plot))

  if plots.size > 0 { counted_once(plots[..plots.size - 1], plot) }
}

// A year's rent from all of a developer's plots.
pub fn Ledger.income(self, developer: Developer, sites: [Site]) -> Int {
  claim result >= 0
  claim result == rents_due(@deeds, developer, sites)

  @plots_of(developer).sum(plot => @rent(plot, sites))
}

pub fn Ledger.rent(self, plot: Size, sites: [Site]) -> Int {
  claim if sites[plot].zone == :flooded or @building(plot) is none {
    result == 0
  } else {
    result > 0
  }

  site = sites[plot]
  if @building(plot) is some(building) { building.rent(site) } else { 0 }
}

pub fn Ledger.collect_rents(edit self, sites: [Site]) {
  claim identical(@deeds, old @deeds)
  claim every developer: Developer {
    @cash(developer) == (old self).cash(developer) + (old self).income(developer, sites)
  }

  @balances = Developer.all.map(developer => @cash(developer) + @income(developer, sites))
}
