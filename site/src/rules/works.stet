// Building, hauling and scrapping, on the same terms for every developer.
import json { Json }
import ../land/plots
import ./board { Board }
import ./buildings { Building }
import ./ledger { Developer, Ledger }
import ./refusal { Refusal }

pub type Work =
  | build(plot: Size, building: Building)
  | haul(from: Size, to: Size)
  | scrap(plot: Size)

pub Work is Json

// Work is only done on a developer's own dry land, and never while that's up for auction.
pub spec fn is_usable(board: Board, developer: Developer, plot: Size) -> Bool {
  board.ledger.owner(plot) == developer
    and board.sites.get(plot)?.zone != :flooded
    and every lot in board.lots { lot.plot != plot }
}

pub spec fn Work.is_allowed(self, board: Board, developer: Developer) -> Bool {
  ledger = board.ledger
  match self {
    :build(plot, _) => is_usable(board, developer, plot) and ledger.building(plot) is none
    :haul(from, to) => is_usable(board, developer, from)
      and is_usable(board, developer, to)
      and ledger.building(from) is not none
      and ledger.building(to) is none
      and board.height(to) > board.height(from)
    :scrap(plot) => is_usable(board, developer, plot) and ledger.building(plot) is not none
  }
}

// The price list. A haul costs the building's fee, $2k for each plot and $1k for each 2 m climbed.
pub spec fn Work.listed_price(self, board: Board) -> Int {
  match self {
    :build(_, building) => building.cost
    :haul(from, to) => (board.ledger.building(from)?.haul_fee else 0)
      + 2 * plots.distance(from, to)
      + (board.height(to) - board.height(from)) / 20
    :scrap(plot) => -((board.ledger.building(plot)?.cost else 0) * 2 / 5)
  }
}

// What stands on a plot once the work is done.
pub spec fn Work.leaves_on(self, plot: Size, before: Ledger) -> Building? {
  match self {
    :build(site, building) if plot == site => building
    :haul(from, to) if plot == to => before.building(from)
    :haul(emptied, _) | :scrap(emptied) if plot == emptied => none
    else => before.building(plot)
  }
}

// The developer has paid the listed price, the work is done, and the ledger is otherwise as it was.
pub spec fn Work.is_done(self, before: Board, after: Ledger, developer: Developer) -> Bool {
  (every payer: Developer {
    paid = if payer == developer { @listed_price(before) } else { 0 }
    after.cash(payer) == before.ledger.cash(payer) - paid
      and after.debt(payer) == before.ledger.debt(payer)
  })
    and every plot: Size {
      after.building(plot) == @leaves_on(plot, before.ledger)
        and after.owner(plot) == before.ledger.owner(plot)
    }
}

// What the work would cost, whether or not the developer can afford it. Scrapping pays, so its
// price is negative.
pub fn Work.price(self, board: Board, developer: Developer) -> Int {
  claim succeeds == @is_allowed(board, developer)
  claim if succeeds { result == @listed_price(board) }

  match self {
    :build(plot, building) => {
      check_vacant(board, developer, plot)
      building.cost
    }
    :haul(from, to) => {
      building = building_at(board, developer, from)
      check_vacant(board, developer, to)
      climb = board.height(to) - board.height(from)
      if climb <= 0 { fail Refusal.not_uphill }
      building.haul_price(plots.distance(from, to), climb)
    }
    :scrap(plot) => -building_at(board, developer, plot).salvage()
  }
}

// The price, or none if the work isn't allowed.
pub fn Work.quote(self, board: Board, developer: Developer) -> Int? {
  @price(board, developer) catch _ { return none }
}

// `held_back` is money that's promised to bids, and so can't be spent.
pub fn Work.carry_out(self, edit board: Board, developer: Developer, held_back: Int = 0) {
  claim if fails { identical(board, old board) }
  claim every plot: Size { board.ledger.owner(plot) == (old board).ledger.owner(plot) }
  claim succeeds
    == (@is_allowed(old board, developer)
      and @listed_price(old board) <= (old board).ledger.cash(developer) - held_back)
  claim if succeeds { @is_done(old board, board.ledger, developer) }

  // Nothing is put on a flooded plot or taken off one, and nobody touches another's building.
  claim every plot, site in board.sites {
    if site.zone == :flooded or board.ledger.owner(plot) != developer {
      board.ledger.building(plot) == (old board).ledger.building(plot)
    }
  }

  price = @price(board, developer)
  if price > board.ledger.cash(developer) - held_back { fail Refusal.too_dear }
  board.ledger.charge(developer, price)
  match self {
    :build(plot, building) => board.ledger.set_building(plot, building)
    :haul(from, to) => {
      board.ledger.set_building(to, board.ledger.building(from))
      board.ledger.set_building(from, none)
    }
    :scrap(plot) => board.ledger.set_building(plot, none)
  }
}

// Only scrapping brings money in, and it brings in less than the building cost.
pub proof fn work_never_pays(work: Work, board: Board, developer: Developer) {
  claim if work.price(board, developer) returns price {
    match work {
      :scrap(plot) => board.ledger.building(plot) is some(building) and -price < building.cost
      else => price > 0
    }
  }
}

pub fn check_usable(board: Board, developer: Developer, plot: Size) {
  if board.ledger.owner(plot) != developer { fail Refusal.not_yours }
  if board.is_flooded(plot) { fail Refusal.flooded }
  if board.is_seized(plot) { fail Refusal.seized }
  if board.lot(plot) is not none { fail Refusal.at_auction }
}

fn check_vacant(board: Board, developer: Developer, plot: Size) {
  check_usable(board, developer, plot)
  if board.ledger.building(plot) is not none { fail Refusal.occupied }
}

fn building_at(board: Board, developer: Developer, plot: Size) -> Building {
  check_usable(board, developer, plot)
  board.ledger.building(plot) else fail Refusal.vacant
}

pub data Haul { key to: Size, price: Int }

// Everywhere that the building on this plot could be hauled to.
pub fn hauls_from(board: Board, developer: Developer, from: Size) -> List<Haul> {
  board.dry_plots_of(developer)
    .filter_map(to => Haul { to, price: try Work.haul(from, to).quote(board, developer) })
}
