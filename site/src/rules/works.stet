// Building, hauling and scrapping, on the same terms for every developer.
import json { Json }
import ../land/plots
import ./board { Board }
import ./buildings { Building }
import ./ledger { Developer }
import ./refusal { Refusal }

pub type Work =
  | build(plot: Size, building: Building)
  | haul(from: Size, to: Size)
  | scrap(plot: Size)

pub Work is Json

// What the work would cost, whether or not the developer can afford it. Scrapping pays, so its
// price is negative.
pub fn Work.price(self, board: Board, developer: Developer) -> Int {
  match self {
    :build(plot, building) => {
      check_vacant(board, developer, plot)
      building.cost
    }
    :haul(from, to) => {
      building = building_at(board, developer, from)
      check_vacant(board, developer, to)
      climb = board.height(to) - board.height(from)
      if climb <= 0 { fail Refusal.not_uphill }
      building.haul_price(plots.distance(from, to), climb)
    }
    :scrap(plot) => -building_at(board, developer, plot).salvage()
  }
}

// The price, or none if the work isn't allowed.
pub fn Work.quote(self, board: Board, developer: Developer) -> Int? {
  @price(board, developer) catch _ { return none }
}

// `held_back` is money that's promised to bids, and so can't be spent.
pub fn Work.carry_out(self, edit board: Board, developer: Developer, held_back: Int = 0) {
  claim if fails { identical(board, old board) }
  claim every plot: Size { board.ledger.owner(plot) == (old board).ledger.owner(plot) }

  price = @price(board, developer)
  if price > board.ledger.cash(developer) - held_back { fail Refusal.too_dear }
  board.ledger.charge(developer, price)
  match self {
    :build(plot, building) => board.ledger.set_building(plot, building)
    :haul(from, to) => {
      board.ledger.set_building(to, board.ledger.building(from))
      board.ledger.set_building(from, none)
    }
    :scrap(plot) => board.ledger.set_building(plot, none)
  }
}

pub fn check_usable(board: Board, developer: Developer, plot: Size) {
  if board.ledger.owner(plot) != developer { fail Refusal.not_yours }
  if board.is_flooded(plot) { fail Refusal.flooded }
  if board.lot(plot) is not none { fail Refusal.at_auction }
}

fn check_vacant(board: Board, developer: Developer, plot: Size) {
  check_usable(board, developer, plot)
  if board.ledger.building(plot) is not none { fail Refusal.occupied }
}

fn building_at(board: Board, developer: Developer, plot: Size) -> Building {
  check_usable(board, developer, plot)
  board.ledger.building(plot) else fail Refusal.vacant
}

pub data Haul { key to: Size, price: Int }

// Everywhere that the building on this plot could be hauled to.
pub fn hauls_from(board: Board, developer: Developer, from: Size) -> List<Haul> {
  board.dry_plots_of(developer)
    .filter_map(to => Haul { to, price: try Work.haul(from, to).quote(board, developer) })
}
