// What the bank puts up for auction when its call has left a developer short.
import ./auction { Lot }
import ./bank { excess_debt, limit_of }
import ./board { Board }
import ./buildings { closing_price, closing_years, list_price }
import ./ledger { Developer }

// The land office's price for the plot, and the scrap value of its building.
spec fn listed_reserve(board: Board, plot: Size) -> Int {
  list_price(board.sites[plot].zone) + (board.ledger.building(plot)?.cost else 0) * 2 / 5
}

// The lot is a dry plot of this developer's, which the bank has seized.
pub spec fn is_seized_from(lot: Lot, board: Board, developer: Developer) -> Bool {
  lot.is_seized()
    and board.ledger.owner(lot.plot) == developer
    and board.sites.get(lot.plot) is some(site)
    and site.zone != :flooded
    and lot.reserve == listed_reserve(board, lot.plot)
}

// The bank takes the most valuable plot first, then the lowest, then the first by name.
fn place_in_line(board: Board, plot: Size) -> (Int, Int, Size) {
  value = closing_price(board.sites[plot].zone) + closing_years * board.rent(plot)
  (-value, board.height(plot), plot)
}

pub fn seizures(board: Board, developer: Developer) -> List<Lot> {
  spec short_by = board.ledger.debt(developer) - limit_of(board, developer)
  claim every lot in result { is_seized_from(lot, board, developer) }

  // A plot is taken only while the reserves so far don't cover the shortfall.
  claim every at in 0..result.size { result[..at].sum(lot => lot.reserve) < short_by }
  claim result.sum(lot => lot.reserve) >= short_by
    or result.size == board.dry_plots_of(developer).size

  shortfall = excess_debt(board, developer)
  var lots = List<Lot>()
  for plot in board.dry_plots_of(developer).sorted_by(it => place_in_line(board, it)) {
    if lots.sum(lot => lot.reserve) >= shortfall { break }
    reserve = list_price(board.sites[plot].zone) + (board.ledger.building(plot)?.salvage() else 0)
    lots.push(Lot { plot, reserve, caller: none })
  }

  lots
}
