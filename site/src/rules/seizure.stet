// What the bank puts up for auction when its call has left a developer short.
import ./auction { Lot }
import ./bank { excess_debt, limit_of }
import ./board { Board }
import ./buildings { closing_price, closing_years, list_price }
import ./ledger { Developer }

// The land office's price for the plot, and the scrap value of its building.
spec fn listed_reserve(board: Board, plot: Size) -> Int {
  list_price(board.sites[plot].zone) + (board.ledger.building(plot)?.cost else 0) * 2 / 5
}

// The lot is a dry plot of this developer's, which the bank has seized.
pub spec fn is_seized_from(lot: Lot, board: Board, developer: Developer) -> Bool {
  lot.is_seized()
    and board.ledger.owner(lot.plot) == developer
    and board.sites.get(lot.plot) is some(site)
    and site.zone != :flooded
    and lot.reserve == listed_reserve(board, lot.plot)
}

// The bank takes the most valuable plot first, then the lowest, then the first by name.
spec fn goes_before(board: Board, one: Size, other: Size) -> Bool {
  (mine, theirs) = (worth_of(board, one), worth_of(board, other))
  if mine != theirs { return mine > theirs }
  if board.height(one) != board.height(other) {
    board.height(one) < board.height(other)
  } else {
    one < other
  }
}

spec fn worth_of(board: Board, plot: Size) -> Int {
  closing_price(board.sites[plot].zone) + 3 * board.rent(plot)
}

fn place_in_line(board: Board, plot: Size) -> (Int, Int, Size) {
  claim result == (-worth_of(board, plot), board.height(plot), plot)

  value = closing_price(board.sites[plot].zone) + closing_years * board.rent(plot)
  (-value, board.height(plot), plot)
}

fn line_up(board: Board, developer: Developer) -> List<Size> {
  claim is_permutation(result, board.dry_plots_of(developer))
  claim every later, plot in result {
    every earlier in 0..later { goes_before(board, result[earlier], plot) }
  }

  dry = board.dry_plots_of(developer)
  line = dry.sorted_by(plot => place_in_line(board, plot))

  // No plot is listed twice, so its number breaks every tie.
  prove line.all_distinct(plot => plot)
  line
}

pub fn seizures(board: Board, developer: Developer) -> List<Lot> {
  spec short_by = board.ledger.debt(developer) - limit_of(board, developer)
  claim every lot in result { is_seized_from(lot, board, developer) }

  claim every later, lot in result {
    every earlier in 0..later { goes_before(board, result[earlier].plot, lot.plot) }
  }

  claim every plot in board.dry_plots_of(developer) {
    result.any(lot => lot.plot == plot)
      or every lot in result { goes_before(board, lot.plot, plot) }
  }

  claim result.is_empty() or short_by > 0

  // A plot is taken only while the reserves so far don't cover the shortfall.
  claim every at in 0..result.size { result[..at].sum(lot => lot.reserve) < short_by }
  claim result.sum(lot => lot.reserve) >= short_by
    or result.size == board.dry_plots_of(developer).size

  shortfall = excess_debt(board, developer)
  line = line_up(board, developer)
  var lots = List<Lot>()
  for done, plot in line {
    invariant lots.size == done and every at, lot in lots { lot.plot == line[at] }
    invariant every at in 0..done { lots[..at].sum(lot => lot.reserve) < short_by }

    if lots.sum(lot => lot.reserve) >= shortfall { break }
    reserve = list_price(board.sites[plot].zone) + (board.ledger.building(plot)?.salvage() else 0)
    lots.push(Lot { plot, reserve, caller: none })
  }

  lots
}
