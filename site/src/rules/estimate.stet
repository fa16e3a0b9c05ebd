// What the player is told that a building will earn. It's worked out from a Board, so it can't give
// away a gap's true height or the coming rain.
import ./board { Board }
import ./buildings { Building, closing_years }
import ./forecast { Forecast, Outlook }

pub data Bounds { least: Int, most: Int }

fn Bounds.of(amounts: [Int]) -> Bounds {
  (some(least), some(most)) = (amounts.min(), amounts.max()) else panic("the lake stops somewhere")
  Bounds { least, most }
}

// `at_end` is what the building counts for in the final accounts, and isn't part of `in_all`.
pub data Estimate { this_year: Bounds, in_all: Bounds, at_end: Bounds }

pub type Futures { forecast: Forecast }

pub fn Futures.new(board: Board, outlook: Outlook) -> Futures {
  Futures { forecast: Forecast(board, outlook) }
}

pub fn Futures.estimate(self, building: Building, plot: Size) -> Estimate {
  rents = [@forecast.sites_of(plot).map(site => building.rent(site))]
  Estimate {
    this_year: Bounds.of(rents.map(years => years[0])),
    in_all: Bounds.of(rents.map(years => years.sum())),
    at_end: Bounds.of(rents.map(years => closing_years * years[years.size - 1])),
  }
}
