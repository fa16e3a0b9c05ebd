// What the player is told that a building will earn. It's worked out from a Board, so it can't give
// away a gap's true height or the coming rain.
import ./board { Board }
import ./buildings { Building, closing_years }
import ./forecast { Outlook, final_level_range, rainfalls_until }
import ./sites { Site, sites_after }

pub data Bounds { least: Int, most: Int }

fn Bounds.of(amounts: [Int]) -> Bounds {
  (some(least), some(most)) = (amounts.min(), amounts.max()) else panic("the lake stops somewhere")
  Bounds { least, most }
}

// `at_end` is what the building counts for in the final accounts, and isn't part of `in_all`.
pub data Estimate { this_year: Bounds, in_all: Bounds, at_end: Bounds }

// One outlook's years to come. There's a course for each level at which the lake could still stop,
// which has the rainfall so far at the end of each year. The courses differ only in how they end,
// so the sites are kept once for each rainfall.
pub type Futures { courses: List<List<Int>>, sites: Map<Int, List<Site>> }

pub fn Futures.new(board: Board, outlook: Outlook) -> Futures {
  (lowest, highest) = final_level_range(board)
  courses =
    List.filled_by(highest - lowest + 1, step => rainfalls_until(board, outlook, lowest + step))
  var sites = Map<Int, List<Site>>()
  for course in courses {
    for rainfall in course {
      if not sites.has(rainfall) { sites[rainfall] = sites_after(board.chart.value, rainfall) }
    }
  }

  Futures { courses, sites }
}

pub fn Futures.estimate(self, building: Building, plot: Size) -> Estimate {
  rents = @courses.map(course => course.map(rainfall => building.rent(@sites[rainfall][plot])))
  Estimate {
    this_year: Bounds.of(rents.map(years => years[0])),
    in_all: Bounds.of(rents.map(years => years.sum())),
    at_end: Bounds.of(rents.map(years => closing_years * years[years.size - 1])),
  }
}
