// What the player is told that a building will earn. It's worked out from a Board, so it can't give
// away a gap's true height or the coming rain.
import ../land/crater { Outlet }
import ./board { Board }
import ./buildings { Building, closing_years }
import ./forecast { Outlook, final_level_range, rainfalls_until }
import ./sites { Site, sites_after }

pub data Bounds { least: Int, most: Int }

spec fn Bounds.has(self, amount: Int) -> Bool { @least <= amount <= @most }

fn Bounds.of(amounts: [Int]) -> Bounds {
  claim every amount in amounts { result.has(amount) }
  claim amounts.has(result.least) and amounts.has(result.most)

  (some(least), some(most)) = (amounts.min(), amounts.max()) else panic("the lake stops somewhere")
  Bounds { least, most }
}

// `at_end` is what the building counts for in the final accounts, and isn't part of `in_all`.
pub data Estimate { this_year: Bounds, in_all: Bounds, at_end: Bounds }

// `rents` has one for each year that's left.
spec fn Estimate.covers(self, rents: [Int]) -> Bool {
  (some(first), some(last)) = (rents.first(), rents.last()) else return false
  @this_year.has(first) and @in_all.has(rents.sum()) and @at_end.has(3 * last)
}

// One outlook's years to come. There's a course for each level at which the lake could still stop,
// which has the rainfall so far at the end of each year. The courses differ only in how they end,
// so the sites are kept once for each rainfall.
pub type Futures { courses: List<List<Int>>, sites: Map<Int, List<Site>> }

pub fn Futures.new(board: Board, outlook: Outlook) -> Futures {
  spec range = final_level_range(board)
  claim every level in range.0..=range.1 {
    result.courses.get(level - range.0) == rainfalls_until(board, outlook, level)
  }

  claim every rainfall, sites in result.sites { sites == sites_after(board.chart.value, rainfall) }

  (lowest, highest) = final_level_range(board)
  courses =
    List.filled_by(highest - lowest + 1, step => rainfalls_until(board, outlook, lowest + step))
  var sites = Map<Int, List<Site>>()
  for course in courses {
    for rainfall in course {
      if not sites.has(rainfall) { sites[rainfall] = sites_after(board.chart.value, rainfall) }
    }
  }

  Futures { courses, sites }
}

fn Futures.rents(self, course: [Int], building: Building, plot: Size) -> List<Int> {
  course.map(rainfall => building.rent(@sites[rainfall][plot]))
}

pub fn Futures.estimate(self, building: Building, plot: Size) -> Estimate {
  claim every course in @courses { result.covers(@rents(course, building, plot)) }

  rents = @courses.map(course => @rents(course, building, plot))
  Estimate {
    this_year: Bounds.of(rents.map(years => years[0])),
    in_all: Bounds.of(rents.map(years => years.sum())),
    at_end: Bounds.of(rents.map(years => closing_years * years[years.size - 1])),
  }
}

// If the rain falls just as the outlook says, a building that's left standing earns within each of
// its ranges, wherever the outlet is. Nothing calls this. It's proved to return true.
pub fn an_estimate_comes_true(
  take board: Board,
  outlet: Outlet,
  outlook: Outlook,
  building: Building,
  plot: Size,
) -> ProofOnly<Bool> {
  proved require outlet.drains(board.chart.value) and board.rainfall < outlet.rainfall
  proved require outlook.yearly_rain(board.history) > 0
  claim result

  rain = outlook.yearly_rain(board.history)
  futures = Futures(board, outlook)
  estimate = futures.estimate(building, plot)

  // The outlet is at one of the levels that the estimate allows for.
  course = rainfalls_until(board, outlook, outlet.height)
  expected = futures.rents(course, building, plot)
  prove board.chart.rainfall_to_reach(outlet.height) == outlet.rainfall
  prove final_level_range(board).0 <= outlet.height <= final_level_range(board).1
  prove futures.courses.get(outlet.height - final_level_range(board).0) == course
  prove estimate.covers(expected)

  // The years then follow that level's course.
  var rents = List<Int>()
  while board.rainfall < outlet.rainfall {
    invariant rents.size <= course.size and rents == expected[..rents.size]
    invariant board.rainfall
      == if rents.is_empty() { old board.rainfall } else { course[rents.size - 1] }

    board.rain_and_pay_rents(rain, outlet.rainfall)
    prove course.get(rents.size) == board.rainfall
    prove futures.sites.get(board.rainfall) == board.sites
    prove expected.get(rents.size) == building.rent(board.sites[plot])
    rents.push(building.rent(board.sites[plot]))
  }

  proof_only(estimate.covers(rents))
}
