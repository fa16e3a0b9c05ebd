// Four ways to read one rainfall record. The player and the rivals use the same ones.
import ../land/chart { highest_possible, lowest_possible }
import ./board { Board }
import ./sites { Site, Zone, sites_after }

pub table Outlook | label: Str | basis: Str {
  dry             | "Dry"      | "the driest third of the years"
  average         | "Average"  | "all the years on record"
  recent          | "Recent"   | "the last three years"
  wet             | "Wet"      | "the wettest third of the years"
}

// The rain that this outlook expects in every year to come.
pub fn Outlook.yearly_rain(self, history: [Int]) -> Int {
  sorted = history.sorted()
  third = history.size / 3
  match self {
    :dry => mean(sorted[..third])
    :average => mean(history)
    :recent => mean(history[history.size - 3..])
    :wet => mean(sorted[history.size - third..])
  }
}

fn mean(years: [Int]) -> Int { years.sum() / years.size }

// The lowest and highest levels at which the lake could still stop.
pub fn final_level_range(board: Board) -> (Int, Int) {
  reached = board.levels().min() else panic("a crater has hollows")
  (max(lowest_possible(board.chart.gaps), reached + 1), highest_possible(board.chart.gaps))
}

// A forecast takes the lake to stop halfway through that range.
pub fn likely_final_level(board: Board) -> Int {
  (lowest, highest) = final_level_range(board)
  (lowest + highest) / 2
}

// Each year adds the same rain, but for the last, which ends at the brim.
pub spec fn rises_steadily(rainfalls: [Int], start: Int, rain: Int, brim: Int) -> Bool {
  if rain <= 0 or start >= brim { return true }
  rainfalls.last() == brim and every year, rainfall in rainfalls {
    before = if year == 0 { start } else { rainfalls[year - 1] }
    before < brim and rainfall == min(before + rain, brim)
  }
}

// The rainfall so far at the end of each year, until the lake stops at this level.
pub fn rainfalls_until(board: Board, outlook: Outlook, final_level: Int) -> List<Int> {
  claim rises_steadily(
    result,
    board.rainfall,
    outlook.yearly_rain(board.history),
    board.chart.rainfall_to_reach(final_level),
  )

  rain = outlook.yearly_rain(board.history)
  brim = board.chart.rainfall_to_reach(final_level)
  List.filled_by((brim - board.rainfall).ceil_div(rain), year => {
    min(board.rainfall + (year + 1) * rain, brim)
  })
}

// For each year until the lake is expected to stop, the rainfall so far and every plot's site.
pub data Forecast { rainfalls: List<Int>, years: List<List<Site>> }

pub fn Forecast.new(board: Board, outlook: Outlook) -> Forecast {
  rainfalls = rainfalls_until(board, outlook, likely_final_level(board))
  Forecast { years: rainfalls.map(rainfall => sites_after(board.chart.value, rainfall)), rainfalls }
}

pub fn Forecast.sites_of(self, plot: Size) -> List<Site> { @years.map(sites => sites[plot]) }

// How many rains from now the plot first falls in a zone. The coming rain is 1.
pub fn Forecast.years_until(self, plot: Size, zone: Zone) -> Int? {
  1 + try @years.find_where(sites => sites[plot].zone == zone)
}

pub type Fate = doomed | uncertain | safe

// What the survey of the rim says about a plot, whatever the weather does.
pub fn fate(board: Board, plot: Size) -> Fate {
  (lowest, highest) = final_level_range(board)
  if board.height(plot) < lowest { return :doomed }
  if board.height(plot) < highest { :uncertain } else { :safe }
}
