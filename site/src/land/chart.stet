// What everyone knows about a crater. The true heights of the rim's gaps aren't here.
import ./drainage { Saddle }
import ./lakes { Pass, lake_around }
import ./lattice { Position }

pub data Hollow { name: Text, center: Position, floor: Int }

pub type Feature = ordinary | hot_spring | sunny_slope

// The ground at a plot's stake.
pub data Ground { height: Int, hollow: Size, feature: Feature = :ordinary }

// The gaps are under cloud, so the surveyors can only give a range for the height of each.
pub data Gap { name: Text, center: Position, lowest: Int, highest: Int }

pub data Chart {
  hollows: List<Hollow>,
  saddles: List<Saddle>,
  gaps: List<Gap>,
  // There's one of these for each plot.
  grounds: List<Ground>,
  // The level of each hollow after every centimeter of rain, for as long as the rim might hold.
  stages: List<List<Int>>,
}

// More rain never leaves a hollow lower.
pub spec fn only_rises(stages: [List<Int>]) -> Bool {
  every later in 0..stages.size {
    every earlier in 0..later {
      stages[earlier].size == stages[later].size
        and every hollow, level in stages[earlier] { level <= stages[later][hollow] }
    }
  }
}

pub fn Chart.levels_after(self, rainfall: Int) -> List<Int> {
  @stages[min(rainfall, @stages.size - 1)]
}

// The passes that will join two lakes. By the time that the water reaches any other, it has already
// found a lower way round.
pub fn Chart.joining_saddles(self) -> List<Saddle> {
  passes = @saddles.map(it => it.pass)
  @saddles.filter(saddle => {
    just_below = List.filled(@hollows.size, Int(saddle.pass.height) - 1)
    lake_around(saddle.pass.first, passes, just_below).ends_at(saddle.pass)
  })
}

// The hollow whose water is running over a pass.
pub fn Chart.spilling_side(self, pass: Pass, levels: [Int]) -> Size? {
  passes = @saddles.map(it => it.pass)
  lakes.spilling_side(passes.find(pass) else panic("a pass isn't on the chart"), passes, levels)
}

// How much rain it takes, from the start, to bring every hollow up to a level.
pub fn Chart.rainfall_to_reach(self, level: Int) -> Int {
  @stages.partition_point(levels => levels.any(it => it < level))
}

// The level that the lake can't pass, since one of the gaps is sure to be no higher.
pub fn highest_possible(gaps: [Gap]) -> Int {
  claim (every gap in gaps { result <= gap.highest }) and any gap in gaps { result == gap.highest }

  gaps.map(gap => gap.highest).min() else panic("a crater has gaps")
}

pub fn lowest_possible(gaps: [Gap]) -> Int {
  gaps.map(gap => gap.lowest).min() else panic("a crater has gaps")
}
