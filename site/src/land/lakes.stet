// Passes between hollows, and the lakes that form once the passes are under water.

// The lowest point on the ridge between two hollows, which are given by their numbers.
pub data Pass { first: Size, second: Size, height: Size } where first != second

pub fn Pass.touches(self, hollow: Int) -> Bool { hollow == @first or hollow == @second }

pub fn Pass.other_side(self, hollow: Int) -> Size {
  if hollow == @first { @second } else { @first }
}

// Whether the water on both sides has become one surface.
pub fn Pass.joins(self, levels: [Int]) -> Bool {
  levels[@first] == levels[@second] and levels[@first] >= @height
}

// The hollow that has reached the pass, if the other hasn't yet.
pub fn Pass.reached_side(self, levels: [Int]) -> Size? {
  match (levels[@first] >= @height, levels[@second] >= @height) {
    (true, false) => @first
    (false, true) => @second
    else => none
  }
}

// A drowned pass, by its number, that leads from a hollow of a lake to one that's further out.
pub data Strait { pass: Size, near: Size, far: Size }

// `covers` has an entry for each hollow. The straits form a tree, and each comes after the one that
// leads to it.
pub data Lake { covers: List<Bool>, straits: List<Strait> }

pub fn Lake.hollow_count(self) -> Int { @straits.size + 1 }

pub fn Lake.ends_at(self, pass: Pass) -> Bool { @covers[pass.first] != @covers[pass.second] }

// The pass, by its number, that takes all of the lake's overflow. If the lake has reached several,
// the others wait until the neighbor beyond the first is full.
pub fn Lake.overflow_pass(self, passes: [Pass], level: Int) -> Size? {
  passes.find_where(pass => @ends_at(pass) and level >= pass.height)
}

// The hollow whose water is running over the pass with this number.
pub fn spilling_side(at: Size, passes: [Pass], levels: [Int]) -> Size? {
  from = try passes[at].reached_side(levels)
  lake = lake_around(from, passes, levels)
  if lake.overflow_pass(passes, levels[from]) == at { from } else { none }
}

spec fn is_strait(strait: Strait, passes: [Pass], levels: [Int]) -> Bool {
  pass = passes.get(strait.pass) else return false
  pass.touches(strait.near) and pass.touches(strait.far) and pass.joins(levels)
}

// Finds the hollows that share a surface with this one.
pub fn lake_around(hollow: Size, passes: [Pass], levels: [Int]) -> Lake {
  require hollow < levels.size
  require every pass in passes { pass.first < levels.size and pass.second < levels.size }
  claim result.covers.size == levels.size and result.covers[hollow]
  claim every other, level in levels {
    if result.covers[other] { level == levels[hollow] }
  }

  claim every pass in passes { not (result.ends_at(pass) and pass.joins(levels)) }
  claim every strait in result.straits { is_strait(strait, passes, levels) }
  claim result.straits.size + 1 == result.covers.count(it => it)
  claim if result.straits.first() is some(first) { first.near == hollow }

  var lake = Lake { covers: List.filled_by(levels.size, other => other == hollow), straits: [] }
  loop {
    at = passes.find_where(pass => lake.ends_at(pass) and pass.joins(levels)) else return lake
    near = if lake.covers[passes[at].first] { passes[at].first } else { passes[at].second }
    far = passes[at].other_side(near)
    lake.covers[far] = true
    lake.straits.push(Strait { pass: at, near, far })
  }
}
