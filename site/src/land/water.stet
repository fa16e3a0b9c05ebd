// Rain fills each hollow, spills over the passes, and joins the hollows into lakes.
import ./lakes { Lake, Pass, Strait, lake_around }
import ./pool { Pool, volume_below }

// `flow` is all the water that has gone from the pass's first hollow to its second, less any that
// has come back.
data Crossing { pass: Pass, flow: Int = 0 }

spec fn inflow(crossing: Crossing, hollow: Int) -> Int {
  if hollow == crossing.pass.second {
    crossing.flow
  } else if hollow == crossing.pass.first {
    -crossing.flow
  } else {
    0
  }
}

pub type Water { pools: List<Pool>, crossings: List<Crossing>, rainfall: Int = 0 }
  claim every crossing in @crossings {
    crossing.pass.first < @pools.size and crossing.pass.second < @pools.size
  }
  // A hollow holds its own rain, and gains or loses water only over its passes.
  claim every hollow, pool in @pools {
    pool.held == @rainfall * pool.ground.size + @crossings.sum(it => inflow(it, hollow))
  }
  // A hollow spills into its neighbor only after reaching the pass between them.
  claim every crossing in @crossings {
    (crossing.flow <= 0 or @pools[crossing.pass.first].level >= crossing.pass.height)
      and (crossing.flow >= 0 or @pools[crossing.pass.second].level >= crossing.pass.height)
  }
  // Water never piles up behind a pass. Once it's above one, both sides are at the same level.
  claim every crossing in @crossings {
    (first, second) = (@pools[crossing.pass.first].level, @pools[crossing.pass.second].level)
    first == second or max(first, second) <= crossing.pass.height
  }

// This water lies on these hollows and passes, has had this much rain, and stands at these levels.
pub spec fn Water.is_stage(
  self,
  grounds: [List<Int>],
  passes: [Pass],
  rainfall: Int,
  levels: [Int],
) -> Bool {
  @lies_on(grounds, passes)
    and @rainfall == rainfall
    and levels.size == @pools.size
    and every hollow, pool in @pools { pool.level == levels[hollow] }
    and (rainfall == 0 or every hollow in 0..@pools.size { @has_risen(hollow) })
}

pub spec fn Water.lies_on(self, grounds: [List<Int>], passes: [Pass]) -> Bool {
  @pools.size == grounds.size
    and @crossings.size == passes.size
    and (every hollow, pool in @pools { pool.ground == grounds[hollow] })
    and every at, crossing in @crossings { crossing.pass == passes[at] }
}

// The hollow hasn't reached any of its passes.
spec fn Water.is_alone(self, hollow: Int) -> Bool {
  pool = @pools.get(hollow) else return false
  every crossing in @crossings {
    not crossing.pass.touches(hollow) or pool.level < crossing.pass.height
  }
}

// A hollow that's alone stands as high as its water can fill it.
spec fn Water.has_risen(self, hollow: Int) -> Bool {
  not @is_alone(hollow) or @pools[hollow].is_settled()
}

// `grounds` has the heights of each hollow's points.
pub fn Water.new(grounds: [List<Int>], passes: [Pass]) -> Water {
  require every pass in passes { pass.first < grounds.size and pass.second < grounds.size }
  require every ground in grounds { not ground.is_empty() }
  claim result.lies_on(grounds, passes) and result.rainfall == 0

  Water {
    pools: grounds.map(ground => Pool(ground)),
    crossings: passes.map(pass => Crossing { pass }),
  }
}

pub fn Water.levels(self) -> List<Int> { @pools.map(pool => pool.level) }

// Lets a centimeter of rain fall everywhere, and come to rest.
pub fn Water.rain(edit self) {
  claim @rainfall == old @rainfall + 1
  claim @pools.size == old @pools.size
  claim every hollow, pool in old @pools { @pools[hollow].level >= pool.level }
  claim @crossings.size == old @crossings.size
  claim every at, crossing in old @crossings { @crossings[at].pass == crossing.pass }
  claim every hollow, pool in old @pools { @pools[hollow].ground == pool.ground }
  claim every hollow in 0..@pools.size { @has_risen(hollow) }

  for edit pool in @pools { pool.add(pool.ground.size) }
  @rainfall += 1

  var is_moving = true
  while is_moving {
    is_moving = false
    for hollow in 0..@pools.size {
      invariant is_moving or every earlier in 0..hollow { @has_risen(earlier) }

      if @move_water(hollow) { is_moving = true }
    }
  }
}

// Has this hollow's lake spill if it has reached a way out, and otherwise rise a step if it can.
// Returns whether anything changed.
fn Water.move_water(edit self, hollow: Size) -> Bool {
  claim has_same_terrain(self, old self)
  claim result or @has_risen(hollow)
  claim result
    or every other in 0..@pools.size { @has_risen(other) or not (old self).has_risen(other) }

  passes = @crossings.map(crossing => crossing.pass)
  level = @pools[hollow].level
  lake = lake_around(hollow, passes, @levels())
  if lake.overflow_pass(passes, level) is some(outlet) {
    // The hollow that's beside the outlet does the spilling, when its turn comes.
    if not passes[outlet].touches(hollow) { return false }
    @gather(lake)
    overflow = @pools[hollow].spare()
    @spill(outlet, hollow, overflow)
    return overflow > 0
  }

  shortfall = @pools[hollow].shortfall() + lake.straits.sum(it => @pools[it.far].shortfall())
  if shortfall > 0 { return false }
  @gather(lake)
  @share(lake)
  @raise(lake)
  true
}

spec fn is_open(water: Water, strait: Strait) -> Bool {
  pass = water.crossings.get(strait.pass)?.pass else return false
  pass.touches(strait.near)
    and pass.touches(strait.far)
    and min(water.pools[pass.first].level, water.pools[pass.second].level) >= pass.height
}

spec fn has_same_terrain(a: Water, b: Water) -> Bool {
  a.pools.size == b.pools.size
    and a.crossings.size == b.crossings.size
    and (every i in 0..a.pools.size { a.pools[i].ground == b.pools[i].ground })
    and (every i in 0..a.crossings.size { a.crossings[i].pass == b.crossings[i].pass })
}

spec fn has_same_surface(a: Water, b: Water) -> Bool {
  has_same_terrain(a, b) and every i in 0..a.pools.size { a.pools[i].level == b.pools[i].level }
}

// Brings all of a lake's spare water to the hollow that it was traced from.
fn Water.gather(edit self, lake: Lake) {
  proved require every strait in lake.straits { is_open(self, strait) }
  claim has_same_surface(self, old self)
  claim every hollow, pool in old @pools {
    not (old self).is_alone(hollow) or @pools[hollow] == pool
  }

  for strait in reverse lake.straits { @spill(strait.pass, strait.far, @pools[strait.far].spare()) }
}

// Sends the gathered water back out, so that each hollow has enough to rise a step.
fn Water.share(edit self, lake: Lake) {
  proved require every strait in lake.straits { is_open(self, strait) }
  claim has_same_surface(self, old self)

  var needs = @pools.map(pool => pool.shortfall())
  for strait in reverse lake.straits { needs[strait.near] += needs[strait.far] }
  for strait in lake.straits { @spill(strait.pass, strait.near, needs[strait.far]) }
}

// A lake may rise if its surface is flat, and hasn't reached a pass that leads out of it.
spec fn is_below_outlet(pools: [Pool], lake: Lake, pass: Pass) -> Bool {
  match (lake.covers[pass.first], lake.covers[pass.second]) {
    (true, true) => pools[pass.first].level == pools[pass.second].level
    (true, false) => pools[pass.first].level < pass.height
    (false, true) => pools[pass.second].level < pass.height
    (false, false) => true
  }
}

fn Water.raise(edit self, lake: Lake) {
  proved require lake.covers.size == @pools.size
  proved require every crossing in @crossings { is_below_outlet(@pools, lake, crossing.pass) }

  for hollow in 0..@pools.size {
    if lake.covers[hollow] { @pools[hollow].rise() }
  }
}

// This is the only way that water gets from one hollow to another.
fn Water.spill(edit self, over: Size, from: Size, amount: Int) {
  proved require over < @crossings.size and @crossings[over].pass.touches(from)
  proved require @pools[from].level >= @crossings[over].pass.height
  require amount >= 0
  claim has_same_surface(self, old self)
  claim every hollow, pool in old @pools {
    (amount > 0 and @crossings[over].pass.touches(hollow)) or @pools[hollow] == pool
  }

  pass = @crossings[over].pass
  @pools[from].add(-amount)
  @pools[pass.other_side(from)].add(amount)
  @crossings[over].flow += if from == pass.first { amount } else { -amount }
}

// Each row of the table has the levels of a Water, and so keeps all of that type's rules. Its
// position is the rain that has fallen.
pub spec fn is_filled_by_rain(stages: [List<Int>], grounds: [List<Int>], passes: [Pass]) -> Bool {
  every rainfall, levels in stages {
    any water: Water { water.is_stage(grounds, passes, rainfall, levels) }
  }
}

// What the rule about spilling means for the levels alone, which are all that the game reads.
pub proof fn levels_obey_the_passes(
  water: Water,
  grounds: [List<Int>],
  passes: [Pass],
  rainfall: Size,
  levels: [Int],
  hollow: Size,
) {
  require water.is_stage(grounds, passes, rainfall, levels) and hollow < levels.size

  spec own_rain = rainfall * grounds[hollow].size

  // Until a neighbor has reached the pass between them, a hollow has no water but its own rain.
  claim (any pass in passes {
    pass.touches(hollow) and levels[pass.other_side(hollow)] >= pass.height
  }) or volume_below(grounds[hollow], levels[hollow]) <= own_rain

  // Until it has reached a pass itself, it loses none, so it's as high as that rain can fill it.
  claim (any pass in passes { pass.touches(hollow) and levels[hollow] >= pass.height })
    or rainfall == 0
    or own_rain < volume_below(grounds[hollow], levels[hollow] + 1)

  // It stands above a pass only when the other side is level with it.
  claim every pass in passes {
    if pass.touches(hollow) and levels[hollow] > pass.height {
      levels[pass.other_side(hollow)] == levels[hollow]
    }
  }
}
