// Rain fills each hollow, spills over the passes, and joins the hollows into lakes.
import ./lakes { Lake, Pass, Strait, lake_around }
import ./pool { Pool }

// `flow` is all the water that has gone from the pass's first hollow to its second, less any that
// has come back.
data Crossing { pass: Pass, flow: Int = 0 }

spec fn inflow(crossing: Crossing, hollow: Int) -> Int {
  if hollow == crossing.pass.second {
    crossing.flow
  } else if hollow == crossing.pass.first {
    -crossing.flow
  } else {
    0
  }
}

pub type Water { pools: List<Pool>, crossings: List<Crossing>, rainfall: Int = 0 }
  claim every crossing in @crossings {
    crossing.pass.first < @pools.size and crossing.pass.second < @pools.size
  }
  // A hollow holds its own rain, and gains or loses water only over its passes.
  claim every hollow, pool in @pools {
    pool.held == @rainfall * pool.ground.size + @crossings.sum(it => inflow(it, hollow))
  }
  // A hollow spills into its neighbor only after reaching the pass between them.
  claim every crossing in @crossings {
    (crossing.flow <= 0 or @pools[crossing.pass.first].level >= crossing.pass.height)
      and (crossing.flow >= 0 or @pools[crossing.pass.second].level >= crossing.pass.height)
  }
  // Water never piles up behind a pass. Once it's above one, both sides are at the same level.
  claim every crossing in @crossings {
    (first, second) = (@pools[crossing.pass.first].level, @pools[crossing.pass.second].level)
    first == second or max(first, second) <= crossing.pass.height
  }

// `grounds` has the heights of each hollow's points.
pub fn Water.new(grounds: [List<Int>], passes: [Pass]) -> Water {
  require every pass in passes { pass.first < grounds.size and pass.second < grounds.size }
  require every ground in grounds { not ground.is_empty() }

  Water {
    pools: grounds.map(ground => Pool(ground)),
    crossings: passes.map(pass => Crossing { pass }),
  }
}

pub fn Water.levels(self) -> List<Int> { @pools.map(pool => pool.level) }

// Lets a centimeter of rain fall everywhere, and come to rest.
pub fn Water.rain(edit self) {
  claim @rainfall == old @rainfall + 1
  claim @pools.size == old @pools.size
  claim every hollow, pool in old @pools { @pools[hollow].level >= pool.level }
  claim @crossings.size == old @crossings.size
  claim every at, crossing in old @crossings { @crossings[at].pass == crossing.pass }

  for edit pool in @pools { pool.add(pool.ground.size) }
  @rainfall += 1

  var is_moving = true
  while is_moving {
    is_moving = false
    for hollow in 0..@pools.size {
      if @move_water(hollow) { is_moving = true }
    }
  }
}

// Has this hollow's lake spill if it has reached a way out, and otherwise rise a step if it can.
// Returns whether anything changed.
fn Water.move_water(edit self, hollow: Size) -> Bool {
  passes = @crossings.map(crossing => crossing.pass)
  level = @pools[hollow].level
  lake = lake_around(hollow, passes, @levels())
  if passes.find_where(pass => lake.ends_at(pass) and level >= pass.height) is some(outlet) {
    // The hollow that's beside the outlet does the spilling, when its turn comes.
    if not passes[outlet].touches(hollow) { return false }
    @gather(lake)
    overflow = @pools[hollow].spare()
    @spill(outlet, hollow, overflow)
    return overflow > 0
  }

  shortfall = @pools[hollow].shortfall() + lake.straits.sum(it => @pools[it.far].shortfall())
  if shortfall > 0 { return false }
  @gather(lake)
  @share(lake)
  @raise(lake)
  true
}

spec fn is_open(water: Water, strait: Strait) -> Bool {
  crossing = water.crossings.get(strait.pass) else return false
  every side in [strait.near, strait.far] {
    crossing.pass.touches(side) and water.pools[side].level >= crossing.pass.height
  }
}

spec fn has_same_surface(a: Water, b: Water) -> Bool {
  a.pools.size == b.pools.size
    and a.crossings.size == b.crossings.size
    and (every i in 0..a.pools.size { a.pools[i].level == b.pools[i].level })
    and (every i in 0..a.crossings.size { a.crossings[i].pass == b.crossings[i].pass })
}

// Brings all of a lake's spare water to the hollow that it was traced from.
fn Water.gather(edit self, lake: Lake) {
  proved require every strait in lake.straits { is_open(self, strait) }
  claim has_same_surface(self, old self)

  for strait in reverse lake.straits { @spill(strait.pass, strait.far, @pools[strait.far].spare()) }
}

// Sends the gathered water back out, so that each hollow has enough to rise a step.
fn Water.share(edit self, lake: Lake) {
  proved require every strait in lake.straits { is_open(self, strait) }
  claim has_same_surface(self, old self)

  var needs = @pools.map(pool => pool.shortfall())
  for strait in reverse lake.straits { needs[strait.near] += needs[strait.far] }
  for strait in lake.straits { @spill(strait.pass, strait.near, needs[strait.far]) }
}

// A lake may rise if its surface is flat, and hasn't reached a pass that leads out of it.
spec fn is_below_outlet(pools: [Pool], lake: Lake, pass: Pass) -> Bool {
  match (lake.covers[pass.first], lake.covers[pass.second]) {
    (true, true) => pools[pass.first].level == pools[pass.second].level
    (true, false) => pools[pass.first].level < pass.height
    (false, true) => pools[pass.second].level < pass.height
    (false, false) => true
  }
}

fn Water.raise(edit self, lake: Lake) {
  proved require lake.covers.size == @pools.size
  proved require every crossing in @crossings { is_below_outlet(@pools, lake, crossing.pass) }

  for hollow in 0..@pools.size {
    if lake.covers[hollow] { @pools[hollow].rise() }
  }
}

// This is the only way that water gets from one hollow to another.
fn Water.spill(edit self, over: Size, from: Size, amount: Int) {
  proved require over < @crossings.size and @crossings[over].pass.touches(from)
  proved require @pools[from].level >= @crossings[over].pass.height
  require amount >= 0
  claim has_same_surface(self, old self)

  pass = @crossings[over].pass
  @pools[from].add(-amount)
  @pools[pass.other_side(from)].add(amount)
  @crossings[over].flow += if from == pass.first { amount } else { -amount }
}
