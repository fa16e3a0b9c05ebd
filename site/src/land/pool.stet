// The water in one hollow.
//
// Heights are in decimeters, and rain is in centimeters. A unit of water is a centimeter of rain on
// one point of ground, so all the arithmetic is exact.

const centimeters_per_step = 10

// How much water it takes to fill this ground up to a level.
pub fn volume_below(ground: [Int], level: Int) -> Int {
  ground.sum(height => max(0, level - height)) * centimeters_per_step
}

pub type Pool {
  // The height of each point that drains into the hollow.
  pub readonly ground: List<Int>,
  pub readonly level: Int,
  pub readonly held: Int,
  volume_now: Int,
  volume_next: Int,
}
  claim @volume_now == volume_below(@ground, @level)
  claim @volume_next == volume_below(@ground, @level + 1)
  // The level never stands higher than the water that's there can fill.
  claim @held >= @volume_now

pub fn Pool.new(take ground: List<Int>) -> Pool {
  require volume_below(ground, 0) == 0

  Pool { level: 0, held: 0, volume_now: 0, volume_next: volume_below(ground, 1), ground }
}

// The water that could leave without lowering the level.
pub fn Pool.spare(self) -> Int { @held - @volume_now }

// The water that's still needed to rise a step. It's negative if there's more than enough.
pub fn Pool.shortfall(self) -> Int { @volume_next - @held }

// There isn't enough water to rise another step.
pub spec fn Pool.is_settled(self) -> Bool { @held < @volume_next }

pub fn Pool.add(edit self, amount: Int) {
  require amount >= -@spare()

  @held += amount
}

pub fn Pool.rise(edit self) {
  require @shortfall() <= 0

  @level += 1
  @volume_now = @volume_next
  @volume_next = volume_below(@ground, @level + 1)
}
