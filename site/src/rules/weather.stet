// The rain of each year, in centimeters. Wet and dry years tend to come in runs.
import random

const usual_rain = 68.0
const least_rain = 25
pub const most_rain = 150

// How many years are already on record when a game begins.
pub const years_on_record = 9

// `year` counts from the first on record.
pub fn rain_in(crater_number: Int, year: Size) -> Int {
  claim least_rain <= result <= most_rain

  var rng = random.stream(crater_number, 1)
  var wetness = 0.0
  for _ in 0..=year { wetness = 0.45 * wetness + 0.33 * rng.normal() }

  (usual_rain * wetness.exp()).to_int_clamped(least_rain, most_rain)
}

test "a wet year is more often followed by another than by a dry one" {
  is_wet = List.filled_by(400, year => F64(rain_in(1, year)) > usual_rain)
  repeats = List.filled_by(399, year => is_wet[year] == is_wet[year + 1])
  expect 160 < is_wet.count(it => it) < 240
  expect repeats.count(it => it) > 230
}
