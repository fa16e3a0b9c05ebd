import ./fixtures { plot, ramp_board }

expect Outlook.all.map(it => it.yearly_rain(ramp_board().history)) == [15, 50, 33, 90]

expect ["G1", "H1", "J1"].map(name => fate(ramp_board(), plot(name)))
  == [:doomed, :uncertain, :safe]

test "a forecast runs until the middle of the survey's range" {
  forecast = Forecast(ramp_board(), :wet)
  expect forecast.rainfalls == [240, 330, 420, 510, 600, 690, 700]
  expect forecast.years_until(plot("E6"), :waterfront) == 2
  expect forecast.years_until(plot("E6"), :flooded) == 3
  expect forecast.years_until(plot("H1"), :flooded) is none
}
