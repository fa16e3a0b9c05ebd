// The forecasts for the game in hand, the one that the player is going by, and how far into it the
// map is looking.
import ./rules/estimate { Futures }
import ./rules/forecast { Forecast, Outlook }
import ./session

pub var chosen = Outlook.average
var asked_ahead = 0

live board = session.game.board
live forecasts = Outlook.all.map(outlook => Frozen.of(Forecast(@board, outlook)))

pub live forecast = forecast_for(@chosen)
pub live futures = Frozen.of(Futures(@board, @chosen))

// A wetter outlook has fewer years, so it may not reach as far as was asked.
pub live years_ahead = min(@asked_ahead, @forecast.years.size)

// The total rainfall that the map is showing.
pub live rainfall = @forecast.rainfalls[..@years_ahead].last() else @board.rainfall

pub fn forecast_for(outlook: Outlook) -> Frozen<Forecast> { @forecasts[Int(outlook)] }

pub fn choose(outlook: Outlook) { @chosen = outlook }

pub fn look_ahead(years: Int) { @asked_ahead = years }

task return_to_today {
  restart on session.game.phase, session.game.crater_number, session.storm is none

  @asked_ahead = 0
}
