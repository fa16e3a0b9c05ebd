// The forecasts for the game in hand, and the one that the player is going by.
import ./rules/forecast { Forecast, Outlook }
import ./session

pub var chosen = Outlook.average

live forecasts = Outlook.all.map(outlook => Frozen.of(Forecast(session.game.board, outlook)))

pub live forecast = forecast_for(@chosen)

pub fn forecast_for(outlook: Outlook) -> Frozen<Forecast> { @forecasts[Int(outlook)] }
