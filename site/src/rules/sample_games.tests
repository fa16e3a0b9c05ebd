// Games in real craters that several tests play, and the steps for passing their years.
import ../land/crater { Crater }
import ../land/plots
import ./advice { buildings_at_risk, seizure_risk }
import ./bank { unused_credit }
import ./board { Board }
import ./fixtures { plot }
import ./forecast { Outlook }
import ./game { Game, Move, Phase }
import ./sites { sites_after }
import ./weather

// The moves that only pass the time, from one year's phase to the same phase of a later year.
pub fn passing(years: Int, from: Phase = :bidding) -> List<Move> {
  year: List<Move> = if from == :bidding { [:open_bids, :rain] } else { [:rain, :open_bids] }
  List.filled_by(2 * years, step => year[step % 2])
}

// Unlike a replay, this fails at a move that's refused.
pub fn play_all(edit game: Game, moves: [Move]) {
  for move in moves { game.play(move) }
}

pub fn game_after(moves: [Move]) -> Game {
  var game = Game(Crater(1))
  play_all(edit game, moves)
  game
}

// A game at the start of each year, and at its end, if you only pass.
pub fn years_of(take game: Game) -> List<Game> {
  var years: List<Game> = [game]
  while game.phase != :over {
    play_all(edit game, passing(1))
    years.push(game)
  }

  years
}

// No move changes the water, so this says how long any game from here lasts and what it floods.
pub fn finished(game: Game) -> Game { years_of(game).last() else panic("a game has a first year") }

// The board before each of a crater's rains and after the last, if nobody ever makes a move.
pub fn boards_of(crater: Crater, take board: Board) -> List<Board> {
  var boards: List<Board> = [board]
  while board.rainfall < crater.outlet.rainfall {
    board.rain_and_pay_rents(
      weather.rain_in(crater.number, board.history.size),
      crater.outlet.rainfall,
    )
    boards.push(board)
  }

  boards
}

// You bid $100k for a plot in year 1, build a bathhouse there, and then only pass. It's just before
// the rain of `year`.
pub fn bathhouse_game(name: Str, year: Int) -> List<Move> {
  [Move.bid(plot(name), 100), :open_bids, :work(:build(plot(name), :bathhouse))]
    + passing(year - 1, from: :building)
}

// In crater 1, you buy three plots, and borrow all you can to build on them. It's just before the
// first rain.
pub fn overbuilding() -> List<Move> {
  ["D4", "J13", "Q2"].map(name => Move.bid(plot(name), 50)) + [
    :open_bids, :work(:build(plot("D4"), :hotel)), :borrow(211), :work(:build(plot("J13"), :hotel)),
    :work(:build(plot("Q2"), :bathhouse)),
  ]
}

// In crater 1, you scrap P6 and build a hotel on J13, which is on the waterfront from year 14. It's
// just before the first rain.
pub fn hotel_game() -> List<Move> {
  [
    :work(:scrap(plot("P6"))), :bid(plot("J13"), 100), :open_bids,
    :work(:build(plot("J13"), :hotel)),
  ]
}

// In crater 1, you build two hotels far from the water, with a loan that outgrows their rent. It's
// just before the first rain, and the bank's warning comes in year 3.
pub fn creeping_debt() -> List<Move> {
  [Move.work(:scrap(plot("P6")))] + ["L13", "A2", "M6"].map(name => Move.bid(plot(name), 50)) + [
    :open_bids, :work(:build(plot("L13"), :hotel)), :borrow(75), :work(:build(plot("A2"), :hotel)),
  ]
}

// In crater 1, you put vineyards on all you can get of the land that a wet year 15 would flood. In
// that year you borrow to your limit, build and scrap until the bank warns you, and offer a plot.
pub fn every_warning() -> List<Move> {
  var game = Game(Crater(1))
  later = game_after(passing(14))
  wet = later.board.rainfall + Outlook.wet.yearly_rain(later.board.history)
  sites = sites_after(later.board.chart.value, wet)
  doomed = plots.matching(it => sites[it].zone == :flooded and not later.board.is_flooded(it))

  // The moves that the rules refuse, such as a fourth bid, are left out.
  for _ in 1..15 {
    for low in doomed {
      game.play(:bid(low, game.free_cash() / 4)) catch _ { continue }
    }

    game.play(:open_bids)
    for low in doomed {
      game.play(:work(:build(low, :vineyard))) catch _ { continue }
    }

    game.play(:rain)
  }

  game.play(:borrow(unused_credit(game.board, :you)))
  site = buildings_at_risk(game.board)[0]
  while seizure_risk(game.board) is none {
    play_all(edit game, [:work(:scrap(site)), :work(:build(site, :bathhouse))])
  }

  game.play(:offer(site, 500))
  game.moves
}
