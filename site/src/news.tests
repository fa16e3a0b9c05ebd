import ./land/crater { Crater }
import ./rules/game { Game }

test "the last merge is announced once, in the year that all the levels first agree" {
  var game = Game(Crater(1))
  for year in 1..=8 {
    game.play(:open_bids)
    before = copy game.board
    game.play(:rain)
    expect (Set.of(game.board.levels()).size == 1) == (year >= 6)
    expect News(before, game.board).lines.has("It’s all one lake now.") == (year == 6)
  }
}
