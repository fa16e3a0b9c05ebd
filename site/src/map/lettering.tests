import ../land/crater { Crater }
import ../rules/fixtures { plot }
import ../rules/game { Move }
import ../rules/record { replay }

fn texts_of(labels: [Label], kind: Kind) -> List<Text> {
  labels.filter(it => it.kind == kind).map(it => it.text)
}

test "five hollows that have merged keep their names, and show one level" {
  var moves: List<Move> = [:bid(plot("Q2"), 100), :open_bids, :work(:build(plot("Q2"), :bathhouse))]
  for _ in 1..16 { moves += [:rain, :open_bids] }
  game = replay(Crater(1), moves)
  labels = lay_out(game, game.board.levels())
  expect labels.count(it => it.text == "71.6 m") == 1 and texts_of(labels, :hollow_name).size == 5
}
