import ../land/crater { Crater }
import ../rules/fixtures { plot }
import ../rules/game { Move }
import ../rules/record { CraterNumber, replay }

fn texts_of(labels: [Label], kind: Kind) -> List<Text> {
  labels.filter(it => it.kind == kind).map(it => it.text)
}

test "five hollows that have merged keep their names, and show one level" {
  var moves: List<Move> = [:bid(plot("Q2"), 100), :open_bids, :work(:build(plot("Q2"), :bathhouse))]
  for _ in 1..16 { moves += [:rain, :open_bids] }
  game = replay(Crater(1), moves)
  labels = lay_out(game, game.board.levels())
  expect labels.count(it => it.text == "71.6 m") == 1 and texts_of(labels, :hollow_name).size == 5
}

// Two lakes that are apart may be at the same level, and each then shows it.
test "each lake shows its level once, after any rain" (number: CraterNumber) {
  set_time_limit(120s)
  game = Game(Crater(number))
  chart = game.board.chart
  for rainfall in 1..chart.stages.size by 7 {
    levels = chart.stages[rainfall]
    var lake_of: List<Int> = [0, 1, 2, 3, 4]
    for saddle in chart.saddles.filter(it => it.pass.joins(levels)) {
      (kept, merged) = (lake_of[saddle.pass.first], lake_of[saddle.pass.second])
      lake_of = lake_of.map(lake => if lake == merged { kept } else { lake })
    }

    expected = [0, 1, 2, 3, 4].filter(it => lake_of.has(it)).map(it => meters(levels[it]))
    expect texts_of(lay_out(game, levels), :lake_level).sorted() == expected.sorted()
  }
}
