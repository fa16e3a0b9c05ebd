import test_tabs { css, open_tab }
import ./land/crater { Crater }
import ./rules/game { Game }
import ./views/player { press_through_years }

fn lines_of_next_year(edit game: Game) -> List<Text> {
  game.play(:open_bids)
  before = copy game.board
  game.play(:rain)
  News(before, game.board).lines
}

test "the last merge is announced once, in the year that all the levels first agree" {
  var game = Game(Crater(1))
  for year in 1..=8 {
    lines = lines_of_next_year(edit game)
    expect (Set.of(game.board.levels()).size == 1) == (year >= 6)
    expect lines.has("It’s all one lake now.") == (year == 6)
  }
}

test "the news gives your whole rent, and then the bank's interest and its call" {
  var game = Game(Crater(1))
  game.play(:borrow(89))
  expect lines_of_next_year(edit game) == [
    "You collected $26k in rent.",
    "The bank added $27k in interest to your debt.",
    "It called in $27k.",
  ]
}

test "the news mentions no call while you're within your limit" {
  var game = Game(Crater(1))
  game.play(:borrow(10))
  expect lines_of_next_year(edit game)
    == ["You collected $26k in rent.", "The bank added $3k in interest to your debt."]
}

test "on the page, each year's news gives the rain, the rent, the losses and the spills"
    with test_tabs {
  tab = open_tab("/")
  press_through_years(tab, 1)
  expect tab.texts(css(".news > *")) == ["A dry year: 44 cm", "You collected $26k in rent."]
  expect tab.texts(css(".payout")) == ["+$26k"]

  press_through_years(tab, 1)
  expect tab.is_visible("A wet year: 128 cm") and tab.count(css(".payout")) == 0
  expect tab.has_text(css(".news"), "You collected no rent. You lost the bathhouse on P6.")
  expect tab.has_text(css(".news"), "Kettle began to spill into Saucer.")

  press_through_years(tab, 1)
  expect tab.has_text(css(".news"), "Thimble and Saucer merged. Ember began to spill into Ladle.")
  expect not tab.has_text(css(".news"), "P6")
}
