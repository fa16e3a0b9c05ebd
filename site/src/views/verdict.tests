import test_tabs { css, open_tab, wait }
import ../land/crater { Crater }
import ../land/lattice
import ../land/plots
import ../rules/game { Game }
import ../rules/record { replay }
import ../rules/sample_games { finished }
import ./player { bid, borrow, color_at, pick, press_through_years, rain, with_bathhouse }

with test_tabs

// K7 is on the island, at 77.4 m, and goes for $19k. Crater 1 fills to 72.4 m, in its sixteenth
// year.
test "the game ends when the water finds the lowest gap, and shows who owns the shore" {
  set_time_limit(120s)
  tab = open_tab("/")
  gap = lattice.position(Crater(1).outlet.point)
  bid(tab, "K7", 100)
  press_through_years(tab, 15)
  expect tab.count(css(".verdict")) == 0 and color_at(tab, "property", gap).a == 255

  press_through_years(tab, 1)
  expect tab.is_visible("The water found Mule Gap at 72.4 m, and will rise no further.")
  expect color_at(tab, "property", gap).a == 0 and color_at(tab, "water", gap).a == 255
  expect not tab.is_visible("Open the bids") and not tab.is_visible("Let it rain")
  place = tab.texts(css(".shore b")).find_where(it => it == "You") else panic("you aren't listed")
  expect tab.texts(css(".shore .figure"))[place] == "1 plot"

  cells = tab.texts(css(".accounts td"))
  expect cells[15..] == ["You", "${250 - 19 + 26}k", "$100k", "$0k", "${250 - 19 + 26 + 100}k"]
  expect tab.is_visible("{cells[0]} wins") and tab.texts(css(".standings b"))[0] == cells[0]
}

// Q2 is at 72.4 m, so it's on the very edge of the permanent shore.
test "once the lake is full there's no warning, and the figures are final" {
  set_time_limit(120s)
  tab = with_bathhouse(1, "Q2", 16)
  expect tab.texts(css(".flood-warning")) == ["A wet year could flood your building on Q2"]
  expect tab.is_visible("Worth, if the water stopped now")
  expect tab.texts(css(".cash > *")) == ["$424k", "to spend"]

  rain(tab)
  expect tab.has_text(css(".verdict + .news h3"), ": 54 cm")
  expect tab.has_text(css(".verdict + .news"), "You collected $39k in rent.")
  if each(false, true) { tab.reload() }
  expect tab.count(css(".flood-warning")) == 0
  expect tab.texts(css(".cash > *")) == ["${424 + 39}k", "in cash"]
  expect tab.texts(css(".almanac h4"))[0] == "Final worth"
  standings = tab.texts(css(".standings :is(b, .figure)"))
  expect standings[..2] == ["Max Lately", "$5,694k"] and standings[6..] == ["You", "$680k"]
}

test "the final accounts take off everyone's debt, and fit any screen" {
  set_time_limit(120s)
  tab = with_bathhouse(1, "Q2", 16)
  borrow(tab, 100)
  rain(tab)
  cells = tab.texts(css(".accounts td"))
  rows = cells.chunks(5).list()
  expect rows.map(row => "{row[0]} {row[4]}")
    == ["Max Lately $5,694k", "Sunny Dunes $4,074k", "Noa Ark $3,384k", "You $650k"]
  expect rows[2][3] == "$232k" and rows[3] == ["You", "$541k", "$217k", "$108k", "$650k"]
  for width in [1280, 800, 390, 320] {
    tab.resize(width, 800)
    (table, desk) = (tab.bounding_box(css(".accounts table")), tab.bounding_box(css(".desk")))
    expect table.x + table.width <= desk.x + desk.width
    expect not tab.overflows_horizontally(css("html, .accounts :is(th, td)"))
  }
}

const words_of_the_future: List<Text> = [
  "flood", "could", "would", "may", " if ", "stays dry", "this year", "to come", "tomorrow",
  "to spend",
]

test "nothing on the last screen speaks as if the game went on" {
  set_time_limit(120s)
  crater = each(2, 3, 8)
  end = finished(Game(Crater(crater)))
  lowest_dry = plots.matching(it => not end.board.is_flooded(it)).min_by(it => end.board.height(it))
  name = plots.all[lowest_dry else panic("there's no shore")].name
  tab = with_bathhouse(crater, name, end.year())

  // The list of your land and a plot's card are both open as the game ends.
  tab.set_frame_rate(2)
  tab.click("Your land")
  tab.click("Let it rain")
  pick(tab, name)
  expect words_of_the_future.any(it => tab.screen().contains(it))
  wait(3s)
  expect tab.is_visible("The lake is full") and tab.is_visible("Plot {name}")
  expect words_of_the_future.filter(it => tab.screen().lower_ascii().contains(it)) == []
}

test "the last year's news is below the winner" {
  tab = with_bathhouse(8, "D4", 16)
  rain(tab)
  expect tab.is_visible("The water found Raven Gap at 70.0 m, and will rise no further.")
  expect tab.texts(css(".news h3")) == ["Noa Ark wins", "An ordinary year: 81 cm"]
  expect tab.has_text(
    css(".verdict + .news"),
    "You collected no rent. You lost the bathhouse on D4.",
  )
}

test "a building's loss is in the news, whether the game goes on or ends" {
  set_time_limit(120s)
  crater = each(2, 3)
  end = finished(Game(Crater(crater)))
  year = end.year() - each(1, 0)
  board = replay(Crater(crater), end.moves[..2 * year], true).board
  last_flooded = plots.matching(it => board.is_flooded(it)).max_by(it => board.height(it))
  name = plots.all[last_flooded else panic("there's no lake")].name

  tab = with_bathhouse(crater, name, year)
  rain(tab)
  fallen = board.history[board.history.size - 1]
  expect tab.texts(css(".news h3")).count(it => it.ends_with(": {fallen} cm")) == 1
  expect tab.has_text(css(".desk"), "You collected no rent.")

  // Crater 2's last rain floods no plot, so by then the loss is old news.
  is_news = crater != 2 or year < end.year()
  expect tab.has_text(css(".desk"), "You lost the bathhouse on {name}.") == is_news
}
