import json
import test_tabs { css, open_tab, wait }
import ./rules/fixtures { plot }
import ./views/player {
  bid, cash, center_of, color_at, open_page, pick, press_through_years, rain, save_elsewhere,
  saved_record, saved_text, with_save,
}

with test_tabs

test "work can be undone, but an auction and the rain can't" {
  set_time_limit(120s)
  tab = open_tab("/")
  bid(tab, "M3", 10)
  tab.click("Open the bids")
  expect tab.is_disabled("Undo")
  pick(tab, "M3")
  tab.click("Build Hotel for $160k")
  tab.click("Undo")
  expect cash(tab) == "$240k"

  tab.click("Build Vineyard for $30k")
  rain(tab)
  expect tab.is_disabled("Undo")
}

test "once the rain has begun, it's too late to save a building from it" {
  tab = open_tab("/")
  press_through_years(tab, 1)
  tab.click("Open the bids")
  expect tab.texts(css(".flood-warning")) == ["A wet year could flood your building on P6"]

  tab.click("Let it rain")
  wait(300ms)
  pick(tab, "P6")
  expect color_at(tab, "water", center_of("P6")).a == 0
  expect tab.is_disabled("Scrap Bathhouse for $24k")
  tab.click("Raining…")

  wait(5s)
  expect color_at(tab, "water", center_of("P6")).a == 255
  expect cash(tab) == "$276k" and tab.has_text(css(".desk h2"), "Year 3")
}

test "a reload keeps the game, with its sealed bids and without what was undone" {
  set_time_limit(120s)
  tab = open_tab("/")
  press_through_years(tab, 1)
  bid(tab, "M3", 40)
  bid(tab, "N4", 50)
  tab.click("Undo")
  lots = tab.texts(css(".lots li"))

  tab.reload()
  expect cash(tab) == "${276 - 40}k" and tab.texts(css(".lots li")) == lots
}

test "a reload doesn't take back the rain that has begun" {
  tab = open_tab("/")
  tab.click("Open the bids")
  tab.click("Let it rain")
  tab.reload()
  expect cash(tab) == "$276k" and tab.has_text(css(".desk h2"), "Year 2")
}

test "two tabs play one game, and neither can undo the other's move" {
  set_time_limit(120s)
  (one, other) = (open_tab("/"), open_tab("/"))
  bid(one, "M3", 40)
  bid(other, "N4", 50)
  expect cash(one) == "$160k" and cash(other) == "$160k" and one.is_disabled("Undo")

  // The second tab moves on while it's still raining in the first.
  one.click("Open the bids")
  one.click("Let it rain")
  bid(other, "R1", 30)
  wait(3s)
  expect one.is_visible("You bid $30k") and cash(one) == cash(other)
}

test "a bid in a tab that has fallen behind doesn't erase the years played in another" {
  tab = open_tab("/")
  newer = Record { moves: [:open_bids, :rain, :open_bids, :rain] }
  save_elsewhere(tab, json.encode(newer), is_heard: false)
  bid(tab, "M3", 40)
  expect saved_record(tab) == newer and tab.has_text(css(".desk h2"), "Year 3")
}

test "whatever is pressed in a tab that's out of date, it catches up and saves nothing" {
  set_time_limit(120s)
  presses: List<Text> = each(
    ["Scrap Bathhouse for $24k"],
    ["Sell at auction"],
    ["Open the bids"],
    ["Undo"],
    ["New game", "Start"],
  )
  tab = open_tab("/")
  bid(tab, "M3", 40)
  pick(tab, "P6")

  // The other tab has gone on, undone the bid, or made the same bid in a new game.
  moves = saved_record(tab).moves
  newer = each(Record { moves: moves + [:open_bids] }, Record {}, Record { crater: 8, moves })
  save_elsewhere(tab, json.encode(newer), is_heard: false)
  for button in presses { tab.click(button) }

  expect saved_record(tab) == newer
  expect tab.has_text(css(".toast"), "another tab")
  caught_up = tab.texts(css(".masthead, .desk"))
  tab.reload()
  expect tab.texts(css(".masthead, .desk")) == caught_up
}

test "a game goes on while it can't be saved, and is saved whole once it can" {
  set_time_limit(120s)
  tab = open_tab("/")
  bid(tab, "M3", 40)
  tab.set_storage_full(true)
  press_through_years(tab, 2)
  expect tab.is_visible("Your changes couldn't be saved on this device.")

  tab.click("Dismiss")
  tab.set_storage_full(false)
  tab.click("Open the bids")
  tab.reload()
  expect tab.texts(css(".desk h2")) == ["Year 3 Build before the rain"]
}

test "a new game stops the old one's rain, and a canceled one changes nothing" {
  set_time_limit(120s)
  tab = open_tab("/")
  tab.click("Open the bids")
  tab.click("New game")
  tab.type("Crater number", "0")
  expect tab.is_disabled("Start") and tab.is_visible("This ends your game in crater 1.")
  tab.click("Cancel")

  tab.click("Let it rain")
  tab.click("New game")
  tab.type("Crater number", "7")
  tab.click("Start")
  wait(3s)
  expect tab.is_visible("Crater 7") and cash(tab) == "$250k" and tab.is_visible("Open the bids")

  tab.reload()
  expect tab.is_visible("Crater 7")
}

// If this fails, a change to the land, the rules or the rivals has altered games that people have
// saved. This one has every kind of move, and lasts 29 years.
test "a save from an earlier version plays out as it did then" {
  set_time_limit(120s)
  opening = [
    `{"bid":[76,45]},{"withdraw":76},{"work":{"scrap":138}},{"work":{"build":[138,"bathhouse"]}}`,
    `{"offer":[138,28]},{"bid":[17,84]},"open_bids",{"work":{"build":[17,"vineyard"]}},"rain"`,
    `"open_bids","rain"`,
    `{"offer":[17,46]},{"bid":[86,68]},"open_bids",{"work":{"haul":[17,86]}},"rain"`,
  ]
  moves = opening.join(",") + `,"open_bids","rain"`.repeat(26)
  tab = open_page(saved: `{"crater":84705,"moves":[` + moves + `]}`)
  expect tab.texts(css(".desk h2")) == ["Year 29 The lake is full"]
  expect tab.texts(css(".standings :is(b, .figure)")).join(" ")
    == "Noa Ark $24,113k Sunny Dunes $6,228k Max Lately $3,480k You $345k"
}

test "a game that was saved before the bank plays on without it, for the rivals too" {
  set_time_limit(180s)
  opening = `{"bid":[`
    + "{plot("Q2")}"
    + `,100]},"open_bids",{"work":{"build":[`
    + "{plot("Q2")}"
    + `,"bathhouse"]}}`
  tab = open_page(saved: `{"crater":1,"moves":[` + opening + `,"rain","open_bids","rain"]}`)
  expect tab.texts(css(".desk h2")) == ["Year 3 Bid for land"]
  note = "This game was saved before the bank opened. A new game has a bank."
  expect tab.is_visible(note) and not tab.is_visible("Bank")

  press_through_years(tab, 7)
  tab.reload()
  press_through_years(tab, 7)
  standings = tab.texts(css(".standings :is(b, .figure)"))
  expect standings[..2] == ["Max Lately", "$4,371k"] and standings[6..] == ["You", "$680k"]
  expect not tab.screen().lower_ascii().contains("debt")

  tab.click("New game")
  tab.type("Crater number", "1")
  tab.click("Start")
  expect tab.is_visible("Bank") and not tab.is_visible(note)
}

test "every new game has the bank, and a game that was saved without one never gets it" {
  set_time_limit(120s)
  (text, has_bank) = each(("", true), ("nonsense", true), (`{"crater":1,"moves":[]}`, false))
  tab = if text == "" { open_page() } else { open_page(saved: text) }
  tab.click("Open the bids")
  expect saved_record(tab) == Record { moves: [:open_bids], has_bank }

  tab.click("New game")
  tab.type("Crater number", "1")
  tab.click("Start")
  expect saved_record(tab) == Record { has_bank: true }
}

test "a save that can't be read gives a fresh game" {
  tab = open_page(saved: each("nonsense", `{"crater":-4,"moves":[]}`))
  expect tab.is_visible("Crater 1") and cash(tab) == "$250k"
}

test "you're told when a save stops short" {
  tab = with_save(1, [:open_bids, :rain, :work(:scrap(0)), :open_bids, :rain])
  expect tab.has_text(css(".desk h2"), "Year 2")
  expect tab.is_visible(
    "Your saved game could only be restored as far as year 2. Your next move will replace it."
  )
}

test "however a save arrives, you're told just if some of it is lost, and it's left as it was" {
  set_time_limit(120s)
  (text, is_whole) = each(
    (`{"crater":1,"moves":["open_bids","rain"]}`, true),
    (`{"crater":1,"moves":["rain","open_bids"]}`, false),
    (`{"crater":1,"moves":["open_bids","rain","rain"]}`, false),
    (`{"crater":1,"moves":["open_bids","dig"]}`, false),
  )
  tab = open_tab("/")
  is_heard = each(true, false)
  save_elsewhere(tab, text, is_heard: is_heard)
  if not is_heard { tab.reload() }

  wait(1m)
  expect tab.has_text(css("main"), "Your saved game") == not is_whole
  expect saved_text(tab) == text

  // A game that goes on from there is saved whole, even while its rain is still being shown.
  tab.click("Open the bids")
  always(() => not tab.has_text(css("main"), "Your saved game"), () => rain(tab))
}

test "a reserve that's too large for JavaScript's numbers doesn't spoil the game or its save" {
  tab = open_tab("/")
  pick(tab, "P6")
  tab.type("Ask at least", "9223372036854775807")
  tab.click("Sell at auction")
  tab.reload()
  expect tab.is_visible("from $9,223,372,036,854,775,807k")

  tab.click("Open the bids")
  expect tab.is_visible("P6 went unsold")
}
