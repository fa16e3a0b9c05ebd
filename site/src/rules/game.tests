import random
import ../land/chart { highest_possible }
import ./advice { seizure_risk }
import ./buildings { Building }
import ./fixtures { plot, ramp_board }
import ./forecast { Outlook }
import ./record { CraterNumber, Record, replay }
import ./sample_games { bathhouse_game, finished, game_after, overbuilding, passing, play_all }

fn ramp_game(brim: Int = 700, crater_number: Int = 1) -> Game {
  outlet = Outlet { gap: 0, point: 0, height: brim, rainfall: brim }
  Game.starting_from(ramp_board(), outlet, crater_number)
}

test "each developer starts with $250k and one bathhouse on the waterfront" (number: CraterNumber) {
  set_time_limit(120s)
  board = Game(Crater(number)).board
  for developer in Developer.all {
    [home] = board.ledger.plots_of(developer) else panic("{developer.label} hasn't just one plot")
    expect board.ledger.cash(developer) == 250
    expect board.ledger.building(home) == :bathhouse and board.sites[home].zone == :waterfront
  }
}

test "bids hold back cash until they're withdrawn or opened" {
  var game = ramp_game()
  game.play(:bid(plot("S1"), 200))
  expect game.play(:bid(plot("S2"), 101)) fails Refusal.too_dear
  expect game.play(:work(:build(plot("C4"), :hotel))) fails Refusal.too_dear

  game.play(:bid(plot("S1"), 290))
  game.play(:bid(plot("S2"), 10))
  game.play(:withdraw(plot("S2")))
  expect game.free_cash() == 10 and game.board.lot(plot("S2")) is none

  // No rival wants land so far from the water, so it goes for its reserve.
  game.play(:open_bids)
  expect game.free_cash() == 295 and game.board.ledger.owner(plot("S1")) == :you
}

test "a move that breaks a rule is refused" {
  var game = ramp_game()
  expect game.play(:rain) fails Refusal.bidding_open
  expect game.play(:bid(plot("A1"), 50)) fails Refusal.flooded
  expect game.play(:bid(plot("C4"), 50)) fails Refusal.already_yours
  expect game.play(:bid(plot("D5"), 50)) fails Refusal.not_for_sale
  expect game.play(:bid(plot("C1"), 19)) fails Refusal.below_reserve
  expect game.play(:bid(9999, 50)) fails Refusal.no_such_plot
  expect game.play(:offer(plot("D5"), 50)) fails Refusal.not_yours
  expect game.play(:offer(plot("C4"), 0)) fails Refusal.no_price
  expect game.play(:withdraw(game.board.lots[0].plot)) fails Refusal.nothing_to_withdraw
  for name in ["S1", "S2", "S3"] { game.play(:bid(plot(name), 5)) }
  expect game.play(:bid(plot("R1"), 5)) fails Refusal.too_many_bids

  game.play(:open_bids)
  expect game.play(each(Move.open_bids, Move.bid(plot("R1"), 5))) fails Refusal.bidding_closed
}

test "loans are made and repaid while bidding or building, but not from cash that's in bids" {
  var game = Game(Crater(1))
  expect game.play(:borrow(90)) fails Refusal.over_limit
  game.play(:borrow(89))
  expect game.free_cash() == 339 and game.board.fortune(:you).total() == 428

  game.play(:bid(plot("Q2"), 300))
  expect game.play(:repay(40)) fails Refusal.too_dear
  play_all(edit game, [:repay(39), :open_bids, :repay(20), :borrow(5)])
  expect game.board.ledger.debt(:you) == 35
}

test "after each rain, the bank adds interest and calls in what's over the new limit" {
  var game = Game(Crater(1))
  game.play(:borrow(89))
  for expected in [(338, 89), (222, 0)] {
    play_all(edit game, passing(1))
    expect (game.free_cash(), game.board.ledger.debt(:you)) == expected
  }
}

fn cash_and_debt(game: Game, developer: Developer) -> (Int, Int) {
  (game.board.ledger.cash(developer), game.board.ledger.debt(developer))
}

test "a seized plot is still yours, but you can do nothing with it until it goes unsold" {
  var game = replay(Crater(1), overbuilding() + [:rain, :open_bids, :rain], true)
  (hotel, bathhouse) = (plot("J13"), plot("Q2"))
  expect cash_and_debt(game, :you) == (0, 199) and game.board.ledger.owner(hotel) == :you
  expect game.board.lots.filter(it => it.is_seized()).map(it => (it.plot, it.reserve))
    == [(hotel, 74), (bathhouse, 29)]
  for move in [Move.withdraw(hotel), Move.offer(hotel, 500), Move.work(:scrap(hotel))] {
    expect game.play(move) fails Refusal.seized
  }

  expect game.play(:bid(hotel, 74)) fails Refusal.already_yours
  expect game.play(:borrow(1)) fails Refusal.over_limit

  game.play(:open_bids)
  expect game.board.ledger.owner(hotel) == :ark and cash_and_debt(game, :you) == (0, 104)
  game.play(:work(:scrap(bathhouse)))
}

test "you can bid for a rival's seized plot, and its price pays their debt before it pays them" {
  (debt, expected) = each((11, (6, 0)), (17, (0, 0)), (40, (0, 23)))
  var board = ramp_board()
  board.ledger.sell(plot("D5"), :you, 0)
  board.ledger.sell(plot("S1"), :ark, 0)
  board.ledger.set_building(plot("S1"), :vineyard)
  board.ledger.charge(:ark, 300)
  board.ledger.add_interest(:ark, debt)
  var game = Game.starting_from(board, Outlet { gap: 0, point: 0, height: 700, rainfall: 700 }, 1)
  game.play(:bid(plot("S1"), 30))
  game.play(:withdraw(plot("S1")))
  expect game.board.is_seized(plot("S1"))

  game.play(:bid(plot("S1"), 30))
  game.play(:open_bids)
  expect game.board.ledger.owner(plot("S1")) == :you and game.free_cash() == 300 - 17
  expect cash_and_debt(game, :ark) == expected
}

test "rivals borrow only once their cash runs out, and pay the same interest" {
  var game = Game(Crater(1))
  for move in passing(4) {
    game.play(move)
    expect Developer.all.all(it => game.board.ledger.debt(it) == 0)
  }

  game.play(:open_bids)
  expect cash_and_debt(game, :dunes) == (0, 234) and cash_and_debt(game, :lately) == (0, 85)

  game.play(:rain)
  expect Developer.all.map(it => game.board.ledger.debt(it)) == [0, 0, 305, 111]
}

test "a loan just before the last rain costs its interest, and every debt comes off at the end" {
  game = game_after(bathhouse_game("Q2", 16) + [:borrow(100), :rain])
  expect game.phase == :over and cash_and_debt(game, :you) == (541, 108)
  expect Developer.all.map(it => game.board.fortune(it).total()) == [650, 3384, 4074, 5694]
  expect game.board.ledger.debt(:ark) == 232
}

test "a game without a bank makes no loans" {
  var game = Game(Crater(1), has_bank: false)
  expect game.play(each(Move.borrow(1), Move.repay(1))) fails Refusal.no_bank
}

test "an offered plot is sold with its building, but only if a bid meets the reserve" {
  var game = ramp_game()
  game.play(:work(:build(plot("E6"), :bathhouse)))
  game.play(:offer(plot("E6"), 25))
  game.play(:offer(plot("C4"), 900))
  game.play(:open_bids)

  sale = game.outcomes[3].sale else panic("E6 wasn't sold")
  expect sale.price >= 25 and game.free_cash() == 300 - 60 + sale.price
  expect game.board.ledger.owner(plot("E6")) == sale.buyer
  expect game.board.ledger.owner(plot("C4")) == :you
}

test "the rivals do the same, whatever the coming weather and the true height of the gap" {
  var one = ramp_game(brim: 650, crater_number: 1), other = ramp_game(brim: 750, crater_number: 2)
  one.play(:open_bids)
  other.play(:open_bids)
  expect one.outcomes == other.outcomes and one.board == other.board
}

test "until the game ends, the board doesn't give away the true height of the gap" {
  var low = ramp_game(brim: each(650, 700, 749)), high = ramp_game(brim: 750)
  for move in finished(low).moves {
    expect low.board == high.board
    low.play(move)
    high.play(move)
  }
}

test "the rivals' bids don't depend on the size of yours" {
  rival_bids = [10, 300].map(amount => {
    var game = ramp_game()
    game.play(:bid(plot("D4"), amount))
    game.play(:open_bids)
    game.outcomes.flat_map(it => it.bids.filter(bid => bid.bidder != :you))
  })

  expect rival_bids[0] == rival_bids[1] and not rival_bids[0].is_empty()
}

fn random_move(game: Game, edit rng: random.Rng) -> Move {
  mine = game.board.ledger.plots_of(:you)
  (own, other) = (rng.choice(mine) else 0, rng.choice(mine) else 0)
  match rng.below(12) {
    0 => :bid(rng.below(plots.all.size), rng.below(120))
    1 => :bid(rng.choice(game.board.lots)?.plot else 0, rng.below(200))
    2 => :offer(own, rng.below(60))
    3 => :withdraw(rng.choice(game.board.lots)?.plot else 0)
    4 | 5 => :work(:build(own, Building.all[rng.below(3)]))
    6 => :work(:haul(own, other))
    7 => :work(:scrap(own))
    8 => :borrow(bank.unused_credit(game.board, :you) - rng.below(3))
    9 => :repay(rng.below(60))
    10 => :open_bids
    else => :rain
  }
}

test "in a whole game, land changes hands only at auction, and only dry buildings pay" {
  number = each(1..=10)
  crater = Crater(number)
  var game = Game(crater), rng = random.new(number)
  while game.phase != :over {
    expect game.revealed_outlet() is none
    before = copy game.board
    move = random_move(game, edit rng)
    game.play(move) catch _ { continue }
    expect game.free_cash() >= 0
    for owned, deed in before.ledger.deeds {
      was_auctioned =
        move is :open_bids and (before.lot(owned)?.caller == deed.owner or before.is_seized(owned))
      expect was_auctioned or game.board.ledger.owner(owned) == deed.owner

      stake = plots.all[owned].stake
      level = game.board.levels()[crater.drainage.hollow_of[stake]]
      is_dry = level <= crater.drainage.heights[stake]
      expect (game.board.rent(owned) > 0)
        == (is_dry and game.board.ledger.building(owned) is not none)
    }
  }

  expect game.revealed_outlet() == crater.outlet
  expect game.board.levels().all(level => level == crater.outlet.height)
  expect game.play(:rain) fails Refusal.game_over
}

// Crater 1's seventh year brings 39 cm, and its eighth 67 cm, which floods row C.
test "a flooded building adds nothing to the rent of its owner's dry one" {
  var game = ramp_game()
  game.play(:work(:build(plot("C4"), :hotel)))
  game.play(:work(:build(plot("E6"), :vineyard)))
  play_all(edit game, passing(1))
  expect game.free_cash() == 110 + 40 + 4

  play_all(edit game, passing(1))
  expect game.board.is_flooded(plot("C4")) and game.free_cash() == 154 + 6
}

test "you win a tie with the keenest rival, and lose by $1k" {
  var game = ramp_game()
  wanted = game.board.lots[0].plot
  bids = Rival.all.flat_map(rival => rival.bids(game.board)).filter(bid => bid.plot == wanted)
  best = bids.max_by(bid => bid.amount) else panic("no rival bid")
  (amount, winner, cash) =
    each((best.amount, Developer.you, 300 - best.amount), (best.amount - 1, best.bidder, 300))

  game.play(:bid(wanted, amount))
  game.play(:open_bids)
  expect game.board.ledger.owner(wanted) == winner and game.free_cash() == cash
}

// The same board, with other weather to come, the gap as high as the survey allows, and each of
// your bids at its reserve.
fn with_other_secrets(game: Game, edit rng: random.Rng) -> Game {
  height = highest_possible(game.board.chart.gaps)
  outlet = Outlet { ..game.outlet, height, rainfall: game.board.chart.rainfall_to_reach(height) }
  var twin = Game { ..game, crater_number: rng.below(99_999), outlet }
  for lot in game.board.lots {
    if game.envelope.amount(lot.plot) is not none { twin.play(:bid(lot.plot, lot.reserve)) }
  }

  twin
}

fn bids_of_rivals(take game: Game) -> List<Bid> {
  game.play(:open_bids)
  game.outcomes.flat_map(it => it.bids.filter(bid => bid.bidder != :you))
}

test "in every year of a real game, no secret changes the rivals' bids" (
  number: CraterNumber,
  seed: u32,
) {
  set_time_limit(120s)
  var game = Game(Crater(number)), rng = random.new(seed), compared = 0
  while game.phase != :over {
    move = random_move(game, edit rng)
    if move is :open_bids and game.phase == :bidding {
      bids = bids_of_rivals(game)
      expect bids == bids_of_rivals(with_other_secrets(game, edit rng))
      compared += bids.size
    }

    game.play(move) catch _ { continue }
  }

  expect compared > 0
}

// Bids all that it can, sells for next to nothing or for the earth, and asks for the impossible.
fn reckless_move(game: Game, edit rng: random.Rng) -> Move {
  amounts = [Int.min_value(), -1, 0, 1, game.free_cash(), game.free_cash() + 1, Int.max_value()]
  amount = amounts[rng.below(amounts.size)]
  match rng.below(8) {
    0 => :bid(rng.choice(game.board.lots)?.plot else plots.all.size, amount)
    1 => :offer(rng.choice(game.board.ledger.plots_of(:you)) else plots.all.size, amount)
    2 => :bid(rng.below(plots.all.size + 1), 20)
    3 => :borrow(amount)
    4 => :repay(amount)
    else => random_move(game, edit rng)
  }
}

// The claims say nothing of a move that panics, as a sale would if its buyer couldn't pay.
test "a reckless player's game reaches its end, and its save plays out the same" (
  number: CraterNumber,
  seed: u32,
) {
  set_time_limit(120s)
  crater = Crater(number)
  var game = Game(crater), rng = random.new(seed)
  while game.phase != :over {
    game.play(reckless_move(game, edit rng)) catch _ { continue }
  }

  saved =
    json.decode<Record>(json.encode(Record { crater: number, moves: game.moves, has_bank: true }))
  expect saved.crater == number and replay(crater, saved.moves, saved.has_bank) == game
}

// Buys a plot each year, and borrows all that it can to put up the dearest building that it can.
fn overreach(edit game: Game, edit rng: random.Rng) {
  _ = game.play(:bid(rng.below(plots.all.size), 20)) catch _ {}
  game.play(:open_bids)
  for owned in game.board.dry_plots_of(:you) {
    _ = game.play(:borrow(bank.unused_credit(game.board, :you))) catch _ {}
    for building in reverse Building.all {
      _ = game.play(:work(:build(owned, building))) catch _ {}
    }
  }
}

test "in whole games on credit, land is seized only from the short, and yours only after a warning" {
  set_time_limit(120s)
  var seized_from = Set<Developer>()

  // Rivals are seldom left short, but it happens in the last six of these.
  for number in [1, 2, 3, 4, 5, 6, 7, 8, 9, 10, 163, 336, 365, 403, 441, 494] {
    var game = Game(Crater(number)), rng = random.new(number)
    while game.phase != :over {
      overreach(edit game, edit rng)
      (risk, wet) = (seizure_risk(game.board), Outlook.wet.yearly_rain(game.board.history))
      game.play(:rain)
      board = game.board
      for lot in board.lots.filter(it => it.is_seized()) {
        owner = board.ledger.owner(lot.plot) else panic("nobody owns a seized plot")
        shortfall = board.ledger.debt(owner) - board.fortune(owner).property() / 2
        expect shortfall > 0 and board.ledger.cash(owner) == 0
        if owner == :you and board.history[board.history.size - 1] <= wet {
          expect (risk else 0) >= shortfall
        }

        seized_from.add(owner)
      }
    }
  }

  expect seized_from.has(:you) and seized_from.size > 1
}
