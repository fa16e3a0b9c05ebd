// A whole game. Each year has an auction, time to build, and then the rain.
import json { Json }
import ../land/crater { Crater, Outlet }
import ../land/plots
import ./auction { Bid, Lot }
import ./bank { has_closed_the_year, has_lent, may_borrow, may_repay }
import ./bidding {
  Envelope, Outcome, are_fair, has_fair_lots, has_settled_up, only_lots_change_hands,
  seizes_only_from_the_short,
}
import ./board { Board }
import ./forecast { Forecast }
import ./ledger { Developer, Ledger }
import ./refusal { Refusal }
import ./rivals { Rival }
import ./sites { sites_after }
import ./weather
import ./works { Work, is_usable }

part secrecy

const starting_cash = 250

pub table Phase | label: Str {
  bidding       | "Bid for land"
  building      | "Build before the rain"
  over          | "The lake is full"
}

pub type Move =
  | bid(plot: Size, amount: Int)
  | offer(plot: Size, reserve: Int)
  | withdraw(plot: Size)
  | work(Work)
  | borrow(amount: Int)
  | repay(amount: Int)
  | open_bids
  | rain

pub Move is Json

pub type Game {
  pub readonly crater_number: Int,
  pub readonly board: Board,
  pub readonly phase: Phase = :bidding,
  pub readonly envelope: Envelope = Envelope(),
  // What happened at the latest auction.
  pub readonly outcomes: List<Outcome> = [],
  // The same moves in the same crater always give the same game, so they're all that's saved.
  pub readonly moves: List<Move> = [],
  outlet: Outlet,
}
  // The game ends exactly when the water reaches the lowest gap.
  claim @board.rainfall <= @outlet.rainfall
  claim (@phase == :over) == (@board.rainfall == @outlet.rainfall)
  claim @outlet.drains(@board.chart.value)
  claim has_fair_lots(@board)
  claim @envelope.is_valid(@board)
  // No lot or bid is left over from one auction to the next.
  claim @phase == :bidding or (@board.lots.is_empty() and @envelope.count() == 0)

// The crater stopped draining a year ago, so it has kept the last rain on record.
pub fn Game.new(crater: Crater, has_bank: Bool = true) -> Game {
  claim identical(result.board.chart, crater.chart) and result.outlet == crater.outlet
  claim result.crater_number == crater.number and result.board.history.size == 9
  claim result.board.has_bank == has_bank
  claim every year, rain in result.board.history { rain == weather.rain_in(crater.number, year) }

  history = List.filled_by(weather.years_on_record, year => weather.rain_in(crater.number, year))
  var board =
    Board(crater.chart, history, history[history.size - 1], starting_cash, has_bank: has_bank)
  grant_first_plots(edit board)
  Game.starting_from(board, crater.outlet, crater.number)
}

fn Game.starting_from(take board: Board, outlet: Outlet, crater_number: Int) -> Game {
  require board.rainfall < outlet.rainfall
  proved require board.lots.is_empty() and outlet.drains(board.chart.value)

  bidding.call_lots(edit board)
  Game { crater_number, board, outlet }
}

// Each developer gets a bathhouse with as near three years left as can be, and in a hollow of their
// own if there's a choice.
fn grant_first_plots(edit board: Board) {
  forecast = Forecast(board, :average)
  for hollow, developer in Developer.all {
    shore =
      plots.matching(it => board.sites[it].zone == :waterfront and board.ledger.owner(it) is none)
    plot = shore.min_by(it => {
      ground = board.chart.grounds[it]
      years_left = forecast.sites_of(it).count(site => site.zone != :flooded)
      (ground.feature == :hot_spring, (years_left - 3).abs(), ground.hollow != hollow)
    }) else panic("the first rain makes a shore")

    board.ledger.sell(plot, developer, 0)
    board.ledger.set_building(plot, :bathhouse)
  }
}

// The year that's being played, or the last one if the game is over.
pub fn Game.year(self) -> Int {
  @moves.count(move => move is :rain) + (if @phase == :over { 0 } else { 1 })
}

// `rains` counts from now, and the coming rain is 1.
pub fn Game.year_of_rain(self, rains: Int) -> Int { @year() + rains - 1 }

pub fn Game.free_cash(self) -> Int { @board.ledger.cash(:you) - @envelope.total() }

// Nobody learns where the water leaves until it does.
pub fn Game.revealed_outlet(self) -> Outlet? {
  claim (result is none) == (@phase != :over)

  if @phase == :over { @outlet } else { none }
}

// Every hollow is below the outlet until the game ends, and is then exactly level with it.
pub proof fn the_lake_stops_at_the_outlet(game: Game) {
  claim every level in game.board.levels() {
    if game.phase == :over { level == game.outlet.height } else { level < game.outlet.height }
  }
}

// The lake never passes the top of any gap's surveyed range, and it ends within one of them.
pub proof fn the_survey_holds(game: Game) {
  claim every level in game.board.levels() {
    (every gap in game.board.chart.gaps { level <= gap.highest })
      and (game.phase != :over or any gap in game.board.chart.gaps { gap.lowest <= level })
  }
}

// These could be two moments of one game.
pub spec fn share_a_crater(one: Game, other: Game) -> Bool {
  identical(one.board.chart, other.board.chart) and one.outlet == other.outlet
}

// Whether the rules let the player make this move.
spec fn Game.allows(self, move: Move) -> Bool {
  if move.plots().any(plot => plot >= @board.sites.size) { return false }
  match (@phase, move) {
    (:bidding, :bid(plot, amount)) => @envelope.allows_bid(@board, plot, amount)
    (:bidding, :offer(plot, reserve)) => is_usable(@board, :you, plot) and reserve > 0
    (:bidding, :withdraw(plot)) =>
      @envelope.amount(plot) is not none or @board.lot(plot)?.caller == :you
    (:bidding | :building, :work(work)) =>
      work.is_allowed(@board, :you) and work.listed_price(@board) <= @free_cash()
    (:bidding | :building, :borrow(amount)) => may_borrow(@board, :you, amount)
    (:bidding | :building, :repay(amount)) => may_repay(@board, :you, amount, @envelope.total())
    (:bidding, :open_bids) | (:building, :rain) => true
    else => false
  }
}

// The player's bid for a plot, once the move has been made.
spec fn Move.bid_after(self, plot: Size, before: Envelope) -> Int? {
  match self {
    :bid(wanted, amount) if wanted == plot => amount
    :withdraw(unwanted) if unwanted == plot => none
    :open_bids => none
    else => before.amount(plot)
  }
}

// A plot's lot, after any move but the rain, after which new ones are called.
spec fn Move.lot_after(self, plot: Size, before: Board) -> Lot? {
  match self {
    :bid(wanted, _) if wanted == plot => before.lot(plot)
      else Lot { plot, reserve: before.reserve(plot), caller: :you }
    :offer(offered, reserve) if offered == plot => Lot { plot, reserve, caller: :you }
    :withdraw(unwanted) if unwanted == plot and before.lot(plot)?.caller == :you => none
    :open_bids => none
    else => before.lot(plot)
  }
}

// The bids have been opened, and the rivals have then done their building, which changes no owner
// and leaves your money and your buildings alone.
spec fn Game.has_held_auction(self, before: Board, envelope: Envelope) -> Bool {
  ledger = @board.ledger
  are_fair(@outcomes, before, envelope)
    and only_lots_change_hands(before, ledger)
    and (every it in @outcomes { ledger.owner(it.lot.plot) == (it.sale?.buyer else it.seller) })
    and has_settled_up(:you, @outcomes, before.ledger, ledger)
    and every plot: Size {
      ledger.owner(plot) != :you or ledger.building(plot) == before.ledger.building(plot)
    }
}

pub fn Game.play(edit self, move: Move) {
  claim if fails { identical(self, old self) } else { @moves == old @moves + [move] }
  claim if old @phase == :over { fails }
  claim share_a_crater(self, old self) and @crater_number == old @crater_number
  claim @board.has_bank == old @board.has_bank
  claim succeeds == (old self).allows(move)

  // Each year has one auction, and then one rain.
  claim fails or match move {
    :open_bids => @phase == :building
    :rain => @phase != :building
    else => @phase == old @phase
  }

  // The record grows only when it rains, and then by the rain that has just fallen in the crater.
  claim if succeeds and move is :rain {
    rain = weather.rain_in(@crater_number, old @board.history.size)
    @board.history == old @board.history + [rain]
      and @board.rainfall == min(old @board.rainfall + rain, @outlet.rainfall)
      and @board.sites == sites_after(@board.chart.value, @board.rainfall)
  } else {
    @board.history == old @board.history and @board.rainfall == old @board.rainfall
  }

  // Land changes hands only when the bids are opened.
  claim move is :open_bids
    or every plot: Size { @board.ledger.owner(plot) == (old @board).ledger.owner(plot) }

  // Bidding and offering cost nothing, and change only the bid and the lot for their own plot.
  claim if move is :bid(_, _) | :offer(_, _) | :withdraw(_) {
    identical(@board.ledger, old @board.ledger)
  }

  claim fails or every plot: Size {
    @envelope.amount(plot) == move.bid_after(plot, old @envelope)
  }

  claim if succeeds and move is not :rain {
    every plot: Size { @board.lot(plot) == move.lot_after(plot, old @board) }
  }

  claim if succeeds and move is :rain {
    every lot in @board.lots { lot.caller != :you }
  }

  // No other move adds a seized lot, so a plot is auctioned against its owner's will only if that
  // year's call left them short.
  claim if succeeds and move is :rain { seizes_only_from_the_short(@board) }

  claim if succeeds and move is :work(work) { work.is_done(old @board, @board.ledger, :you) }
  claim if succeeds and move is :borrow(amount) {
    has_lent(old @board.ledger, @board.ledger, :you, amount)
  }

  claim if succeeds and move is :repay(amount) {
    has_lent(old @board.ledger, @board.ledger, :you, -amount)
  }

  claim if succeeds and move is :open_bids { @has_held_auction(old @board, old @envelope) }
  claim if succeeds and move is :rain { has_closed_the_year(@board, old @board.ledger) }

  // The rivals are held to the same rules, since these are the only ways to change the ledger.
  claim never uses Ledger.sell except [bidding.open_bids]
  claim never uses Ledger.charge except [Work.carry_out]
  claim never uses Ledger.set_building except [Work.carry_out]
  claim never uses Ledger.collect_rents except [Board.rain_and_pay_rents]
  claim never uses Ledger.lend except [bank.borrow]
  claim never uses Ledger.pay_back except [bank.repay, bank.call_in, bank.take_proceeds]
  claim never uses Ledger.add_interest except [bank.call_in]
  claim never uses Ledger.new

  @check_turn(move)
  match move {
    :bid(plot, amount) => @envelope.bid(edit @board, plot, amount)
    :offer(plot, reserve) => bidding.offer(edit @board, plot, reserve)
    :withdraw(plot) => @envelope.withdraw(edit @board, plot)
    :work(work) => work.carry_out(edit @board, :you, held_back: @envelope.total())
    :borrow(amount) => bank.borrow(edit @board, :you, amount)
    :repay(amount) => bank.repay(edit @board, :you, amount, @envelope.total())
    :open_bids => @open_bids()
    :rain => @rain()
  }

  @moves.push(move)
}

fn Game.check_turn(self, move: Move) {
  if @phase == :over { fail Refusal.game_over }
  if move is :rain and @phase == :bidding { fail Refusal.bidding_open }
  if move is not :rain | :work(_) | :borrow(_) | :repay(_) and @phase == :building {
    fail Refusal.bidding_closed
  }

  if move.plots().any(plot => plot >= @board.sites.size) { fail Refusal.no_such_plot }
}

fn Move.plots(self) -> List<Size> {
  match self {
    :bid(plot, _) | :offer(plot, _) | :withdraw(plot) => [plot]
    :work(:build(plot, _)) | :work(:scrap(plot)) => [plot]
    :work(:haul(from, to)) => [from, to]
    :borrow(_) | :repay(_) | :open_bids | :rain => []
  }
}

fn Game.open_bids(edit self) {
  proved require @phase == :bidding
  claim @has_held_auction(old @board, old @envelope)

  @outcomes = bidding.open_bids(edit @board, replace(edit @envelope, Envelope()))
  do_rivals_work(edit @board)
  @phase = :building
}

fn do_rivals_work(edit board: Board) {
  claim leaves_you_alone(old board.ledger, board.ledger)

  for rival in Rival.all {
    work_on_credit(edit board, rival) catch _ { panic("a rival broke a rule") }
  }
}

// A rival borrows just what it lacks for each work, and afterward repays all that it can.
fn work_on_credit(edit board: Board, rival: Rival) {
  claim leaves_you_alone(old board.ledger, board.ledger)
  claim fails or board.ledger.cash(rival.developer) == 0 or board.ledger.debt(rival.developer) == 0

  developer = rival.developer
  while rival.next_work(board) is some(work) {
    lacking = work.price(board, developer) - board.ledger.cash(developer)
    if lacking > 0 { bank.borrow(edit board, developer, lacking) }
    work.carry_out(edit board, developer)
  }

  spare = min(board.ledger.cash(developer), board.ledger.debt(developer))
  if spare > 0 { bank.repay(edit board, developer, spare, 0) }
}

spec fn leaves_you_alone(before: Ledger, after: Ledger) -> Bool {
  after.cash(:you) == before.cash(:you)
    and after.debt(:you) == before.debt(:you)
    and every plot: Size {
      after.owner(plot) == before.owner(plot)
        and (before.owner(plot) != :you or after.building(plot) == before.building(plot))
    }
}

fn Game.rain(edit self) {
  proved require @phase == :building
  claim has_closed_the_year(@board, old @board.ledger)

  @board.rain_and_pay_rents(weather.rain_in(@crater_number, @board.history.size), @outlet.rainfall)
  bank.call_in_all(edit @board)
  @phase = if @board.rainfall == @outlet.rainfall { :over } else { :bidding }
  if @phase == :bidding { bidding.call_lots(edit @board) }
}
