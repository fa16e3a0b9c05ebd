// The game that's being played, which is saved after every move.
import storage
import extra/undo
import widgets/toasts
import ./land/crater { Crater }
import ./land/lattice { Position }
import ./land/plots
import ./news { News }
import ./rules/game { Game, Move }
import ./rules/record { CraterNumber, Record, replay }
import ./rules/refusal { Refusal }
import ./rules/waiting

const storm_milliseconds = 1700.0

// `progress` runs from 0 to 1, and `rainfall` is the crater's total at that moment.
pub data Storm { rain: Int, progress: F64, rainfall: Int }

live saved = storage.slot("lakefront", Record.of_new_game(1), on.outside_change: follow_other_tab())

// This holds the true outlet, so the rest of the page gets only the ground that it has to draw.
var crater = crater_of(@saved.value)
pub live drainage = @crater.drainage

pub var game = game_of(@saved.value)
pub var selected: Size? = none
pub var storm: Storm? = none
pub var news: News? = none
var history = undo.History<Game>.new()

pub live can_undo = @history.can_undo()

// Why the game in hand isn't all of the saved one. In a storm, it's rightly behind.
pub live save_problem: Text? = if @saved.is_unreadable {
  "Your saved game couldn’t be read."
} else if @storm is none and @game.moves.size < @saved.value.moves.size {
  "Your saved game could only be restored as far as year {@game.year()}."
} else {
  none
}

pub fn select(plot: Size?) { @selected = plot }

// Moves the selection to the next plot in a direction, or starts it in the middle of the map.
pub fn move_selection(direction: Position) {
  @selected = if @selected is some(plot) {
    plots.next_toward(plot, direction)
  } else {
    plots.all.size / 2
  }
}

pub fn play(move: Move) {
  (next, _) = attempt(trial => trial.play(move)) else return
  if move is :open_bids | :rain { begin_step() } else { @history.record(@game) }
  if move is :work(:haul(_, to)) { @selected = to }
  if move is :rain { show_storm(next, News(@game.board, next.board)) } else { @game = next }
}

pub fn wait_years(most: Int) {
  (next, passed) = attempt(trial => waiting.wait_years(edit trial, most)) else return
  begin_step()

  // As in any storm, the page shows the year with its bids open, so it offers no bid or sale.
  if @game.phase == :bidding {
    @game.play(:open_bids) catch _ { panic("the wait has just opened these bids") }
  }

  show_storm(next, News.of_wait(passed))
}

// Makes a change to a copy of the game, and returns the copy once it's saved, with the change's own
// result. It's none if the change wasn't made. This stays private, so that no panel can play ahead.
fn attempt<T>(change: fn(edit Game) -> T fails Refusal) -> (Game, T)? {
  if @storm is not none { return none }
  var next = copy @game
  outcome = change(edit next) catch refusal {
    toasts.show(refusal.message, kind: :warning)
    return none
  }

  if save(next) { (next, outcome) } else { none }
}

// Opening the bids and the rain both reveal something, so there's no going back past them.
fn begin_step() {
  @history.clear()
  @selected = none
  @news = none
}

// The page goes on showing the old year until the water has finished rising.
action show_storm(next: Game, report: News) {
  skip if running

  rain = next.board.history[@game.board.history.size..].sum()
  @storm = Storm { rain, progress: 0.0, rainfall: @game.board.rainfall }
  start = await Window.next_frame()
  loop {
    progress = (await Window.next_frame() - start) / storm_milliseconds
    if progress >= 1.0 { break }
    fallen = (F64(rain) * progress).ceil().to_int_clamped()
    @storm = Storm {
      rain,
      progress,
      rainfall: min(@game.board.rainfall + fallen, next.board.rainfall),
    }
  }

  @news = report
  @game = next
  @storm = none
}

pub fn take_back() {
  if @history.undo(edit @game) { _ = save(@game) }
}

pub fn start(crater: CraterNumber) {
  load(Record.of_new_game(crater))
  _ = save(@game)
}

// If another tab has saved without this one hearing, this takes up that tab's game instead, and
// returns false.
fn save(latest: Game) -> Bool {
  known = copy @saved.value
  record = Record {
    crater: latest.crater_number,
    moves: latest.moves,
    has_bank: latest.board.has_bank,
  }

  is_up_to_date = @saved.change(newest => {
    if newest != known { return false }
    newest = record
    true
  })

  if not is_up_to_date {
    follow_other_tab()
    toasts.show("That wasn’t done, since the game had changed in another tab.", kind: :warning)
  }

  is_up_to_date
}

fn follow_other_tab() { load(@saved.value) }

fn load(record: Record) {
  show_storm.stop()
  if record.crater != @crater.number { @crater = crater_of(record) }
  @game = game_of(record)
  (@selected, @storm, @news) = (none, none, none)
  @history.clear()
}

// These two stay private, since the claims in app.stet let them at the secrets.
fn crater_of(record: Record) -> Frozen<Crater> { Frozen.of(Crater(record.crater)) }

fn game_of(record: Record) -> Game { replay(@crater.value, record.moves, record.has_bank) }
