// The game that's being played.
import extra/undo
import widgets/toasts
import ./land/crater { Crater }
import ./land/lattice { Position }
import ./land/plots
import ./rules/game { Game, Move }

const first_crater = 1

pub var crater = Frozen.of(Crater(first_crater))
pub var game = Game(@crater.value)
pub var selected: Size? = none
var history = undo.History<Game>.new()

pub live can_undo = @history.can_undo()

pub fn select(plot: Size?) { @selected = plot }

// Moves the selection to the next plot in a direction, or starts it in the middle of the map.
pub fn move_selection(direction: Position) {
  @selected = if @selected is some(plot) {
    plots.next_toward(plot, direction)
  } else {
    plots.all.size / 2
  }
}

pub fn play(move: Move) {
  before = copy @game
  @game.play(move) catch refusal {
    toasts.show(refusal.message, kind: :warning)
    return
  }

  if move is :work(:haul(_, to)) { @selected = to }

  // Opening the bids and the rain both reveal something, so there's no going back past them.
  if move is :open_bids | :rain {
    @history.clear()
    @selected = none
  } else {
    @history.record(before)
  }
}

pub fn take_back() { @history.undo(edit @game) }
