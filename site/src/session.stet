// The game that's being played.
import widgets/toasts
import ./land/crater { Crater }
import ./land/lattice { Position }
import ./land/plots
import ./rules/game { Game, Move }

const first_crater = 1

pub var crater = Frozen.of(Crater(first_crater))
pub var game = Game(@crater.value)
pub var selected: Size? = none

pub fn select(plot: Size?) { @selected = plot }

// Moves the selection to the next plot in a direction, or starts it in the middle of the map.
pub fn move_selection(direction: Position) {
  @selected = if @selected is some(plot) {
    plots.next_toward(plot, direction)
  } else {
    plots.all.size / 2
  }
}

pub fn play(move: Move) {
  @game.play(move) catch refusal {
    toasts.show(refusal.message, kind: :warning)
    return
  }

  if move is :open_bids | :rain { @selected = none }
}
