// A game in the form that's saved.
import json { Json }
import ../land/crater { Crater }
import ./game { Game, Move }

pub const last_crater = 99_999

pub type CraterNumber = Int where 1 <= it <= last_crater, "Choose a crater from 1 to 99999."

// A save from before there was a bank doesn't mention one, which is why the default is none.
pub data Record { crater: CraterNumber = 1, moves: List<Move> = [], has_bank: Bool = false }
pub Record is Json

pub fn Record.of_new_game(crater: CraterNumber) -> Record { Record { crater, has_bank: true } }

// Plays the moves again. They may have been edited or damaged, so this stops at any that's refused.
pub fn replay(crater: Crater, moves: [Move], has_bank: Bool) -> Game {
  // No move is skipped, so a game with as many moves as its save has all of them.
  claim result.moves.size <= moves.size and result.moves == moves[..result.moves.size]
  claim result.board.has_bank == has_bank

  var game = Game(crater, has_bank: has_bank)
  for played, move in moves {
    invariant game.moves == moves[..played]

    game.play(move) catch _ { break }
  }

  game
}

test "a replay stops at the first move that breaks a rule" {
  moves: List<Move> = [:open_bids, :rain, :work(:scrap(9999)), :open_bids]
  expect replay(Crater(1), moves, true).moves == moves[..2]
}
