// The dialog for starting again.
import widgets/dialog
import ../rules/record { CraterNumber, last_crater }
import ../session

var is_open = false

pub fn open() { @is_open = true }

pub view NewGame() {
  if @is_open {
    <dialog.Dialog aria-label="New game" on.close={@is_open = false}><CraterForm/></dialog.Dialog>
  }
}

view CraterForm() {
  var number = CraterNumber.of(1 + Random.below(last_crater))

  fn start() {
    session.start(@number else return)
    @is_open = false
  }

  <form on.submit={start()}>
    <h2>"New game"</h2>
    <label>
      "Crater number"
      <input inputmode="numeric" aria-label="Crater number" value={edit @number}/>
      <small>
        "A number always has the same land and weather, "
        "so you can try one again, or challenge a friend to it."
      </small>
    </label>
    if session.game.phase != :over and not session.game.moves.is_empty() {
      <p class="warning">"This ends your game in crater {session.game.crater_number}."</p>
    }
    <footer>
      <button type="button" on.click={@is_open = false}>"Cancel"</button>
      <button class="primary" disabled={@number is none}>"Start"</button>
    </footer>
  </form>
}
