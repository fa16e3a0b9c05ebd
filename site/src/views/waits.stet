// The dialog that asks how many years to wait.
import widgets/dialog
import ../rules/waiting { longest_wait, shortest_wait }
import ../session

var is_asking = false

pub fn ask() { @is_asking = true }

pub view WaitQuestion() {
  fn answer(years: Int) {
    @is_asking = false
    session.wait_years(years)
  }

  if @is_asking {
    <dialog.Dialog aria-label="How long will you wait?" on.close={@is_asking = false}>
      <h2>"How long will you wait?"</h2>
      <p>
        "Each year the bids are opened and it rains, with no move of yours. The wait stops early "
        "if a later year brings a warning, or the bank seizes your land. It can’t be undone."
      </p>
      <div class="choices">
        for years in shortest_wait..=longest_wait {
          <button on.click={answer(years)}>"{years} years"</button>
        }
      </div>
      <footer><button on.click={@is_asking = false}>"Cancel"</button></footer>
    </dialog.Dialog>
  }
}
