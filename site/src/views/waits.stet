// The button for waiting a few years, and the question that it asks.
import widgets/dialog
import ../rules/waiting { check_wait, longest_wait, shortest_wait }
import ../session

var is_asking = false
live problem = problem_with_waiting()

fn problem_with_waiting() -> Text? {
  check_wait(session.game) catch refusal { return refusal.message }
  none
}

pub view WaitButton() {
  <button
    disabled={@problem is not none or session.storm is not none}
    aria-describedby={if @problem is none { none } else { "why-not-wait" }}
    on.click={@is_asking = true}
  >
    "Wait"
  </button>
}

// This isn't a tooltip, which a phone would never show.
pub view WhyNotWait() {
  if @problem is some(problem) { <p id="why-not-wait" class="why-not-wait">{problem}</p> }
}

pub view WaitQuestion() {
  fn answer(years: Int) {
    @is_asking = false
    session.wait_years(years)
  }

  if @is_asking {
    <dialog.Dialog aria-label="How long will you wait?" on.close={@is_asking = false}>
      <h2>"How long will you wait?"</h2>
      <p>
        "Each year the bids are opened and it rains, with no move of yours. The wait stops early "
        "if a later year brings a warning, or the bank seizes your land. It can’t be undone."
      </p>
      <div class="choices">
        for years in shortest_wait..=longest_wait {
          <button on.click={answer(years)}>"{years} years"</button>
        }
      </div>
      <footer><button on.click={@is_asking = false}>"Cancel"</button></footer>
    </dialog.Dialog>
  }
}
