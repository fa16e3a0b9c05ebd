// The warnings and the buttons for the next step, which stay together in every window.
import browser
import icons { Icon }
import ../land/plots
import ../rules/advice { buildings_at_risk, seizure_risk }
import ../rules/waiting { check_wait }
import ../session
import ../words { money }
import ./covers
import ./new_game
import ./waits

live problem_with_waiting = refusal_to_wait()

fn refusal_to_wait() -> Text? {
  check_wait(session.game) catch refusal { return refusal.message }
  none
}

pub view Footer() {
  <footer on.mount={covers.watch(:footer, element)}>
    <SaveWarning/>
    if session.game.phase != :over {
      <FloodWarning/>
      <BankWarning/>
      <WhyNotWait/>
    }
    <div class="turn-buttons">
      <button disabled={not session.can_undo} on.click={session.take_back()}>
        <Icon name={icons.undo_2}/>"Undo"
      </button>
      if session.game.phase != :over { <WaitButton/> }
      <NextStep/>
    </div>
  </footer>
}

view SaveWarning() {
  if session.save_problem is some(problem) {
    <p class="save-warning" role="alert">"{problem} Your next move will replace it."</p>
  }
}

view FloodWarning() {
  live at_risk = buildings_at_risk(session.game.board)

  if not @at_risk.is_empty() {
    <p class="flood-warning">
      "A wet year could flood your {if @at_risk.size == 1 { "building" } else { "buildings" }} on"
      for plot in @at_risk {
        " "
        <button class="link" on.click={session.select(plot)}>{plots.all[plot].name}</button>
      }
    </p>
  }
}

view BankWarning() {
  live risk = seizure_risk(session.game.board)

  if @risk is some(shortfall) {
    <p class="bank-warning">
      "The bank could seize your land after this rain. You could be {money(shortfall)} short."
    </p>
  }
}

// This isn't a tooltip, which a phone would never show.
view WhyNotWait() {
  if @problem_with_waiting is some(problem) {
    <p id="why-not-wait" class="why-not-wait">{problem}</p>
  }
}

view WaitButton() {
  <button
    disabled={@problem_with_waiting is not none or session.storm is not none}
    aria-describedby={if @problem_with_waiting is none { none } else { "why-not-wait" }}
    on.click={waits.ask()}
  >
    "Wait"
  </button>
}

// A double click or tap mustn't take two steps. So each step has a new button, which the page won't
// give the second half of a press to, and the focus is handed from one to the next.
view NextStep() {
  var has_focus = false
  live is_bidding = session.game.phase == :bidding

  if session.game.phase == :over {
    <button class="primary" on.click={new_game.open()}>"Try another crater"</button>
  } else {
    <button
      key={session.game.phase}
      class="primary"
      autofocus={@has_focus}
      on.focus={@has_focus = true}
      on.blur={@has_focus = false}
      on.click={
        if event.click_count < 2 {
          session.play(if @is_bidding { :open_bids } else { :rain })
        }
      }
    >
      <Icon name={if @is_bidding { icons.gavel } else { icons.cloud_rain }}/>
      if @is_bidding {
        "Open the bids"
      } else if session.storm is none {
        "Let it rain"
      } else {
        "Raining…"
      }
    </button>
  }
}
