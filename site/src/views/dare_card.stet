// The dare that the player has, just under the button that drops the stack.
import browser
import icons { Icon }

import ../game
import ../judging
import ../prizes
import ../rules/dares { Dare }
import ../setup
import ./dare_list { DareList }

// This button goes with the dare, so it hands the focus to the one beside it.
fn put_down() {
  game.set_dare(none)
  document.element("button#dares").focus(prevent_scroll: true)
}

pub view DareCard() {
  var shows_list = false

  <section
    id="dare"
    class="panel dare-card"
    class.taken={setup.dare is not none}
    aria-label="Your dare"
  >
    <h2>{setup.dare?.label else "Aunt Tabitha dares you"}</h2>
    <div class="buttons">
      if setup.dare is not none {
        <button class="ghost small" on.click={put_down()}>"Put it down"</button>
      }
      <button
        id="dares"
        class="small open-list"
        aria-label="Dares"
        aria-haspopup="dialog"
        on.click={@shows_list = true}
      >
        "Dares" <small>"{prizes.dares_won.size}/{Dare.all.size}"</small>
      </button>
    </div>
    if setup.dare is some(dare) { <Particulars dare={dare}/> }
  </section>
  if @shows_list { <DareList on.close={@shows_list = false}/> }
}

view Particulars(dare: Dare) {
  live is_kept = dare.terms.are_kept_by(setup.stack)

  <p class="terms"><b>"Terms: "</b>{dare.terms.text()}</p>
  <p class="goal"><b>"Goal: "</b>{dare.goal.text()}</p>
  <p class="keeping" class.broken={not @is_kept} role="status">
    <Icon name={if @is_kept { icons.circle_check } else { icons.circle_x }}/>
    "Your stack {if @is_kept { "keeps" } else { "breaks" }} the terms."
  </p>
  <div class="outcome" role="status">
    if judging.verdict is some(verdict) {
      <p class="last-drop" class.fanfare={verdict == :won}>
        if verdict == :won {
          <Icon name={icons.party_popper}/>
        } else {
          <small>"Last drop: "</small>
        }
        <b class="verdict">{verdict.text()}</b>
      </p>
    }
  </div>
}
