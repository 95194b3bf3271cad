// The title, the record, and the instructions.
import icons { Icon }
import widgets/dialog

import ../game
import ../prizes
import ../sound
import ./share { ShareButton }

pub view Masthead() {
  var shows_help = false

  <header>
    <h1>"The Tallest Bounce"</h1>
    <p class="motto">"Stack them heavy to light, let go, and send one pea to the clouds."</p>
    if prizes.record.feet > 0 {
      <button
        class="ghost record"
        data-tip="Build that stack again"
        on.click={game.rebuild_record()}
      >
        <Icon name={icons.trophy}/>"Record: {prizes.record.feet.with_commas()} ft"
      </button>
    }
    <div class="tools">
      <ShareButton/>
      <SoundButton/>
      <button
        class="ghost icon"
        aria-label="How to play"
        data-tip="How to play"
        on.click={@shows_help = true}
      >
        <Icon name={icons.circle_question_mark}/>
      </button>
    </div>
  </header>
  if @shows_help { <Help on.close={@shows_help = false}/> }
}

view SoundButton() {
  live label = if sound.is_muted { "Turn the sound on" } else { "Turn the sound off" }

  <button class="ghost icon" aria-label={@label} data-tip={@label} on.click={sound.toggle()}>
    <Icon name={if sound.is_muted { icons.volume_x } else { icons.volume_2 }}/>
  </button>
}

action ask_to_start_over() {
  skip if running

  question = "Forget your record, your ribbons and your best tries at the dares?"
  if await dialog.confirm(question, accept: "Forget them", is_destructive: true) {
    game.start_over()
  }
}

view Help(on.close) {
  <dialog.Dialog class="help" aria-label="Instructions" on.close={on.close()}>
    <h2>"How to bounce a pea"</h2>
    <ol>
      <li>
        <b>"Stack"</b>
        " up to five balls. Each should be a good deal lighter than the one beneath, and a knock is only as lively as the duller of its two balls."
      </li>
      <li>
        <b>"Drop"</b>" them, and clear all ten targets. Only the very best stacks reach the clouds."
      </li>
      <li>
        <b>"Lean"</b>
        " the stack to put the pea through a target's ring, going up or coming down. Each ring wins a blue ribbon."
      </li>
      <li><b>"Replay"</b>" the bounce slowly, to see where the speed went."</li>
      <li>
        <b>"Take a dare"</b>
        " from “Dares”, under the picture. Keep its terms, which don't count the pea, and meet its goal in a single drop. The verdict says how near you came, and the list keeps your best try."
      </li>
    </ol>
    <footer>
      <button class="ghost" on.click={ask_to_start_over()}>"Start over"</button>
      <button class="primary" autofocus on.click={on.close()}>"Got it"</button>
    </footer>
  </dialog.Dialog>
}
