// All the dares to choose from, and the player's best try at each.
import icons { Icon }
import widgets/dialog

import ../game
import ../prizes
import ../rules/dares { Dare }
import ../setup
import ./stage

pub view DareList(on.close) {
  fn back_to_picture() {
    on.close()
    stage.bring_into_view()
  }

  fn choose(dare: Dare) {
    game.set_dare(dare)
    back_to_picture()
  }

  fn rebuild(dare: Dare) {
    game.rebuild_best_try(dare)
    back_to_picture()
  }

  <dialog.Dialog class="dare-list" aria-label="Aunt Tabitha's dares" on.close={on.close()}>
    <header>
      <h2>"Aunt Tabitha's dares"</h2>
      <small class="dares-won">"{prizes.dares_won.size} of {Dare.all.size} won"</small>
      <button class="ghost icon" aria-label="Close" on.click={on.close()}>
        <Icon name={icons.x}/>
      </button>
    </header>
    <p class="hint">"Pick one to take it. The terms don't count the pea."</p>
    <ol>
      for dare in Dare.all {
        <li data-dare={dare.name}>
          <button
            class="plain choice"
            aria-label={dare.label}
            aria-describedby="about-{dare.name}"
            aria-current={setup.dare == dare}
            on.click={choose(dare)}
          >
            <b>{dare.label}</b>
            <small id="about-{dare.name}">"{dare.terms.text()} {dare.goal.text()}"</small>
          </button>
          if prizes.best_try(dare) is some(best) {
            <div class="best" class.is-won={best.verdict == :won}>
              <p><small>"Best try: "</small><b>{best.verdict.text()}</b></p>
              <button
                class="small"
                aria-label="Build your best try at {dare.label}"
                on.click={rebuild(dare)}
              >
                "Build"
              </button>
            </div>
          }
        </li>
      }
    </ol>
  </dialog.Dialog>
}
