// The lean, and the buttons under the picture.
import icons { Icon }

import ../game
import ../playback
import ../rules/drop { lean_text, most_lean }
import ../setup
import ./slider { Slider }
import ./slow_replay { SlowReplay }
import ./stage

fn let_go() {
  game.let_go()
  stage.bring_into_view()
}

pub view Controls() {
  var is_replaying = false

  fn open_replay() {
    game.end_drop()
    @is_replaying = true
  }

  <div class="panel controls">
    <label>
      <span>"Lean: " <b>{lean_text(setup.lean)}</b></span>
      <Slider
        aria-label="Lean"
        aria-valuetext={lean_text(setup.lean)}
        min={-most_lean}
        max={most_lean}
        position={setup.lean}
        on.slide={game.set_lean(value)}
      />
    </label>
    // This is never quite disabled, so that it keeps the keyboard's focus for the next drop.
    <button
      id="let-go"
      class="primary let-go"
      aria-disabled={playback.scene.is_under_way()}
      on.click={let_go()}
    >
      "Let ’er drop!"
    </button>
    <button disabled={playback.latest is none} on.click={open_replay()}>
      <Icon name={icons.snail}/>"Slow replay"
    </button>
  </div>
  if @is_replaying and playback.latest is some(played) {
    <SlowReplay played={played} on.close={@is_replaying = false}/>
  }
}
