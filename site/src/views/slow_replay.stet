// The slow replay, which plays by itself until the player takes the controls.
import icons { Icon }
import widgets/dialog

import ../frames
import ../rules/drop { Drop }
import ../rules/replay { step }
import ../sound
import ./replay_figures { CloseUp, EnergyBar, SpeedBars }
import ./slider { Slider }

pub view SlowReplay(played: Drop, on.close) {
  var position: Size = 0
  var is_playing = not frames.prefers_stillness()
  live length = replay.length(played.bounce)

  task play {
    run while @is_playing

    // A long rattle is played faster, so that no replay takes over 15 seconds.
    per_second = max(70.0, F64(@length) / 15.0)
    var clock = await frames.start(), exact = F64(@position)
    while @position < @length {
      exact += per_second * (await clock.next())
      advance_to(exact.to_int_clamped(0, @length))
    }

    @is_playing = false
  }

  fn advance_to(next: Size) {
    if next / step > @position / step
        and replay.collision_at(played.bounce, next) is some(collision) {
      sound.knock(collision.ball())
    }

    @position = next
  }

  fn seek(wanted: Int) {
    @is_playing = false
    @position = wanted.clamp(0, @length)
  }

  fn play_or_pause() {
    if @position == @length { @position = 0 }
    @is_playing = not @is_playing
  }

  <dialog.Dialog class="replay" aria-label="The bounce, slowed down" on.close={on.close()}>
    <header>
      <h2>"The bounce, slowed down"</h2>
      <button class="ghost icon" aria-label="Close" on.click={on.close()}>
        <Icon name={icons.x}/>
      </button>
    </header>
    <div class="figures">
      <CloseUp played={played} position={@position}/>
      <SpeedBars played={played} position={@position}/>
    </div>
    <p class="caption" role="status">{replay.caption(played, @position)}</p>
    <EnergyBar played={played} position={@position}/>
    <div class="transport">
      <button
        class="icon"
        aria-label="Previous knock"
        on.click={seek(Int(@position).round_up(step) - step)}
      >
        <Icon name={icons.skip_back}/>
      </button>
      <button
        class="primary icon"
        autofocus
        aria-label={if @is_playing { "Pause" } else { "Play" }}
        on.click={play_or_pause()}
      >
        <Icon name={if @is_playing { icons.pause } else { icons.play }}/>
      </button>
      <button
        class="icon"
        aria-label="Next knock"
        on.click={seek(Int(@position).round_down(step) + step)}
      >
        <Icon name={icons.skip_forward}/>
      </button>
      <Slider
        aria-label="Moment"
        min="0"
        max={@length}
        position={@position}
        on.slide={seek(value)}
      />
    </div>
  </dialog.Dialog>
}
