// The browser's own slider, but one that a finger can scroll the page from.
//
// A browser moves the thumb as soon as a finger lands, before it knows whether that finger will
// scroll. So the value is held back until the finger lifts or goes sideways.

// A browser has made up its mind whether to scroll by the time a finger has gone this many pixels.
const slop = 16.0

type Touch = undecided(x: F64, y: F64) | scrolling

pub view Slider(position: Int, on.slide: Int, ...input) {
  var touch: Touch? = none
  var held_back: Int? = none

  fn begin(event: PointerEvent) {
    @held_back = none
    @touch = if event.touch or event.pen {
      :undecided(event.client_x, event.client_y)
    } else {
      none
    }
  }

  fn follow(event: PointerEvent) {
    some(:undecided(x, y)) = @touch else return
    if (event.client_x - x).abs() > max(slop, (event.client_y - y).abs()) { accept() }
  }

  fn accept() {
    if @touch is not some(:undecided(_, _)) { return }
    @touch = none
    if @held_back is some(wanted) { on.slide(wanted) }
  }

  // A scroll cancels the pointer, and a finger that lands during one never gets a pointer. Either
  // way, the browser goes on moving the thumb until the touch ends.
  <input
    type="range"
    ...
    value={position}
    on.input={if @touch is none { on.slide(value) } else { @held_back = value }}
    on.pointerdown={begin(event)}
    on.pointermove={follow(event)}
    on.pointerup={accept()}
    on.pointercancel={if @touch is not none { @touch = :scrolling }}
    on.touchstart={if @touch is none { @touch = :scrolling }}
    on.touchend={@touch = none}
    on.touchcancel={@touch = none}
  />
}
