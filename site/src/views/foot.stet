// The foot of the picture, which repeats the high points of the tale where the player is looking.
// Her lines for rings take turns there, even after the landing, and then her ending comes.
import ../frames
import ../playback

const turn_seconds = 4.0

// This is drawn afresh for each flight, so no turn is left over from the one before.
pub view Foot() {
  if playback.scene is (:flying(_) | :landed) { <Turns/> }
}

view Turns() {
  var turns_over: Size = 0
  live ring_lines = playback.told.filter(line => line.is_hit() or line.is_near_miss())
  live in_turn = if playback.was_cut_short { none } else { @ring_lines.get(@turns_over) }

  // The last line to have had its turn stays until there's something to take its place.
  live shown = if @in_turn is none and playback.scene != :landed {
    @ring_lines.last()
  } else {
    @in_turn
  }

  // This goes by frames, as the flight does, so that a turn isn't used up in a hidden tab.
  task time_turn {
    run while @in_turn is not none
    restart on @turns_over

    var clock = await frames.start(), seconds = 0.0
    while seconds < turn_seconds { seconds += await clock.next() }
    @turns_over += 1
  }

  if @shown is some(line) {
    <p class="subtitle" class.near-miss={line.is_near_miss()} aria-hidden="true">{line.text}</p>
  } else if playback.scene == :landed and playback.tale is some(tale) {
    <p class="subtitle" aria-hidden="true">{tale.ending}</p>
  }
}
