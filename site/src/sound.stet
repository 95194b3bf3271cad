// The knocks of the bounce, and a banjo that climbs with the pea.
import browser
import storage

import ./rules/balls { Ball }
import ./rules/tale { Line }

live muting = storage.slot("muted", false)
pub live is_muted = @muting.value

// A browser allows sound only after a click or a key press, so this is made by `wake`.
var audio: AudioContext? = none

pub fn toggle() { save_muting(not @is_muted) }

// This stands alone because app.stet lets it write to storage, along with whatever it calls.
fn save_muting(choice: Bool) { @muting.set(choice) }

pub fn wake() {
  if @audio is none and window.supports("AudioContext") { @audio = AudioContext() }
}

// A lighter ball has a higher voice, so a good stack plays a rising run.
pub fn knock(ball: Ball) { pluck(1500.0 / F64(ball.weight).pow(0.21), 0.15) }

// A step of the pentatonic scale for each target, in semitones.
const scale = [0, 2, 4, 7, 9, 12, 14, 16, 19, 24]

data Note { semitones: Int, seconds: F64 }

// A target's height gets a note, and a ring a chord. A place or a near miss gets nothing.
fn notes_for(line: Line) -> List<Note> {
  :passed(sighting) = line.event else return []
  match sighting.sight {
    :rose_past(target) => [Note { semitones: scale[Int(target)], seconds: 0.5 }]
    :ringed(_) => [19, 24, 28].map(semitones => Note { semitones, seconds: 1.4 })
    :went_past(_) => []
  }
}

pub fn announce(line: Line) {
  for note in notes_for(line) { pluck(pitch(note.semitones), note.seconds) }
}

// A chord, strummed upward, for a dare that's won.
pub fn fanfare() {
  for i, semitones in [0, 4, 7, 12, 16, 19, 24] {
    pluck(pitch(semitones), 1.2, delay: 0.08 * F64(i))
  }
}

fn pitch(semitones: Int) -> F64 { 261.63 * (F64(semitones) / 12.0).exp2() }

fn pluck(frequency: F64, seconds: F64, delay: F64 = 0.0) {
  if @is_muted { return }
  context = @audio else return
  start = context.current_time + delay
  tone = OscillatorNode(context, frequency: frequency, type: :triangle)
  volume = GainNode(context)
  volume.gain.set_value_at_time(0.15, start)
  volume.gain.exponential_ramp_to_value_at_time(0.001, start + seconds)
  tone.connect(volume)
  volume.connect(context.destination)
  tone.start(start)
  tone.stop(start + seconds)
}
