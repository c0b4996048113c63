// Glass clinks as it's set down, and chimes as spots come right.
import browser
import storage
import ./rules/game { Game }

live setting = storage.slot("sound", true)
pub live is_on = @setting.value

// A browser allows sound only after a click or a key press, so this is made for the first note.
var audio: AudioContext? = none

// Any notes of a pentatonic scale sound well together, as a wind chime's do.
const scale = [523.25, 587.33, 659.25, 783.99, 880.0, 1046.5, 1174.66, 1318.51]

pub fn toggle() { @setting.set(not @is_on) }

pub fn announce_move(before: Game, after: Game) {
  if not @is_on { return }
  if after.all_spots_match() and not before.all_spots_match() {
    for beat, note in [0, 2, 3, 5, 4, 7] { strike(scale[note], 2.5, delay: 0.14 * F64(beat)) }
  } else if after.matched_count() > before.matched_count() {
    strike(scale[after.matched_count() * (scale.size - 1) / after.sketch.spots.size], 1.0)
  } else if after.hung_count() != before.hung_count() {
    strike(1900.0, 0.09)
  }
}

// After the first click or key press, a context that's still suspended wakes for its next note. A
// browser that can't say whether there's been one is taken to allow the note.
fn may_sound(context: AudioContext) -> Bool {
  context.state == :running
    or not navigator.supports("userActivation")
    or navigator.user_activation.has_been_active
}

// An overtone that's out of tune with the note is what makes it sound like glass.
fn strike(frequency: F64, seconds: F64, delay: F64 = 0.0) {
  if @audio is none and window.supports("AudioContext") { @audio = AudioContext() }
  context = @audio else return

  // A note that the browser won't play now would wait, and seem to praise some later move.
  if not may_sound(context) { return }
  start = context.current_time + delay
  for (ratio, loudness) in [(1.0, 0.07), (2.76, 0.02)] {
    tone = OscillatorNode(context, frequency: frequency * ratio)
    volume = GainNode(context)
    volume.gain.set_value_at_time(loudness, start)
    volume.gain.exponential_ramp_to_value_at_time(0.0005, start + seconds / ratio)
    tone.connect(volume)
    volume.connect(context.destination)
    tone.start(start)
    tone.stop(start + seconds)
  }
}
