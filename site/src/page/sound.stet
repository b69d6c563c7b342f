// The patter of grains, and a few notes for each verdict. It's silent until it's asked for.
import browser
import ../motion/grains { Landing }
import ../motion/vessels { Vessel }
import ../rules/verdict { Verdict }

pub var is_on = false

// A browser allows sound only after a click or a key press, so this is made by the first.
var audio: AudioContext? = none

pub fn toggle() {
  @is_on = not @is_on
  if @audio is none and window.supports("AudioContext") { @audio = AudioContext() }
}

// `pitch` is in hertz, and `seconds` is how long a note takes to die away.
data Tone { pitch: F64, seconds: F64 }

table tone_of(vessel: Vessel) -> Tone {
  :left_pan or :right_pan => Tone { pitch: 2300, seconds: 0.07 }
  :jar                    => Tone { pitch: 3300, seconds: 0.04 }
  :counter or :scoop      => Tone { pitch: 800, seconds: 0.025 }
}

// Only the heaviest of the grains is heard, and heavier ones sound lower and louder.
pub fn patter(landings: [Landing]) {
  landing = landings.max_by(it => it.spice.carats) else return
  if not @is_on { return }
  (tone, heft) = (tone_of(landing.vessel), F64(landing.spice.carats).sqrt())
  pitch = tone.pitch * (0.85 + F64(Random.below(100)) * 0.005) / heft.sqrt()
  ring(Tone { ..tone, pitch }, 0.006 * heft, 0)
}

table tune(verdict: Verdict) -> List<F64> {
  :exact   => [587, 740, 880, 1175]
  :fair    => [587, 880]
  :refused => [311, 294]
}

pub fn announce(verdict: Verdict) {
  if not @is_on { return }
  for k, pitch in tune(verdict) { ring(Tone { pitch, seconds: 0.9 }, 0.1, F64(k) * 0.13) }
}

fn ring(tone: Tone, loudness: F64, delay: F64) {
  context = @audio else return
  start = context.current_time + delay
  note = OscillatorNode(context, frequency: tone.pitch, type: :triangle)
  volume = GainNode(context)
  volume.gain.set_value_at_time(loudness, start)
  volume.gain.exponential_ramp_to_value_at_time(0.0001, start + tone.seconds)
  note.connect(volume)
  volume.connect(context.destination)
  note.start(start)
  note.stop(start + tone.seconds)
}
