// A thump for each stamp, and two honks for an approval.
import browser
import storage
import ./procedure { Stamp }

live preference = storage.slot("has-sound", true, shows_notice: false)
pub live is_on = @preference.value

// A browser allows sound only after a click or a key press, so this is made for the first stamp.
var audio: AudioContext? = none

pub fn toggle() { @preference.set(not @is_on) }

pub fn play(stamp: Stamp) {
  if not @is_on { return }
  if @audio is none and window.supports("AudioContext") { @audio = AudioContext() }
  context = @audio else return

  thump(context)
  if stamp is :approved {
    honk(context, 0.45)
    honk(context, 0.68)
  }
}

// The thump waits for the stamp's animation to land.
fn thump(context: AudioContext) {
  tone = OscillatorNode(context, frequency: 170.0, type: :triangle)
  fall_away(context, tone, Fall { delay: 0.15, pitch: 45.0, loudness: 0.4 })
}

fn honk(context: AudioContext, delay: F64) {
  tone = OscillatorNode(context, frequency: 440.0, type: :sawtooth)
  fall_away(context, tone, Fall { delay, pitch: 350.0, loudness: 0.12 })
}

// After `delay` seconds, a tone slides down to `pitch` as it fades.
data Fall { delay: F64, pitch: F64, loudness: F64 }

fn fall_away(context: AudioContext, tone: OscillatorNode, fall: Fall) {
  start = context.current_time + fall.delay
  end = start + 0.18
  tone.frequency.set_value_at_time(tone.frequency.value, start)
  tone.frequency.exponential_ramp_to_value_at_time(fall.pitch, end)

  volume = GainNode(context)
  volume.gain.set_value_at_time(fall.loudness, start)
  volume.gain.exponential_ramp_to_value_at_time(0.01, end)

  tone.connect(volume)
  volume.connect(context.destination)
  tone.start(start)
  tone.stop(end)
}
