// A handover rings a note that's higher the nearer it is to the drain. So a line that's in rhythm
// plays the same little tune over and over, and one in chaos doesn't.
import browser
import storage
import ./rules/floor { walk_length }
import ./rules/shift { Happening }

// Two octaves of a pentatonic scale, in hertz, so that no two notes clash.
const scale = [261.6, 293.7, 329.6, 392.0, 440.0, 523.3, 587.3, 659.3, 784.0, 880.0]

live muted = storage.slot("muted", false)
pub live is_on = not @muted.value

var audio: AudioContext? = none

pub fn toggle() { @muted.set(@is_on) }

// A browser allows sound only after a click or a key press, so this is called from one.
pub fn wake() {
  if @audio is none and window.supports("AudioContext") { @audio = AudioContext() }
}

pub fn play(happening: Happening) {
  if not @is_on { return }
  match happening.event {
    :handover(_, at) => ring(note_at(at), note_at(at), 0.5, 0.07)
    :dip => ring(180.0, 420.0, 0.12, 0.04)
    :tip => ring(330.0, 130.0, 0.22, 0.04)
    :bump(_) => ring(140.0, 70.0, 0.12, 0.14)
    :slip(_) => ring(900.0, 110.0, 0.4, 0.07)
  }
}

fn note_at(at: Int) -> F64 { scale[at * scale.size / (walk_length + 1)] }

expect [0, 4000, 4001, 8000].map(note_at) == [261.6, 440.0, 523.3, 880.0]

// Slides from one pitch to another as it dies away.
fn ring(from: F64, to: F64, seconds: F64, loudness: F64) {
  context = @audio else return
  now = context.current_time
  tone = OscillatorNode(context, frequency: from, type: :sine)
  tone.frequency.set_value_at_time(from, now)
  tone.frequency.exponential_ramp_to_value_at_time(to, now + seconds)
  volume = GainNode(context)
  volume.gain.set_value_at_time(0.0, now)
  volume.gain.linear_ramp_to_value_at_time(loudness, now + 0.008)
  volume.gain.exponential_ramp_to_value_at_time(0.001, now + seconds)
  tone.connect(volume)
  volume.connect(context.destination)
  tone.start(now)
  tone.stop(now + seconds)
}
