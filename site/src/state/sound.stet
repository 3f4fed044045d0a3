// Each move in a chain rings the next note of a scale, so a long one can be heard climbing.
import browser
import storage

live muted = storage.slot("muted", false)

pub live is_on = not @muted.value

// A browser allows sound only after a click or a key press, so this is made for the first note.
var audio: AudioContext? = none

const middle_c = 261.63
const pentatonic = [0, 2, 4, 7, 9]

pub fn toggle() { @muted.set(@is_on) }

pub fn thud() { ring(middle_c / 2.0, seconds: 0.2) }

pub fn move_in(moves_before: Size) { ring(pitch(moves_before)) }

pub fn flourish(moves: Size) {
  for note in 0..=moves { ring(pitch(note), delay: 0.06 * F64(note)) }
}

fn pitch(note: Size) -> F64 {
  semitones = 12 * (note / pentatonic.size) + pentatonic[note % pentatonic.size]
  middle_c * (F64(semitones) / 12.0).exp2()
}

expect [0, 3, 5].map(note => pitch(note).round()) == [262.0, 392.0, 523.0]

fn ring(frequency: F64, seconds: F64 = 0.7, delay: F64 = 0.0) {
  if @is_on { Speaker.play(frequency, seconds, delay) }
}

// This is a port so that a test can listen.
pub port Speaker {
  play(frequency: F64, seconds: F64, delay: F64)
}

pub data WebAudio {}

pub WebAudio is Speaker {
  fn play(self, frequency: F64, seconds: F64, delay: F64) {
    if sound.audio is none and window.supports("AudioContext") { sound.audio = AudioContext() }
    context = sound.audio else return
    start = context.current_time + delay
    tone = OscillatorNode(context, frequency: frequency, type: :triangle)
    volume = GainNode(context)
    volume.gain.set_value_at_time(0.14, start)
    volume.gain.exponential_ramp_to_value_at_time(0.001, start + seconds)
    tone.connect(volume)
    volume.connect(context.destination)
    tone.start(start)
    tone.stop(start + seconds)
  }
}
