// A few small noises, which are made on the spot.
import browser
import storage

pub type Sound = dig | seen_dig | bigger_set | tiptoe | robbed | fooled | birdsong | fanfare

// A tune is the seconds between its notes, and their pitches in hertz. A 0 is a rest.
table tune(sound: Sound) -> (F64, List<Int>) {
  :dig        => (0.08, [150, 120, 160, 115, 140])
  :seen_dig   => (0.08, [150, 120, 160, 115, 0, 880, 1175])
  :bigger_set => (0.08, [150, 120, 160, 115, 0, 0, 523, 659, 784, 1047])
  :tiptoe     => (0.3, [0, 165, 196, 220, 233, 247, 233, 220])
  :robbed     => (0.2, [311, 294, 277, 220])
  :fooled     => (0.11, [392, 523, 659, 0, 523, 784])
  :birdsong   => (0.07, [1568, 2093, 0, 1568, 2349])
  :fanfare    => (0.13, [392, 392, 523, 659, 784, 0, 659, 784, 1047])
}

live muted = storage.slot("muted", false)
pub live is_on = not @muted.value

// A browser allows sound only after a click or a key press, so this is made for the first tune.
var audio: AudioContext? = none

pub fn toggle() { @muted.set(@is_on) }

pub fn play(sound: Sound) {
  if not @is_on { return }
  if @audio is none and window.supports("AudioContext") { @audio = AudioContext() }
  context = @audio else return
  (beat, pitches) = tune(sound)
  for i, pitch in pitches {
    if pitch > 0 {
      pluck(context, F64(pitch), context.current_time + F64(i) * beat, beat * 1.8)
    }
  }
}

fn pluck(context: AudioContext, pitch: F64, start: F64, seconds: F64) {
  tone = OscillatorNode(context, frequency: pitch, type: :triangle)
  volume = GainNode(context)

  // High notes sound louder, so they're played more softly.
  volume.gain.set_value_at_time(min(50.0 / pitch, 0.2), start)
  volume.gain.exponential_ramp_to_value_at_time(0.001, start + seconds)
  tone.connect(volume)
  volume.connect(context.destination)
  tone.start(start)
  tone.stop(start + seconds)
}
