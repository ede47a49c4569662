// The lobby's few noises, which are made on the spot.
import browser
import ./personnel

// A browser allows sound only after a click or a key press, so this is made for the first note.
var audio: AudioContext? = none

// The bell climbs a pentatonic scale as a streak goes on.
const bell_pitches = [523.3, 587.3, 659.3, 784.0, 880.0, 1046.5, 1174.7, 1318.5]

pub fn ring_bell(streak: Int) {
  play(bell_pitches[min(streak / 3, bell_pitches.size - 1)], :sine, seconds: 0.6, loudness: 0.16)
}

pub fn groan_and_hammer() {
  play(147.0, :sawtooth, seconds: 0.25)
  play(110.0, :sawtooth, seconds: 0.4, delay: 0.15)
  for blow in 0..3 {
    play(240.0, :square, seconds: 0.05, delay: 0.55 + 0.14 * F64(blow))
  }
}

pub fn open_door() { play(196.0, :triangle, seconds: 0.1) }

pub fn close_for_the_day(is_happy: Bool) {
  tune = if is_happy { [392.0, 523.3, 659.3, 784.0] } else { [392.0, 370.0, 349.2, 329.6] }
  for beat, pitch in tune {
    play(pitch, :triangle, seconds: 0.7, delay: 0.3 * F64(beat), loudness: 0.18)
  }
}

fn play(
  pitch: F64,
  wave: OscillatorType,
  seconds: F64 = 0.2,
  delay: F64 = 0.0,
  loudness: F64 = 0.07,
) {
  if personnel.is_muted { return }

  if @audio is none and window.supports("AudioContext") { @audio = AudioContext() }
  context = @audio else return
  start = context.current_time + delay
  tone = OscillatorNode(context, frequency: pitch, type: wave)
  volume = GainNode(context)
  volume.gain.set_value_at_time(loudness, start)
  volume.gain.exponential_ramp_to_value_at_time(0.001, start + seconds)
  tone.connect(volume)
  volume.connect(context.destination)
  tone.start(start)
  tone.stop(start + seconds)
}
