// The sounds, which are all short tones that slide from one pitch to another.
import browser
import storage
import ./rules/game { Game }

live muting = storage.slot("is_muted", false)
pub live is_muted = @muting.value

// A browser allows sound only after a click or a key press, so this is made for the first tone.
var audio: AudioContext? = none

pub fn toggle() { @muting.set(not @is_muted) }

// The plover's peeps climb for as long as he believes her.
pub fn after_letter(game: Game) {
  if game.outcome == :lost {
    lament()
  } else if game.guess() is none {
    tone(220.0, 150.0, 0.14)
  } else {
    pitch = 784.0 * 1.1225.powi(game.typed.size)
    tone(pitch, pitch * 1.25, 0.09)
  }
}

pub fn after_word(game: Game) {
  match game.outcome {
    :won => for i, pitch in [784.0, 988.0, 1175.0, 1568.0] {
      tone(pitch, pitch * 1.06, 0.2, delay: F64(i) * 0.13)
    }
    :lost => lament()
    :playing if game.turns.last()?.verdict == :listed => tone(523.0, 659.0, 0.16)
    :playing => tone(196.0, 82.0, 0.4)
  }
}

fn lament() {
  for i, pitch in [392.0, 330.0, 262.0] { tone(pitch, pitch * 0.94, 0.35, delay: F64(i) * 0.22) }
}

fn tone(from: F64, to: F64, seconds: F64, delay: F64 = 0.0) {
  if @is_muted { return }
  if @audio is none and window.supports("AudioContext") { @audio = AudioContext() }
  context = @audio else return
  start = context.current_time + delay

  oscillator = OscillatorNode(context, type: :triangle)
  oscillator.frequency.set_value_at_time(from, start)
  oscillator.frequency.exponential_ramp_to_value_at_time(to, start + seconds)
  volume = GainNode(context)
  volume.gain.set_value_at_time(0.001, start)
  volume.gain.exponential_ramp_to_value_at_time(0.12, start + 0.015)
  volume.gain.exponential_ramp_to_value_at_time(0.001, start + seconds)

  oscillator.connect(volume)
  volume.connect(context.destination)
  oscillator.start(start)
  oscillator.stop(start + seconds)
}
