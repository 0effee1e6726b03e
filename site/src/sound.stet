// The sounds of a throw, which are made up on the spot from sliding tones.
import browser
import storage
import ./game
import ./rules/grades { stars }
import ./rules/tosses { cutting_seconds }
import ./views/scissors { snip_count }

const chord = [392.0, 523.25, 659.25, 783.99]

live setting = storage.slot("sound", true)
pub live is_on = @setting.value

// A browser allows sound only after a click or a key press, so this is made for the first note.
var audio: AudioContext? = none

pub fn toggle() { @setting.set(not @is_on) }

// Each phase cuts off the one before, so skipping ahead also stops the scissors.
task accompany {
  restart on game.phase, game.commission

  // The cutout that a profile opens with comes from no throw, and gets no chord.
  if game.sitting.toss is none { return }
  match game.phase {
    :flying => tone(180, 420, 0.5)
    :cutting => {
      tone(110, 45, 0.2)
      for _ in 0..snip_count {
        tone(5200, 2200, 0.04)
        await sleep(Duration.from_ms((cutting_seconds * 1000.0).to_int_clamped()) / snip_count)
      }
    }
    :finished => {
      cutout = game.laid else return
      for note in chord[..=stars(cutout.score)] {
        tone(note, note, 0.9)
        await sleep(110ms)
      }
    }
    :flashing | :flying_on | :laying => return
  }
}

// A step can set off the flash too, so its sound follows the light and not the phase.
task pop {
  run while game.is_flashing

  tone(1800, 70, 0.2)
}

fn tone(from_hertz: F64, to_hertz: F64, seconds: F64) {
  if not @is_on { return }
  if @audio is none and window.supports("AudioContext") { @audio = AudioContext() }
  context = @audio else return
  (start, end) = (context.current_time, context.current_time + seconds)
  wave = OscillatorNode(context, type: :triangle)
  wave.frequency.set_value_at_time(from_hertz, start)
  wave.frequency.exponential_ramp_to_value_at_time(to_hertz, end)
  volume = GainNode(context)
  volume.gain.set_value_at_time(0.12, start)
  volume.gain.exponential_ramp_to_value_at_time(0.001, end)
  wave.connect(volume)
  volume.connect(context.destination)
  wave.start(start)
  wave.stop(end)
}
