// The bar's noises, which are all made from plain tones.
import browser
import storage
import ./rules/plumbing { Ingredient }

pub type Sound = pour(Ingredient) | shake | jam | spoon | dump | bell | coins | fanfare

live muted = storage.slot("muted", false)
pub live is_muted = @muted.value

pub fn toggle() { @muted.set(not @is_muted) }

// A browser allows sound only after a click or a key press, so this is made for the first one.
var audio: AudioContext? = none

// The bottles are tuned to a pentatonic scale, so every word is a little tune.
table pitch_of(ingredient: Ingredient) -> F64 {
  :cherry => 261.63
  :mango  => 293.66
  :lime   => 329.63
  :soda   => 392.0
  :violet => 440.0
  :cream  => 523.25
}

// The ending's tune is played on the bottles.
const fanfare = [
  Ingredient.cherry,
  :lime,
  :soda,
  :cream,
  :soda,
  :violet,
  :soda,
  :lime,
  :mango,
  :lime,
  :soda,
  :violet,
  :cream,
]

// A tone slides from its pitch to `bend` times that. Its times are in seconds.
data Tone { pitch: F64, length: F64, volume: F64, bend: F64 = 1.0, delay: F64 = 0.0 }

fn tones_of(sound: Sound) -> List<Tone> {
  match sound {
    :pour(ingredient) => [
      Tone { pitch: 2400, length: 0.04, volume: 0.2, bend: 0.05 },
      Tone { pitch: pitch_of(ingredient), length: 0.45, volume: 0.14, delay: 0.1 },
    ]
    :shake => List.filled_by(8, beat => {
      Tone {
        pitch: F64(2600 + beat % 3 * 700),
        length: 0.05,
        volume: 0.07,
        delay: 0.5 + F64(beat) * 0.08,
      }
    })
    :jam => [Tone { pitch: 140, length: 0.15, volume: 0.25, bend: 0.6 }]
    :spoon => [
      Tone { pitch: 3136, length: 0.12, volume: 0.06 },
      Tone { pitch: 520, length: 0.15, volume: 0.1, bend: 0.4, delay: 0.45 },
    ]
    :dump => [Tone { pitch: 520, length: 0.45, volume: 0.14, bend: 0.2 }]
    :bell => [
      Tone { pitch: 1568, length: 1.2, volume: 0.1 },
      Tone { pitch: 2093, length: 1.4, volume: 0.08, delay: 0.1 },
    ]
    :coins => [
      Tone { pitch: 1976, length: 0.08, volume: 0.08 },
      Tone { pitch: 2637, length: 0.35, volume: 0.08, delay: 0.08 },
    ]
    :fanfare => List.filled_by(fanfare.size, beat => {
      length = if beat + 1 == fanfare.size { 2.0 } else { 0.5 }
      Tone { pitch: pitch_of(fanfare[beat]), length, volume: 0.14, delay: 0.6 + 0.2 * F64(beat) }
    })
  }
}

pub fn play(sound: Sound) {
  if @is_muted { return }
  if @audio is none and window.supports("AudioContext") { @audio = AudioContext() }
  context = @audio else return
  for tone in tones_of(sound) { play_tone(context, tone) }
}

fn play_tone(context: AudioContext, tone: Tone) {
  start = context.current_time + tone.delay
  end = start + tone.length
  wave = OscillatorNode(context, type: :triangle)
  wave.frequency.set_value_at_time(tone.pitch, start)
  wave.frequency.exponential_ramp_to_value_at_time(tone.pitch * tone.bend, end)
  volume = GainNode(context)
  volume.gain.set_value_at_time(tone.volume, start)
  volume.gain.exponential_ramp_to_value_at_time(0.001, end)
  wave.connect(volume)
  volume.connect(context.destination)
  wave.start(start)
  wave.stop(end)
}
