// Where the keys are, in the typewriter's own units.
import ../rules/plumbing { Letter, letters_of }

pub type Key = letter(Letter) | spoon | dump | carriage_return

pub data Keycap { key: Key, x: F64, y: F64, width: F64 = key_size }

pub const key_size = 46.0
const gap = 8.0

pub const keycaps: List<Keycap> = row("qwertyuiop", 57, 196)
  + row("asdfghjkl", 80, 248)
  + row("zxcvbnm", 124, 300)
  + [
    Keycap { key: :spoon, x: 489, y: 144, width: 100 },
    Keycap { key: :dump, x: 59, y: 300, width: 66 },
    Keycap { key: :carriage_return, x: 528, y: 300, width: 94 },
  ]

fn row(letters: Str, left: F64, y: F64) -> List<Keycap> {
  var caps = List<Keycap>()
  for at, letter in letters_of(letters) {
    caps.push(Keycap { key: :letter(letter), x: left + F64(at) * (key_size + gap), y })
  }

  caps
}

// A key takes the gap around it too, so that a finger can't fall between two.
pub fn key_at(x: F64, y: F64) -> Key? {
  hit = keycaps.first_where(cap => {
    (x - cap.x).abs() <= (cap.width + gap) / 2.0 and (y - cap.y).abs() <= (key_size + gap) / 2.0
  })

  hit?.key
}

expect keycaps.all(cap => key_at(cap.x + 20.0, cap.y - 20.0) == cap.key)
expect key_at(300, 100) is none

expect letters_of("abcdefghijklmnopqrstuvwxyz")
  .all(letter => keycaps.count(cap => cap.key == :letter(letter)) == 1)
