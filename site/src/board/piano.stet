// The layout of the piano's two octaves. A key is numbered in semitones from the leftmost.

pub const white_key_count = 15

// A black key covers this much of the piano's height.
pub const black_length = 0.6

// These are typed for the first keys. They go by position, whatever the keyboard's language.
const letters = ["A", "W", "S", "E", "D", "F", "T", "G", "Y", "H", "U", "J", "K", "O", "L", "P"]
const names = ["C", "C♯", "D", "D♯", "E", "F", "F♯", "G", "G♯", "A", "A♯", "B"]

// `left` and `width` are in white keys.
pub data PianoKey { key number: Int, is_black: Bool, left: F64, width: F64, letter: Text }

pub const piano_keys = lay_out()

fn lay_out() -> List<PianoKey> {
  var keys = List<PianoKey>(), edge = 0.0
  for number in 0..=24 {
    is_black = number % 12 is 1 | 3 | 6 | 8 | 10
    (left, width) = if is_black { (edge - 0.3, 0.6) } else { (edge, 1.0) }
    keys.push(PianoKey { number, is_black, left, width, letter: letters.get(number) else "" })
    if not is_black { edge += 1.0 }
  }

  keys
}

// `across` and `down` are fractions of the piano's size.
pub fn key_at(across: F64, down: F64) -> Int? {
  x = across * F64(white_key_count)
  under = piano_keys.filter(it => it.left <= x < it.left + it.width)
  if down < black_length and under.first_where(it => it.is_black) is some(black) {
    return black.number
  }

  under.first_where(it => not it.is_black)?.number
}

pub fn key_typed_by(code: Str) -> Int? {
  piano_keys.first_where(it => "Key{it.letter}" == code)?.number
}

// `note` is in semitones from middle C, which is C4.
pub fn note_name(note: Int) -> Text { "{names[note.floor_mod(12)]}{4 + note.floor_div(12)}" }
