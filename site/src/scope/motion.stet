// What a cord's signal is doing, and the words for it.
import ../board/piano { note_name }
import ../patch/kinds { Input }
import ../synth/meter { longest_cycle, steady_margin }
import ../synth/notes { semitones_per_unit }
import ../synth/track { Extent, Recording, extent_length, window }
import ../synth/unit { middle_c, samples_per_second }
import ./pitch { pitch_of }

pub type Motion = steady(level: F64) | slow | tone(hertz: F64) | unpitched

// The newest extent may have only just begun, so half a second takes one more.
const extents_to_be_steady = samples_per_second / 2 / extent_length + 1

// A filter can leave this little of a tone, and it still has its pitch.
const least_swing = 1e-6

pub fn Motion.of(recording: Recording, earlier: Motion?) -> Motion {
  Recording { samples, history } = recording
  is_sound = has_quick_swings(samples)
  last_pitch = if earlier is some(:tone(hertz)) { some(hertz) } else { none }
  if is_sound and pitch_of(samples, earlier: last_pitch) is some(hertz) { return :tone(hertz) }
  lately = history[max(0, history.size - extents_to_be_steady)..]
  if Extent.around(lately).swing() > steady_margin {
    return if is_sound { :unpitched } else { :slow }
  }

  // A cord that has been still for all of its short life can't be judged yet.
  if lately.size < extents_to_be_steady { :unpitched } else { :steady(samples[samples.size - 1]) }
}

// Whether it ever rises through the middle of its range twice in a twentieth of a second.
fn has_quick_swings(samples: [F64]) -> Bool {
  extent = Extent.of(samples)
  if extent.swing() < least_swing { return false }
  var is_low = false, rose_at = -window
  for at, sample in samples {
    height = (sample - extent.low) / extent.swing()
    if height < 0.45 { is_low = true }
    if height > 0.55 and replace(edit is_low, false) {
      if at - replace(edit rose_at, at) <= longest_cycle { return true }
    }
  }

  false
}

// The heading, and what's added to it. `input` is the one that the cord goes into.
pub fn Motion.words(self, input: Input) -> List<Text> {
  match self {
    :steady(level) if input == :pitch => ["Steady at {two_decimals(level)}", semitones(level)]
    :steady(level) => ["Steady at {two_decimals(level)}"]
    :slow => ["Moving slowly"]
    :tone(hertz) => pitch_words(hertz)
    :unpitched => ["No steady pitch"]
  }
}

// A low pitch needs a decimal to be within 5 cents.
fn pitch_words(hertz: F64) -> List<Text> {
  exact = 12.0 * (hertz / middle_c).log2()
  [
    "{hertz.to_fixed(if hertz < 250.0 { 1 } else { 0 })} Hz",
    note_name(exact.round().to_int_clamped()),
    counted(((exact - exact.round()) * 100.0).round(), "cent"),
  ]
}

fn semitones(level: F64) -> Text {
  counted((level * semitones_per_unit).round_to(1), "semitone")
}

fn counted(number: F64, unit: Str) -> Text {
  sign = if number > 0.0 { "+" } else if number < 0.0 { "-" } else { "" }
  digits = number.abs().to_fixed(if number == number.round() { 0 } else { 1 })
  "{sign}{digits} {unit}{if number.abs() == 1.0 { "" } else { "s" }}"
}

// This never gives "-0.00".
pub fn two_decimals(value: F64) -> Text {
  if value.abs() < 0.005 { "0.00" } else { value.to_fixed(2) }
}
