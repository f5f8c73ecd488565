// Measures a signal, and in particular whether there's anything in it to hear.
//
// Size alone can't say that, since a steady level or a slow wave may be large and still silent. So
// this follows the signal from peak to trough, and counts only swings that come quickly enough.
// It does the same for a dulled copy, in which nothing is left of a wave that's too high to hear.
import ./unit { samples_per_second }

// A signal that moves by no more than this counts as steady, and has no swing at all.
pub const steady_margin = 0.0005

// The limit of hearing. The speaker counts as silent below this swing, which is the first tone's at
// a Volume of 1.5%.
pub const hearing_threshold = 0.015

// A cord counts as dead below this swing, though it may be heard, so that the blame goes where a
// sound became faint. A live one is heard at any Volume that's too high to be blamed.
pub const live_cord_swing = 0.2

// The ear hears nothing slower than about 20 cycles a second.
pub const longest_cycle = samples_per_second / 20

// What a signal has done lately. `swing` is the largest of its quick swings, and `loudness` is how
// much of that could be heard.
pub data Levels { latest: F64 = 0.0, high: F64 = 0.0, swing: F64 = 0.0, loudness: F64 = 0.0 }

// There's a wave here, and most of it is too high to hear.
pub fn Levels.is_too_high(self) -> Bool { @swing >= hearing_threshold and @loudness < @swing / 2.0 }

// A meter remembers about a second, in quarters, so that a gap between notes isn't called silence.
const span_length = samples_per_second / 4
const spans_kept = 3

// The most that was seen in one span. The dulled copy's swing may be four times too large.
data Span { high: F64 = 0.0, swing: F64 = 0.0, dulled_swing: F64 = 0.0 }

fn Span.joined(self, other: Span) -> Span {
  Span {
    high: max(@high, other.high),
    swing: max(@swing, other.swing),
    dulled_swing: max(@dulled_swing, other.dulled_swing),
  }
}

pub type Meter {
  latest: F64 = 0.0,
  span: Span = Span {},
  span_age: Int = 0,
  earlier: List<Span> = [],
  age: Int = 0,
  whole: Followers = Followers {},
  dulled: Followers = Followers {},
  duller: Duller = Duller {},
}
  claim 0 <= @span_age <= span_length

// A ripple breaks a large swing into small ones. So at each size that matters, there's a follower
// that ignores anything smaller.
type Followers {
  fine: Follower = Follower { least: steady_margin },
  medium: Follower = Follower { least: hearing_threshold },
  coarse: Follower = Follower { least: live_cord_swing },
}

// A chain of four stages, each of which adds what it's given to what it was given last time. A
// sharper filter would ring, and so make a tone of a click. Each field is a stage's last input.
type Duller {
  into_first: F64 = 0.0,
  into_second: F64 = 0.0,
  into_third: F64 = 0.0,
  into_fourth: F64 = 0.0,
}

const duller_stages = 4

// Each stage makes 12,000 Hz larger by the square root of 2, so dividing by this brings that back
// to full size. It leaves under a fiftieth of 20,000 Hz, and a low tone four times too large.
const duller_gain = 4.0

fn Duller.next(edit self, sample: F64) -> F64 {
  first = sample + replace(edit @into_first, sample)
  second = first + replace(edit @into_second, first)
  third = second + replace(edit @into_third, second)
  fourth = third + replace(edit @into_fourth, third)
  fourth / duller_gain
}

// Goes from peak to trough of a signal, and takes no retreat of `least` or less for a turn.
type Follower {
  least: F64,
  is_rising: Bool = true,
  extreme: F64 = 0.0,  // The farthest that the signal has gone since it last turned.
  peak: F64 = 0.0,
  trough: F64 = 0.0,
  peaked_at: Int = -longest_cycle,
  was_quick: Bool = false,
}

pub fn Meter.new() -> Meter { Meter {} }

pub fn Meter.levels(self) -> Levels {
  var most = @span
  for span in @earlier { most = most.joined(span) }

  // Dulling enlarges a low tone, and no more can be heard than is there.
  loudness = min(most.dulled_swing, most.swing)
  Levels { latest: @latest, high: most.high, swing: most.swing, loudness }
}

// Gives true if this sample ends a quick cycle.
pub fn Meter.measure(edit self, sample: F64) -> Bool {
  if @span_age == span_length {
    @earlier.insert(0, @span)
    @earlier.truncate(spans_kept)
    @span_age = 0
  }

  if @span_age == 0 { @span = Span { high: sample } }
  @span_age += 1
  @age.increment_capped()
  swing = @whole.follow(sample, @age)

  // The copy means nothing until the duller has filled.
  dull = @duller.next(sample)
  dulled_swing = if @age > duller_stages { @dulled.follow(dull, @age) } else { 0.0 }
  @latest = sample
  if sample > @span.high { @span.high = sample }
  if swing > @span.swing { @span.swing = swing }
  if dulled_swing > @span.dulled_swing { @span.dulled_swing = dulled_swing }
  swing > 0.0
}

// This is zero except just after a turn. The other followers need only see the turning points.
fn Followers.follow(edit self, sample: F64, now: Int) -> F64 {
  point = @fine.turning_point(sample) else return 0.0
  max(@fine.swing_to(point, now), max(@medium.follow(point, now), @coarse.follow(point, now)))
}

fn Follower.follow(edit self, sample: F64, now: Int) -> F64 {
  point = @turning_point(sample) else return 0.0
  @swing_to(point, now)
}

// Gives the peak or trough that this sample has left behind, if there's one.
fn Follower.turning_point(edit self, sample: F64) -> F64? {
  retreat = if @is_rising { @extreme - sample } else { sample - @extreme }
  if retreat < 0.0 { @extreme = sample }
  if retreat <= @least { return none }
  @is_rising = not @is_rising
  replace(edit @extreme, sample)
}

// Only a peak ends a swing. One quick cycle may be a click, so it takes two in a row. The swing is
// the lesser of its fall and its rise, since the rest belongs to a slower wave.
fn Follower.swing_to(edit self, point: F64, now: Int) -> F64 {
  if @is_rising {
    @trough = point
    return 0.0
  }

  is_quick = now - replace(edit @peaked_at, now) <= longest_cycle
  was_quick = replace(edit @was_quick, is_quick)
  top = min(point, replace(edit @peak, point))
  if is_quick and was_quick { top - @trough } else { 0.0 }
}
