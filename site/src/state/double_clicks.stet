// Tells whether a press is the second half of a double click or a double tap.
import ../board/layout { Point }
import ./aim { Aim }

// The two clicks of a double one are at most this many milliseconds apart, and this many pixels. A
// finger is less exact, so its second tap may be farther off.
const longest_gap = 400.0
const same_spot = 6.0
const finger_spot = 20.0

// How a press is related to the click before it.
pub type Relation =
  | unrelated  // It's meant for something else.
  | repeated   // It has the same aim, but it's too late or too far off to pair up, or it's a third.
  | second     // It has the same aim, and makes a double click.
  | stray      // It would have made one, but something else has come under the pointer.

pub data Click { aim: Aim, point: Point, relation: Relation, ended_at: F64 }

var previous: Click? = none

pub fn remember(take click: Click) { @previous = click }

// A stray press isn't remembered, since the one after it is no better aimed. It only keeps the
// first click fresh.
pub fn prolong(now: F64) {
  if edit @previous is some(click) { click.ended_at = now }
}

pub fn relation_of(aim: Aim, point: Point, time: F64, is_finger: Bool) -> Relation {
  first = @previous else return :unrelated
  distance = first.point.distance_to(point)
  reach = if is_finger { finger_spot } else { same_spot }
  is_close = time - first.ended_at <= longest_gap and distance <= reach
  if first.aim.is_same(aim) {
    return if is_close and first.relation != :second { :second } else { :repeated }
  }

  // On a phone, two buttons may be closer together than a double tap. So a tap that's a little way
  // off is stray only if the first has changed what's there.
  if is_close and (distance <= same_spot or first.has_lost_its_aim()) { :stray } else { :unrelated }
}

fn Click.has_lost_its_aim(self) -> Bool { Aim.of_finger(@point)?.is_same(@aim) != true }
