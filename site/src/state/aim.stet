// What a press is aimed at. A browser gives a touch to any small button that's near it, even if it
// landed on a cord or on another control, so the page decides for itself.
import browser
import math { tau }
import ../board/layout { Point }
import ../patch/patch { Cord }
import ./ground

// The whole piano is one control.
const controls = "button:not(.key), input, .dial, .keys"

// A finger that lands on nothing may have missed a control by this many pixels.
const reach = 12
const directions = 12

// The control that an element is part of, or else the element itself.
fn control_of(element: Element) -> Element { element.closest(controls) else element }

// Cords have no elements of their own to press, so on the ground it's the cord that's meant.
pub data Aim { element: Element, cord: Cord? }

pub fn Aim.of(target: Element, point: Point) -> Aim {
  cord = if target.matches(".ground") { ground.cord_at(point) } else { none }
  Aim { element: control_of(target), cord }
}

pub fn Aim.of_finger(point: Point) -> Aim? {
  under = control_of(try document.element_from_point(point.x, point.y))
  Aim.of(meant(point, under), point)
}

pub fn Aim.is_same(self, other: Aim) -> Bool {
  @element.is_same_node(other.element) and @cord == other.cord
}

pub fn Aim.is_target_of(self, event: Event) -> Bool {
  event.target_element is some(target) and @element.is_same_node(control_of(target))
}

pub fn Aim.is_ground(self) -> Bool { @element.matches(".ground") }
pub fn Aim.is_piano(self) -> Bool { @element.matches(".keys") }

fn meant(point: Point, under: Element) -> Element {
  // The second finger of a pinch isn't aiming at anything.
  if under.matches(controls) or ground.is_pressed { return under }
  (control, gap) = just_missed(point, under) else return under
  if under.matches(".ground") and ground.cord_at(point, pixels: gap) is not none {
    under
  } else {
    control
  }
}

// The nearest control that forgives a miss, and how far off it is.
fn just_missed(point: Point, under: Element) -> (Element, F64)? {
  for pixels in 2..=reach by 2 {
    for direction in 0..directions {
      (gap, angle) = (F64(pixels), tau * F64(direction) / F64(directions))
      (x, y) = (point.x + gap * angle.cos(), point.y + gap * angle.sin())
      control = document.element_from_point(x, y)?.closest(controls) else continue
      if forgives_miss(control, under) { return (control, gap) }
    }
  }

  none
}

// A jack hangs over its module's edge. Any other control is out of reach from beyond the module or
// bar that it's on, and the × has to be hit.
fn forgives_miss(control: Element, under: Element) -> Bool {
  if control.matches(".jack") { return under.closest("#rack") is not none }
  not control.matches(".remove") and (under.closest(".module") else under).contains(control)
}
