import test_tabs { css, open_tab }
import ./helpers { connect, cord_count, has_cord, tone_cord }

with test_tabs

test "a module is moved by its title or the arrow keys" {
  tab = open_tab("/")
  speaker = css(".module.kind-speaker")
  before = tab.bounding_box(speaker)
  tab.point_at("Move Speaker", 60, 10)
  tab.pointer_down()
  tab.point_at("Move Speaker", 20, 10)
  tab.point_at("Move Speaker", 20, 10)
  tab.pointer_up()
  expect tab.bounding_box(speaker).x.is_near(before.x - 80.0, 2.0)
  tab.click("Undo")
  expect tab.bounding_box(speaker) == before
  tab.press_in("Move Speaker", "down")
  expect tab.bounding_box(speaker).y > before.y
}

test "removing a module takes only its own cords, and Undo brings them back" {
  tab = open_tab("/")
  tab.click("Add Filter")
  connect(tab, "Oscillator out", "Filter in")
  connect(tab, "Filter out", "Oscillator wobble in")
  tab.click("Filter out")
  tab.click("Remove Filter")
  expect has_cord(tab, tone_cord) and cord_count(tab) == 2
  expect tab.count(css(".loose, .inviting")) == 0
  tab.click("Undo")
  expect has_cord(tab, "Filter out to Oscillator wobble in, one sample late")
    and cord_count(tab) == 4
  expect tab.is_visible("Remove Filter") and not tab.is_visible("Remove Speaker")
}
