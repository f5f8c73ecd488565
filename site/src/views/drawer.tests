import test_tabs { css, open_tab }
import ./helpers { connect, cord_count, has_cord, module_names, shows_every_module, tone_cord }

with test_tabs

test "each click adds a module with a name of its own, in view and clear of the others" {
  tab = open_tab("/")
  for name in ["Oscillator", "Sequencer", "Filter"] { tab.click("Add {name}") }
  expect module_names(tab)[3..] == ["Oscillator 2", "Sequencer", "Filter"]
  boxes = tab.bounding_boxes(css(".module"))
  expect boxes.all(box => boxes.count(other => other.overlaps(box)) == 1)
  expect shows_every_module(tab)
}

test "a module lands where it's dropped, unless that's outside the rack" {
  tab = open_tab("/")
  tab.drag("Add Echo", css("h1"))
  expect module_names(tab).size == 3
  tab.point_at("Add Echo", 20, 20)
  tab.pointer_down()
  tab.point_at(css(".bench"), 300, 20)
  tab.pointer_up()
  echo = tab.bounding_box(css(".module.kind-echo"))
  expect (echo.x + echo.width / 2.0).is_near(tab.bounding_box(css(".bench")).x + 300.0, 1.0)
}

test "removing a module takes only its own cords, and Undo brings them back" {
  tab = open_tab("/")
  tab.click("Add Filter")
  connect(tab, "Oscillator out", "Filter in")
  connect(tab, "Filter out", "Oscillator wobble in")
  tab.click("Filter out")
  tab.click("Remove Filter")
  expect has_cord(tab, tone_cord) and cord_count(tab) == 2
  expect tab.count(css(".loose, .inviting")) == 0
  tab.click("Undo")
  expect has_cord(tab, "Filter out to Oscillator wobble in, one sample late")
    and cord_count(tab) == 4
  expect tab.is_visible("Remove Filter") and not tab.is_visible("Remove Speaker")
}

test "a module is moved by its title or the arrow keys" {
  tab = open_tab("/")
  speaker = css(".module.kind-speaker")
  before = tab.bounding_box(speaker)
  tab.point_at("Move Speaker", 60, 10)
  tab.pointer_down()
  tab.point_at("Move Speaker", 20, 10)
  tab.point_at("Move Speaker", 20, 10)
  tab.pointer_up()
  expect tab.bounding_box(speaker).x.is_near(before.x - 80.0, 2.0)
  tab.click("Undo")
  expect tab.bounding_box(speaker) == before
  tab.press_in("Move Speaker", "down")
  expect tab.bounding_box(speaker).y > before.y
}

test "a full rack says so, until there's room again" {
  tab = open_tab("/")
  for _ in 0..21 { tab.click("Add Noise") }
  expect tab.is_disabled("Add Echo")
  expect tab.is_visible("The rack is full. Remove a module to add another.")
  tab.click("Remove Noise 7")
  expect tab.is_enabled("Add Echo")
}

test "on a phone that's held sideways, the drawer is still there" {
  tab = open_tab("/")
  tab.resize(800, 380)
  expect tab.bounding_box(css("aside")).height >= tab.bounding_box("Add Oscillator").height
  expect tab.bounding_box("Add Oscillator").height >= 32.0
}
