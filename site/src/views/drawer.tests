import test_tabs { css, open_tab }
import ./helpers { module_names, shows_every_module }

with test_tabs

test "each click adds a module with a name of its own, in view and clear of the others" {
  tab = open_tab("/")
  for name in ["Oscillator", "Sequencer", "Filter"] { tab.click("Add {name}") }
  expect module_names(tab)[3..] == ["Oscillator 2", "Sequencer", "Filter"]
  boxes = tab.bounding_boxes(css(".module"))
  expect boxes.all(box => boxes.count(other => other.overlaps(box)) == 1)
  expect shows_every_module(tab)
}

test "a double click adds two modules, and one on Undo takes both away" {
  tab = open_tab("/")
  tab.resize(1400, 900)
  tab.double_click("Add Noise")
  expect module_names(tab)[3..] == ["Noise", "Noise 2"]
  tab.double_click("Undo")
  expect module_names(tab) == ["Speaker", "Keyboard", "Oscillator"]
}

test "a module lands where it's dropped, unless that's outside the rack" {
  tab = open_tab("/")
  tab.drag("Add Echo", css("h1"))
  expect module_names(tab).size == 3
  tab.point_at("Add Echo", 20, 20)
  tab.pointer_down()
  tab.point_at(css(".bench"), 300, 20)
  tab.pointer_up()
  echo = tab.bounding_box(css(".module.kind-echo"))
  expect (echo.x + echo.width / 2.0).is_near(tab.bounding_box(css(".bench")).x + 300.0, 1.0)
}

test "a full rack says so, until there's room again" {
  tab = open_tab("/")
  for _ in 0..21 { tab.click("Add Noise") }
  expect tab.is_disabled("Add Echo")
  expect tab.is_visible("The rack is full. Remove a module to add another.")
  tab.click("Remove Noise 7")
  expect tab.is_enabled("Add Echo")
}

test "on a phone that's held sideways, the drawer is still there" {
  tab = open_tab("/")
  tab.resize(800, 380)
  expect tab.bounding_box(css("aside")).height >= tab.bounding_box("Add Oscillator").height
  expect tab.bounding_box("Add Oscillator").height >= 32.0
}
