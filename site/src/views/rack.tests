import test_tabs { BrowserTab, css, open_blank_tab, open_tab, wait }
import ./helpers { connect, shows_every_module }

with test_tabs

test "the whole patch is in view at any size of window" {
  tab = open_tab("/")
  for width in [1400, 390] {
    tab.resize(width, 800)
    wait(100ms)
    expect shows_every_module(tab) and not tab.overflows_horizontally(css("html"))
  }
}

test "the rack is panned and zoomed, and Show all brings it back" {
  tab = open_tab("/")
  speaker = css(".module.kind-speaker")
  before = tab.bounding_box(speaker)
  tab.point_at(css(".bench"), 10, 10)
  tab.pointer_down()
  tab.point_at(css(".bench"), 310, 10)
  tab.pointer_up()
  expect tab.bounding_box(speaker).x.is_near(before.x + 300.0, 0.1)
  tab.click("Zoom in")
  expect tab.bounding_box(speaker).width.is_near(before.width * 1.25, 0.1)
  expect not shows_every_module(tab)
  tab.click("Show all")
  expect tab.bounding_box(speaker) == before
}

test "Tidy puts a new module between the two that it joins" {
  tab = open_tab("/")
  tab.click("Add Echo")
  connect(tab, "Oscillator out", "Echo in")
  connect(tab, "Echo out", "Speaker in")
  tab.click("Tidy")
  expect tab.bounding_box("Oscillator out").x < tab.bounding_box("Echo in").x
  expect tab.bounding_box("Echo out").x < tab.bounding_box("Speaker in").x
  expect shows_every_module(tab)
  tab.click("Undo")
  expect shows_every_module(tab)
}

test "on a phone, the first patch is large enough to touch" {
  tab = open_blank_tab()
  tab.resize(390, 800)
  tab.visit("/")
  expect shows_every_module(tab) and tab.bounding_box("Speaker in").width > 18.0
}
