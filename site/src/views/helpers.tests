// Steps and questions that the page's tests share.
import json
import test_tabs { BrowserTab, css, open_blank_tab, wait }
import ../patch/entries { Entry }
import ../patch/examples { Example }
import ../patch/kinds { Kind }
import ../patch/link
import ../patch/patch { Patch, speaker_id }
import ../state/player { Audio }

// With no audio, the engine stays on the page's thread, where it follows a test's clock.
pub data NoAudio {}

pub NoAudio is Audio {
  fn is_supported(self) -> Bool { false }
}

// The first patch's two cords.
pub const pitch_cord = "Keyboard pitch out to Oscillator pitch in"
pub const tone_cord = "Oscillator out to Speaker in"

pub fn module_names(tab: BrowserTab) -> List<Text> { tab.texts(css(".module h2")) }

pub fn knob_values(tab: BrowserTab, module: Str) -> List<Text> {
  tab.texts(css("[aria-label='{module}'] .dial .value"))
}

pub fn has_cord(tab: BrowserTab, name: Str) -> Bool {
  tab.count(css(".cord[aria-label='{name}']")) == 1
}

pub fn points_of(tab: BrowserTab, polyline: Str) -> List<(F64, F64)> {
  text = tab.attribute(css(polyline), "points") else panic("nothing is drawn")
  text.words().list().map(pair => {
    (x, y) = pair.cut(',')
    (x.to_float() else panic("not a number"), y?.to_float() else panic("not a number"))
  })
}

pub fn drawn_wave(tab: BrowserTab, cord: Str) -> List<(F64, F64)> {
  points_of(tab, ".cord[aria-label='{cord}'] .waveform")
}

// Where a cord's wave is drawn, in pixels from the window's corner.
pub fn wave_in_window(tab: BrowserTab, cord: Str) -> List<(F64, F64)> {
  origin = tab.bounding_box(css(".cords"))
  scale = tab.bounding_box(css(".module.kind-speaker")).width / 172.0 / 10.0
  drawn_wave(tab, cord).map(((x, y)) => (origin.x + x * scale, origin.y + y * scale))
}

// Moves the mouse to a point of the window.
pub fn point_in_window(tab: BrowserTab, point: (F64, F64)) {
  rack = tab.bounding_box(css("#rack"))
  tab.point_at(css("#rack"), point.0 - rack.x, point.1 - rack.y)
}

pub fn middle_of(tab: BrowserTab, cord: Str) -> (F64, F64) {
  points = wave_in_window(tab, cord)
  points[points.size / 2]
}

pub fn click_at(tab: BrowserTab, point: (F64, F64)) {
  point_in_window(tab, point)
  tab.pointer_down()
  tab.pointer_up()
}

// The title of the close look, if it's open.
pub fn looked_at(tab: BrowserTab) -> Text? { tab.texts(css(".close-look h2")).first() }

// The usual number of points from one crest of a drawn wave to the next. A sound is drawn with
// 6,000 points to the second.
pub fn wavelength(points: [(F64, F64)]) -> F64 {
  var crests = List<Int>()
  for at in 20..points.size - 20 {
    if points[at - 1].1 > points[at].1 and points[at].1 <= points[at + 1].1 { crests.push(at) }
  }

  F64(crests[crests.size - 1] - crests[0]) / F64(crests.size - 1)
}

pub fn cord_count(tab: BrowserTab) -> Int { tab.count(css(".cord")) }

pub fn connect(tab: BrowserTab, from: Str, to: Str) {
  tab.click(from)
  tab.click(to)
}

pub fn shows_every_module(tab: BrowserTab) -> Bool {
  rack = tab.bounding_box(css("#rack"))
  tab.bounding_boxes(css(".module")).all(box => {
    rack.x <= box.x <= rack.x + rack.width - box.width
      and rack.y <= box.y <= rack.y + rack.height - box.height
  })
}

pub fn open_example(tab: BrowserTab, title: Str) {
  tab.click("Examples")
  tab.click(title)
}

pub fn address_of(patch: Patch) -> Text { "/#{link.to_fragment(patch)}" }

// The patch that the page shows, by way of its link.
pub fn shown_patch(tab: BrowserTab) -> Patch? {
  tab.click("Copy a link to this patch")
  link.from_fragment(try (try tab.copied()).cut('#').1)
}

// What the browser holds, with the last changed first.
pub fn stored_entries(tab: BrowserTab) -> List<Entry> {
  entries =
    tab.stored_keys(:local).filter_map(id => json.try_decode<Entry>(try tab.stored(:local, id)))
  entries.sorted_by(entry => -entry.changed)
}

pub fn saved_patch(tab: BrowserTab) -> Patch? { stored_entries(tab).first()?.patch }

pub fn listed(tab: BrowserTab) -> List<Text> {
  tab.click("My patches")
  names = tab.texts(css("dialog li .title"))
  tab.click("Close")
  names
}

pub fn choose_entry(tab: BrowserTab, name: Str) {
  tab.click("My patches")
  tab.click(css("dialog li .title", text: name))
}

pub fn rename_entry(tab: BrowserTab, name: Str, new_name: Str) {
  tab.click("My patches")
  tab.click("Rename {name}")
  tab.type("Name", new_name)
  for button in ["Rename", "Close"] { tab.click(button) }
}

pub fn delete_entry(tab: BrowserTab, name: Str) {
  for button in ["My patches", "Delete {name}", "Delete", "Close"] { tab.click(button) }
}

// The first patch, and one of each other module.
pub fn add_the_rest(tab: BrowserTab) {
  for kind in Kind.all {
    if not module_names(tab).has(kind.label) { tab.click("Add {kind.label}") }
  }
}

// The Speaker's screen has the limit of 0.5 at a height of 24.
pub fn output_peak(tab: BrowserTab) -> F64 {
  (points_of(tab, ".screen polyline").map(point => point.1.abs()).max() else 0.0) / 48.0
}

// A fresh browser with a touch screen, which is a phone's unless its size is given.
pub fn touch_screen(
  width: Int = 390,
  height: Int = 844,
  address: Str = "/",
  browser: Str = "tab",
  frame_rate: Int = 4,
) -> BrowserTab {
  tab = open_blank_tab(browser: browser)
  tab.add_touch_screen()
  tab.resize(width, height)
  tab.visit(address)
  tab.set_frame_rate(frame_rate)
  wait(500ms)
  tab
}

pub fn on_a_phone(example: Example) -> BrowserTab {
  touch_screen(address: address_of(example.patch()))
}

pub fn tap_at(tab: BrowserTab, point: (F64, F64), finger: Int = 1) {
  tab.finger_down(css("body"), point.0, point.1, finger: finger)
  tab.finger_up(finger: finger)
}

// The modules that are dimmed, which have to be those that say so and whose switch is on.
pub fn bypassed(tab: BrowserTab) -> List<Text> {
  names = tab.texts(css(".module.bypassed h2"))
  expect tab.texts(css(".module:has(.notice) h2")) == names
  expect tab.texts(css(".module:has(.bypass[aria-pressed=true]) h2")) == names
  expect tab.is_visible("Bypassed") == not names.is_empty()
  names
}

pub fn volume_of(patch: Patch) -> F64 { patch.modules[speaker_id].value(:volume) }
