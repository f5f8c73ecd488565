import test_tabs { BrowserTab, css, open_blank_tab, wait }
import ../patch/examples { one_tone }
import ../patch/helpers as patches
import ../patch/patch { Place }
import ./helpers {
  address_of, click_at, cord_count, looked_at, middle_of, pitch_cord, point_in_window, tone_cord,
  wave_in_window,
}

with test_tabs

fn open(address: Str = "/") -> BrowserTab {
  tab = open_blank_tab()
  tab.visit(address)
  tab.set_frame_rate(4)
  wait(600ms)
  tab
}

// The first patch, with a Filter that the pitch cord passes over at this height.
fn with_filter_under_cord(y: Int) -> BrowserTab {
  var patch = one_tone()
  filter = patches.add(edit patch, :filter)
  patch.adjust(1, :move(Place { x: -300, y: 32 }))
  patch.adjust(filter, :move(Place { x: 30, y: 200 - y }))
  open(address: address_of(patch))
}

fn cord_over(tab: BrowserTab, target: Str) -> (F64, F64) {
  box = tab.bounding_box(target)
  wave_in_window(tab, pitch_cord)
      .filter(it => box.y + 2.0 < it.1 < box.y + box.height - 2.0)
      .min_by(it => (it.0 - box.x - box.width / 2.0).abs())
    else panic("the cord doesn't cross it")
}

test "a click on a cord opens it, another cord moves the panel, and the bench does neither" {
  tab = open()
  (x, y) = middle_of(tab, pitch_cord)
  click_at(tab, (x, y + 40.0))
  expect looked_at(tab) is none
  for cord in [tone_cord, pitch_cord, pitch_cord] {
    click_at(tab, middle_of(tab, cord))
    expect looked_at(tab) == cord and tab.attribute(css(".cord.chosen"), "aria-label") == cord
  }

  rack = tab.bounding_box(css("#rack"))
  click_at(tab, (rack.x + 5.0, rack.y + 5.0))
  expect looked_at(tab) == pitch_cord and tab.is_disabled("Undo")
}

test "a button, a knob or a jack under a cord gets the press" {
  set_time_limit(120s)
  var tab = with_filter_under_cord(50)
  click_at(tab, cord_over(tab, "Filter middle"))
  expect tab.attribute("Filter middle", "aria-pressed") == "true" and looked_at(tab) is none
  tab = with_filter_under_cord(100)
  (x, y) = cord_over(tab, css(".kind-filter .dial:nth-child(2)"))
  point_in_window(tab, (x, y))
  tab.pointer_down()
  point_in_window(tab, (x, y - 90.0))
  tab.pointer_up()
  expect tab.attribute("Filter Ring", "aria-valuetext") == "80%" and looked_at(tab) is none
  click_at(tab, wave_in_window(tab, tone_cord)[3])
  expect tab.count(css(".loose")) == 1 and looked_at(tab) is none
}

test "a drag from a cord pans and a click opens it, over the bench or a module's bare part" {
  set_time_limit(120s)
  tab = with_filter_under_cord(180)
  is_on_module = each(false, true)
  before = tab.bounding_box("Speaker in")
  (x, y) = if is_on_module {
    cord_over(tab, css(".module.kind-filter"))
  } else {
    middle_of(tab, tone_cord)
  }

  point_in_window(tab, (x, y))
  tab.pointer_down()
  for step in [20.0, 40.0] { point_in_window(tab, (x + step, y)) }
  tab.pointer_up()
  expect tab.bounding_box("Speaker in").x.is_near(before.x + 40.0, 0.1) and looked_at(tab) is none
  click_at(tab, (x + 40.0, y))
  expect looked_at(tab) == if is_on_module { pitch_cord } else { tone_cord }
}

test "with a plug in her hand, a click on a cord drops the plug and opens nothing" {
  tab = open()
  tab.click("Oscillator pitch in")
  click_at(tab, middle_of(tab, tone_cord))
  expect cord_count(tab) == 1 and tab.count(css(".loose")) == 0 and looked_at(tab) is none
}
