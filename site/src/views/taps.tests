// Which control a tap works.
import test_tabs { BrowserTab, css, wait }
import ./helpers { cord_count, listed, looked_at, module_names, open_example, tap_at, touch_screen }

with test_tabs

fn brass_on_a_phone() -> BrowserTab {
  tab = touch_screen()
  open_example(tab, "Brass lead")
  wait(500ms)
  tab
}

test "a tap on a cord that passes a module's × opens a close look, and removes nothing" {
  set_time_limit(120s)
  tab = brass_on_a_phone()
  tap_at(tab, (229.0, 402.0))
  expect looked_at(tab) == "Envelope out to Filter sweep in"
  expect cord_count(tab) == 10 and listed(tab) == []
}

test "a tap right on the × removes the module" {
  set_time_limit(120s)
  tab = brass_on_a_phone()
  tab.tap("Remove Envelope")
  expect cord_count(tab) == 7 and not module_names(tab).has("Envelope")
}
