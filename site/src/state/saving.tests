import random
import test_tabs { BrowserTab, open_tab }
import ../patch/examples { Example }
import ../views/helpers {
  address_of, choose_entry, connect, has_cord, knob_values, listed, module_names, open_example,
  saved_patch, shown_patch, stored_entries,
}

with test_tabs

test "a patch is as it was left after a reload" {
  tab = open_tab("/")
  connect(tab, "Oscillator out", "Oscillator wobble in")
  tab.type("Speaker Volume", "25")
  tab.reload()
  expect has_cord(tab, "Oscillator out to Oscillator wobble in, one sample late")
  expect knob_values(tab, "Speaker") == ["25%"]
}

test "a knob that was turned just before a reload stays turned" {
  tab = open_tab("/")
  tab.type("Speaker Volume", "25")
  tab.reload()
  expect knob_values(tab, "Speaker") == ["25%"]
}

type Gesture = add | remove | plug | unplug | choose | turn | nudge | tidy | undo

test "every kind of change is saved as soon as it's made" {
  set_time_limit(120s)
  tab = open_tab("/")
  var unsaved = List<Gesture>()
  for gesture in Gesture.all {
    before = saved_patch(tab)
    match gesture {
      :add => tab.click("Add Noise")
      :remove => tab.click("Remove Keyboard")
      :plug => connect(tab, "Noise out", "Oscillator wobble in")
      :unplug => tab.press_in("Speaker in", "delete")
      :choose => tab.click("Oscillator saw")
      :turn => tab.press_in("Noise Size", "left")
      :nudge => tab.press_in("Move Noise", "down")
      :tidy => tab.click("Tidy")
      :undo => tab.click("Undo")
    }

    after = saved_patch(tab)
    if after == before or after != shown_patch(tab) { unsaved.push(gesture) }
  }

  expect unsaved == []
}

test "her patch is still there after she has only listened to an example" {
  set_time_limit(120s)
  tab = open_tab("/")
  tab.click("Add Noise")
  open_example(tab, "Acid line")
  tab.reload()
  expect module_names(tab) == ["Speaker", "Keyboard", "Oscillator", "Noise"]
}

// All that the browser holds, under whatever keys.
fn all_stored(tab: BrowserTab) -> Text {
  tab.stored_keys(:local).filter_map(name => tab.stored(:local, name)).join("\n")
}

test "turning a knob in an example doesn't destroy her patch" {
  set_time_limit(180s)
  tab = open_tab("/")
  tab.set_frame_rate(2)
  tab.click("Add Echo")
  open_example(tab, "Brass lead")
  usual = knob_values(tab, "Filter")
  tab.press_in("Filter Cutoff", "right")
  turned = knob_values(tab, "Filter")
  tab.reload()
  expect all_stored(tab).contains(`"kind":"echo"`)
  expect knob_values(tab, "Filter") == turned and turned != usual
  expect listed(tab) == ["Brass lead", "One tone"]
  before = stored_entries(tab)
  choose_entry(tab, "One tone")
  expect module_names(tab) == ["Speaker", "Keyboard", "Oscillator", "Echo"]
  open_example(tab, "North wind")
  expect listed(tab) == ["Brass lead", "One tone"]

  // Nor does changing the same example again, or undoing that.
  open_example(tab, "Brass lead")
  expect knob_values(tab, "Filter") == usual
  tab.press_in("Filter Ring", "right")
  expect listed(tab) == ["Brass lead 2", "Brass lead", "One tone"]
  for _ in 0..3 { tab.click("Undo") }
  expect module_names(tab) == ["Speaker", "Keyboard", "Oscillator", "Echo"]
  expect stored_entries(tab)[1..] == before
}

test "two tabs that change one entry each keep their own work" {
  set_time_limit(120s)
  first = open_tab("/")
  first.click("Add Echo")
  second = open_tab("/")
  first.click("Add Filter")
  second.click("Add Noise")
  second.reload()
  expect listed(second) == ["One tone 2", "One tone"]
  expect module_names(second)[3..] == ["Echo", "Noise"]
  choose_entry(second, "One tone")
  expect module_names(second)[3..] == ["Echo", "Filter"]
}

type Move = turn | example | link | start_over | reload

// Each turn sets the volume to a number of its own. A tab's last turn in each patch that it has had
// on the rack is her work, and has to be kept, unless a reload has let her carry on with it.
test "no work is lost, whatever is opened or changed afterward, in either of two tabs" {
  set_time_limit(180s)
  tabs = [open_tab("/"), open_tab("/")]
  for tab in tabs { tab.set_frame_rate(2) }
  var dice = random.new(each(1, 2, 3))
  var work = List<Text>(), showing: List<Text> = ["40%", "40%"]
  for volume in 1..25 {
    at = dice.below(2)
    tab = tabs[at]
    match [Move.turn, Move.all[dice.below(Move.all.size)]][dice.below(2)] {
      :turn => {
        tab.type("Speaker Volume", "{volume}")
        work = work.filter(it => it != showing[at]) + ["{volume}%"]
      }
      :example => open_example(tab, "North wind")
      :link => tab.visit(address_of(Example.computer.patch()))
      :start_over => open_example(tab, "Start over with one tone")
      :reload => tab.reload()
    }

    showing[at] = knob_values(tab, "Speaker")[0]
    stored = all_stored(tab).replace(".0]", "]")
    expect work.filter(it => not stored.contains(`["volume",` + it.replace("%", "]"))) == []
  }
}
