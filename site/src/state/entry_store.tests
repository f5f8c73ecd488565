import random
import test_tabs { BrowserTab, open_blank_tab, open_tab }
import ../patch/examples { Example }
import ../views/helpers {
  choose_entry, delete_entry, has_cord, knob_values, listed, module_names, open_example,
  rename_entry, saved_patch, shown_patch, stored_entries, volume_of,
}

with test_tabs

fn with_old_save(is_full: Bool = false) -> BrowserTab {
  tab = open_blank_tab()
  tab.store(:local, old_key, json.encode(Example.wind.patch()))
  tab.set_storage_full(is_full)
  tab.visit("/")
  tab
}

test "the one patch that used to be saved opens as before, and is listed once" {
  set_time_limit(120s)
  tab = with_old_save()
  expect shown_patch(tab) == Example.wind.patch() and listed(tab) == ["My patch"]
  tab.click("Add Folder")
  tab.reload()
  expect module_names(tab).has("Folder") and listed(tab) == ["My patch"]
}

test "it still opens if there's no room to list it, and is listed once there is" {
  set_time_limit(120s)
  tab = with_old_save(is_full: true)
  expect shown_patch(tab) == Example.wind.patch()
  tab.set_storage_full(false)
  tab.reload()
  expect saved_patch(tab) == Example.wind.patch() and listed(tab) == ["My patch"]
}

test "a saved patch whose names clash is kept, under names that don't" {
  tab = open_tab("/")
  twins = json.encode(Example.brass.patch()).replace(`"number":2`, `"number":1`)
  tab.store(:local, "patch", twins)
  tab.reload()
  expect module_names(tab)[..4] == ["Speaker", "Keyboard", "Oscillator 2", "Oscillator 3"]
  expect has_cord(tab, "Oscillator 3 out to Mixer 4 B in")
}

test "an unreadable entry costs her no other, and is left as it is" {
  set_time_limit(120s)
  tab = open_tab("/")
  tab.click("Add Echo")
  [kept] = tab.stored_keys(:local) else panic("there's one entry")
  open_example(tab, "North wind")
  tab.click("Add Noise")
  damaged = tab.stored_keys(:local).first_where(id => id != kept) else panic("there are two")
  tab.store(:local, damaged, `{"name":"North wind","changed":9,"patch":{"modules":[]`)
  other = open_tab("/")
  expect listed(other) == ["One tone"] and module_names(other)[3..] == ["Echo"]
  tab.click("Add Folder")
  expect listed(other) == ["North wind", "One tone"]
  expect tab.stored(:local, damaged)?.ends_with(`"modules":[]`) == true
}

test "a tab that slept through another's change doesn't write over it" {
  set_time_limit(120s)
  tab = open_tab("/")
  tab.click("Add Echo")
  theirs = Entry { name: "One tone", changed: 5, patch: Example.wind.patch() }
  tab.store(:local, tab.stored_keys(:local)[0], json.encode(theirs), is_heard: false)
  tab.click("Add Noise")
  expect stored_entries(tab)[1..] == [theirs] and listed(tab) == ["One tone 2", "One tone"]
}

// A plain model of the list and of each tab. Every edit sets the volume to a number of its own, so
// that stands for the whole patch. The list has the last changed first.
data Kept { id: Int, name: Text, volume: F64 }
data Opened { id: Int?, name: Text }
data ModelTab { opened: List<Opened>, steps: List<(Int, F64)>, at: Int = 0 }

fn loaded(list: [Kept]) -> ModelTab {
  last = list.first()
  opened = Opened { id: last?.id, name: last?.name else "One tone" }
  ModelTab { opened: [opened], steps: [(0, last?.volume else 40.0)] }
}

fn ModelTab.push(edit self, step: (Int, F64)) {
  @steps = @steps[..=@at] + [step]
  @at += 1
}

fn ModelTab.open(edit self, opened: Opened, volume: F64) {
  (now, showing) = @steps[@at]
  is_same = @opened[now].id == opened.id and @opened[now].name == opened.name
  if is_same and showing == volume { return }
  @opened.push(opened)
  @push((@opened.size - 1, volume))
}

// Saves the step that the tab has come to, if it came by an edit.
fn ModelTab.arrive(edit self, edit list: List<Kept>, from: (Int, F64), new_id: Int) {
  (now, volume) = @steps[@at]
  if now != from.0 or volume == from.1 { return }
  own = copy @opened[now]
  if not list.any(it => it.id == own.id and it.volume == from.1) {
    names = [own.name] + range_of(2, 99).map(number => "{own.name} {number}")
    name = names.first_where(free => not list.any(it => it.name == free)) else panic("one is free")
    @opened[now] = Opened { id: new_id, name }
  }

  kept = Kept { id: @opened[now].id else panic("it's saved"), name: @opened[now].name, volume }
  list = [kept] + list.filter(it => it.id != kept.id)
}

fn range_of(low: Int, high: Int) -> List<Int> { List.filled_by(high - low, at => low + at) }

type Deed = turn | example | choose | undo | redo | reload | rename | delete

const deeds: List<Deed> = Deed.all + [:turn, :turn, :turn, :undo, :undo]

test "the list and both tabs follow a plain model, whatever she does in either" {
  set_time_limit(240s)
  tabs = [open_tab("/"), open_tab("/")]
  for tab in tabs { tab.set_frame_rate(2) }
  var dice = random.new(each(1, 2, 3, 4))
  var list = List<Kept>(), models = [loaded([]), loaded([])], which = 0
  for count in 1..40 {
    if dice.below(4) == 0 { which = 1 - which }
    tab = tabs[which]
    edit model = models[which]
    from = model.steps[model.at]
    picked = copy list.get(dice.below(max(list.size, 1)))
    match deeds[dice.below(deeds.size)] {
      :turn => {
        tab.type("Speaker Volume", "{count}")
        tab.press("tab")
        model.push((from.0, F64(count)))
        model.arrive(edit list, from, count)
      }
      :example => {
        open_example(tab, "North wind")
        model.open(Opened { id: none, name: "North wind" }, volume_of(Example.wind.patch()))
      }
      :choose => if picked is some(kept) {
        choose_entry(tab, kept.name)
        model.open(Opened { id: kept.id, name: kept.name }, kept.volume)
      }
      :undo => if model.at > 0 {
        tab.click("Undo")
        model.at -= 1
        model.arrive(edit list, from, count)
      }
      :redo => if model.at + 1 < model.steps.size {
        tab.click("Redo")
        model.at += 1
        model.arrive(edit list, from, count)
      }
      :reload => {
        tab.reload()
        model = loaded(list)
      }
      :rename => if picked is some(kept) {
        rename_entry(tab, kept.name, "Take {count}")
        list =
          list.map(it => if it.id == kept.id { Kept { ..it, name: "Take {count}" } } else { it })
      }
      :delete => if picked is some(kept) {
        delete_entry(tab, kept.name)
        list.retain(it => it.id != kept.id)
      }
    }

    // Both tabs know each entry by the last name that it had.
    for edit each_tab in models {
      for edit opened in each_tab.opened {
        if list.first_where(it => it.id == opened.id) is some(kept) { opened.name = kept.name }
      }
    }

    stored = stored_entries(tab).map(it => (it.name, volume_of(it.patch)))
    expect stored == list.map(it => (it.name, it.volume))
    (_, showing) = models[which].steps[models[which].at]
    expect knob_values(tab, "Speaker") == ["{showing.to_fixed(0)}%"]
  }

  expect listed(tabs[0]) == list.map(it => it.name)
}
