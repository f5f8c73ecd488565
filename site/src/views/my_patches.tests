import json
import test_tabs { BrowserTab, css, open_blank_tab, open_tab, role }
import ../patch/examples { Example }
import ./helpers {
  delete_entry, listed, module_names, open_example, rename_entry, shown_patch, stored_entries,
}

with test_tabs

test "an old save is renamed and deleted, stays on the rack, and is listed again once changed" {
  set_time_limit(120s)
  tab = open_blank_tab()
  tab.store(:local, "patch", json.encode(Example.wind.patch()))
  tab.visit("/")
  tab.set_frame_rate(2)
  tab.click("My patches")
  tab.click("Rename My patch")
  tab.type("Name", "   ")
  tab.press("enter")
  expect tab.is_visible("Give it a name.") and stored_entries(tab)[0].name == "My patch"
  tab.type("Name", "Bells")
  tab.press("enter")
  tab.click("Delete Bells")
  tab.click("Cancel")
  expect tab.texts(css("dialog li")) == ["Bells"]
  tab.click("Delete Bells")
  tab.click("Delete")
  expect tab.count(css("dialog li")) == 0 and tab.has_text(css("dialog"), "There are none yet.")
  tab.click("Close")
  expect shown_patch(tab) == Example.wind.patch() and tab.stored_keys(:local) == []
  tab.press_in("Speaker Volume", "left")
  expect listed(tab) == ["Bells"]
}

fn with_two_entries() -> BrowserTab {
  tab = open_tab("/")
  tab.set_frame_rate(2)
  tab.click("Add Echo")
  open_example(tab, "North wind")
  tab.click("Add Folder")
  tab
}

test "a name that's taken or can't be saved is refused, and typing one plays no keys" {
  set_time_limit(120s)
  tab = with_two_entries()
  before = stored_entries(tab)
  tab.click("My patches")
  expect tab.texts(css("dialog [aria-current=true]")) == ["North wind"]
  tab.click("Rename One tone")
  tab.type("Name", "north wind")
  tab.click("Rename")
  expect tab.is_visible("Another patch has that name.")
  tab.set_storage_full(true)
  tab.type("Name", "max")
  tab.click("Rename")
  expect tab.is_visible("The browser can't save the new name.")
  tab.press_in("Name", "escape")
  expect tab.texts(css("dialog li")) == ["North wind", "One tone"]
  expect stored_entries(tab) == before and tab.texts(css(".sound")) == ["Turn sound on"]
}

test "an open list follows another tab, and her changes follow a new name" {
  set_time_limit(120s)
  tab = with_two_entries()
  other = open_tab("/")
  tab.click("My patches")
  rename_entry(other, "North wind", "Gale")
  delete_entry(other, "One tone")
  expect tab.texts(css("dialog li")) == ["Gale"]
  tab.click("Close")
  tab.click("Add Mixer")
  other.reload()
  expect listed(other) == ["Gale"] and module_names(other).has("Mixer")
}

test "an entry that another tab renames and deletes comes back under its last name" {
  set_time_limit(120s)
  tab = with_two_entries()
  other = open_tab("/")
  rename_entry(other, "North wind", "Gale")
  delete_entry(other, "Gale")
  tab.click("Add Mixer")
  expect listed(tab) == ["Gale", "One tone"]
}
