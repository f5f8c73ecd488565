import test_tabs { open_tab }
import ../patch/examples { Example }
import ../views/helpers { address_of, listed, module_names, stored_entries }

with test_tabs

test "a friend's link is saved only once it's changed, and then beside her own" {
  set_time_limit(120s)
  friend = open_tab("/", browser: "friend")
  friend.click("Add Echo")
  friend.click("Copy a link to this patch")
  copied = friend.copied() else ""
  address = "/#{copied.cut('#').1 else ""}"

  own = open_tab("/")
  own.click("Add Noise")
  visit = open_tab(address)
  own.reload()
  expect module_names(visit)[3..] == ["Echo"] and module_names(own)[3..] == ["Noise"]
  visit.click("Add Mixer")
  visit.reload()
  expect module_names(visit)[3..] == ["Echo", "Mixer"] and visit.address() == "/"
  expect listed(visit) == ["From a link", "One tone"]
}

test "a link to a patch that she has already is still a link" {
  set_time_limit(120s)
  own = open_tab("/")
  own.click("Add Echo")
  before = stored_entries(own)
  visit = open_tab(address_of(before[0].patch))
  visit.click("Add Noise")
  expect stored_entries(visit)[1..] == before and listed(visit) == ["From a link", "One tone"]
}

test "going back and forth between her patch and a friend's saves neither" {
  set_time_limit(120s)
  own = open_tab("/")
  visit = open_tab(address_of(Example.acid.patch()))
  own.click("Add Noise")
  for button in ["Undo", "Redo"] {
    visit.click(button)
    own.reload()
    expect module_names(own) == ["Speaker", "Keyboard", "Oscillator", "Noise"]
  }
}

test "a broken link or a damaged save leaves a patch that works" {
  set_time_limit(120s)
  tab = open_tab("/#eyJtb2R1")
  expect tab.is_visible("That link doesn't hold a patch. It may have been cut short.")
  tab.store(:local, "patch", `{"modules":[],"cords":[]}`)
  tab.reload()
  expect module_names(tab) == ["Speaker", "Keyboard", "Oscillator"]
}
