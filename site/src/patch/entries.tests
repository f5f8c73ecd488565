import ./examples { Example }

fn named(names: [Str]) -> Entries {
  var entries = Map<Text, Entry>()
  for at, name in names {
    entries["{at}"] = Entry { name, changed: at, patch: Patch() }
  }

  entries
}

test "a new entry has the lowest free number from 2, if its name is taken" {
  expect free_name(named([]), "One tone") == "One tone"
  expect free_name(named(["One tone 2"]), "One tone") == "One tone"
  expect free_name(named(["one TONE"]), "One tone") == "One tone 2"
  expect free_name(named(["One tone 4", "One tone", "One tone 2"]), "One tone") == "One tone 3"
  expect free_name(named(["Take 5"]), "Take 5") == "Take 5 2"
}

test "a change goes to her entry, unless that has gone or holds another tab's work" {
  entries = named(["Bells", "Drum"])
  (brass, wind) = (Example.brass.patch(), Example.wind.patch())
  for (origin, at, name) in [
    (Origin.saved("0", Patch()), "0", "Bells"),
    (Origin.saved("0", wind), "new", "Bells 2"),
    (Origin.saved("gone", Patch()), "new", "Bells 2"),
    (Origin.unsaved("Bells"), "new", "Bells 2"),
  ] {
    planned = plan_save(entries, origin, brass, "Bells", "new")
    expect planned.0 == at and planned.1 == Entry { name, changed: 2, patch: brass }
  }
}

test "the list has the last changed first, and a count at its limit doesn't stop a save" {
  var entries = named(["Bells", "Drum", "Flute"])
  entries["1"] = Entry { name: "Drum", changed: Int.max_value(), patch: Patch() }
  expect last_changed_first(entries).map(row => row.name) == ["Drum", "Flute", "Bells"]
  expect plan_save(entries, :unsaved("Horn"), Patch(), "Horn", "new").1.name == "Horn"
}

test "a new name is trimmed, and can't be blank or another entry's" {
  entries = named(["Bells", "Drum"])
  expect renamed(entries, "1", " Big drum ").name == "Big drum"
  expect renamed(entries, "1", "DRUM").name == "DRUM"
  expect renamed(entries, "1", each("", "   ", "\u{a0}\u{3000}")) fails Refusal.blank
  expect renamed(entries, "1", " bells") fails Refusal.taken
  expect renamed(entries, "7", "Horn") fails Refusal.gone
}
