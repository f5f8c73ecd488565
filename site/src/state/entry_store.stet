// Reads and writes the entries of "My patches" in the browser. Each has a key of its own there, so
// that writing one, or failing to read one, can't harm another.
import json
import page
import storage
import ../patch/entries { Entries, Entry, Origin, Refusal, last_changed_first, plan_save, renamed }
import ../patch/old_save { read_old_save }
import ../patch/patch { Patch }

const prefix = "patches/"

// There was once room for just one patch, which was kept here.
const old_key = "patch"
const old_name = "My patch"

// What this tab last read. A tab that's asleep isn't told of another's writes, so it reads again
// before each of its own.
data Known {
  entries: Entries = Map(),
  texts: Map<Text, Text> = Map(),  // An entry is decoded only when its text has changed.
  names: Map<Text, Text> = Map(),  // These outlast their entries, to name a new one after.
}

live old_slot = storage.slot(old_key, Patch(), from_text: read_old_save)

var known = read_at_start()

live other_tabs = storage.watch(prefix, on.outside_change: read_again())

pub live rows = last_changed_first(@known.entries)

fn read_at_start() -> Known {
  var found = Known {}
  found.read()
  if @old_slot.found is some(patch) and found.save(:unsaved(old_name), patch) is not none {
    _ = Storage.set(:local, old_key, none)
  }

  found
}

fn Known.read(edit self) {
  var texts = Map<Text, Text>()
  for id in Storage.keys(:local).filter(it => it.starts_with(prefix)) {
    text = Storage.get(:local, id) else continue
    if @texts.get(id) != text { @take_in(id, json.try_decode<Entry>(text)) }
    texts[id] = text
  }

  @entries.retain((id, _) => texts.has(id))
  @texts = texts
}

fn Known.take_in(edit self, id: Str, take found: Entry?) {
  if take found is some(entry) {
    @names[id] = entry.name
    @entries[id] = entry
  } else {
    _ = @entries.swap_remove(id)
  }
}

// Gives false if the browser is full, or keeps nothing.
fn Known.write(edit self, id: Str, take entry: Entry) -> Bool {
  text = json.encode(entry)
  if not Storage.set(:local, id, text) { return false }
  @take_in(id, entry)
  @texts[id] = text
  true
}

fn Known.save(edit self, origin: Origin, patch: Patch) -> Origin? {
  @read()
  name = match origin {
    :unsaved(title) => title
    :saved(id, _) => @names.get(id) else panic("its entry has been read")
  }

  (id, entry) = plan_save(@entries, origin, patch, name, "{prefix}{page.uuid()}")
  if @write(id, entry) { Origin.saved(id, patch) } else { none }
}

// Gives where the patch now is, or none if the browser couldn't keep it.
pub fn save(origin: Origin, patch: Patch) -> Origin? { @known.save(origin, patch) }

pub fn rename(id: Str, typed: Str) {
  @known.read()
  entry = renamed(@known.entries, id, typed)
  if not @known.write(id, entry) { fail Refusal.not_saved }
}

pub fn delete(id: Str) {
  _ = Storage.set(:local, id, none)
  @known.read()
}

pub fn read_again() { @known.read() }

// An entry that has been deleted still has its last name.
pub fn name_of(id: Str) -> Text { @known.names.get(id) else panic("its entry has been read") }

pub fn find(id: Str) -> (Origin, Patch)? {
  entry = try @known.entries.get(id)
  (Origin.saved(id, entry.patch), entry.patch)
}

// An old save that there was no room to move still opens.
pub fn last_changed() -> (Origin, Patch)? {
  if @rows.first() is some(row) { return find(row.id) }
  (Origin.unsaved(old_name), try @old_slot.found)
}
