// "My patches", as the browser keeps them. Each entry has a key of its own there, so that writing
// one, or failing to read one, can't harm another.
import json
import page
import storage
import ../patch/patch { Patch }
import ../patch/saved { read_saved }
import ../patch/shelf { Entries, Entry, Origin, Refusal, last_changed_first, plan_save, renamed }

const prefix = "patches/"

// There was once room for just one patch, which was kept here.
const old_key = "patch"
const old_name = "My patch"

// What this tab last read. A tab that's asleep isn't told of another's writes, so it reads again
// before each of its own.
data Shelf {
  entries: Entries = Map(),
  texts: Map<Text, Text> = Map(),  // An entry is decoded only when its text has changed.
  names: Map<Text, Text> = Map(),  // These outlast their entries, to name a new one after.
}

live old_save = storage.slot(old_key, Patch(), from_text: read_saved)

var shelf = first_shelf()

live other_tabs = storage.watch(prefix, on.outside_change: read_again())

pub live rows = last_changed_first(@shelf.entries)

fn first_shelf() -> Shelf {
  var found = Shelf {}
  found.read()
  if @old_save.found is some(patch) and found.save(:unsaved(old_name), patch) is not none {
    _ = Storage.set(:local, old_key, none)
  }

  found
}

fn Shelf.read(edit self) {
  var texts = Map<Text, Text>()
  for id in Storage.keys(:local).filter(it => it.starts_with(prefix)) {
    text = Storage.get(:local, id) else continue
    if @texts.get(id) != text { @take_in(id, json.try_decode<Entry>(text)) }
    texts[id] = text
  }

  @entries.retain((id, _) => texts.has(id))
  @texts = texts
}

fn Shelf.take_in(edit self, id: Str, take found: Entry?) {
  if take found is some(entry) {
    @names[id] = entry.name
    @entries[id] = entry
  } else {
    _ = @entries.swap_remove(id)
  }
}

// Gives false if the browser is full, or keeps nothing.
fn Shelf.write(edit self, id: Str, take entry: Entry) -> Bool {
  text = json.encode(entry)
  if not Storage.set(:local, id, text) { return false }
  @take_in(id, entry)
  @texts[id] = text
  true
}

fn Shelf.save(edit self, origin: Origin, patch: Patch) -> Origin? {
  @read()
  name = match origin {
    :unsaved(title) => title
    :saved(id, _) => @names.get(id) else panic("its entry has been read")
  }

  (id, entry) = plan_save(@entries, origin, patch, name, "{prefix}{page.uuid()}")
  if @write(id, entry) { Origin.saved(id, patch) } else { none }
}

// Gives where the patch now is, or none if the browser couldn't keep it.
pub fn save(origin: Origin, patch: Patch) -> Origin? { @shelf.save(origin, patch) }

pub fn rename(id: Str, typed: Str) {
  @shelf.read()
  entry = renamed(@shelf.entries, id, typed)
  if not @shelf.write(id, entry) { fail Refusal.not_saved }
}

pub fn delete(id: Str) {
  _ = Storage.set(:local, id, none)
  @shelf.read()
}

pub fn read_again() { @shelf.read() }

// An entry that has been deleted still has its last name.
pub fn name_of(id: Str) -> Text { @shelf.names.get(id) else panic("its entry has been read") }

pub fn find(id: Str) -> (Origin, Patch)? {
  entry = try @shelf.entries.get(id)
  (Origin.saved(id, entry.patch), entry.patch)
}

// An old save that there was no room to move still opens.
pub fn last_changed() -> (Origin, Patch)? {
  if @rows.first() is some(row) { return find(row.id) }
  (Origin.unsaved(old_name), try @old_save.found)
}
