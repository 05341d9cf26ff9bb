// Keeps the Staff Room's list in the browser. rules.stet has its rules.
//
// Entries are records, which outlast a crash but take a moment to read and to save. A tab may be
// closed sooner, so an opening is first noted in `:local`, and any later page can file it.
// `:unsent` won't do for notes, since putting back what a crash took can remove another tab's new
// keys.
import json
import page
import storage
import ./rules { Entry, Note, CurrentList }

const note_prefix = "teapot-rebus-note/"

live entries = storage.records<Entry>("teapot-rebus-roll")

// Another tab's notes are shown but not filed, since a tab that's waking may hear of them late.
var notes = stored_notes()
live other_tabs = storage.watch(note_prefix, on.outside_change: @notes = stored_notes())

// The notes that the browser had no space for, until they're filed.
var unstored_notes = Map<Text, Note>()

live current = CurrentList { entries: @entries.all }

pub live is_loading = @entries.is_loading
pub live rooms = @current.rooms(@notes)

fn stored_notes() -> Map<Text, Note> {
  var found = Map<Text, Note>()
  for stored_key in Storage.keys(:local) {
    key = stored_key.strip_prefix(note_prefix) else continue
    text = Storage.get(:local, stored_key) else continue
    found[key] = json.try_decode<Note>(text) else continue
  }

  found
}

pub fn add(room: Str) {
  if @current.has(room) { return }
  (key, note) = (page.uuid(), Note { room, at: Clock.now() })
  if not Storage.set(:local, "{note_prefix}{key}", json.encode(note)) {
    @unstored_notes[key] = note
  }

  file_notes()
}

task catch_up { file_notes() }

action file_notes() {
  restart if running

  await until not @is_loading
  save(up_to_date())

  await until @entries.is_saved
  for key, _ in stored_notes() {
    if @entries.all.has(key) { _ = Storage.set(:local, "{note_prefix}{key}", none) }
  }

  @notes = stored_notes()
}

// Every change starts from this, so that it covers a room which another tab has only just opened.
fn up_to_date() -> CurrentList {
  var list = @current, found = stored_notes()
  for key, note in replace(edit @unstored_notes, Map()) { found[key] = note }

  list.file(found, Clock.now())
  list.drop_old_blanks(found, Clock.now())
  list
}

// Only the entries that have changed are written, so other tabs' are left alone.
fn save(changed: CurrentList) {
  for key, entry in changed.entries {
    if @entries.all.get(key) != entry { @entries.set(key, entry) }
  }

  for key in @entries.all.keys() {
    if not changed.entries.has(key) { @entries.remove(key) }
  }
}

pub fn forget(room: Str) {
  var changed = up_to_date()
  changed.forget(room, Clock.now())
  save(changed)
  file_notes()
}

pub fn reword(from: Str, to: Str) {
  proved require from != to

  var changed = up_to_date()
  changed.reword(from, to, Clock.now())
  save(changed)
  file_notes()
}
