// Keeps the list of rooms in the browser, by the rules in rules.stet.
//
// Entries are records, which outlast a crash but take a moment to read and to save. A tab may be
// closed sooner, so an opening is first noted in `:local`, and any later page can file it.
// `:unsent` won't do for notes, since putting back what a crash took can remove another tab's new
// keys.
import json
import page
import storage
import ./rules { Change, CurrentList, EarlierList, Entry, Note }

const note_prefix = "teapot-rebus-note/"

live earlier = storage.slot("teapot-rebus-rooms", EarlierList {}, area: :unsent)
live entries = storage.records<Entry>("teapot-rebus-roll")

// Another tab's notes are shown but not filed, since a tab that's waking may hear of them late.
var notes = stored_notes()
live other_tabs = storage.watch(note_prefix, on.outside_change: @notes = stored_notes())

// The notes that the browser had no space for, until they're filed.
var unstored_notes = Map<Text, Note>()

live current = CurrentList { entries: @entries.all }

pub live is_loading = @entries.is_loading

// The rooms' ids in order, with an earlier release's first. One may be there twice.
pub live ids = @earlier.value.ids + @current.rooms(@notes)

// Takes in any change to an earlier release's list that this tab has missed.
pub fn read_again() { @earlier.read_again() }

pub fn add(room: Str) {
  if @current.has(room) { return }
  (key, note) = (page.uuid(), Note { room, at: Clock.now() })
  if not Storage.set(:local, "{note_prefix}{key}", json.encode(note)) {
    @unstored_notes[key] = note
  }

  file_notes()
}

pub fn apply(change: Change) {
  @earlier.change(list => list.apply(change))
  update_entries(change)
  file_notes()
}

task catch_up { file_notes() }

action file_notes() {
  restart if running

  await until not @is_loading
  update_entries(none)

  await until @entries.is_saved
  for key, _ in stored_notes() {
    if @entries.all.has(key) { _ = Storage.set(:local, "{note_prefix}{key}", none) }
  }

  @notes = stored_notes()
}

// The notes are filed first, so that a change covers a room which another tab has only just opened.
fn update_entries(change: Change?) {
  var list = copy @current, found = stored_notes()
  for key, note in @unstored_notes { found[key] = note }

  list.file(found, Clock.now())
  list.drop_old_blanks(found, Clock.now())
  if change is some(wanted) { list.apply(wanted, Clock.now()) }
  save(list)
  @unstored_notes.clear()
}

// Only the entries that have changed are written, so other tabs' are left alone.
fn save(changed: CurrentList) {
  for key, entry in changed.entries {
    if @entries.all.get(key) != entry { @entries.set(key, entry) }
  }

  for key in @entries.all.keys() {
    if not changed.entries.has(key) { @entries.remove(key) }
  }
}

fn stored_notes() -> Map<Text, Note> {
  var found = Map<Text, Note>()
  for stored_key in Storage.keys(:local) {
    key = stored_key.strip_prefix(note_prefix) else continue
    text = Storage.get(:local, stored_key) else continue
    found[key] = json.try_decode<Note>(text) else continue
  }

  found
}
