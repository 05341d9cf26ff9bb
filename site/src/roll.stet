// The rules for the Staff Room's list. Each opening of a room makes a note under a new key, and the
// note is filed once, as an entry under that key. So no tab writes over another's room, and a note
// that's read again can't bring back a room that has gone.
import json { Json }

pub data Note { room: Text, at: Moment }
pub Note is Json { is_saved = true }

// An entry that has a room is listed, in order of `at`. A blank one only says that its note has
// been dealt with, and `at` is when.
pub data Entry { room: Text?, at: Moment }
pub Entry is Json

// A crash can bring back a note that was removed in the last minute or so.
const time_to_keep_blanks = 24h

pub data Roll { entries: Map<Text, Entry> }

pub fn Roll.has(self, room: Str) -> Bool { @entries.any((_, entry) => entry.room == room) }

// The notes that are still to be filed, oldest first.
fn Roll.waiting(self, notes: Map<Text, Note>) -> List<(Text, Note)> {
  var waiting = List<(Text, Note)>()
  for key, note in notes {
    if not @entries.has(key) { waiting.push((key, note)) }
  }

  waiting.sorted_by(((key, note)) => (note.at, key))
}

// The rooms in order, and then those of the notes that are waiting. One may be there twice.
pub fn Roll.rooms(self, notes: Map<Text, Note>) -> List<Text> {
  var entries = List<(Text, Entry)>()
  for key, entry in @entries { entries.push((key, entry)) }

  entries.sort_by(((key, entry)) => (entry.at, key))
  entries.filter_map(((_, entry)) => entry.room) + @waiting(notes).map(((_, note)) => note.room)
}

pub fn Roll.file(edit self, notes: Map<Text, Note>, now: Moment) {
  // Only a room that was listed before this makes a note blank. Otherwise two tabs could each blank
  // a note for the sake of the other.
  before = copy self
  for (key, note) in before.waiting(notes) {
    @entries[key] = if before.has(note.room) {
      Entry { room: none, at: now }
    } else {
      Entry { room: note.room, at: @after_all(note.at) }
    }
  }
}

// A new room goes last, even if the clock has been put back.
fn Roll.after_all(self, at: Moment) -> Moment {
  var later = at
  for _, entry in @entries {
    if entry.room is not none and entry.at >= later { later = entry.at + 1ms }
  }

  later
}

pub fn Roll.forget(edit self, room: Str, now: Moment) {
  for key, entry in copy @entries {
    if entry.room == room { @entries[key] = Entry { room: none, at: now } }
  }
}

// The room keeps its place, and another that has the new link becomes one with it.
pub fn Roll.reword(edit self, from: Str, to: Str, now: Moment) {
  require from != to

  @forget(to, now)
  for key, entry in copy @entries {
    if entry.room == from { @entries[key] = Entry { room: to, at: entry.at } }
  }
}

pub fn Roll.drop_old_blanks(edit self, notes: Map<Text, Note>, now: Moment) {
  @entries.retain((key, entry) => {
    entry.room is not none or notes.has(key) or now - entry.at < time_to_keep_blanks
  })
}
