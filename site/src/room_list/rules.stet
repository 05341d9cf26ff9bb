// The rules for the list of rooms. Each opening of a room makes a note under a new key, and the
// note is filed once, as an entry under that key. So no tab writes over another's room, and a note
// that's read again can't bring back a room that has gone.
import json { Json }

pub type Change = forget(room: Text) | reword(from: Text, to: Text)

// What's listed in a room's place after the change, if anything. A reworded room keeps its place,
// and another that has its new link becomes one with it.
fn Change.successor_of(self, listed: Str) -> Text? {
  match self {
    :reword(from, to) if listed == from => to
    :reword(_, gone) | :forget(gone) => if listed == gone { none } else { listed }
  }
}

// The rooms that an earlier release listed. They can be reworded and forgotten, but none is added.
pub data EarlierList { ids: List<Text> = [] }
pub EarlierList is Json

pub fn EarlierList.apply(edit self, change: Change) {
  @ids = @ids.filter_map(id => change.successor_of(id))
}

pub data Note { room: Text, at: Moment }
pub Note is Json { is_saved = true }

// An entry that has a room is listed, in order of `at`. A blank one only says that its note has
// been dealt with, and `at` is when.
pub data Entry { room: Text?, at: Moment }
pub Entry is Json

// A crash can bring back a note that was removed in the last minute or so.
const time_to_keep_blanks = 24h

pub data CurrentList { entries: Map<Text, Entry> }

pub fn CurrentList.has(self, room: Str) -> Bool { @entries.any((_, entry) => entry.room == room) }

// Whether there's a note for the room that hasn't been filed.
spec fn CurrentList.awaits(self, notes: Map<Text, Note>, room: Str) -> Bool {
  any key, note in notes { note.room == room and not @entries.has(key) }
}

// The notes that are still to be filed, oldest first.
fn CurrentList.waiting(self, notes: Map<Text, Note>) -> List<(Text, Note)> {
  claim every pair in result { notes.get(pair.0) == pair.1 and not @entries.has(pair.0) }
  claim every key, note in notes { @entries.has(key) or result.has((key, note)) }

  var waiting = List<(Text, Note)>()
  for key, note in notes {
    if not @entries.has(key) { waiting.push((key, note)) }
  }

  waiting.sorted_by(((key, note)) => (note.at, key))
}

// The rooms in order, and then those of the notes that are waiting. One may be there twice.
pub fn CurrentList.rooms(self, notes: Map<Text, Note>) -> List<Text> {
  claim every room: Text { result.has(room) == (@has(room) or @awaits(notes, room)) }

  var entries = List<(Text, Entry)>()
  for key, entry in @entries { entries.push((key, entry)) }

  entries.sort_by(((key, entry)) => (entry.at, key))
  entries.filter_map(((_, entry)) => entry.room) + @waiting(notes).map(((_, note)) => note.room)
}

pub fn CurrentList.file(edit self, notes: Map<Text, Note>, now: Moment) {
  // Every room that was opened is listed, and nothing else is added. No note counts twice.
  claim every room: Text {
    @has(room) == ((old self).has(room) or (old self).awaits(notes, room))
  }

  claim every key, _ in notes { @entries.has(key) }

  // Opening a room never moves or removes another, and never fills in a blank.
  claim every key, entry in old @entries { @entries.get(key) == entry }

  // Only a room that was listed before this makes a note blank. Otherwise two tabs could each blank
  // a note for the sake of the other.
  before = copy self
  waiting = before.waiting(notes)
  for at, (key, note) in waiting {
    invariant every known, entry in before.entries { @entries.get(known) == entry }
    invariant every done in waiting[..at] { @entries.has(done.0) }
    invariant every known, entry in @entries {
      before.entries.has(known)
        or (notes.get(known) is some(filed)
          and entry.room == if before.has(filed.room) { none } else { filed.room })
    }

    @entries[key] = if before.has(note.room) {
      Entry { room: none, at: now }
    } else {
      Entry { room: note.room, at: @after_all(note.at) }
    }
  }
}

// A new room goes last, even if the clock has been put back.
fn CurrentList.after_all(self, at: Moment) -> Moment {
  var later = at
  for _, entry in @entries {
    if entry.room is not none and entry.at >= later { later = entry.at + 1ms }
  }

  later
}

pub fn CurrentList.apply(edit self, change: Change, now: Moment) {
  // Every note stays filed, so none can bring back a room that has gone.
  claim every key: Text { @entries.has(key) == (old @entries).has(key) }

  // A room that's forgotten goes, and no other is touched.
  claim if change is :forget(room) { not @has(room) }
  claim if change is :forget(room) {
    every key, entry in old @entries {
      @entries.get(key) == if entry.room == room { Entry { room: none, at: now } } else { entry }
    }
  }

  // A room that's reworded gives its place to the new link, and no third room is touched.
  claim if change is :reword(from, to) and from != to {
    not @has(from) and @has(to) == (old self).has(from)
  }

  claim if change is :reword(from, to) {
    every key, entry in old @entries {
      if entry.room == from {
        @entries.get(key) == Entry { room: to, at: entry.at }
      } else {
        entry.room == to or @entries.get(key) == entry
      }
    }
  }

  for _, edit entry in @entries {
    room = entry.room else continue
    if change.successor_of(room) is some(successor) {
      entry.room = successor
    } else {
      entry = Entry { room: none, at: now }
    }
  }
}

pub fn CurrentList.drop_old_blanks(edit self, notes: Map<Text, Note>, now: Moment) {
  claim every key, entry in @entries { (old @entries).get(key) == entry }
  claim every key, entry in old @entries {
    @entries.has(key) or (entry.room is none and not notes.has(key))
  }

  @entries.retain((key, entry) => {
    entry.room is not none or notes.has(key) or now - entry.at < time_to_keep_blanks
  })
}
