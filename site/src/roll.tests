const noon = Moment.checked_from_ms(1_800_000_000_000) else panic("it's in 2027")

fn note(key: Str, room: Str, at: Moment = noon) -> Map<Text, Note> {
  Map.of([key], only => ("{only}", Note { room, at }))
}

fn filed(notes: [Map<Text, Note>]) -> Roll {
  var roll = Roll { entries: Map() }
  for next in notes { roll.file(next, noon) }

  roll
}

test "a new room goes last, even if the clock has stopped or been put back" {
  roll = filed([note("c", "First"), note("b", "Second"), note("a", "Third", at: noon - 24h)])
  expect roll.rooms(note("d", "Waiting", at: noon - 48h)) == ["First", "Second", "Third", "Waiting"]
}

test "notes that are filed together go in the order that they were made" {
  var notes = note("a", "Second", at: noon + 1s)
  notes["b"] = Note { room: "First", at: noon }
  expect filed([notes]).rooms(notes) == ["First", "Second"]
}

test "rooms that two tabs filed at the same moment keep their places when they're reworded" {
  var roll = filed([note("b", "Ben")])
  roll.entries["a"] = Entry { room: "Ann", at: noon }
  roll.reword("Ann", "Zoe", noon + 1s)
  expect roll.rooms(Map()) == ["Zoe", "Ben"]
}

test "a note that a crash brings back doesn't bring back its room" {
  notes = [note("first", "Mun"), note("again", "Mun")]
  var roll = filed(notes)
  roll.forget("Mun", noon + 1m)
  roll.drop_old_blanks(Map(), noon + 2m)
  for stale in notes { roll.file(stale, noon + 100h) }

  expect roll.rooms(Map()).is_empty()
}

test "blanks go after a day, unless their notes are still there" {
  var roll = filed(["a", "b", "c"].map(key => note(key, "Mum")))
  roll.drop_old_blanks(note("c", "Mum"), noon + 24h)
  expect roll.entries.keys() == ["a", "c"]
}
