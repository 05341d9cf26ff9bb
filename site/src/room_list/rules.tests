const noon = Moment.checked_from_ms(1_800_000_000_000) else panic("it's in 2027")

fn note(key: Str, room: Str, at: Moment = noon) -> Map<Text, Note> {
  Map.of([key], only => ("{only}", Note { room, at }))
}

fn filed(notes: [Map<Text, Note>]) -> CurrentList {
  var list = CurrentList { entries: Map() }
  for next in notes { list.file(next, noon) }

  list
}

test "a new room goes last, even if the clock has stopped or been put back" {
  list = filed([note("c", "First"), note("b", "Second"), note("a", "Third", at: noon - 24h)])
  expect list.rooms(note("d", "Waiting", at: noon - 48h)) == ["First", "Second", "Third", "Waiting"]
}

test "notes that are filed together go in the order that they were made" {
  var notes = note("a", "Second", at: noon + 1s)
  notes["b"] = Note { room: "First", at: noon }
  expect filed([notes]).rooms(notes) == ["First", "Second"]
}

test "rooms that two tabs filed at the same moment keep their places when they're reworded" {
  var list = filed([note("b", "Ben")])
  list.entries["a"] = Entry { room: "Ann", at: noon }
  list.apply(:reword("Ann", "Zoe"), noon + 1s)
  expect list.rooms(Map()) == ["Zoe", "Ben"]
}

test "an earlier release's list is changed just as the current one is" {
  rooms: List<Text> = ["Ann", "Ben", "Cy"]
  (change, after) = each(
    (Change.forget("Ben"), "Ann Cy"),
    (Change.forget("Zoe"), "Ann Ben Cy"),
    (Change.reword("Ben", "Zoe"), "Ann Zoe Cy"),
    (Change.reword("Cy", "Ann"), "Ben Ann"),
    (Change.reword("Zoe", "Ann"), "Ben Cy"),
  )
  var earlier = EarlierList { ids: rooms }, list = filed(rooms.map(room => note(room, room)))
  earlier.apply(change)
  list.apply(change, noon)
  expect earlier.ids.join(" ") == after and list.rooms(Map()) == earlier.ids
}

test "a note that a crash brings back doesn't bring back its room" {
  notes = [note("first", "Mun"), note("again", "Mun")]
  var list = filed(notes)
  list.apply(:forget("Mun"), noon + 1m)
  list.drop_old_blanks(Map(), noon + 2m)
  for stale in notes { list.file(stale, noon + 100h) }

  expect list.rooms(Map()).is_empty()
}

test "blanks go after a day, unless their notes are still there" {
  var list = filed(["a", "b", "c"].map(key => note(key, "Mum")))
  list.drop_old_blanks(note("c", "Mum"), noon + 24h)
  expect list.entries.keys() == ["a", "c"]
}
