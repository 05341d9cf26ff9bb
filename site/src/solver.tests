import ./school

// These names overlap so much that they spell most short words in several ways.
const alike: List<Thing> = [:boat, :bat, :coat, :cat, :pen, :net, :cone, :cane, :pot, :tap, :pan]

// Tries each thing added, subtracted and left out, and gives the things of each sum that's right.
fn every_way(word: Str, things: [Thing]) -> List<List<Thing>> {
  var found = List<List<Thing>>()
  for choice in 0..3.pow(things.size) {
    var added = "", taken: Text = word, used = List<Thing>()
    for at, thing in things {
      match choice / 3.pow(at) % 3 {
        0 => continue
        1 => added.add(thing.name)
        else => taken.add(thing.name)
      }

      used.push(thing)
    }

    if added.size == taken.size and added.bytes.sorted() == taken.bytes.sorted() {
      found.push(used)
    }
  }

  found
}

test "the ways to spell a word come shortest first, and no longer than was asked" {
  things: List<Thing> = [:coat, :pen, :cap, :boat, :bat, :cat]
  expect ways("note", things, 6).map(card => card.rebus.terms.size) == [3, 5]
  expect ways("note", things, 4).map(card => card.rebus.terms.size) == [3]
  expect ways("note", things, 2).is_empty() and ways("note", [], 6).is_empty()
}

test "a dead end is found just when trying every sum finds one" {
  left_out = each(0..alike.size)
  (first, second) = each(("open", "note"), ("note", "tan"), ("once", "top"), ("act", "nape"))
  things =
    alike.filter(thing => [0, 3, 4].all(step => alike[(left_out + step) % alike.size] != thing))

  seconds = every_way(second, things)
  is_possible =
    every_way(first, things).any(a => seconds.any(b => not a.any(thing => b.has(thing))))
  expect (finish(Visit(things, [first, second])) is not none) == is_possible
}

test "each room of the school can be finished from its shelves alone" {
  for room in school.rooms { expect finish(room.enter()) is not none }
}

test "a right sum can use up what another order needs" {
  var kitchen = school.rooms[1].enter()
  kitchen.replay(["star+cup+comb-cat-mop=scrub"])
  expect kitchen.is_given("scrub") and finish(kitchen) is none
}
