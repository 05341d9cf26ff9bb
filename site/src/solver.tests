import ./school

// These names overlap so much that they spell most short words in several ways.
const alike: List<Thing> = [:boat, :bat, :coat, :cat, :pen, :net, :cone, :cane, :pot, :tap, :pan]

// Tries each thing added, subtracted and left out, and gives the things of each sum that's right.
fn every_way(word: Str, things: [Thing]) -> List<List<Thing>> {
  var found = List<List<Thing>>()
  for choice in 0..3.pow(things.size) {
    var added = "", taken: Text = word, used = List<Thing>()
    for at, thing in things {
      match choice / 3.pow(at) % 3 {
        0 => continue
        1 => added.add(thing.name)
        else => taken.add(thing.name)
      }

      used.push(thing)
    }

    if added.size == taken.size and added.bytes.sorted() == taken.bytes.sorted() {
      found.push(used)
    }
  }

  found
}

test "the ways to spell a word come shortest first, and no longer than was asked" {
  things: List<Thing> = [:coat, :pen, :cap, :boat, :bat, :cat]
  expect ways("note", things, 6).map(card => card.rebus.terms.size) == [3, 5]
  expect ways("note", things, 4).map(card => card.rebus.terms.size) == [3]
  expect ways("note", things, 2).is_empty() and ways("note", [], 6).is_empty()
}

test "a dead end is found just when trying every sum finds one" {
  left_out = each(0..alike.size)
  (first, second) = each(("open", "note"), ("note", "tan"), ("once", "top"), ("act", "nape"))
  things =
    alike.filter(thing => [0, 3, 4].all(step => alike[(left_out + step) % alike.size] != thing))

  seconds = every_way(second, things)
  is_possible =
    every_way(first, things).any(a => seconds.any(b => not a.any(thing => b.has(thing))))
  expect (finish(Visit(things, [first, second])) is not none) == is_possible
}

test "each room of the school can be finished from its shelves alone" {
  for room in school.rooms { expect finish(room.enter()) is not none }
}

test "a right sum can use up what another order needs" {
  var kitchen = school.rooms[1].enter()
  kitchen.replay(["star+cup+comb-cat-mop=scrub"])
  expect kitchen.is_given("scrub") and finish(kitchen) is none
}

// Every way to add, subtract or leave out each of the things.
fn all_signings(things: [Thing]) -> List<List<Term>> {
  [thing, ..] = things else return [[]]
  all_signings(things[1..]).flat_map(rest => [
    rest,
    rest + [Term { sign: :plus, thing }],
    rest + [Term { sign: :minus, thing }],
  ])
}

// How many of each letter the terms leave, once the word's own are taken away.
fn surplus(terms: [Term], word: Str) -> List<Int> {
  var counts = List.filled(26, 0)
  for letter in word.bytes { counts[letter - 'a'] -= 1 }
  for term in terms {
    for letter in term.thing.name.bytes {
      counts[letter - 'a'] += if term.sign == :plus { 1 } else { -1 }
    }
  }

  counts
}

// Full shelves have 14 million sums, so this matches each sum of one half with those of the other.
fn every_card(word: Str, things: [Thing]) -> List<Card> {
  var halves = Map<List<Int>, List<List<Term>>>()
  for terms in all_signings(things[..things.size / 2]) {
    halves.get_or_insert(surplus(terms, word).map(count => -count), []).push(terms)
  }

  var cards = List<Card>()
  for terms in all_signings(things[things.size / 2..]) {
    matches = halves.get(surplus(terms, "")) else continue
    for half in matches {
      line = Rebus.from_terms((half + terms).sorted_by(term => term.sign == :minus))
      cards.push(Card.solved(line, word) else panic("the halves match"))
    }
  }

  cards
}

fn share_a_thing(card: Card, others: [Card]) -> Bool {
  others.any(other => other.rebus.terms.any(term => card.rebus.uses(term.thing)))
}

// Every set of cards that a player could hold in a room.
fn every_hand(room: Visit) -> List<List<Card>> {
  var hands: List<List<Card>> = [[]]
  for word in room.words {
    cards = every_card(word, room.stock)
    for hand in copy hands {
      for card in cards {
        if not share_a_thing(card, hand) { hands.push(hand + [card]) }
      }
    }
  }

  hands
}

// The proofs are about calls that return, so this also shows that these do.
test "in every position of a real room, a dead end is noticed just when no set of sums finishes it" {
  id = each(school.rooms.map(room => room.id()) + ["box-1", "box-7", "box-54", "box-74"])
  room = school.room_at(id)?.enter() else panic("there's such a room")
  hands = every_hand(room)
  finished = hands.filter(hand => hand.size == room.words.size)
  expect not finished.is_empty()

  for hand in hands {
    var visit = copy room
    for card in hand { visit.give(card) }

    is_possible = finished.any(done => hand.all(card => done.has(card)))
    expect (wrong_turn(visit) is none) == is_possible
    expect (hint(visit, room.words[0]) is not none) == is_possible
  }
}

test "the shortcut changes none of the ways that are found, nor their order" {
  shortcut = Shortcut()
  for word in ["cat", "pirate", "birthday", "zoo", "fizz", "tea"] {
    for longest in 0..=4 {
      expect ways(word, Thing.all, longest, shortcut: shortcut) == ways(word, Thing.all, longest)
    }
  }
}
