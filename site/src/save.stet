// What's saved, and which of it counts. Cards are replayed through the rules as they're read, so
// neither another tab nor a save that's edited by hand can use a thing twice.
import json { Json }
import ./card { Card }
import ./lost_property { orders_in_a_box }
import ./room { Kind, Room }
import ./school
import ./things { Thing }
import ./visit { Visit }

// The written cards of each room, by its id. They're private, so no screen can read them unchecked.
pub type Saved { cards: Map<Text, List<Text>> = Map() }
pub Saved is Json

pub fn Saved.new() -> Saved { Saved {} }

fn Saved.replayed(self, id: Str, take visit: Visit) -> Visit {
  claim result.stock == old visit.stock and result.words == old visit.words

  if @cards.get(id) is some(written) { visit.replay(written) }
  visit
}

pub fn Saved.visit_to(self, room: Room) -> Visit {
  claim result.stock == room.answer.stock and result.words == room.answer.words

  // The room has just its own saved cards, and loses none that the rules allow.
  spec saved = @cards.get(room.id()) else []
  claim every card in result.cards {
    any written in saved { Card.read(written) == card }
  }

  claim every written in saved {
    if Card.read(written) is some(card) { result.cards.has(card) or not result.allows(card) }
  }

  @replayed(room.id(), room.enter())
}

// Stocking a box takes a search, which is too slow to do for every saved box as the page opens. So
// these cards are held to the rules that all boxes share, and `progress.tidy` does the rest.
fn Saved.cards_in_box(self, number: Int) -> List<Card> {
  claim result.size <= orders_in_a_box and repeat_nothing(result)

  visit = @replayed(Kind.box(number).id(), lost_property.any_box())
  visit.cards[..min(visit.cards.size, orders_in_a_box)]
}

// Whether no thing is used twice, and no order is given twice.
spec fn repeat_nothing(cards: [Card]) -> Bool {
  (every thing: Thing { cards.count(card => card.rebus.uses(thing)) <= 1 })
    and every word: Text { cards.count(card => card.word == word) <= 1 }
}

fn Saved.cards_in(self, id: Str) -> List<Card> {
  claim repeat_nothing(result)

  if Kind.at(id) is some(:box(number)) {
    // A save that's edited by hand may have "box-01", which mustn't count box 1's cards again.
    return if id == Kind.box(number).id() { @cards_in_box(number) } else { [] }
  }

  room = school.room_at(id) else return []
  @visit_to(room).cards
}

pub fn Saved.ids(self) -> List<Text> { @cards.keys() }

pub fn Saved.album(self) -> List<Card> { @cards.keys().flat_map(id => @cards_in(id)) }

// The number of the first box that has fewer cards than orders.
pub fn Saved.next_box(self) -> Int {
  claim result >= 1 and @cards_in_box(result).size < orders_in_a_box
  claim every earlier in 1..result { @cards_in_box(earlier).size == orders_in_a_box }

  var number = 1
  while @cards_in_box(number).size == orders_in_a_box { number += 1 }

  number
}

pub fn Saved.record(edit self, room: Room, visit: Visit) {
  claim @cards.get(room.id()) == visit.cards.map(Card.written)

  // Playing in one room never costs another its cards.
  claim every id: Text { id == room.id() or @cards.get(id) == (old @cards).get(id) }

  @cards[room.id()] = visit.cards.map(Card.written)
}

pub fn Saved.withdraw(edit self, room: Room, card: Card) {
  // A room that has a save is listed, so this mustn't make one for a room that's been forgotten.
  claim every id: Text { @cards.has(id) == (old @cards).has(id) }

  // Taking an order back in one room never costs another its cards.
  claim every id: Text { id == room.id() or @cards.get(id) == (old @cards).get(id) }

  if not @cards.has(room.id()) { return }
  var visit = @visit_to(room)
  visit.withdraw(card)
  @record(room, visit)
}

pub fn Saved.forget(edit self, room: Room) {
  claim not @cards.has(room.id())

  // Forgetting one room never costs another its cards.
  claim every id: Text { id == room.id() or @cards.get(id) == (old @cards).get(id) }

  @cards.retain((id, _) => id != room.id())
}

// Moves a room's cards to its new link. Another room may have that link already, and the two then
// become one. Returns false if both have cards, since there's no keeping them all.
pub fn Saved.reword(edit self, room: Room, reworded: Room) -> Bool {
  proved require reworded.answer == room.answer
  spec own = (old self).visit_to(room).cards
  spec others = (old self).visit_to(reworded).cards
  claim result == (room.id() == reworded.id() or own.is_empty() or others.is_empty())
  claim if not result or room.id() == reworded.id() { identical(self, old self) }

  // No card is lost, whichever of the two links it was made under.
  claim if result and not own.is_empty() { @visit_to(reworded).cards == own }
  claim if not others.is_empty() { @visit_to(reworded).cards == others }
  claim if result and own.is_empty() and others.is_empty() { @visit_to(reworded).cards.is_empty() }

  // The old link starts afresh, and no other room is touched.
  claim if result and room.id() != reworded.id() { not @cards.has(room.id()) }
  claim every id: Text {
    id == room.id() or id == reworded.id() or @cards.get(id) == (old @cards).get(id)
  }

  (from, to) = (room.id(), reworded.id())
  if from == to or not @cards.has(from) { return true }

  has_cards = not @visit_to(room).cards.is_empty()
  if has_cards and not @visit_to(reworded).cards.is_empty() { return false }
  kept = @cards.get(if has_cards { from } else { to }) else []

  // The map is rebuilt since its order is the album's.
  var cards = Map<Text, List<Text>>()
  for id, written in @cards {
    invariant not cards.has(from) and (_rest.has(from) or cards.get(to) == kept)
    invariant every other: Text {
      other == from
        or other == to
        or cards.get(other) == if _rest.has(other) { none } else { @cards.get(other) }
    }

    if id == from { cards[to] = kept } else if id != to { cards[id] = written }
  }

  @cards = cards
  true
}

// Whether anything is saved for the room that its rules refuse.
pub fn Saved.has_strays(self, room: Room) -> Bool {
  @cards.get(room.id()) is some(written) and written.size > @visit_to(room).cards.size
}
