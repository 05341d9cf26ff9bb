// The cards that have been made, which the browser keeps. They're replayed through the rules as
// they're read, so neither another tab nor a save that's edited by hand can use a thing twice.
import json { Json }
import storage
import ./card { Card }
import ./lost_property { orders_in_a_box }
import ./room { Room, box_id }
import ./school
import ./visit { Visit }

// The written cards of each room, by its id.
data Saved { cards: Map<Text, List<Text>> = Map() }
Saved is Json

live saved = storage.slot("teapot-rebus", Saved {})

pub live cards = @saved.value.cards.values().flat_map(room => room.filter_map(Card.read))

fn Saved.visit_to(self, room: Room) -> Visit {
  var visit = room.enter()
  if @cards.get(room.id()) is some(written) { visit.replay(written) }
  visit
}

fn Saved.record(edit self, room: Room, visit: Visit) {
  @cards[room.id()] = visit.cards.map(Card.written)
}

pub fn visit_to(room: Room) -> Visit { @saved.value.visit_to(room) }

// The address of the story's first unfinished room, or else of its ending.
pub fn next_stop() -> Text {
  school.rooms.first_where(room => not visit_to(room).is_finished())?.id() else "ending"
}

// The address of the first unfinished box. Counting cards saves stocking each box on the way.
pub fn next_box() -> Text {
  var number = 1
  while @saved.value.cards.get(box_id(number))?.size == orders_in_a_box { number += 1 }

  box_id(number)
}

pub fn give(room: Room, card: Card) {
  @saved.change(saved => {
    var visit = saved.visit_to(room)
    visit.give(card)
    saved.record(room, visit)
  })
}

pub fn withdraw(room: Room, word: Str) {
  @saved.change(saved => {
    var visit = saved.visit_to(room)
    visit.withdraw(word)
    saved.record(room, visit)
  })
}
