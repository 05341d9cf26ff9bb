// A room carries a finished visit as its answer, so a room that can't be finished can't be made.
import random
import ./card { Card }
import ./things { Thing }
import ./visit { Visit }

const box_prefix = "box-"
const set_prefix = "set-"
pub const staff_address = "staff"

// This fixes the order of every room's shelves, even in a link that's been sent. Any number would
// have done, but it mustn't change now.
const shelf_seed = 3

pub table Place | title: Str {
  study         | "Study"
  kitchen       | "Kitchen"
  nature_room   | "Nature Room"
  dormitory     | "Dormitory"
  hall          | "Great Hall"
  tower         | "Tower"
  lost_property | "Lost Property"
  staff_room    | "Staff Room"
}

pub type StoryPlace = Place where it != :lost_property and it != :staff_room

// Which room this is. The story has one in each of its places, Lost Property has numbered boxes,
// and a set room is known by the part of its link that carries it.
pub type Kind = story(StoryPlace) | box(number: Int) | set(code: Text)

// The kind of room that an address names, though a set room's code may turn out to be damaged.
pub fn Kind.at(address: Str) -> Kind? {
  if box_digits(address) is some(digits) { return :box(try u32.of(try digits.parse_digits(10))) }
  if address.strip_prefix(set_prefix) is some(code) { return :set(code) }
  :story(try StoryPlace.of(try Place.from_name(address)))
}

// What follows "box-" in an address. It may have leading zeros, so "box-01" also opens box 1.
pub fn box_digits(address: Str) -> Str? { address.strip_prefix(box_prefix) }

// What the room is called in links and in saved progress.
pub fn Kind.id(self) -> Text {
  match self {
    :story(place) => place.name
    :box(number) => "{box_prefix}{number}"
    :set(code) => "{set_prefix}{code}"
  }
}

pub fn Kind.place(self) -> Place {
  match self {
    :story(place) => place
    :box(_) => :lost_property
    :set(_) => :staff_room
  }
}

// What the headmaster would say if he could, before the order is given and afterward.
pub data Order { answer: Card, plea: Text, thanks: Text }

pub type Room {
  pub readonly kind: Kind,
  pub readonly title: Text,
  pub readonly orders: List<Order>,
  pub readonly answer: Visit,
}
  claim @answer.words == @orders.map(order => order.answer.word)
  claim @answer.is_finished()
  // No word is asked for twice, so a finished room has as many cards as orders.
  claim @answer.cards == @orders.map(order => order.answer)

// Stocks a room with the things in its orders' answers and some decoys, jumbled so that the shelves
// give nothing away. Returns none if the answers can't all be given.
pub fn Room.stocked(kind: Kind, orders: [Order], decoys: [Thing], title: Str? = none) -> Room? {
  claim if result is some(room) {
    room.kind == kind and room.title == (title else kind.place().title) and room.orders == orders
  }

  needed = orders.flat_map(order => order.answer.rebus.terms.map(term => term.thing))
  var stock = Thing.all.filter(thing => needed.has(thing) or decoys.has(thing))
  var jumble = random.new(shelf_seed)
  jumble.shuffle(edit stock)

  var answer = Visit(stock, orders.map(order => order.answer.word))
  for order in orders {
    answer.give(order.answer) catch _ { return none }
  }

  Room { kind, title: title else kind.place().title, orders, answer }
}

// The room as it's found, with no orders given.
pub fn Room.enter(self) -> Visit {
  claim result.stock == @answer.stock and result.words == @answer.words and result.cards.is_empty()
  claim result.can_finish_with([])

  Visit(@answer.stock, @answer.words)
}

pub fn Room.id(self) -> Text { @kind.id() }

// Two rooms never share a save.
pub proof fn ids_differ(first: Room, second: Room) {
  claim if first.id() == second.id() { first.kind == second.kind }
}
