// A room carries a finished visit as its answer, so a room that can't be finished can't be made.
import random
import ./card { Card }
import ./things { Thing }
import ./visit { Visit }

const box_prefix = "box-"
pub const set_prefix = "set-"
pub const staff_address = "staff"

pub table Place | title: Str {
  study         | "Study"
  kitchen       | "Kitchen"
  nature_room   | "Nature Room"
  dormitory     | "Dormitory"
  hall          | "Great Hall"
  tower         | "Tower"
  lost_property | "Lost Property"
  staff_room    | "Staff Room"
}

// What the headmaster would say if he could, before the order is given and afterward.
pub data Order { answer: Card, plea: Text, thanks: Text }

// What a room has if someone set it. `code` is the part of its link that carries the room.
pub data Setting { title: Text, code: Text }

pub type Room {
  pub readonly place: Place,
  pub readonly box: Int?,  // Lost Property has many rooms, which are numbered boxes.
  pub readonly setting: Setting?,
  pub readonly orders: List<Order>,
  pub readonly answer: Visit,
}
  claim @answer.words == @orders.map(order => order.answer.word)
  claim @answer.is_finished()
  // No word is asked for twice, so a finished room has as many cards as orders.
  claim @answer.cards == @orders.map(order => order.answer)

// Stocks a room with the things in its orders' answers and some decoys, jumbled so that the shelves
// give nothing away. Returns none if the answers can't all be given.
pub fn Room.stocked(
  place: Place,
  orders: [Order],
  decoys: [Thing],
  box: Int? = none,
  setting: Setting? = none,
) -> Room? {
  claim if result is some(room) {
    room.place == place and room.box == box and room.setting == setting and room.orders == orders
  }

  needed = orders.flat_map(order => order.answer.rebus.terms.map(term => term.thing))
  var stock = Thing.all.filter(thing => needed.has(thing) or decoys.has(thing))
  var jumble = random.new(3)
  jumble.shuffle(edit stock)

  var answer = Visit(stock, orders.map(order => order.answer.word))
  for order in orders {
    answer.give(order.answer) catch _ { return none }
  }

  Room { place, box, setting, orders, answer }
}

// The room as it's found, with no orders given.
pub fn Room.enter(self) -> Visit {
  claim result.stock == @answer.stock and result.words == @answer.words and result.cards.is_empty()
  claim result.can_finish_with([])

  Visit(@answer.stock, @answer.words)
}

// What the room is called in addresses and in saved progress.
pub fn Room.id(self) -> Text {
  if @box is some(number) { return box_id(number) }
  if @setting is some(setting) { "{set_prefix}{setting.code}" } else { @place.name }
}

pub fn Room.title(self) -> Text { @setting?.title else @place.title }

// Two rooms never share a save.
pub proof fn ids_differ(first: Room, second: Room) {
  claim if first.id() == second.id() {
    first.box == second.box
      and (first.box is not none or first.setting?.code == second.setting?.code)
      and (first.box is not none or first.setting is not none or first.place == second.place)
  }
}

pub fn box_id(number: Int) -> Text { "{box_prefix}{number}" }

pub fn box_number(address: Str) -> u32? {
  digits = try address.strip_prefix(box_prefix)
  u32.of(try digits.parse_digits(10))
}
