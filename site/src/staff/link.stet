// How a set room travels in a link. Every set room is read from one, even for its own setter.
import codec
import json { Json }
import random
import ../card { Card }
import ../room { Kind, Order, Room }
import ../things { Thing }
import ./limits { fits, is_word, kept, longest_plea, longest_title, most_orders, shelf_space }
import ./stocking { gives_away, longest_sum, things_in, total_size }

// Links are sent and kept, so a later release has to go on reading these.
data Written { title: Text, orders: List<WrittenOrder>, decoys: List<Text> }
data WrittenOrder { sum: Text, plea: Text }
Written is Json { is_saved = true }
WrittenOrder is Json

// A room's title, and a plea for each of its orders. Any that's empty is left to the page.
pub data Wording { title: Text, pleas: List<Text> }

const usual_title = "A Note from the Staff Room"

// For each order in turn, a plea in case the setter gave none, and its thanks.
const remarks: List<(Text, Text)> = [
  ("Someone has left a message for you, and I am to rattle it out.", "Word for word. Well done."),
  ("There is more. I am only the teapot.", "Just what they wanted to say."),
  ("The staff think that this one will stump you.", "That has put them off their biscuits."),
  ("One more, and then I must be warmed.", "Top marks. I shall tell the Staff Room."),
]

// The address of a room that has these answers, each with its plea, and decoys to fill its shelves.
pub fn address_of(title: Str, pleas: [Text], answers: [Card]) -> Text {
  words = answers.map(card => card.word)
  var decoys = Thing.all.filter(thing => {
    not gives_away(thing, words) and not answers.any(card => card.rebus.uses(thing))
  })

  // The words alone choose the decoys, so the same typing always gives the same link, and so does
  // rewording. Another seed would change that link, and with it the room's save.
  var luck = random.new(words.join("").bytes.sum(letter => Int(letter)))
  luck.shuffle(edit decoys)
  decoys.truncate(shelf_space(things_in(answers)) - things_in(answers))

  orders =
    List.filled_by(answers.size, at => WrittenOrder { sum: answers[at].written(), plea: pleas[at] })
  encoded(Written { title, orders, decoys: decoys.map(thing => "{thing.name}") })
}

// The room is encoded so that its answers can't be read off the link at a glance.
fn encoded(written: Written) -> Text { Kind.set(codec.base64_url(json.encode(written))).id() }

fn decoded(code: Str) -> Written? {
  bytes = try codec.from_base64_exact(code, codec.base64_url_safe)
  json.try_decode<Written>(try bytes.utf8())
}

pub fn room_at(address: Str) -> Room? {
  // No two links share a save.
  claim if result is some(room) { room.id() == address }

  // Whoever made the link, its room can be finished, and keeps the limits.
  claim if result is some(room) { room.answer.can_finish_with([]) and is_within_limits(room) }

  SetRoom.at(address)?.room
}

// A room together with the link that it was read from, which is what rewording needs.
pub type SetRoom { pub readonly room: Room, written: Written }

pub fn SetRoom.at(address: Str) -> SetRoom? {
  some(:set(code)) = Kind.at(address) else return none
  written = try decoded(code)
  if written.orders.size > most_orders { return none }

  var orders = List<Order>()
  for at, order in written.orders {
    (usual_plea, thanks) = remarks[at]
    plea = if order.plea.is_empty() { usual_plea } else { order.plea }
    orders.push(Order { answer: try Card.read(order.sum), plea, thanks })
  }

  var decoys = List<Thing>()
  for name in written.decoys { decoys.push(try Thing.from_name(name)) }

  title: Text = if written.title.is_empty() { usual_title } else { written.title }
  room = try Room.stocked(:set(code), orders, decoys, title: title)
  if keeps_limits(room) { SetRoom { room, written } } else { none }
}

pub fn SetRoom.wording(self) -> Wording {
  Wording { title: @written.title, pleas: @written.orders.map(order => order.plea) }
}

// The room with the wording that's been typed for it, or none if any of that is too long. The sums
// and decoys are carried over and not chosen again, since a friend's link may have others than this
// page would choose.
pub fn SetRoom.reworded(self, typed: Wording) -> Room? {
  // The orders, their sums and the shelves are all as they were.
  claim if result is some(after) { after.answer == @room.answer }

  // A link that was made by hand might not be written out the same way again.
  if typed == @wording() { return @room }

  var written = copy @written
  written.title = kept(typed.title)
  for at in 0..written.orders.size { written.orders[at].plea = kept(typed.pleas[at]) }

  after = try room_at(encoded(written))
  if after.answer != @room.answer { panic("a room's wording has no bearing on its stock") }
  after
}

spec fn is_within_limits(room: Room) -> Bool {
  visit = room.answer
  needed = total_size(visit.cards)
  1 <= room.orders.size <= 4
    and fits(room.title, 30)
    and (every order in room.orders { fits(order.plea, 80) })
    and (every card in visit.cards { 3 <= card.word.size <= 8 and card.rebus.terms.size <= 5 })
    and visit.stock.size == max(10, (needed + 4) / 5 * 5)
    and every thing in visit.stock {
      every word in visit.words { not is_permutation(thing.name.bytes, word.bytes) }
    }
}

fn keeps_limits(room: Room) -> Bool {
  visit = room.answer
  not room.orders.is_empty()
    and fits(room.title, longest_title)
    and room.orders.all(order => fits(order.plea, longest_plea))
    and visit.cards.all(card => is_word(card.word) and card.rebus.terms.size <= longest_sum)
    and visit.stock.size == shelf_space(things_in(visit.cards))
    and not visit.stock.any(thing => gives_away(thing, visit.words))
}
