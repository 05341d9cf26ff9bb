fn card(written: Str) -> Card { Card.read(written) else panic("the sum is wrong") }

fn cloakroom() -> Visit {
  Visit([:boat, :bat, :pen, :coat, :cat, :net], ["open", "note"])
}

test "used things are carried away, and come back if the order is withdrawn" {
  var visit = cloakroom()
  visit.give(card("boat-bat+pen=open"))
  expect visit.things_left() == [:coat, :cat, :net]
  expect visit.words_left() == ["note"] and not visit.is_finished()

  visit.give(card("coat-cat+net=note"))
  expect visit.things_left().is_empty() and visit.is_finished()

  visit.withdraw(card("boat-bat+pen=open"))
  expect visit.things_left() == [:boat, :bat, :pen]
  expect visit.words_left() == ["open"]
}

test "an order is refused if it isn't wanted, or its things aren't in the room" {
  var visit = cloakroom()
  visit.give(card("boat-bat+pen=open"))
  expect visit.give(card("net=ten")) fails :not_an_order
  expect visit.give(card("coat-cat+pen=open")) fails :already_given
  expect visit.give(card("boat-bat+net=note")) fails :not_in_room(:boat)
  expect visit.give(card("cone+rat-car=note")) fails :not_in_room(:cone)
}

test "a replay passes over the cards that break a rule" {
  var visit = cloakroom()
  visit.replay(["rubbish", "boat-bat+pen=open", "boat-bat+net=note", "coat-cat+net=note"])
  expect visit.cards.map(Card.written) == ["boat-bat+pen=open", "coat-cat+net=note"]
}
