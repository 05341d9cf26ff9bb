// A visit to a room: what it was stocked with, the orders to give, and the cards made so far.
import ./card { Card }
import ./rebus { Rebus }
import ./things { Thing }

pub type Refusal = not_an_order | already_given | not_in_room(thing: Thing)

pub type Visit {
  pub readonly stock: List<Thing>,
  pub readonly words: List<Text>,
  pub readonly cards: List<Card>,
}
  // Each card spells one of the room's orders with the room's own things.
  claim every card in @cards { @words.has(card.word) }
  claim every card in @cards {
    every term in card.rebus.terms { @stock.has(term.thing) }
  }
  // No order is given twice, and no thing is used twice.
  claim every word: Text { @cards.count(card => card.word == word) <= 1 }
  claim every thing: Thing { @cards.count(card => card.rebus.uses(thing)) <= 1 }

pub fn Visit.new(stock: [Thing], words: [Text]) -> Visit { Visit { stock, words, cards: [] } }

// Whether a thing is in the room, and Matron hasn't carried it away.
pub fn Visit.has(self, thing: Thing) -> Bool {
  claim result == (@stock.has(thing) and @cards.count(card => card.rebus.uses(thing)) == 0)

  @stock.has(thing) and not @cards.any(card => card.rebus.uses(thing))
}

pub fn Visit.is_given(self, word: Str) -> Bool { @cards.any(card => card.word == word) }

pub fn Visit.card_for(self, word: Str) -> Card? { @cards.first_where(card => card.word == word) }

pub fn Visit.things_left(self) -> List<Thing> { @stock.filter(thing => @has(thing)) }

pub fn Visit.words_left(self) -> List<Text> { @words.filter(word => not @is_given(word)) }

pub fn Visit.is_finished(self) -> Bool {
  claim result == every word in @words {
    any card in @cards { card.word == word }
  }

  @words.all(word => @is_given(word))
}

// Whether there's any way at all to give this room's orders that keeps these cards.
pub spec fn Visit.can_finish_with(self, kept: [Card]) -> Bool {
  any done: Visit { done.finishes(self, kept) }
}

// Whether this is the same room as `visit` with every order given, and has all of these cards.
pub spec fn Visit.finishes(self, visit: Visit, kept: [Card]) -> Bool {
  @stock == visit.stock
    and @words == visit.words
    and @is_finished()
    and every card in kept { @cards.has(card) }
}

// The card that a line makes when the lid is rattled. That's for the chosen order if it can be,
// which matters where two orders are anagrams, and otherwise for the first waiting one that it
// spells.
pub fn Visit.card_from(self, line: Rebus, chosen: Str) -> Card? {
  claim (result is none) == every word in @words { @is_given(word) or not line.spells(word) }
  claim if result is some(card) {
    identical(card.rebus, line) and @words.has(card.word) and not @is_given(card.word)
  }

  claim if result is some(card) and card.word != chosen {
    @words.first_where(word => not @is_given(word) and line.spells(word)) == card.word
  }

  // A right answer to the chosen order is never spent on another.
  claim if @words.has(chosen) and not @is_given(chosen) and line.spells(chosen) {
    result?.word == chosen
  }

  spelled = @words.filter(word => not @is_given(word) and line.spells(word))
  Card.solved(line, if spelled.has(chosen) { chosen } else { try spelled.first() })
}

// Gives the order on a card, and has Matron carry its things away.
pub fn Visit.give(edit self, card: Card) {
  spec is_wanted = (old @words).has(card.word) and not old @is_given(card.word)
  spec is_at_hand = every term in card.rebus.terms { (old self).has(term.thing) }
  claim succeeds == (is_wanted and is_at_hand)
  claim @stock == old @stock and @words == old @words
  claim @cards == if succeeds { old @cards + [card] } else { old @cards }

  // Matron takes all that was used, and nothing else.
  claim if succeeds {
    every thing: Thing {
      @has(thing) == ((old self).has(thing) and not card.rebus.uses(thing))
    }
  }

  if not @words.has(card.word) { fail Refusal.not_an_order }
  if @is_given(card.word) { fail Refusal.already_given }
  for term in card.rebus.terms {
    if not @has(term.thing) { fail Refusal.not_in_room(term.thing) }
  }

  @cards.push(card)
}

// Takes a card back, and has Matron return its things.
pub fn Visit.withdraw(edit self, unwanted: Card) {
  claim @stock == old @stock and @words == old @words

  // No other card is lost, not even another sum for the same order.
  claim @cards == (old @cards).filter(card => card != unwanted)

  @cards.retain(card => card != unwanted)
}

pub spec fn Visit.allows(self, card: Card) -> Bool {
  @words.has(card.word)
    and not @is_given(card.word)
    and every term in card.rebus.terms { @has(term.thing) }
}

// Gives each of these written cards that the rules allow, and passes over the rest.
pub fn Visit.replay(edit self, written_cards: [Text]) {
  claim @stock == old @stock and @words == old @words
  claim every card in @cards {
    (old @cards).has(card) or any written in written_cards { Card.read(written) == card }
  }

  // No card is lost unless it breaks a rule.
  claim every card in old @cards { @cards.has(card) }
  claim every written in written_cards {
    if Card.read(written) is some(card) { @cards.has(card) or not @allows(card) }
  }

  for written in written_cards {
    card = Card.read(written) else continue
    @give(card) catch _ { continue }
  }
}
