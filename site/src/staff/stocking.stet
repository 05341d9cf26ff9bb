// Finds the sums for a set room, or says which words are in the way.
import ../card { Card }
import ../letters
import ../solver { Shortcut }
import ../things { Thing }

part proofs/stocking

pub const longest_sum = 5

pub type Stocking =
  | stocked(answers: List<Card>)
  | impossible(words: List<Text>)  // These can't be stocked even alone.
  | crowded_out(word: Text)        // This one can't be stocked with those before it.

// Whether the cards would do as the answers of a room that has these orders.
pub spec fn are_answers(cards: [Card], words: [Text]) -> Bool {
  cards.size == words.size and share_nothing(cards) and every at, card in cards {
    card.word == words[at] and card.rebus.terms.size <= 5 and every term in card.rebus.terms {
      every word in words { not is_permutation(term.thing.name.bytes, word.bytes) }
    }
  }
}

spec fn share_nothing(cards: [Card]) -> Bool {
  every later in 0..cards.size {
    every earlier in 0..later {
      every term in cards[earlier].rebus.terms { not cards[later].rebus.uses(term.thing) }
    }
  }
}

pub spec fn total_size(cards: [Card]) -> Int { cards.sum(card => card.rebus.terms.size) }

pub spec fn can_be_stocked(words: [Text]) -> Bool {
  any cards: List<Card> { are_answers(cards, words) }
}

pub fn stock(words: [Text]) -> Stocking {
  claim (result is :stocked(_)) == can_be_stocked(words)
  claim if result is :stocked(answers) {
    are_answers(answers, words) and every others: List<Card> {
      if are_answers(others, words) { total_size(answers) <= total_size(others) }
    }
  }

  claim if result is :impossible(named) {
    not named.is_empty() and named == words.filter(word => not can_be_stocked([word]))
  }

  claim if result is :crowded_out(named) {
    (every word in words { can_be_stocked([word]) }) and any at, word in words {
      word == named
        and not can_be_stocked(words[..at + 1])
        and every end in 1..=at { can_be_stocked(words[..end]) }
    }
  }

  shortcut = Shortcut()
  sums = words.map(word => sums_of(word, shortcut))
  if answers_for(words, sums) is some(answers) { return :stocked(answers) }

  var impossible = List<Text>()
  for at, word in words {
    invariant impossible == words[..at].filter(other => not can_be_stocked([other]))

    if answers_for([word], [sums[at]]) is none { impossible.push(word) }
  }

  if not impossible.is_empty() { return :impossible(impossible) }
  for end in 1..words.size {
    invariant every shorter in 1..end { can_be_stocked(words[..shorter]) }

    if answers_for(words[..end], sums[..end]) is none { return :crowded_out(words[end - 1]) }
  }

  :crowded_out(words[words.size - 1])
}

// Whether a thing spells one of the words all by itself.
pub fn gives_away(thing: Thing, words: [Text]) -> Bool {
  claim result == any word in words { is_permutation(thing.name.bytes, word.bytes) }

  words.any(word => letters.spell(thing.name, word))
}

fn sums_of(word: Str, shortcut: Shortcut) -> List<Card> {
  claim misses_nothing(result, word)

  sums = solver.ways(word, Thing.all, longest_sum, shortcut: shortcut)
  prove every card: Card {
    if card.word == word and card.rebus.terms.size <= 5 { has_part_of(sums, card) }
  } by {
    if sums.first_where(found => found.rebus.terms.all(term => card.rebus.terms.has(term)))
        is some(found) {
      pigeonhole(found.rebus.terms, term => term, card.rebus.terms)
      prove is_part_of(found, card)
    }
  }

  sums
}

fn answers_for(words: [Text], sums: [List<Card>]) -> List<Card>? {
  proved require sums.size == words.size
    and every at, word in words { misses_nothing(sums[at], word) }
  claim if result is some(answers) { are_answers(answers, words) }
  claim every guide: List<Card> {
    if are_answers(guide, words) { is_as_good(result, guide) }
  }

  choices = sums.map(cards => cards.filter(card => could_be_an_answer(card, words)))
  prove every guide: List<Card> {
    if are_answers(guide, words) { guides(guide, choices) }
  }

  share_out(choices)
}

fn could_be_an_answer(card: Card, words: [Text]) -> Bool {
  card.rebus.terms.size <= longest_sum
    and card.rebus.terms.all(term => not gives_away(term.thing, words))
}

fn are_apart(first: Card, second: Card) -> Bool {
  first.rebus.terms.all(term => not second.rebus.uses(term.thing))
}

pub fn things_in(cards: [Card]) -> Int {
  claim result == total_size(cards)

  cards.sum(card => card.rebus.terms.size)
}

// A card from each list, so that they share nothing and have as few things as can be.
fn share_out(choices: [List<Card>]) -> List<Card>? {
  claim if result is some(cards) { is_drawn_from(cards, choices) }
  claim every guide: List<Card> {
    if guides(guide, choices) { is_as_good(result, guide) }
  }

  first_choices = choices.first() else return some([])

  prove every guide: List<Card> {
    if guides(guide, choices) { guides(guide[1..], choices[1..]) }
  }

  // The other orders can do no better than when they have everything to themselves.
  least = things_in(try share_out(choices[1..]))

  var best: List<Card>? = none
  for at, card in first_choices {
    invariant if best is some(cards) { is_drawn_from(cards, choices) }
    invariant every guide: List<Card> {
      if guides(guide, choices) and has_part_of(first_choices[..at], guide[0]) {
        is_as_good(best, guide)
      }
    }

    size = card.rebus.terms.size
    if best is some(found) and things_in(found) <= size + least { continue }
    others = choices[1..].map(cards => cards.filter(other => are_apart(card, other)))
    prove every guide: List<Card> {
      if guides(guide, choices) and is_part_of(card, guide[0]) { guides(guide[1..], others) }
    }

    rest = share_out(others) else continue
    if best is some(found) and things_in(found) <= size + things_in(rest) { continue }
    best = [card] + rest
  }

  best
}
