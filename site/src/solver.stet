// Finds rebuses, for hints and to notice a dead end. What the search returns is a Card or a Visit,
// which the rules have checked. A dead end locks the shelves, so it's also proved to miss nothing.
import ./card { Card }
import ./rebus { Rebus, Sign, Term, are_different_things, tally }
import ./things { Thing }
import ./visit { Visit }

part proofs/solver

// How many more of each letter are needed, from A to Z. It's negative where there are too many.
type Needs = [Int; 26]

spec fn is_made_from(card: Card, things: [Thing]) -> Bool {
  every term in card.rebus.terms { things.has(term.thing) }
}

spec fn is_part_of(part: [Term], whole: [Term]) -> Bool {
  every term in part { whole.has(term) }
}

// All the needs that two things or fewer can meet. It takes a while to make, but then a search can
// skip nearly all of its last two steps.
pub type Shortcut { within_two: Set<Needs> }
  claim every needs: Needs {
    every way: List<Term> {
      if meets(way, needs, 2) { @within_two.has(needs) }
    }
  }

pub fn Shortcut.new() -> Shortcut {
  nothing: Needs = [0; 26]
  within_one = with_one_more([nothing])
  within_two = with_one_more(within_one)
  prove every needs: Needs {
    every way: List<Term> {
      if meets(way, needs, 2) { within_two.has(needs) }
    }
  } by {
    two_steps_reach(way, needs, nothing, within_one, within_two)
  }

  Shortcut { within_two: Set.of(within_two) }
}

// These needs, and all those that one term would bring down to one of them.
fn with_one_more(known: [Needs]) -> List<Needs> {
  claim is_a_step_wider(result, known)

  terms = with_each_sign(Thing.all)
  wider = known.flat_map(left => terms.map(term => after(left, term)))
  prove every left in known {
    every term: Term {
      any needs in wider { is_after(left, needs, term) }
    }
  } by {
    opposite = Term { sign: if term.sign == :plus { :minus } else { :plus }, thing: term.thing }
    is_listed(term.thing)
    prove wider.has(after(left, opposite)) and is_after(left, after(left, opposite), term)
  }

  known + wider
}

// The ways to spell a word with up to `longest` of the things, shortest first. It may leave out a
// way that only pads another with things that cancel out.
pub fn ways(
  word: Str,
  things: [Thing],
  longest: Int,
  shortcut: read Shortcut? = none,
) -> List<Card> {
  claim every found in result { found.word == word }
  claim every card: Card {
    if card.word == word and is_made_from(card, things) and card.rebus.terms.size <= longest {
      any found in result { is_part_of(found.rebus.terms, card.rebus.terms) }
    }
  }

  sets = balance(needs_of(word), with_each_sign(things), longest, shortcut)
  sets.sorted_by(terms => terms.size).map(terms => line_up(terms, word))
}

// The visit as it would be with all of its orders given, or none if that's no longer possible.
pub fn finish(visit: Visit) -> Visit? {
  claim if result is some(done) { done.finishes(visit, visit.cards) }
  claim (result is not none) == visit.can_finish_with(visit.cards)

  prove every done: Visit {
    if done.finishes(visit, visit.cards) { shows_a_way(done, visit) }
  } by {
    a_finish_shows_a_way(done, visit)
  }

  search(visit)
}

// A card for an order that leaves enough for the others, or none at a dead end.
pub fn hint(visit: Visit, word: Str) -> Card? {
  claim (result is not none) == (visit.words.has(word) and visit.can_finish_with(visit.cards))
  claim if result is some(card) {
    card.word == word and visit.can_finish_with(visit.cards + [card])
  }

  finish(visit)?.card_for(word)
}

// Tries each way to give the first waiting order, and goes on from there.
fn search(visit: Visit) -> Visit? {
  claim if result is some(done) { done.finishes(visit, visit.cards) }
  claim if result is none {
    every guide: Visit { not shows_a_way(guide, visit) }
  }

  word = visit.words.first_where(word => not visit.is_given(word)) else return visit
  things = visit.things_left()
  cards = ways(word, things, things.size)

  // However the room might be finished, one of these cards takes no more for this word than that
  // does.
  prove every guide: Visit {
    if shows_a_way(guide, visit) {
      any card in cards { follows(card, guide) }
    }
  } by {
    if guide.cards.first_where(answer => answer.word == word and is_at_hand(answer, visit))
        is some(answer) {
      prove is_made_from(answer, things)
      pigeonhole(answer.rebus.terms, term => term.thing, things)
    }
  }

  for at, card in cards {
    invariant every guide: Visit {
      if shows_a_way(guide, visit) {
        every tried in cards[..at] { not follows(tried, guide) }
      }
    }

    var next = copy visit
    next.give(card) catch _ { panic("the card was made from what's left") }
    prove every guide: Visit {
      if shows_a_way(guide, visit) and follows(card, guide) { shows_a_way(guide, next) }
    } by {
      still_shows_a_way(guide, visit, card, next)
    }

    if search(next) is some(done) { return done }
  }

  none
}

// Whether the room could be finished after each earlier card, and can't be after this one.
spec fn is_first_to_strand(visit: Visit, at: Int) -> Bool {
  require 0 <= at < visit.cards.size

  not visit.can_finish_with(visit.cards[..at + 1])
    and every end in 1..=at { visit.can_finish_with(visit.cards[..end]) }
}

// The first order whose card left the room impossible to finish, if any did.
pub fn wrong_turn(visit: Visit) -> Text? {
  spec cards = visit.cards
  claim (result is none) == (cards.is_empty() or visit.can_finish_with(cards))
  claim if result is some(word) {
    any at, card in cards { card.word == word and is_first_to_strand(visit, at) }
  }

  // The shelves lock at a dead end, so the latest card is the one that led there. Then that's the
  // card that's named, and the room can be finished once it's taken back.
  claim if result is some(word) and visit.can_finish_with(cards[..cards.size - 1]) {
    word == cards[cards.size - 1].word
      and visit.can_finish_with(cards.filter(card => card.word != word))
  }

  var retraced = Visit(visit.stock, visit.words)
  for at, card in visit.cards {
    invariant retraced.cards == cards[..at]
    invariant every end in 1..=at { visit.can_finish_with(cards[..end]) }

    retraced.give(card) catch _ { panic("these cards were given together before") }
    if finish(retraced) is none { return card.word }
  }

  none
}

fn needs_of(word: Str) -> Needs {
  claim every letter: u8 {
    if 'a' <= letter <= 'z' { result[letter - 'a'] == word.bytes.count_of(letter) }
  }

  var needs: Needs = [0; 26]
  for letter in word.bytes { needs[letter - 'a'] += 1 }

  needs
}

fn with_each_sign(things: [Thing]) -> List<Term> {
  claim every term: Term {
    if things.has(term.thing) { result.has(term) }
  }

  things.flat_map(thing => Sign.all.map(sign => Term { sign, thing }))
}

// The sets of options that meet the needs exactly.
fn balance(
  needs: Needs,
  take options: List<Term>,
  longest: Int,
  shortcut: read Shortcut?,
) -> List<List<Term>> {
  claim every way: List<Term> {
    if meets(way, needs, longest) and is_part_of(way, old options) { has_part_of(result, way) }
  }

  if longest == 0 and needs.any(count => count != 0) { return [] }
  if longest <= 2 and shortcut is some(known) and not known.within_two.has(needs) { return [] }
  letter = hardest_letter(needs, options) else return [[]]

  var found = List<List<Term>>()
  helpers = options.filter(option => helps(option, letter, needs))
  for at, term in helpers {
    invariant every way: List<Term> {
      if meets(way, needs, longest) and is_part_of(way, old options) {
        has_part_of(found, way) or is_part_of(way, options)
      }
    }

    invariant every tried in helpers[..at] { not options.has(tried) }

    spec untried = options
    spec found_before = found

    // Every set that has this term is about to be found, so later branches go without it.
    options.retain(option => option != term)
    others = options.filter(option => option.thing != term.thing)
    spec offered = others
    needs_left = after(needs, term)
    rests = balance(needs_left, others, longest - 1, shortcut)
    found.append(rests.map(rest => [term] + rest))

    // A way that has this term is the term and a way to meet what's left.
    prove every way: List<Term> {
      if meets(way, needs, longest) and is_part_of(way, untried) and way.has(term) {
        has_part_of(found, way)
      }
    } by {
      rest_meets(way, term, needs, needs_left, longest)
      prove is_part_of(without_term(way, term), offered)
      if rests.find_where(rest => is_part_of(rest, without_term(way, term))) is some(position) {
        prove is_part_of(found[found_before.size + position], way)
      }
    }
  }

  // Every way has one of the helpers, and they've all been tried.
  prove every way: List<Term> {
    if meets(way, needs, longest) {
      any term in way { helps(term, letter, needs) }
    }
  } by {
    some_term_helps(way, needs, letter)
  }

  found
}

// Of the letters that are out of balance, the one that the fewest options help with.
fn hardest_letter(needs: Needs, options: [Term]) -> u8? {
  claim if result is some(letter) { 'a' <= letter <= 'z' and needs[letter - 'a'] != 0 }

  unbalanced = "abcdefghijklmnopqrstuvwxyz".bytes.filter(letter => needs[letter - 'a'] != 0)
  unbalanced.min_by(letter => options.count(option => helps(option, letter, needs)))
}

fn helps(term: Term, letter: u8, needs: Needs) -> Bool {
  (term.sign == :plus) == (needs[letter - 'a'] > 0) and term.thing.name.bytes.has(letter)
}

fn after(take needs: Needs, term: Term) -> Needs {
  claim is_after(result, old needs, term)

  change = if term.sign == :plus { -1 } else { 1 }
  name = term.thing.name.bytes
  for at, letter in name {
    invariant every other: u8 {
      if 'a' <= other <= 'z' {
        needs[other - 'a'] == (old needs)[other - 'a'] + change * name[..at].count_of(other)
      }
    }

    needs[letter - 'a'] += change
  }

  needs
}

// With every plus first, no subtraction can come up short.
fn line_up(terms: [Term], word: Str) -> Card {
  claim result.word == word and is_part_of(result.rebus.terms, terms)

  rebus = Rebus.from_terms(terms.sorted_by(term => term.sign == :minus)) catch _ {
    panic("these terms balance")
  }

  Card.solved(rebus, word) else panic("these terms balance")
}
