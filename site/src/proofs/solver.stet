// Why the search misses nothing.
part of solver

// Whether the terms are of different things, aren't too many, and supply just what's needed.
spec fn meets(way: [Term], needs: Needs, longest: Int) -> Bool {
  are_different_things(way) and way.size <= longest and every letter: u8 {
    if 'a' <= letter <= 'z' { tally(way, letter) == needs[letter - 'a'] }
  }
}

spec fn is_after(left: Needs, needs: Needs, term: Term) -> Bool {
  every letter: u8 {
    if 'a' <= letter <= 'z' {
      left[letter - 'a'] == needs[letter - 'a'] - tally([term], letter)
    }
  }
}

spec fn has_part_of(sets: [List<Term>], way: [Term]) -> Bool {
  any set in sets { is_part_of(set, way) }
}

spec fn without_term(way: [Term], term: Term) -> [Term] {
  if way.find(term) is some(at) { way.without(at) } else { way }
}

// So it's enough to try the terms that help with one letter.
proof fn some_term_helps(way: [Term], needs: Needs, letter: u8) {
  require 'a' <= letter <= 'z' and needs[letter - 'a'] != 0
  require tally(way, letter) == needs[letter - 'a']
  claim any term in way { helps(term, letter, needs) }
}

proof fn rest_meets(way: [Term], term: Term, needs: Needs, left: Needs, longest: Int) {
  require meets(way, needs, longest) and way.has(term) and is_after(left, needs, term)
  claim meets(without_term(way, term), left, longest - 1)
  claim every other in without_term(way, term) { way.has(other) and other.thing != term.thing }
}

proof fn is_listed(thing: Thing) {
  claim Thing.all.has(thing)

  prove Thing.all[Int(thing)] == thing
}

spec fn is_a_step_wider(wider: [Needs], known: [Needs]) -> Bool {
  every left in known {
    wider.has(left) and every term: Term {
      any needs in wider { is_after(left, needs, term) }
    }
  }
}

proof fn two_steps_reach(way: [Term], needs: Needs, nothing: Needs, one: [Needs], two: [Needs]) {
  require meets(way, needs, 2) and nothing.all(count => count == 0)
  require is_a_step_wider(one, [nothing]) and is_a_step_wider(two, one)
  claim two.has(needs)

  if way.is_empty() {
    are_same(needs, nothing)
  } else if one.first_where(met => is_after(nothing, met, way[0])) is some(first) {
    if way.size == 1 {
      are_same(needs, first)
    } else if two.first_where(met => is_after(first, met, way[1])) is some(both) {
      are_same(needs, both)
    }
  }
}

proof fn are_same(first: Needs, second: Needs) {
  require every letter: u8 {
    if 'a' <= letter <= 'z' { first[letter - 'a'] == second[letter - 'a'] }
  }

  claim first == second
}

spec fn is_at_hand(card: Card, visit: Visit) -> Bool {
  every term in card.rebus.terms { visit.has(term.thing) }
}

// Whether the guide has a card for each order that's waiting, made of things that are still there.
spec fn shows_a_way(guide: Visit, visit: Visit) -> Bool {
  every word in visit.words {
    visit.is_given(word)
      or any answer in guide.cards { answer.word == word and is_at_hand(answer, visit) }
  }
}

// Whether a card is one of the guide's, perhaps in another order or without its padding.
spec fn follows(card: Card, guide: Visit) -> Bool {
  any answer in guide.cards {
    answer.word == card.word and is_part_of(card.rebus.terms, answer.rebus.terms)
  }
}

proof fn share_nothing(visit: Visit) {
  claim every first in visit.cards {
    every second in visit.cards {
      every term in first.rebus.terms {
        first.word == second.word or not second.rebus.uses(term.thing)
      }
    }
  }
}

proof fn a_finish_shows_a_way(done: Visit, visit: Visit) {
  require done.finishes(visit, visit.cards)
  claim shows_a_way(done, visit)

  share_nothing(done)
}

proof fn still_shows_a_way(guide: Visit, visit: Visit, card: Card, next: Visit) {
  require shows_a_way(guide, visit) and follows(card, guide)
  require next.stock == visit.stock
    and next.words == visit.words
    and next.cards == visit.cards + [card]
  claim shows_a_way(guide, next)

  share_nothing(guide)
}
