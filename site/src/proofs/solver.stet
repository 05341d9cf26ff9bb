// Why the search misses nothing.
part of solver

// Whether the terms are of different things, aren't too many, and supply just what's needed.
spec fn meets(way: [Term], needs: Needs, longest: Int) -> Bool {
  are_different_things(way) and way.size <= longest and every letter: u8 {
    if 'a' <= letter <= 'z' { tally(way, letter) == needs[letter - 'a'] }
  }
}

spec fn is_after(left: Needs, needs: Needs, term: Term) -> Bool {
  every letter: u8 {
    if 'a' <= letter <= 'z' {
      left[letter - 'a'] == needs[letter - 'a'] - tally([term], letter)
    }
  }
}

spec fn has_part_of(sets: [List<Term>], way: [Term]) -> Bool {
  any set in sets { is_part_of(set, way) }
}

spec fn without_term(way: [Term], term: Term) -> [Term] {
  if way.find(term) is some(at) { way.without(at) } else { way }
}

// So it's enough to try the terms that help with one letter.
proof fn some_term_helps(way: [Term], needs: Needs, letter: u8) {
  require 'a' <= letter <= 'z' and needs[letter - 'a'] != 0
  require tally(way, letter) == needs[letter - 'a']
  claim any term in way { helps(term, letter, needs) }
}

proof fn rest_meets(way: [Term], term: Term, needs: Needs, left: Needs, longest: Int) {
  require meets(way, needs, longest) and way.has(term) and is_after(left, needs, term)
  claim meets(without_term(way, term), left, longest - 1)
  claim every other in without_term(way, term) { way.has(other) and other.thing != term.thing }
}
