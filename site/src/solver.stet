// Finds rebuses, for hints and to notice a dead end. The search only proposes: what it returns is a
// Card or a Visit, which the rules have checked.
import ./card { Card }
import ./rebus { Rebus, Sign, Term }
import ./things { Thing }
import ./visit { Visit }

// How many more of each letter are needed, from A to Z. It's negative where there are too many.
type Needs = [Int; 26]

// The ways to spell a word with up to `longest` of the things, shortest first. It may leave out a
// way that only pads another with things that cancel out.
pub fn ways(word: Str, things: [Thing], longest: Int) -> List<Card> {
  var needs: Needs = [0; 26]
  for letter in word.bytes { needs[letter - 'a'] += 1 }

  options = things.flat_map(thing => Sign.all.map(sign => Term { sign, thing }))
  balance(needs, options, longest).sorted_by(terms => terms.size).map(terms => line_up(terms, word))
}

// The visit as it would be with all of its orders given, or none if that's no longer possible.
pub fn finish(visit: Visit) -> Visit? {
  claim if result is some(done) { done.is_finished() }
  claim if result is some(done) { done.stock == visit.stock and done.words == visit.words }
  claim if result is some(done) { visit.cards.all(card => done.cards.has(card)) }

  word = visit.words.first_where(word => not visit.is_given(word)) else return visit
  things = visit.things_left()
  for card in ways(word, things, things.size) {
    var next = copy visit
    next.give(card) catch _ { panic("the card was made from what's left") }
    if finish(next) is some(done) { return done }
  }

  none
}

// The first order whose card left the room impossible to finish, if any did.
pub fn wrong_turn(visit: Visit) -> Text? {
  var retraced = Visit(visit.stock, visit.words)
  for card in visit.cards {
    retraced.give(card) catch _ { panic("these cards were given together before") }
    if finish(retraced) is none { return card.word }
  }

  none
}

// The sets of options that meet the needs exactly.
fn balance(needs: Needs, take options: List<Term>, longest: Int) -> List<List<Term>> {
  if longest == 0 and needs.any(count => count != 0) { return [] }
  letter = hardest_letter(needs, options) else return [[]]

  var found = List<List<Term>>()
  for term in options.filter(option => helps(option, letter, needs)) {
    // Every set that has this term is about to be found, so later branches go without it.
    options.retain(option => option != term)
    others = options.filter(option => option.thing != term.thing)
    for rest in balance(after(needs, term), others, longest - 1) { found.push([term] + rest) }
  }

  found
}

// Of the letters that are out of balance, the one that the fewest options help with.
fn hardest_letter(needs: Needs, options: [Term]) -> u8? {
  unbalanced = "abcdefghijklmnopqrstuvwxyz".bytes.filter(letter => needs[letter - 'a'] != 0)
  unbalanced.min_by(letter => options.count(option => helps(option, letter, needs)))
}

fn helps(term: Term, letter: u8, needs: Needs) -> Bool {
  (term.sign == :plus) == (needs[letter - 'a'] > 0) and term.thing.name.bytes.has(letter)
}

fn after(take needs: Needs, term: Term) -> Needs {
  change = if term.sign == :plus { -1 } else { 1 }
  for letter in term.thing.name.bytes { needs[letter - 'a'] += change }

  needs
}

// With every plus first, no subtraction can come up short.
fn line_up(terms: [Term], word: Str) -> Card {
  rebus = Rebus.from_terms(terms.sorted_by(term => term.sign == :minus)) catch _ {
    panic("these terms balance")
  }

  Card.solved(rebus, word) else panic("these terms balance")
}
