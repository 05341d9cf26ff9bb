// A card is a solved rebus. No card can be made, loaded or sent whose sum is wrong.
import ./rebus { Rebus, Sign, Term, tally }
import ./things { Thing }

pub type Card { pub readonly word: Text, pub readonly rebus: Rebus }
  claim every letter: u8 { tally(@rebus.terms, letter) == @word.bytes.count_of(letter) }

pub fn Card.solved(rebus: Rebus, word: Str) -> Card? {
  claim (result is not none) == rebus.spells(word)
  claim if result is some(card) { card.word == word and identical(card.rebus, rebus) }

  if not rebus.spells(word) { return none }
  Card { word, rebus }
}

// The card as it's written down, such as "boat-bat+pen=open".
pub fn Card.written(self) -> Text {
  var sum = ""
  for term in @rebus.terms {
    if not sum.is_empty() {
      sum.push(if term.sign == :plus { '+' } else { '-' })
    }

    sum.add(term.thing.name)
  }

  "{sum}={@word}"
}

pub fn Card.read(written: Str) -> Card? {
  (sum, some(word)) = written.cut('=') else return none
  if word.is_empty() { return none }

  var rebus = Rebus()
  for run in sum.split('+') {
    // Each run is a thing that's added, and then any that are subtracted.
    var sign = Sign.plus
    for name in run.split('-') {
      rebus.append(Term { sign, thing: try Thing.from_name(name) }) catch _ { return none }
      sign = :minus
    }
  }

  Card.solved(rebus, word)
}
