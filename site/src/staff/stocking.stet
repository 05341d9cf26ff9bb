// Finds the sums for a set room, or says which words are in the way.
import ../card { Card }
import ../letters
import ../solver { Shortcut }
import ../things { Thing }

pub const longest_sum = 5

pub type Stocking =
  | stocked(answers: List<Card>)
  | impossible(words: List<Text>)  // These can't be stocked even alone.
  | crowded_out(word: Text)        // This one can't be stocked with those before it.

pub fn stock(words: [Text]) -> Stocking {
  shortcut = Shortcut()
  sums = words.map(word => solver.ways(word, Thing.all, longest_sum, shortcut: shortcut))
  if answers_for(words, sums) is some(answers) { return :stocked(answers) }

  var impossible = List<Text>()
  for at, word in words {
    if answers_for([word], [sums[at]]) is none { impossible.push(word) }
  }

  if not impossible.is_empty() { return :impossible(impossible) }
  for end in 1..words.size {
    if answers_for(words[..end], sums[..end]) is none { return :crowded_out(words[end - 1]) }
  }

  :crowded_out(words[words.size - 1])
}

// Whether a thing spells one of the words all by itself.
pub fn gives_away(thing: Thing, words: [Text]) -> Bool {
  words.any(word => letters.spell(thing.name, word))
}

fn answers_for(words: [Text], sums: [List<Card>]) -> List<Card>? {
  share_out(sums.map(cards => cards.filter(card => is_fair(card, words))))
}

fn is_fair(card: Card, words: [Text]) -> Bool {
  card.rebus.terms.size <= longest_sum
    and card.rebus.terms.all(term => not gives_away(term.thing, words))
}

fn are_apart(first: Card, second: Card) -> Bool {
  first.rebus.terms.all(term => not second.rebus.uses(term.thing))
}

pub fn things_in(cards: [Card]) -> Int { cards.sum(card => card.rebus.terms.size) }

// A card from each list, so that they share nothing and have as few things as can be.
fn share_out(choices: [List<Card>]) -> List<Card>? {
  first_choices = choices.first() else return some([])

  // The other orders can do no better than when they have everything to themselves.
  least = things_in(try share_out(choices[1..]))

  var best: List<Card>? = none
  for card in first_choices {
    if best is some(found) and things_in(found) <= card.rebus.terms.size + least { continue }
    others = choices[1..].map(cards => cards.filter(other => are_apart(card, other)))
    rest = share_out(others) else continue
    if best is some(found) and things_in(found) <= card.rebus.terms.size + things_in(rest) {
      continue
    }

    best = [card] + rest
  }

  best
}
