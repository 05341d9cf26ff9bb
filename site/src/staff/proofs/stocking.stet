// Why stocking misses no room. A guide is any set of answers that would do, and the search is shown
// to find one that's as good.
part of stocking

// Whether a card has none but another's things, and no more of them.
spec fn is_part_of(part: Card, whole: Card) -> Bool {
  part.rebus.terms.size <= whole.rebus.terms.size
    and every term in part.rebus.terms { whole.rebus.uses(term.thing) }
}

spec fn has_part_of(cards: [Card], whole: Card) -> Bool {
  any card in cards { is_part_of(card, whole) }
}

spec fn misses_nothing(sums: [Card], word: Str) -> Bool {
  (every found in sums { found.word == word }) and every card: Card {
    if card.word == word and card.rebus.terms.size <= 5 { has_part_of(sums, card) }
  }
}

spec fn guides(guide: [Card], choices: [List<Card>]) -> Bool {
  guide.size == choices.size
    and share_nothing(guide)
    and every at, card in guide { has_part_of(choices[at], card) }
}

spec fn is_drawn_from(cards: [Card], choices: [List<Card>]) -> Bool {
  cards.size == choices.size
    and share_nothing(cards)
    and every at, card in cards { choices[at].has(card) }
}

spec fn is_as_good(found: List<Card>?, guide: [Card]) -> Bool {
  found is some(cards) and total_size(cards) <= total_size(guide)
}
