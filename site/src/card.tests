test "a card is written as it's read" {
  written = each("boat-bat+pen=open", "moth+planet-mop-net=halt", "pot=top")
  expect Card.read(written)?.written() == written
}

test "a card that's garbled or breaks a rule isn't read" {
  written = each(
    "",
    "=",
    "boat-bat+pen",
    "boat-bat+pen=pen",
    "boat-bat+pen=OPEN",
    "pen-bat+boat=open",
    "-bat+boat=o",
    "pen+pen=penpen",
    "boat-bat+hen=hone",
    "boat+cat-bat-coat=",
  )
  expect Card.read(written) is none
}

test "any card reads back" (terms: List<Term>) {
  var rebus = Rebus()
  for term in terms {
    rebus.append(term) catch _ { continue }
  }

  if rebus.remainder.is_empty() { return }
  card = Card.solved(rebus, rebus.remainder.sorted().utf8_lossy()) else panic("it's an anagram")
  expect Card.read(card.written()) == card
}
