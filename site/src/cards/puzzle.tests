import ../solver
import ../things { Thing }

test "a link that's cut short anywhere holds no card" {
  address = "card-Ym9hdC1iYXQrcGVuPW9wZW4"
  expect card_at(address)?.written() == "boat-bat+pen=open"
  for end in 0..address.size { expect card_at(address[..end]) is none }
}

test "a link can't carry a wrong sum" {
  expect card_at("card-{codec.base64_url("boat-bat+pen=shut")}") is none
}

expect jumbled("open") == "enop".bytes
expect jumbled("act") == "tca".bytes

fn mark(guess: Str) -> Verdict {
  judge(Card.read("nest+skate-snake=test") else panic("the sum is right"), guess)
}

test mark {
  "test"         => :right
  "TEST"         => :right
  "\u{a0}Test\t" => :right
  " STET "       => :anagram
  "sets"         => :wrong
  "tests"        => :wrong
  "tes"          => :wrong
  "te st"        => :wrong
  "tést"         => :wrong
  ""             => :wrong
}

test "a card comes through its link unchanged, whichever things it adds and subtracts" {
  cards = ["recite", "scrub", "note"].flat_map(word => solver.ways(word, Thing.all, 5))
  expect cards.size > 20
  for card in cards { expect card_at(address_of(card)) == card }
  for thing in Thing.all {
    card = Card.read("{thing.name}={thing.name}") else panic("a thing spells its own name")
    expect card_at(address_of(card)) == card
  }
}
