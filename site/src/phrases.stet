// How the page puts the rules into words.
import ./card { Card }
import ./letters
import ./rebus { Refusal, Sign }

pub table symbol(sign: Sign) -> Str {
  :plus  => "+"
  :minus => "−"
}

pub fn capitals(word: [u8]) -> Text { word.upper_ascii().utf8_lossy() }

// Lists names as "A", "A and B" or "A, B and C".
pub fn joined(take names: List<Text>, conjunction: Str) -> Text {
  last = names.pop() else return ""
  if names.is_empty() { last } else { "{names.join(", ")} {conjunction} {last}" }
}

fn listed(some_letters: [u8]) -> Text {
  joined(some_letters.map(letter => capitals([letter])), "and")
}

// A card's sum in words, such as "BOAT − BAT + PEN = OPEN".
pub fn sum(card: Card) -> Text {
  capitals(card.written())
    .replace("+", " + ")
    .replace("-", " {symbol(:minus)} ")
    .replace("=", " = ")
}

pub fn explain(refusal: Refusal) -> Text {
  match refusal {
    :repeated(thing) => "The {capitals(thing.name)} is in the line already."
    :missing(thing, short) =>
      "To subtract {capitals(thing.name)}, you'd be short of {listed(short)}."
  }
}

// Says how a remainder differs from the word that it should spell.
pub fn difference(remainder: [u8], word: Str) -> Text {
  needed = letters.missing(remainder, word)
  spare = letters.missing(word, remainder)

  var sentences: List<Text> = ["That isn't {capitals(word)} yet."]
  if not needed.is_empty() { sentences.push("It needs {listed(needed)}.") }
  if not spare.is_empty() { sentences.push("It has {listed(spare)} left over.") }
  sentences.join(" ")
}
