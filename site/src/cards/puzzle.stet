// A card as a puzzle for a friend: how it travels in a link, and how their guess is marked.
import codec
import unicode
import ../card { Card }
import ../letters
import ../rebus { tally }

pub const address_prefix = "card-"

// The card is encoded so that its answer can't be read off the link at a glance.
pub fn address_of(card: Card) -> Text { "{address_prefix}{codec.base64_url(card.written())}" }

pub fn card_at(address: Str) -> Card? {
  code = try address.strip_prefix(address_prefix)
  written = try codec.from_base64_exact(code, codec.base64_url_safe)
  Card.read(try written.utf8())
}

pub type Verdict = right | anagram | wrong

pub fn judge(card: Card, guess: Str) -> Verdict {
  spec meant = unicode.lower(unicode.trim(guess))
  spec has_the_letters = every letter: u8 {
    meant.bytes.count_of(letter) == tally(card.rebus.terms, letter)
  }

  claim (result == :right) == (meant == card.word)

  // A friend who has worked the sum correctly is never told that they're wrong, and anyone else is.
  claim (result != :wrong) == has_the_letters

  word = unicode.lower(unicode.trim(guess))
  if word == card.word { return :right }
  if letters.spell(word, card.word) { :anagram } else { :wrong }
}

// A word's letters in alphabetical order, or the reverse if that would give it away.
pub fn jumbled(word: Str) -> List<u8> {
  claim is_permutation(result, word)
  claim if result == word.bytes {
    every letter in word.bytes { letter == word[0] }
  }

  sorted = word.bytes.sorted()
  if sorted == word.bytes { sorted.reversed() } else { sorted }
}
