// A card as a puzzle for a friend: how it travels in a link, and how their guess is marked.
import codec
import unicode
import ../card { Card }
import ../letters

pub const address_prefix = "card-"

// The card is encoded so that its answer can't be read off the link at a glance.
pub fn address_of(card: Card) -> Text { "{address_prefix}{codec.base64_url(card.written())}" }

pub fn card_at(address: Str) -> Card? {
  code = try address.strip_prefix(address_prefix)
  written = try codec.from_base64_exact(code, codec.base64_url_safe)
  Card.read(try written.utf8())
}

pub type Verdict = right | anagram | wrong

pub fn judge(card: Card, guess: Str) -> Verdict {
  word = unicode.lower(unicode.trim(guess))
  if word == card.word { return :right }
  if letters.spell(word, card.word) { :anagram } else { :wrong }
}

// A word's letters in alphabetical order, or the reverse if that would give it away.
pub fn jumbled(word: Str) -> List<u8> {
  sorted = word.bytes.sorted()
  if sorted == word.bytes { sorted.reversed() } else { sorted }
}
