// The limits on a set room, which hold both for what's typed and for what comes in a link.
import unicode

pub const most_orders = 4
pub const shortest_word = 3
pub const longest_word = 8
pub const longest_plea = 80
pub const longest_title = 30

// One letter can carry any number of accents. No script or emoji needs anything like this many
// bytes.
const most_bytes_a_character = 64

pub fn is_word(word: Str) -> Bool {
  shortest_word <= word.size <= longest_word and word.bytes.all(letter => letter is 'a'..='z')
}

// A character is what a reader would count as one, such as an accented letter or an emoji.
pub fn fits(text: Str, characters: Int) -> Bool {
  text.size <= characters * most_bytes_a_character and unicode.grapheme_count(text) <= characters
}

pub fn is_missing(text: Str) -> Bool { unicode.trim(text).is_empty() }

// A title or a plea is kept just as it's typed, unless it's only spaces.
pub fn kept(text: Str) -> Text {
  if is_missing(text) { "" } else { text }
}

// How many things a room has, if its sums need this many.
pub fn shelf_space(needed: Int) -> Int {
  if needed <= 10 { 10 } else if needed <= 15 { 15 } else { 20 }
}
