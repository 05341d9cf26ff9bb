// The sums and set rooms that the tests share. A sum is written as it is on a card, and a room's
// sums have spaces between them.
import ../card { Card }
import ../staff/link

pub const happy = "pony+ham+planet-lemon-ant=happy"
pub const birthday = "tray+bird+hat-rat=birthday"
pub const dear = "ladder+cane-candle=dear"
pub const mum = "map+mop+nut-pan-pot=mum"

// This room fills all four shelves.
pub const birthday_room = "{happy} {birthday} {dear} {mum}"

pub fn cards_of(sums: Str) -> List<Card> {
  sums.words().list().map(sum => Card.read(sum) else panic("this sum is wrong"))
}

// The address of a set room that has these sums.
pub fn link_to(sums: Str, title: Str = "", plea: Str = "") -> Text {
  answers = cards_of(sums)
  "/#{link.address_of(title, List.filled(answers.size, "{plea}"), answers)}"
}
