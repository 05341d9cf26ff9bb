import test_tabs { css, wait }
import ../solver
import ../testing/samples { cards_of, dear, happy, link_to, mum }
import ../testing/steps { follow_hints, give, open_quietly, orders }
import ../testing/stored { all_stored, has_failed_to_save }

// A link as someone might make it by hand.
fn forged(sums: Str, decoys: Str, title: Str = "", plea: Str = "") -> Text {
  orders = sums.words().list().map(sum => WrittenOrder { sum, plea })
  encoded(Written { title, orders, decoys: decoys.words().list().map(name => "{name}") })
}

const seven = "bag bed bus fan fox jar jug"

test "a room has the first of 10, 15 and 20 things that's enough, and can be finished" {
  (sums, size) = each(
    ("pie+rat=pirate", 10),
    ("{happy} {mum}", 10),
    ("{happy} {dear} boat-bat+pen=open", 15),
    ("{happy} {mum} {dear} pie+rat=pirate", 15),
    ("{happy} {mum} {dear} boat-bat+pen=open", 20),
  )
  room = room_at(address_of("", ["", "", "", ""], cards_of(sums))) else panic("it's a good link")
  expect room.answer.cards == cards_of(sums) and room.answer.stock.size == size
  expect solver.finish(room.enter()) is not none
}

test "any title and plea that fit come back just as they were" (title: Text, plea: Text) {
  address = address_of(title, [plea], cards_of(dear))
  expect address.bytes.all(byte => byte is 'a'..='z' | 'A'..='Z' | '0'..='9' | '-' | '_')
  expect (room_at(address) is not none) == (fits(title, 30) and fits(plea, 80))

  room = room_at(address) else return
  expect room.id() == address
  expect room.title == title or title.is_empty()
  expect room.orders[0].plea == plea or plea.is_empty()
}

test "a character is what a reader would count as one" {
  character = each("a", "ë", "e\u{308}", "🎂", "👩‍👩‍👧‍👦", "कि", "語")
  expect room_at(forged(dear, seven, title: character.repeat(30), plea: character.repeat(80)))
    is not none
  expect room_at(forged(dear, seven, title: character.repeat(31))) is none
  expect room_at(forged(dear, seven, plea: character.repeat(81))) is none
}

test "a link that's cut short anywhere can't be read" {
  address = address_of("Zoë's 7th", ["Who's 7?"], cards_of(dear))
  for end in 0..address.size { expect room_at(address[..end]) is none }
}

test "a link whose room breaks a limit is refused" {
  expect room_at(forged(dear, seven)) is not none
  address = each(
    forged("", "{seven} log owl pig"),  // No orders.
    forged("{dear} pie+rat=pirate boat-bat+pen=open ship+ant-hat=spin tray+van=varytan", "bag bed"),
    forged("{dear} bird+pear+net-pin-bat=dree", "bag bed"),               // A wrong sum.
    forged("pear+net-tree=nap ball+pen-bell=nap", "bag bed bus fan"),     // A word twice.
    forged("{dear} ladder+cone-candle=rode", "bag bed bus fan fox jar"),  // A thing twice.
    forged("boat-bat=o", "{seven} log"),
    forged("heart-hat=re", "{seven} log"),
    forged("apple+horn=applehorn", "{seven} log"),
    forged("boat-bat+coat-cat+pen+ham=opoenham", "bag bed bus fan"),  // Six things.
    forged("cat=act", "{seven} log owl"),
    forged("acorn+tap-apron=act", "bag bed bus fan fox jar cat"),  // The CAT spells it.
    forged(dear, "bag bed bus fan fox jar"),
    forged(dear, "bag bed bus fan fox jar jar"),
    forged(dear, "{seven} log owl pig rug van"),  // Ten would do.
    forged(dear, "{seven} unicorn"),
    forged(dear, seven, title: "e" + "\u{308}".repeat(1000)),
  )
  expect room_at(address) is none
}

test "a link from the first release opens with the same shelves" with test_tabs {
  tab = open_quietly(
    "/#set-eyJ0aXRsZSI6Ilpvw6sncyA3dGgiLCJvcmRlcnMiOlt7InN1bSI6ImxhZGRlcitjYW5lLWNhbmRsZT1kZWFyIiwicGxlYSI6IldobydzIDc_In1dLCJkZWNveXMiOlsibW90aCIsInBsYW5ldCIsIm1vcCIsInBvdCIsInBlbiIsImJlbGwiLCJzaGlwIl19"
  )
  expect tab.texts(css(".shelf .tag")).join(" ")
    == "SHIP MOP POT BELL PLANET CANE LADDER CANDLE MOTH PEN"
  expect tab.texts(css("main h2, .thought")) == ["Zoë's 7th", "Who's 7?"]
}

test "a set room that has no title or pleas is given some" with test_tabs {
  tab = open_quietly(link_to(dear))
  expect tab.texts(css("main h2, .thought")) == [usual_title, remarks[0].0]
}

test "any right sum counts, and one that strands another order is a dead end" with test_tabs {
  address = forged("acorn+key+star-ant-cake=sorry ham+nail+sun-snail=human", "rat")
  (tab, other) = (open_quietly("/#{address}"), open_quietly("/#{address}"))
  give(tab, "+ham +sun +rat -star")
  expect tab.attribute(css(".matron"), "aria-label") == "Matron carries away: ham, sun, rat, star"
  wait(1s)
  expect orders(other) == "SORRY, HUMAN ✓" and other.is_visible("1 card")

  other.click("Take back HUMAN")
  wait(1s)
  give(tab, "+ham +sun +nail -snail")
  tab.click("Next order")
  follow_hints(tab)
  tab.reload()
  expect orders(tab) == "SORRY ✓, HUMAN ✓"
  tab.click("2 cards")
  expect tab.texts(css("main li button")) == ["Send HUMAN", "Send SORRY"]
}

test "a damaged link gets the spilled-tea page, and saves nothing" with test_tabs {
  tab = open_quietly("/#study")
  before = all_stored(tab)
  is_full = each(false, true)
  tab.set_storage_full(is_full)
  tab.visit("/#{each("set-", "set-!", forged(dear, seven)[..60], forged(dear, "bag"))}")
  expect tab.is_visible("Someone has spilled tea on this room")
  wait(5s)
  expect all_stored(tab) == before and not has_failed_to_save(tab)

  // A good link does try to save.
  tab.visit(link_to(dear))
  expect has_failed_to_save(tab) == is_full
}

fn opened(address: Str) -> SetRoom { SetRoom.at(address) else panic("it's a good link") }

test "a room's wording is empty just where the page supplied it" {
  sums = cards_of("{dear} pie+rat=pirate")
  wording = each(
    Wording { title: "", pleas: ["", "Arr!"] },
    Wording { title: usual_title, pleas: [remarks[0].0, ""] },
  )
  expect opened(address_of(wording.title, wording.pleas, sums)).wording() == wording
}

test "a room that was made by hand keeps its own sums and decoys when it's reworded" (
  title: Text,
  plea: Text,
) {
  sums = "ham+nail+sun-snail=human"
  decoys = "van bag rug bed pig bus"
  listed = opened(forged(sums, decoys, title: "Old", plea: "Old"))
  result = listed.reworded(Wording { title, pleas: [plea] })
  (new_title, new_plea) = (kept(title), kept(plea))
  expect (result is not none) == (fits(new_title, 30) and fits(new_plea, 80))

  after = result else return
  expect after.id() == forged(sums, decoys, title: new_title, plea: new_plea)
  expect after.answer == listed.room.answer
}
