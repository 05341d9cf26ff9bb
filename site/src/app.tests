import json
import test_tabs { BrowserTab, css, open_tab, wait }
import ./save { Saved }
import ./testing/samples { dear, link_to }
import ./testing/steps { follow_hints, give, line, on_shelves, open_quietly, orders }
import ./testing/stored { cards_key }

with test_tabs

// Each room's answers, and the things that they leave on its shelves.
const walkthrough: List<(List<Text>, Text)> = [
  (["+boat -bat +pen", "+apple +horn -apron", "+cane +ladder -candle"], "BOOK"),
  (["+brush +cat -hat", "+ham +plate -lamp", "+pin +star -pan", "+broom +cup -comb"], "MOP"),
  (
    [
      "+moth +planet -mop -net",
      "+crab +oven +rose -acorn",
      "+nest +skate -snake",
      "+nail +tree -tie",
    ],
    "SNAIL",
  ),
  (
    ["+ball +pen -bell", "+pie +star -tap", "+cone +scarf +skate -cake -rat", "+map +torch -pot"],
    "COAT",
  ),
  (
    [
      "+rat +ship -harp",
      "+candle +ring +sword -crown -ladder",
      "+apple +car -pear",
      "+cone +heart -hat",
    ],
    "CAP",
  ),
  (
    ["+acorn +key +star -ant -cake", "+rope +saw +sled -sword", "+ham +nail +sun -snail"],
    "BONE RAT",
  ),
]

test "the whole story can be played to its ending" {
  set_time_limit(120s)
  tab = open_quietly("/")
  for (answers, left_over) in walkthrough {
    for answer in answers { give(tab, answer) }
    expect on_shelves(tab) == left_over
    tab.click("Onward")
  }

  expect tab.is_visible("Himself again, very nearly")
}

test "each room has its own line and progress, and the page opens at the first unfinished one" {
  tab = open_quietly("/")
  tab.click("Add boat")
  tab.click("Kitchen, 0 of 4 orders given")
  expect line(tab) == ""
  give(tab, "+pin +star -pan")
  expect tab.count(css(".dots .given")) == 1

  tab.back()
  for answer in walkthrough[0].0 { give(tab, answer) }
  expect orders(tab) == "OPEN ✓, HELP ✓, READ ✓"
  expect tab.is_disabled("Add book") and tab.is_disabled("Subtract book")
  tab.reload()
  expect orders(tab) == "SCRUB, HEAT, STIR ✓, POUR"
  expect tab.is_visible("Study, 3 of 3 orders given")
}

test "the ending can't be reached early, and a wrong address leads back" {
  tab = open_quietly(
    each("/#ending", "/#staff_room", "/#box-", "/#box--1", "/#box-99999999999999999")
  )
  tab.click("Back to the headmaster")
  expect orders(tab) == "OPEN, HELP, READ"
}

test "going back to the front page after taking an order back leads to that order's room" {
  tab = open_with_story("/", 6)
  tab.click("Study, 3 of 3 orders given")
  tab.click("Take it back")
  tab.back()
  expect tab.address() == "/" and orders(tab) == "OPEN ✓, HELP ✓, READ"

  give(tab, "+cane +ladder -candle")
  expect orders(tab) == "OPEN ✓, HELP ✓, READ ✓"
}

test "Lost Property can be reached from a mistyped box" {
  tab = open_quietly("/#box-l2")
  tab.click(css("nav a:last-child"))
  expect tab.address() == "/#box-1"
}

test "a box's number may have leading zeros, which its link shows" {
  tab = open_quietly("/#box-01")
  expect orders(tab) == "STOP, SPIN, RECITE, DEPART"
  expect tab.attribute("Lost Property box 01", "href") == "#box-01"
  give(tab, "+snail +pot -nail")
  tab.visit("/#box-1")
  expect orders(tab) == "STOP ✓, SPIN, RECITE, DEPART" and tab.is_visible("1 card")
}

test "the front page and every link lead to a real screen, however the story's progress changes" {
  set_time_limit(120s)
  address = each("/", "/#ending", "/#tower", "/#cards", "/#card-", "/#box-", "/#box-4294967296")
  tab = open_with_story(address, each(0, 6))
  save_story(tab, each(0, 6))
  wait(1s)
  if address == "/" { expect not tab.is_visible("Out of bounds") }
  if address == "/#box-" { expect tab.is_visible("Out of bounds") }

  var links = List<Text>()
  for parent in ["nav", "header >", "main"] {
    for nth in 1..=tab.count(css("{parent} a")) {
      link = css("{parent} a:nth-of-type({nth})")
      links.push(tab.attribute(link, "href") else panic("a link has an address"))
    }
  }

  expect links.size == tab.count(css("a"))
  for link in links {
    tab.visit("/{link}")
    expect not tab.is_visible("Out of bounds")
  }
}

fn save_story(tab: BrowserTab, rooms_finished: Int) {
  var saved = Saved()
  for room in school.rooms[..rooms_finished] { saved.record(room, room.answer) }

  tab.store(:unsent, cards_key, json.encode(saved))
}

fn open_with_story(address: Str, rooms_finished: Int) -> BrowserTab {
  tab = open_quietly(address)
  save_story(tab, rooms_finished)
  tab.reload()
  tab
}

test "following the hints empties a box of lost property, and leads to the next" {
  tab = open_quietly("/")
  tab.click("Lost Property box 1")
  for order in 1..=4 {
    follow_hints(tab)
    tab.click(if order < 4 { "Next order" } else { "Onward" })
  }

  expect tab.address() == "/#box-2" and tab.count(css(".ornament")) == 15
  expect tab.is_visible("4 cards")
}

test "the sound stays off once it's turned off" {
  tab = open_tab("/")
  expect tab.attribute("Sound", "aria-pressed") == "true"
  tab.click("Sound")
  tab.reload()
  expect tab.attribute("Sound", "aria-pressed") == "false"
}

test "reading the rules leaves the line as it was" {
  tab = open_quietly("/")
  tab.click("Add boat")
  tab.click("How to play")
  expect tab.texts(css("dialog figcaption")) == ["BOAT", "BAT", "PEN"]
  tab.click("Yes, Headmaster")
  expect tab.count(css("dialog")) == 0 and line(tab) == "BOAT"
}

test "each kind of screen fits a phone" {
  set_time_limit(120s)
  tab = open_tab("/#dormitory")
  tab.resize(360, 660)
  give(tab, "+cone +scarf +skate -cake -rat")
  for step in ["1 card", "Send CONFESS", "Try it here", "Name the pictures"] {
    expect not tab.overflows_horizontally(css("html"))
    tab.click(step)
  }

  expect not tab.overflows_horizontally(css(".face"))
  expect tab.bounding_box("Your answer").width > 150.0
}

test "random play never breaks the page" {
  set_time_limit(120s)
  set_room = link_to("{dear} pie+rat=pirate")
  tab = open_quietly(each("/", "/#box-1", "/#card-Ym9hdC1iYXQrcGVuPW9wZW4", "/#staff", set_room))
  tab.run_random_steps(60)
}
