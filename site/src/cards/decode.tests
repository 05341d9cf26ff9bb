import test_tabs { BrowserTab, css, open_tab }
import ../testing/steps { orders, status }
import ../things { Thing }

with test_tabs

const open_card = "/#card-Ym9hdC1iYXQrcGVuPW9wZW4"

fn guess(tab: BrowserTab, word: Str) -> Text {
  tab.type("Your answer", word)
  tab.click("Check")
  status(tab)
}

test "a friend is told if their guess is wrong, an anagram or right" {
  tab = open_tab(open_card)
  expect not tab.screen().contains("OPEN") and tab.is_disabled("Check")
  expect tab.has_text(css("main"), "a word of the 4 that are left")
  expect guess(tab, "shut") == "He rattles crossly. That isn't it."
  expect guess(tab, "nope") == "Those are the right letters, but he has another word in mind."
  expect guess(tab, " Open ") == "OPEN! Top of the class."

  tab.click("Help the headmaster yourself")
  expect orders(tab) == "OPEN, HELP, READ"
}

test "clues name the pictures and then show the letters, but not on the next card" {
  tab = open_tab(open_card)
  expect tab.texts(css(".face b")) == ["−", "+", "= ?"] and tab.count(css("figcaption")) == 0
  tab.click("Name the pictures")
  expect tab.texts(css("figcaption")) == ["BOAT", "BAT", "PEN"] and tab.count(css(".tile")) == 0
  tab.click("Show the letters")
  expect tab.texts(css(".tile")) == ["E", "N", "O", "P"]

  tab.visit("/#card-cG90PXRvcA")
  expect tab.count(css("figure")) == 1 and tab.count(css("figcaption, .tile")) == 0
}

test "a damaged link says so" {
  tab = open_tab("/#card-Ym9hdC1iYXQr")
  expect tab.is_visible("Someone has spilled tea on this card")
}

test "a card of any length that a room allows shows all of its sum at once, at any width" {
  set_time_limit(120s)
  tab = open_tab(open_card)
  tab.resize(each(320, 480, 718, 1280), 800)
  for size in 1..=15 {
    names = Thing.all[..size].map(thing => thing.name)
    card = Card.read("{names.join("+")}={names.join("")}") else panic("nothing is subtracted")
    tab.visit("/#{puzzle.address_of(card)}")
    tab.click("Name the pictures")
    expect tab.count(css("figcaption")) == size
    expect not tab.overflows_horizontally(css("html, .face"))
  }
}
