import test_tabs { css, open_tab }
import ../testing/steps { copied_address, give, open_quietly, status }

with test_tabs

test "a solved rebus can be sent to a friend, who sees the same sum" {
  tab = open_quietly("/#study")
  give(tab, "+horn +apple -apron")
  tab.click("Send to a friend")
  tab.click("Copy link")
  expect tab.is_visible("The link is copied.")

  link = tab.copied() else panic("nothing was copied")
  expect link.starts_with("http") and not link.contains("help") and not link.contains("study")
  friend = open_tab("/#{link.cut('#').1 else ""}", browser: "friend")
  friend.type("Your answer", "help")
  friend.click("Check")
  expect status(friend) == "HELP! Top of the class."
  expect friend.texts(css("figcaption, .face b")) == ["HORN", "+", "APPLE", "−", "APRON", "= ?"]
}

test "a card's link still opens once its order is taken back" {
  tab = open_quietly("/#study")
  give(tab, "+boat -bat +pen")
  tab.click("Send to a friend")
  address = copied_address(tab)
  tab.click("Close")
  tab.click("Take it back")
  expect tab.is_visible("0 cards")

  tab.visit(address)
  tab.type("Your answer", "open")
  tab.click("Check")
  expect status(tab) == "OPEN! Top of the class."
}

test "the album has a card for each order that stands" {
  tab = open_quietly("/#cards")
  tab.click("Back to the headmaster")
  give(tab, "+boat -bat +pen")
  give(tab, "+horn +apple -apron")
  tab.click("Take it back")
  tab.visit("/#kitchen")
  give(tab, "+pin +star -pan")

  tab.click("2 cards")
  expect tab.texts(css("main li button")) == ["Send OPEN", "Send STIR"]
  tab.click("Send STIR")
  tab.click("Save picture")
  expect tab.downloads().map(file => file.name) == ["teapot-rebus.svg"]
  tab.click("Try it here")
  tab.click("Name the pictures")
  expect tab.texts(css("figcaption")) == ["PIN", "STAR", "PAN"]
}

test "the printed album has each card's pictures and signs, and none of the answers" {
  set_time_limit(120s)
  tab = open_quietly("/#study")
  give(tab, "+boat -bat +pen")
  give(tab, "+horn +apple -apron")
  tab.click("2 cards")
  expect tab.screen().contains("OPEN") and tab.screen().contains("HELP")

  tab.click("Print without the answers")
  tab.set_printing(true)

  // A picture is written as its name in parentheses.
  expect tab.screen().lines()[1..] == [
    "Picture cards",
    "Add and subtract the letters of the pictures' names, and make a word of what's left.",
    "(boat) − (bat) + (pen) = ?",
    "(horn) + (apple) − (apron) = ?",
  ]
}

test "a card of fourteen things is printed whole on A4 paper" {
  set_time_limit(120s)
  tab = open_quietly("/#box-68")
  give(tab, "+star +apron +tree +moth +cone +cap +pin -rat -horn -mop -cat -pen -cane -pie")
  tab.click("1 card")
  tab.set_printing(true)
  tab.resize(718, 1047)
  expect tab.count(css(".face figure")) == 14 and not tab.overflows_horizontally(css(".face"))
}
