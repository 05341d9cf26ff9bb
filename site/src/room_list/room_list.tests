// Which rooms are listed, as one tab sets, opens and forgets them.
import test_tabs { css }
import ../testing/samples { dear, link_to }
import ../testing/steps {
  copied_address, follow_hints, forget_room, give, listed, open_quietly, orders, set_room,
}

with test_tabs

test "two rooms with the same words keep their own cards, and one can be forgotten" {
  tab = open_quietly("/#study")
  give(tab, "+boat -bat +pen")
  tab.click("Staff Room")
  for title in ["One", "Two"] {
    set_room(tab, ["DEAR"], title: title)
    tab.click("Play the room")
    follow_hints(tab)
    tab.click("Set a reply")
  }

  tab.reload()
  expect tab.is_visible("3 cards")
  expect listed(tab) == "One / DEAR: 1 of 1 given / Two / DEAR: 1 of 1 given"
  link = tab.attribute("One", "href") else panic("a link has an address")

  tab.click("Forget One")
  tab.click("Keep it")
  expect tab.is_visible("3 cards") and tab.is_visible("One")
  forget_room(tab, "One")
  tab.reload()
  expect tab.is_visible("2 cards") and listed(tab) == "Two / DEAR: 1 of 1 given"

  tab.visit("/{link}")
  expect orders(tab) == "DEAR"
  tab.click("2 cards")
  expect tab.texts(css("main li button")) == ["Send OPEN", "Send DEAR"]
}

test "a room is listed once, however often it's set or opened" {
  tab = open_quietly("/#staff")
  set_room(tab, ["DEAR"], title: "Set")
  expect listed(tab) == "Set / DEAR: 0 of 1 given"
  set_room(tab, [" dear"], title: "Set")
  tab.click("Play the room")
  for _ in 0..2 {
    tab.visit(link_to("{dear} pie+rat=pirate", title: "Sent"))
    tab.reload()
  }

  give(tab, "+rat +pie")
  tab.visit("/#box-1")
  tab.click("Staff Room")
  expect listed(tab) == "Set / DEAR: 0 of 1 given / Sent / DEAR, PIRATE: 1 of 2 given"
}

test "a link that has lost its last ten characters leaves a friend with no cards and no rooms" {
  tab = open_quietly("/#staff")
  set_room(tab, ["DEAR"], title: "Mum")
  address = copied_address(tab)
  friend = open_quietly(address[..address.size - 10], browser: "friend")
  expect friend.is_visible("Someone has spilled tea on this room")
  friend.click("Staff Room")
  friend.reload()
  expect friend.is_visible("0 cards")
  expect friend.is_visible(
    "Each room that you set, or that a friend sends you, will be listed here."
  )
}

test "half of a link, or words that are refused, add nothing to the list" {
  link = link_to(dear, title: "Zoë's 7th", plea: "<b>Who's 7?</b> 100% + cake & 🎂 #1")
  tab = open_quietly(link[..link.size / 2])
  expect tab.is_visible("Someone has spilled tea on this room")
  tab.click("Staff Room")
  set_room(tab, ["FOX"])
  expect listed(tab) == ""
}
