import test_tabs { BrowserTab, css, wait }
import ../steps { follow_hints, forget, give, link_to, listed, open_quietly, orders, set_room }

with test_tabs

const dear = "ladder+cane-candle=dear"

test "two rooms with the same words keep their own cards, and one can be forgotten" {
  tab = open_quietly("/#study")
  give(tab, "+boat -bat +pen")
  tab.click("Staff Room")
  for title in ["One", "Two"] {
    set_room(tab, ["DEAR"], title: title)
    tab.click("Play the room")
    follow_hints(tab)
    tab.click("Set a reply")
  }

  tab.reload()
  expect tab.is_visible("3 cards")
  expect listed(tab) == "One / DEAR: 1 of 1 given / Two / DEAR: 1 of 1 given"
  link = tab.attribute("One", "href") else panic("a link has an address")

  tab.click("Forget One")
  tab.click("Keep it")
  expect tab.is_visible("3 cards") and tab.is_visible("One")
  forget(tab, "One")
  tab.reload()
  expect tab.is_visible("2 cards") and listed(tab) == "Two / DEAR: 1 of 1 given"

  tab.visit("/{link}")
  expect orders(tab) == "DEAR"
  tab.click("2 cards")
  expect tab.texts(css("main li button")) == ["Send OPEN", "Send DEAR"]
}

test "a room is listed once, however often it's set or opened" {
  tab = open_quietly("/#staff")
  set_room(tab, ["DEAR"], title: "Set")
  expect listed(tab) == "Set / DEAR: 0 of 1 given"
  set_room(tab, [" dear"], title: "Set")
  tab.click("Play the room")
  for _ in 0..2 {
    tab.visit(link_to("{dear} pie+rat=pirate", title: "Sent"))
    tab.reload()
  }

  give(tab, "+rat +pie")
  tab.visit("/#box-1")
  tab.click("Staff Room")
  expect listed(tab) == "Set / DEAR: 0 of 1 given / Sent / DEAR, PIRATE: 1 of 2 given"
}

test "half of a link, or words that are refused, add nothing to the list" {
  link = link_to(dear, title: "Zoë's 7th", plea: "<b>Who's 7?</b> 100% + cake & 🎂 #1")
  tab = open_quietly(link[..link.size / 2])
  expect tab.is_visible("Someone has spilled tea on this room")
  tab.click("Staff Room")
  set_room(tab, ["FOX"])
  expect listed(tab) == ""
}

test "opening a room doesn't write to the saved cards" {
  tab = open_quietly("/#cards")
  tab.store(:unsent, "teapot-rebus", "tea leaves")
  tab.visit(link_to(dear))
  expect orders(tab) == "DEAR" and tab.stored(:unsent, "teapot-rebus") == "tea leaves"
}

test "a room that's forgotten in one tab starts afresh in another, and is listed if it's played" {
  player = open_quietly(link_to(dear, title: "One"))
  follow_hints(player)
  wait(5s)
  tab = open_quietly("/#staff")
  forget(tab, "One")
  wait(1s)
  expect orders(player) == "DEAR" and listed(tab) == ""

  follow_hints(player)
  wait(1s)
  expect listed(tab) == "One / DEAR: 1 of 1 given"
}

test "a tab that missed another's cards doesn't lose them by forgetting a room" {
  tab = open_quietly(link_to(dear, title: "One"))
  tab.click("Staff Room")
  (one, two) = (link_to(dear, title: "One"), link_to(dear, title: "Two"))
  rooms = "\"{one[2..]}\": [\"{dear}\"], \"{two[2..]}\": [\"{dear}\"]"
  tab.store(:unsent, "teapot-rebus", `{"cards": {` + rooms + "}}", is_heard: false)
  forget(tab, "One")
  expect tab.is_visible("1 card") and listed(tab) == "Two / DEAR: 1 of 1 given"
}

test "a room that's the first thing opened after a crash is listed" {
  tab = open_quietly(link_to(dear, title: "New"))
  recovered = link_to(dear, title: "Old")
  tab.store(:unsent, "teapot-rebus-rooms", `{"ids": ["` + recovered[2..] + `"]}`)
  wait(5s)
  tab.click("Staff Room")
  expect listed(tab) == "Old / DEAR: 0 of 1 given / New / DEAR: 0 of 1 given"
}

fn rows(tab: BrowserTab) -> List<Text> { tab.texts(css(".register li > div")) }

// What Forget's question says, without the marks that keep a plea's direction to itself.
fn question(tab: BrowserTab) -> Text {
  tab.texts(css("dialog h2, dialog p")).join(" ").replace("\u{2068}", "").replace("\u{2069}", "")
}

fn press_forget(tab: BrowserTab, row: Int) {
  tab.click(css(".register li:nth-child({row}) button:last-child"))
}

const usual_title = "A Note from the Staff Room"
const warning = "Its cards will go too, and its link will start afresh."

test "rooms that differ only in their pleas can be told apart, in the list and in Forget's question" {
  tab = open_quietly("/#staff")
  for plea in ["For Ann", "For Ben", ""] {
    tab.type("Plea 1", plea)
    set_room(tab, ["DEAR"])
    if plea != "For Ann" { continue }
    tab.click("Play the room")
    give(tab, "+ladder +cane -candle")
    tab.click("Staff Room")
  }

  ann = "{usual_title} DEAR: 1 of 1 given DEAR: For Ann"
  plain = "{usual_title} DEAR: 0 of 1 given"
  expect rows(tab) == [ann, "{usual_title} DEAR: 0 of 1 given DEAR: For Ben", plain]
  press_forget(tab, 2)
  expect question(tab) == "Forget “{usual_title}”? DEAR: 0 of 1 given DEAR: For Ben {warning}"
  tab.click("Forget it")
  expect rows(tab) == [ann, plain] and tab.is_visible("1 card")
}
