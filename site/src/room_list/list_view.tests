// What a row of the list shows, and what Forget's question does.
import test_tabs { BrowserTab, css }
import ../staff/link
import ../testing/samples { birthday_room, cards_of, dear }
import ../testing/steps { give_card, listed, open_quietly, set_room }

with test_tabs

// Drops the marks that keep a plea's direction to itself, which can't be seen.
fn as_seen(text: Str) -> Text { text.replace("\u{2068}", "").replace("\u{2069}", "") }

fn rows(tab: BrowserTab) -> List<Text> {
  tab.texts(css(".register li > div")).map(row => as_seen(row))
}

fn question(tab: BrowserTab) -> Text { as_seen(tab.texts(css("dialog h2, dialog p")).join(" ")) }

fn press_forget(tab: BrowserTab, row: Int) {
  tab.click(css(".register li:nth-child({row}) button:last-child"))
}

const usual_title = "A Note from the Staff Room"
const warning = "Its cards will go too, and its link will start afresh."

test "rooms that differ only in their pleas can be told apart, in the list and in Forget's question" {
  tab = open_quietly("/#staff")
  for plea in ["For Ann", "For Ben", ""] {
    tab.type("Plea 1", plea)
    set_room(tab, ["DEAR"])
    if plea != "For Ann" { continue }
    tab.click("Play the room")
    give_card(tab, dear)
    tab.click("Staff Room")
  }

  ann = "{usual_title} DEAR: 1 of 1 given DEAR: For Ann"
  plain = "{usual_title} DEAR: 0 of 1 given"
  expect rows(tab) == [ann, "{usual_title} DEAR: 0 of 1 given DEAR: For Ben", plain]
  press_forget(tab, 2)
  expect question(tab) == "Forget “{usual_title}”? DEAR: 0 of 1 given DEAR: For Ben {warning}"
  tab.click("Forget it")
  expect rows(tab) == [ann, plain] and tab.is_visible("1 card")
}

table Plea   | text: Str {
  untyped    | ""
  short      | "For Ann"
  markup     | "<i>Smile!</i> 🎂"
  hebrew     | "שלום!"
  like_usual | "There is more. I am only the teapot."
}

test "a row and Forget's question show each plea that was typed, with its order, and no other" (
  pleas: [Plea; 4],
  last: u8,
) {
  set_time_limit(120s)
  answers = cards_of(birthday_room)[..=last % 4]
  tab = open_quietly("/#{link.address_of("Gran", pleas.map(plea => "{plea.text}"), answers)}")
  tab.click("Staff Room")

  orders = ["HAPPY", "BIRTHDAY", "DEAR", "MUM"][..answers.size]
  var expected = "{orders.join(", ")}: 0 of {orders.size} given"
  for at, order in orders {
    if pleas[at] != :untyped { expected.add(" {order}: {pleas[at].text}") }
  }

  expect rows(tab) == ["Gran {expected}"]
  tab.click("Forget Gran")
  expect question(tab) == "Forget “Gran”? {expected} {warning}"
}

test "on a small phone, the longest pleas are shown whole, and every button can be reached" {
  set_time_limit(120s)
  tab = open_quietly("/#staff")
  tab.resize(360, 560)
  long = "W".repeat(80)
  for at, plea in [Plea.markup.text, long, long, long] { tab.type("Plea {at + 1}", plea) }
  set_room(tab, ["HAPPY", "BIRTHDAY", "DEAR", "MUM"])

  pleas = "HAPPY: {Plea.markup.text} BIRTHDAY: {long} DEAR: {long} MUM: {long}"
  expected = "HAPPY, BIRTHDAY, DEAR, MUM: 0 of 4 given {pleas}"
  expect rows(tab) == ["{usual_title} {expected}"]
  tab.click("Reword {usual_title}")
  tab.click("Cancel")
  for answer in ["Keep it", "Forget it"] {
    press_forget(tab, 1)
    expect question(tab) == "Forget “{usual_title}”? {expected} {warning}"
    expect not tab.overflows_horizontally(css("html, .register li, .register p, dialog, dialog p"))
    tab.click(answer)
  }

  expect listed(tab) == ""
}
