import random
import test_tabs { BrowserTab, css, open_tab, wait }
import ./link
import ../testing/samples { birthday_room, cards_of, dear, link_to }
import ../testing/steps {
  follow_hints, forget, give, give_card, listed, open_quietly, orders, retitle, set_room, titles,
}
import ../testing/stored { cards_key, note_key, store_dear_in, store_earlier_list, store_note }

with test_tabs

test "two rooms with the same words keep their own cards, and one can be forgotten" {
  tab = open_quietly("/#study")
  give(tab, "+boat -bat +pen")
  tab.click("Staff Room")
  for title in ["One", "Two"] {
    set_room(tab, ["DEAR"], title: title)
    tab.click("Play the room")
    follow_hints(tab)
    tab.click("Set a reply")
  }

  tab.reload()
  expect tab.is_visible("3 cards")
  expect listed(tab) == "One / DEAR: 1 of 1 given / Two / DEAR: 1 of 1 given"
  link = tab.attribute("One", "href") else panic("a link has an address")

  tab.click("Forget One")
  tab.click("Keep it")
  expect tab.is_visible("3 cards") and tab.is_visible("One")
  forget(tab, "One")
  tab.reload()
  expect tab.is_visible("2 cards") and listed(tab) == "Two / DEAR: 1 of 1 given"

  tab.visit("/{link}")
  expect orders(tab) == "DEAR"
  tab.click("2 cards")
  expect tab.texts(css("main li button")) == ["Send OPEN", "Send DEAR"]
}

test "a room is listed once, however often it's set or opened" {
  tab = open_quietly("/#staff")
  set_room(tab, ["DEAR"], title: "Set")
  expect listed(tab) == "Set / DEAR: 0 of 1 given"
  set_room(tab, [" dear"], title: "Set")
  tab.click("Play the room")
  for _ in 0..2 {
    tab.visit(link_to("{dear} pie+rat=pirate", title: "Sent"))
    tab.reload()
  }

  give(tab, "+rat +pie")
  tab.visit("/#box-1")
  tab.click("Staff Room")
  expect listed(tab) == "Set / DEAR: 0 of 1 given / Sent / DEAR, PIRATE: 1 of 2 given"
}

test "half of a link, or words that are refused, add nothing to the list" {
  link = link_to(dear, title: "Zoë's 7th", plea: "<b>Who's 7?</b> 100% + cake & 🎂 #1")
  tab = open_quietly(link[..link.size / 2])
  expect tab.is_visible("Someone has spilled tea on this room")
  tab.click("Staff Room")
  set_room(tab, ["FOX"])
  expect listed(tab) == ""
}

test "opening a room doesn't write to the saved cards" {
  tab = open_quietly("/#cards")
  tab.store(:unsent, cards_key, "tea leaves")
  tab.visit(link_to(dear))
  expect orders(tab) == "DEAR" and tab.stored(:unsent, cards_key) == "tea leaves"
}

test "a room that's forgotten in one tab starts afresh in another, and is listed if it's played" {
  player = open_quietly(link_to(dear, title: "One"))
  follow_hints(player)
  wait(5s)
  tab = open_quietly("/#staff")
  forget(tab, "One")
  wait(1s)
  expect orders(player) == "DEAR" and listed(tab) == ""

  follow_hints(player)
  wait(1s)
  expect listed(tab) == "One / DEAR: 1 of 1 given"
}

test "a tab that missed another's cards doesn't lose them by forgetting a room" {
  tab = open_quietly(link_to(dear, title: "One"))
  tab.click("Staff Room")
  store_dear_in(tab, ["One", "Two"].map(title => link_to(dear, title: title)), is_heard: false)
  forget(tab, "One")
  expect tab.is_visible("1 card") and listed(tab) == "Two / DEAR: 1 of 1 given"
}

test "a room that's the first thing opened after a crash is listed" {
  tab = open_quietly(link_to(dear, title: "New"))
  store_earlier_list(tab, [link_to(dear, title: "Old")])
  wait(5s)
  tab.click("Staff Room")
  expect listed(tab) == "Old / DEAR: 0 of 1 given / New / DEAR: 0 of 1 given"
}

// Drops the marks that keep a plea's direction to itself, which can't be seen.
fn as_seen(text: Str) -> Text { text.replace("\u{2068}", "").replace("\u{2069}", "") }

fn rows(tab: BrowserTab) -> List<Text> {
  tab.texts(css(".register li > div")).map(row => as_seen(row))
}

fn question(tab: BrowserTab) -> Text { as_seen(tab.texts(css("dialog h2, dialog p")).join(" ")) }

fn press_forget(tab: BrowserTab, row: Int) {
  tab.click(css(".register li:nth-child({row}) button:last-child"))
}

const usual_title = "A Note from the Staff Room"
const warning = "Its cards will go too, and its link will start afresh."

test "rooms that differ only in their pleas can be told apart, in the list and in Forget's question" {
  tab = open_quietly("/#staff")
  for plea in ["For Ann", "For Ben", ""] {
    tab.type("Plea 1", plea)
    set_room(tab, ["DEAR"])
    if plea != "For Ann" { continue }
    tab.click("Play the room")
    give_card(tab, dear)
    tab.click("Staff Room")
  }

  ann = "{usual_title} DEAR: 1 of 1 given DEAR: For Ann"
  plain = "{usual_title} DEAR: 0 of 1 given"
  expect rows(tab) == [ann, "{usual_title} DEAR: 0 of 1 given DEAR: For Ben", plain]
  press_forget(tab, 2)
  expect question(tab) == "Forget “{usual_title}”? DEAR: 0 of 1 given DEAR: For Ben {warning}"
  tab.click("Forget it")
  expect rows(tab) == [ann, plain] and tab.is_visible("1 card")
}

table Plea   | text: Str {
  untyped    | ""
  short      | "For Ann"
  markup     | "<i>Smile!</i> 🎂"
  hebrew     | "שלום!"
  like_usual | "There is more. I am only the teapot."
}

test "a row and Forget's question show each plea that was typed, with its order, and no other" (
  pleas: [Plea; 4],
  last: u8,
) {
  set_time_limit(120s)
  answers = cards_of(birthday_room)[..=last % 4]
  tab = open_quietly("/#{link.address_of("Gran", pleas.map(plea => "{plea.text}"), answers)}")
  tab.click("Staff Room")

  orders = ["HAPPY", "BIRTHDAY", "DEAR", "MUM"][..answers.size]
  var expected = "{orders.join(", ")}: 0 of {orders.size} given"
  for at, order in orders {
    if pleas[at] != :untyped { expected.add(" {order}: {pleas[at].text}") }
  }

  expect rows(tab) == ["Gran {expected}"]
  tab.click("Forget Gran")
  expect question(tab) == "Forget “Gran”? {expected} {warning}"
}

test "on a small phone, the longest pleas are shown whole, and every button can be reached" {
  set_time_limit(120s)
  tab = open_quietly("/#staff")
  tab.resize(360, 560)
  long = "W".repeat(80)
  for at, plea in [Plea.markup.text, long, long, long] { tab.type("Plea {at + 1}", plea) }
  set_room(tab, ["HAPPY", "BIRTHDAY", "DEAR", "MUM"])

  pleas = "HAPPY: {Plea.markup.text} BIRTHDAY: {long} DEAR: {long} MUM: {long}"
  expected = "HAPPY, BIRTHDAY, DEAR, MUM: 0 of 4 given {pleas}"
  expect rows(tab) == ["{usual_title} {expected}"]
  tab.click("Reword {usual_title}")
  tab.click("Cancel")
  for answer in ["Keep it", "Forget it"] {
    press_forget(tab, 1)
    expect question(tab) == "Forget “{usual_title}”? {expected} {warning}"
    expect not tab.overflows_horizontally(css("html, .register li, .register p, dialog, dialog p"))
    tab.click(answer)
  }

  expect listed(tab) == ""
}

test "a room that's forgotten just after another tab opened it stays gone until it's played" {
  tab = open_quietly("/#staff")
  set_room(tab, ["DEAR"], title: "Mun")
  player = open_tab(link_to(dear, title: "Mun"))
  wait(500ms)
  forget(tab, "Mun")
  wait(5s)
  tab.reload()
  expect listed(tab) == ""

  give_card(player, dear)
  wait(1s)
  expect listed(tab) == "Mun / DEAR: 1 of 1 given"
}

test "a room that's reworded just after another tab opened it isn't listed twice" {
  tab = open_quietly("/#staff")
  set_room(tab, ["DEAR"], title: "Mun")
  _ = open_tab(link_to(dear, title: "Mun"))
  wait(500ms)
  retitle(tab, "Mun", "Mum")
  wait(5s)
  tab.reload()
  expect listed(tab) == "Mum / DEAR: 0 of 1 given"
}

test "a tab that missed a room's being forgotten doesn't bring it back by taking back an order" {
  player = open_quietly(link_to(dear, title: "Mun"))
  give_card(player, dear)
  wait(5s)
  tab = open_quietly("/#staff")
  with_card = tab.stored(:unsent, cards_key)
  forget(tab, "Mun")
  wait(1s)

  // The player's tab is shown the card again, and then misses its going.
  without_card = tab.stored(:unsent, cards_key)
  player.store(:unsent, cards_key, with_card)
  player.store(:unsent, cards_key, without_card, is_heard: false)
  player.click("Take it back")
  tab.reload()
  expect listed(tab) == ""
}

type Title = ann | ben | cy

// A step is taken in the Staff Room's tab or in a new one, except that an order is given in the
// latest tab to have opened that room. A tab is left open unless it's only glanced at.
type Step =
  | set(Title)
  | open(Title)
  | glance(Title)
  | give(Title)
  | forget(Title)
  | reword(from: Title, to: Title)
  | pause
  | reload

// These are drawn from a seed, since a test that has parameters is run hundreds of times, and its
// random numbers lean so far toward 0 that two tabs get the same UUID.
fn drawn_steps(seed: Int) -> List<Step> {
  var luck = random.new(seed), steps: List<Step> = [:open(:ann), :open(:ben)]
  for _ in 0..25 {
    (title, other) = (Title.all[luck.below(3)], Title.all[luck.below(3)])
    kinds: List<Step> = [
      :set(title),
      :open(title),
      :glance(title),
      :give(title),
      :forget(title),
      :reword(title, other),
      :pause,
      :reload,
    ]
    steps.push(kinds[luck.below(kinds.size)])
  }

  steps
}

test "whatever the tabs do, the list has just the rooms that were set, opened or played since they went" {
  set_time_limit(120s)
  tab = open_quietly("/#staff")
  var players = Map<Title, BrowserTab>(), expected = List<Title>(), played = List<Title>()
  for step in drawn_steps(each(0..12)) {
    match step {
      :set(title) => set_room(tab, ["DEAR"], title: title.name)
      :open(title) => players[title] = open_tab(link_to(dear, title: title.name))
      :glance(title) => open_tab(link_to(dear, title: title.name)).close()
      :give(title) => {
        player = players.get(title) else continue
        if played.has(title) { continue }
        give_card(player, dear)
        played.push(title)
      }
      :forget(title) => {
        if not expected.has(title) { continue }
        forget(tab, title.name)
        expected.retain(other => other != title)
        played.retain(other => other != title)
      }
      :reword(from, to) => {
        if from == to or not expected.has(from) or (played.has(from) and played.has(to)) {
          continue
        }

        retitle(tab, from.name, to.name)
        expected =
          expected.filter(other => other != to).map(other => if other == from { to } else { other })
        played = played.map(other => if other == from { to } else { other })
      }
      :pause => wait(3s)
      :reload => tab.reload()
    }

    if step is :set(title) | :open(title) | :glance(title) | :give(title)
        and not expected.has(title) {
      expected.push(title)
    }

    wait(200ms)
    expect titles(tab) == expected.map(title => "{title.name}")
  }

  wait(5s)
  tab.reload()
  expect listed(tab)
    == expected
      .map(title => "{title.name} / DEAR: {played.count(other => other == title)} of 1 given")
      .join(" / ")
}

test "an earlier release's rooms keep their order and cards, and can be forgotten and reworded" {
  sums = ["pie+rat=pirate", "ant+pie-pin=tea", dear]
  weeks = List.filled_by(3, at => link_to(sums[at], title: "Week {at + 1}"))
  tab = open_quietly("/#staff")
  store_earlier_list(tab, weeks)
  store_dear_in(tab, [weeks[2]])
  if each(false, true) {
    for week in weeks.reversed() { open_tab(week).close() }
  }

  tab.reload()
  expect titles(tab) == ["Week 1", "Week 2", "Week 3"] and tab.is_visible("1 card")
  forget(tab, "Week 1")
  retitle(tab, "Week 2", "Half term")
  tab.reload()
  expect listed(tab) == "Half term / TEA: 0 of 1 given / Week 3 / DEAR: 1 of 1 given"
}

test "new rooms follow an earlier release's, and one of each can be made into one" {
  tab = open_quietly("/#staff")
  store_earlier_list(tab, ["One", "Two"].map(title => link_to(dear, title: title)))
  for title in ["Three", "Four"] { set_room(tab, ["DEAR"], title: title) }

  expect titles(tab) == ["One", "Two", "Three", "Four"]
  (from, to, after) = each(("One", "Four", "Four Two Three"), ("Four", "One", "Two Three One"))
  retitle(tab, from, to)
  tab.reload()
  expect titles(tab).join(" ") == after
}

test "a room is listed until the page is reloaded, even if the browser can save nothing" {
  tab = open_quietly("/#staff")
  tab.set_storage_full(true)
  for title in ["One", "Two"] { set_room(tab, ["DEAR"], title: title) }

  expect titles(tab) == ["One", "Two"] and tab.is_visible(css("#notices [role=alert]"))
}

test "a room whose tab closed before it was filed is listed, and a crash doesn't undo forgetting it" {
  tab = open_quietly("/#staff")
  brief = link_to(dear, title: "Brief")
  store_note(tab, brief)
  expect titles(tab) == ["Brief"]
  if each(false, true) { tab.reload() }
  forget(tab, "Brief")
  expect tab.stored(:local, note_key) is none

  store_note(tab, brief, is_heard: false)
  tab.reload()
  expect listed(tab) == ""
}
