import test_tabs { BrowserTab, css, wait }
import ../testing/samples { birthday, birthday_room, dear, link_to }
import ../testing/sight { is_in_sight, window_of }
import ../testing/steps {
  copied_address, forget_room, give_card, listed, open_quietly, orders, retitle, set_room,
  title_field, titles,
}
import ../testing/stored {
  all_stored, cards_key, earlier_list_key, filed_entry, has_failed_to_save, store_dear_in,
  store_earlier_list, store_note,
}

with test_tabs

// Sets DEAR, gives it, and comes back to the Staff Room. Returns the room's address.
fn finish_dear(tab: BrowserTab, title: Str) -> Text {
  set_room(tab, ["DEAR"], title: title)
  address = copied_address(tab)
  tab.click("Play the room")
  give_card(tab, dear)
  tab.click("Staff Room")
  address
}

fn shelves(tab: BrowserTab) -> Text { tab.texts(css(".shelf .tag")).join(" ") }

fn heading(tab: BrowserTab) -> Text { tab.texts(css("main h2")).join("") }

// What's said beside the title, and then beside the first plea.
fn faults(tab: BrowserTab) -> List<Text> {
  List.filled_by(2, at => tab.texts(css("dialog label:nth-of-type({at + 1}) .fault")).join(""))
}

test "a reworded room keeps its card, and has the link that setting it so would give" {
  tab = open_quietly("/#staff")
  _ = finish_dear(tab, "Mun")
  retitle(tab, "Mun", "Mum")
  expect tab.texts(css("#ready h3, #ready li")) == ["Mum", "LADDER + CANE − CANDLE = DEAR"]
  address = copied_address(tab)

  tab.reload()
  expect listed(tab) == "Mum / DEAR: 1 of 1 given" and tab.attribute("Mum", "href") == address[1..]
  tab.click("1 card")
  expect tab.texts(css("main li button")) == ["Send DEAR"]

  other = open_quietly("/#staff", browser: "other")
  set_room(other, ["DEAR"], title: "Mum")
  expect copied_address(other) == address
}

test "the old link opens with the old wording, and starts afresh" {
  tab = open_quietly("/#staff")
  old_address = finish_dear(tab, "Mun")
  retitle(tab, "Mun", "Mum")
  tab.reload()
  tab.visit(old_address)
  expect heading(tab) == "Mun" and orders(tab) == "DEAR"
  expect shelves(tab) == "SHIP MOP POT BELL PLANET CANE LADDER CANDLE MOTH PEN"
  tab.click("Staff Room")
  expect listed(tab) == "Mum / DEAR: 1 of 1 given / Mun / DEAR: 0 of 1 given"
}

test "going Back to the old link opens it afresh" {
  tab = open_quietly(link_to(dear, title: "Mun"))
  give_card(tab, dear)
  tab.click("Staff Room")
  retitle(tab, "Mun", "Mum")
  tab.back()
  expect heading(tab) == "Mun" and orders(tab) == "DEAR"
  tab.click("Staff Room")
  expect listed(tab) == "Mum / DEAR: 1 of 1 given / Mun / DEAR: 0 of 1 given"
}

test "a plea is reworded in a room that's half played, and the worksheet has the whole room" {
  set_time_limit(120s)
  plea = "<i>Smile!</i> 🎂"
  tab = open_quietly("/#staff")
  set_room(tab, ["HAPPY", "BIRTHDAY", "DEAR", "MUM"])
  tab.click("Play the room")
  stock = shelves(tab)
  give_card(tab, birthday)
  give_card(tab, dear)
  left = shelves(tab)

  tab.click("Staff Room")
  tab.click("Reword A Note from the Staff Room")
  expect tab.texts(css("dialog label"))
    == ["Title", "Plea for HAPPY", "Plea for BIRTHDAY", "Plea for DEAR", "Plea for MUM"]
  expect tab.count(css("dialog input")) == 5
  for nth in 1..=5 {
    expect tab.value(css("dialog label:nth-of-type({nth}) input")) == ""
  }

  tab.type("Plea for HAPPY", plea)
  tab.click("Save")
  tab.set_printing(true)
  expect tab.texts(css(".questions ol p"))[0] == plea
  expect tab.texts(css(".questions ul b")).join(" ") == stock
  expect tab.count(css(".questions .picture")) == 20

  tab.set_printing(false)
  tab.click("Play the room")
  expect tab.texts(css(".thought")) == [plea] and orders(tab) == "HAPPY, BIRTHDAY ✓, DEAR ✓, MUM"
  expect shelves(tab) == left and tab.count(css(".shelf .tag")) == 13
}

test "a room keeps its place in the list, and a title of spaces is left to the page" {
  set_time_limit(120s)
  tab = open_quietly("/#staff")
  for at, word in ["PIRATE", "TEA", "DEAR"] { set_room(tab, [word], title: "Week {at + 1}") }

  retitle(tab, "Week 2", "Half term")
  expect titles(tab) == ["Week 1", "Half term", "Week 3"]
  expect tab.texts(css("#ready h3")) == ["Half term"] and tab.count(css(".worksheet")) == 1
  retitle(tab, "Half term", "   ")
  tab.reload()
  expect titles(tab) == ["Week 1", "A Note from the Staff Room", "Week 3"]
}

test "text that's too long is refused beside its field, and Cancel leaves the room as it was" {
  tab = open_quietly("/#staff")
  _ = finish_dear(tab, "Mum")
  retitle(tab, "Mum", "a".repeat(31))
  expect faults(tab) == ["A title can have up to 30 characters.", ""]
  expect tab.value(title_field) == "a".repeat(31) and tab.is_focused(title_field)

  tab.type(title_field, "Mother")
  tab.type("Plea for DEAR", "b".repeat(81))
  tab.click("Save")
  expect faults(tab) == ["", "A plea can have up to 80 characters."]
  expect tab.value(title_field) == "Mother" and tab.value("Plea for DEAR") == "b".repeat(81)

  tab.click("Cancel")
  expect listed(tab) == "Mum / DEAR: 1 of 1 given" and not tab.is_visible("Copy link")
  tab.click("Reword Mum")
  expect tab.value(title_field) == "Mum" and tab.value("Plea for DEAR") == ""

  tab.type(title_field, "a".repeat(30))
  tab.type("Plea for DEAR", "b".repeat(80))
  tab.click("Save")
  tab.click("Play the room")
  expect heading(tab) == "a".repeat(30) and orders(tab) == "DEAR ✓"
  tab.click("Take it back")
  expect tab.texts(css(".thought")) == ["b".repeat(80)]
}

test "Escape closes the dialog, or Forget's question, and leaves the room as it was" {
  tab = open_quietly("/#staff")
  set_room(tab, ["DEAR"], title: "Mum")
  tab.click("Reword Mum")
  tab.type(title_field, "Gran")
  tab.press("escape")
  expect not tab.is_visible(css("dialog")) and titles(tab) == ["Mum"]

  tab.click("Forget Mum")
  expect tab.is_visible(css("dialog"))
  tab.press("escape")
  expect not tab.is_visible(css("dialog")) and titles(tab) == ["Mum"]
}

test "saving without a change offers that room, and leaves it in its place" {
  tab = open_quietly("/#staff")
  for title in ["One", "Two", "Three"] { set_room(tab, ["DEAR"], title: title) }

  tab.reload()
  tab.click("Reword Two")
  tab.click("Save")
  expect tab.texts(css("#ready h3")) == ["Two"]
  tab.reload()
  expect titles(tab) == ["One", "Two", "Three"]
}

test "saving without a change offers the link and the worksheet, and changes nothing" {
  set_time_limit(120s)
  tab = open_quietly("/#staff")
  store_note(tab, link_to(dear, title: "Mum"))
  address = finish_dear(tab, "Mum")
  tab.reload()
  expect filed_entry(tab) is not none
  before = all_stored(tab)
  tab.set_storage_full(each(false, true))
  tab.click("Reword Mum")
  tab.click("Save")
  expect copied_address(tab) == address
  expect listed(tab) == "Mum / DEAR: 1 of 1 given" and tab.is_visible("1 card")
  expect all_stored(tab) == before and not has_failed_to_save(tab)

  tab.click("Print a worksheet")
  tab.set_printing(true)
  expect tab.texts(css("h2, h3, ol b")) == ["Mum", "= DEAR", "Mum", "LADDER + CANE − CANDLE = DEAR"]
}

test "a friend's room can be reworded, and sent on" {
  setter = open_quietly("/#staff", browser: "setter")
  set_room(setter, ["PIRATE"], title: "Ahoy")
  tab = open_quietly(copied_address(setter))
  stock = shelves(tab)
  tab.click("Staff Room")
  retitle(tab, "Ahoy", "From Gran")

  third = open_quietly(copied_address(tab), browser: "third")
  expect heading(third) == "From Gran" and orders(third) == "PIRATE"
  expect shelves(third) == stock and third.count(css(".shelf .tag")) == 10
}

fn refusal(tab: BrowserTab) -> Text { tab.texts(css("dialog [role=alert]")).join("") }

test "a room that's given another's wording becomes one with it, and keeps the card of either" {
  set_time_limit(120s)
  tab = open_quietly("/#staff")
  played = each("Mum", "Mun")
  for title in ["Mum", "Between", "Mun", "Last"] {
    if title == played {
      _ = finish_dear(tab, title)
    } else {
      set_room(tab, ["DEAR"], title: title)
    }
  }

  retitle(tab, "Mun", "Mum")
  tab.reload()
  expect listed(tab)
    == "Between / DEAR: 0 of 1 given / Mum / DEAR: 1 of 1 given / Last / DEAR: 0 of 1 given"
  expect tab.is_visible("1 card")
}

test "another room's wording is refused while both have cards" {
  set_time_limit(120s)
  tab = open_quietly("/#staff")
  for title in ["Mun", "Mum"] { _ = finish_dear(tab, title) }

  retitle(tab, "Mun", "Mum")
  expect refusal(tab).starts_with("Another of your rooms") and tab.value(title_field) == "Mum"
  tab.reload()
  expect listed(tab) == "Mun / DEAR: 1 of 1 given / Mum / DEAR: 1 of 1 given"
  expect tab.is_visible("2 cards")

  forget_room(tab, "Mum")
  retitle(tab, "Mun", "Mum")
  expect listed(tab) == "Mum / DEAR: 1 of 1 given" and tab.is_visible("1 card")
}

const gone = "This room has been reworded or forgotten in another tab."

test "when two tabs reword one room, the second is refused and the card stays with the first's" {
  set_time_limit(120s)
  first = open_quietly("/#staff")
  _ = finish_dear(first, "Mun")
  second = open_quietly("/#staff")
  second.click("Reword Mun")
  second.type(title_field, each("Mum", "Mother"))
  retitle(first, "Mun", "Mum")
  second.click("Save")
  expect refusal(second) == gone
  second.reload()
  expect listed(second) == "Mum / DEAR: 1 of 1 given"
}

test "new wording is refused for a room that's been forgotten in another tab" {
  first = open_quietly("/#staff")
  set_room(first, ["DEAR"], title: "Mun")
  second = open_quietly("/#staff")
  second.click("Reword Mun")
  second.type(title_field, "Mum")
  forget_room(first, "Mun")
  second.click("Save")
  expect refusal(second) == gone
  second.reload()
  expect listed(second) == ""
}

test "it's refused even if this tab missed the room's going from the save or an earlier list" {
  tab = open_quietly("/#staff")
  addresses = [link_to(dear, title: "Mun")]
  was_played = each(false, true)
  if was_played { store_dear_in(tab, addresses) } else { store_earlier_list(tab, addresses) }
  tab.click("Reword Mun")
  tab.type(title_field, "Mum")
  tab.store(:unsent, if was_played { cards_key } else { earlier_list_key }, none, is_heard: false)
  tab.click("Save")
  expect refusal(tab) == gone and listed(tab) == ""
}

test "a card that's made in another tab during the typing goes with the room" {
  player = open_quietly(link_to(dear, title: "Mun"))
  wait(5s)
  tab = open_quietly("/#staff")
  tab.click("Reword Mun")
  tab.type(title_field, "Mum")
  give_card(player, dear)
  tab.click("Save")
  wait(1s)
  expect listed(tab) == "Mum / DEAR: 1 of 1 given"
  expect heading(player) == "Mun" and orders(player) == "DEAR"
}

test "a tab that missed another's cards doesn't lose them by rewording a room" {
  tab = open_quietly("/#staff")
  addresses = ["Mun", "Mum"].map(title => link_to(dear, title: title))
  set_room(tab, ["DEAR"], title: "Mun")
  store_dear_in(tab, addresses, is_heard: false)
  retitle(tab, "Mun", "Mum")
  expect refusal(tab).starts_with("Another of your rooms")

  tab.type(title_field, "Mother")
  tab.click("Save")
  expect listed(tab) == "Mother / DEAR: 1 of 1 given / Mum / DEAR: 1 of 1 given"
}

test "a room that's listed only for its cards keeps its place too" {
  tab = open_quietly("/#staff")
  addresses = ["One", "Two", "Three"].map(title => link_to(dear, title: title))
  store_dear_in(tab, addresses)
  set_room(tab, ["DEAR"], title: "Second")
  retitle(tab, "Two", "Second")
  tab.reload()
  expect titles(tab) == ["One", "Second", "Three"] and tab.is_visible("3 cards")
}

test "a room keeps its card when the browser can't save the new wording" {
  tab = open_quietly("/#staff")
  _ = finish_dear(tab, "Mun")
  tab.set_storage_full(true)
  retitle(tab, "Mun", "Mother")
  expect listed(tab) == "Mother / DEAR: 1 of 1 given"
  tab.reload()
  expect listed(tab) == "Mun / DEAR: 1 of 1 given"
}

test "an earlier release's room can be reworded twice when the browser can't save" {
  tab = open_quietly("/#staff")
  store_earlier_list(tab, [link_to(dear, title: "Mun")])
  tab.set_storage_full(true)
  retitle(tab, "Mun", "Mum")
  retitle(tab, "Mum", "Mother")
  expect titles(tab) == ["Mother"]
}

test "a reworded room is offered in place of the form's refusal, which in turn puts it away" {
  tab = open_quietly("/#staff")
  set_room(tab, ["DEAR"], title: "Mun")
  set_room(tab, [each("GO", "FOX")])
  refused = tab.texts(css("form .fault")).join("")
  retitle(tab, "Mun", "Mum")
  expect tab.texts(css("form .fault")).join("") == "" and tab.is_visible("Copy link")

  tab.click("Stock the room")
  expect not refused.is_empty() and tab.texts(css("form .fault")).join("") == refused
  expect not tab.is_visible("Copy link")
}

test "rewording leaves the typing for a new room, and its link goes when that changes" {
  tab = open_quietly("/#staff")
  set_room(tab, ["DEAR"], title: "Mun")
  tab.type("Order 1", "PIRA")
  retitle(tab, "Mun", "Mum")
  expect tab.value("Order 1") == "PIRA" and tab.is_visible("Copy link")

  // This passes through PIRA, where the link comes back and mustn't take the focus.
  tab.type("Order 1", "PIRATE")
  expect tab.value("Order 1") == "PIRATE" and not tab.is_visible("Copy link")
}

test "on a small phone, the fullest room can be reworded, and each answer comes into sight" {
  set_time_limit(120s)
  (title, plea) = ("W".repeat(30), "W".repeat(80))
  tab = open_quietly("/#staff")
  tab.resize(360, 640)
  phone = window_of(360, 640)
  addresses =
    ["Twin", "A", "B", "C", "D", title].map(name => link_to(birthday_room, title: name, plea: plea))
  store_dear_in(tab, addresses)
  expect not tab.overflows_horizontally(css(".register li:last-child small"))
  expect not tab.overflows_horizontally(css("html"))

  tab.click("Reword {title}")
  tab.type("Plea for MUM", "{plea}W")
  tab.press_in(title_field, "enter")
  wait(1s)
  expect is_in_sight(tab, "dialog", phone) and is_in_sight(tab, "dialog .fault", phone)

  tab.type("Plea for MUM", plea)
  tab.type(title_field, "Twin")
  tab.press_in(title_field, "enter")
  wait(1s)
  expect is_in_sight(tab, "dialog", phone) and is_in_sight(tab, "dialog [role=alert]", phone)

  // The second time, the sums are on the page already, far above the button.
  tab.click("Cancel")
  for _ in 0..2 {
    retitle(tab, tab.texts(css(".register li:last-child a"))[0], "Last")
    wait(1s)
    expect is_in_sight(tab, "#ready .sums", phone) and tab.is_focused(css("#ready"))
  }
}
