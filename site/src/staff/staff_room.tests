import test_tabs { BrowserTab, css, wait }
import ../testing/sight { is_in_sight, window_of }
import ../testing/steps { copied_address, follow_hints, open_quietly, orders, set_room, status }

with test_tabs

fn refused(tab: BrowserTab) -> Text { tab.texts(css("form [role=alert]")).join("") }

// What's said beside the title, and then beside each row.
fn faults(tab: BrowserTab) -> List<Text> {
  List.filled_by(5, at => tab.texts(css(".entry:nth-child({at + 1}) .fault")).join(" "))
}

test "a birthday message is set, sent, and finished by following the hints" {
  set_time_limit(120s)
  tab = open_quietly("/")
  tab.click("Staff Room")
  set_room(tab, ["HAPPY", "BIRTHDAY", "DEAR", "MUM"])
  expect tab.texts(css("section .sums li")) == [
    "PONY + HAM + PLANET − LEMON − ANT = HAPPY",
    "TRAY + BIRD + HAT − RAT = BIRTHDAY",
    "LADDER + CANE − CANDLE = DEAR",
    "MAP + MOP + NUT − PAN − POT = MUM",
  ]

  address = copied_address(tab)
  expect not ["birthday", "tray", "ladder"].any(word => address.lower_ascii().contains(word))
  friend = open_quietly(address, browser: "friend")
  tab.click("Play the room")
  expect friend.count(css(".ornament")) == 20
  expect friend.texts(css(".shelf .tag")) == tab.texts(css(".shelf .tag"))

  for order in 1..=4 {
    follow_hints(friend)
    if order < 4 { friend.click("Next order") }
  }

  friend.click("Set a reply")
  expect friend.is_visible("Stock the room")
  friend.click("4 cards")
  friend.click("Send BIRTHDAY")
  tab.visit(copied_address(friend))
  tab.type("Your answer", "birthday")
  tab.click("Check")
  expect status(tab) == "BIRTHDAY! Top of the class."
}

test "one order in the second row makes a room of ten, without the thing that spells it" {
  tab = open_quietly("/#staff")
  set_room(tab, ["", " Cat "])
  tab.click("Play the room")
  things = tab.texts(css(".shelf .tag"))
  expect orders(tab) == "CAT" and things.size == 10 and not things.has("CAT")
}

test "words that can't be stocked are named" {
  tab = open_quietly("/#staff")
  set_room(tab, ["FIZZ", "DEAR", "QUEEN"])
  expect refused(tab) == "The school's objects can't spell FIZZ or QUEEN."
  set_room(tab, ["ZOO", "DEAR", "MAZE"])
  expect refused(tab) == "There aren't enough objects to spell MAZE as well as the words above it."
  expect not tab.is_visible("Copy link")
  set_room(tab, ["PIRATE", "BIRTHDAY", ""])
  expect refused(tab) == "" and tab.is_visible("Copy link")
}

test "each fault is shown beside its row, and the typing is kept" {
  tab = open_quietly("/#staff")
  tab.click("Stock the room")
  expect refused(tab) == "Type at least one order."

  not_a_word = "An order is 3 to 8 letters, from A to Z."
  set_room(tab, ["GO", "CHRISTMAS", "ICE CREAM", "CAFÉ"])
  expect faults(tab) == ["", not_a_word, not_a_word, not_a_word, not_a_word]
  expect tab.value("Order 3") == "ICE CREAM" and refused(tab) == "Please mend what's marked in red."

  tab.type("Plea 1", "a".repeat(81))
  tab.type("Plea 4", "Please")
  set_room(tab, ["dear", "", "DEAR", ""], title: "a".repeat(31))
  expect faults(tab) == [
    "A title can have up to 30 characters.",
    "A plea can have up to 80 characters.",
    "",
    "This word is an order already.",
    "This plea needs an order.",
  ]
  expect tab.value("Plea 1").size == 81 and not tab.is_visible("Copy link")
}

test "a friend sees the title and the plea just as they were typed" {
  plea = "<b>Who's 7?</b> 100% + cake & 🎂 #1"
  tab = open_quietly("/#staff")
  tab.type("Plea 1", plea)
  set_room(tab, ["DEAR"], title: "Zoë's 7th")
  friend = open_quietly(copied_address(tab), browser: "friend")
  expect friend.texts(css("main h2, .thought")) == ["Zoë's 7th", plea]
  expect friend.count(css(".thought b")) == 0
}

test "the link on show is always for what's typed, and the same typing gives the same one" {
  tab = open_quietly("/#staff")
  set_room(tab, ["TEA", "EAT"])
  first = copied_address(tab)
  tab.type("Title", "Tea")
  expect not tab.is_visible("Copy link")
  tab.click("Stock the room")
  expect copied_address(tab) != first

  other = open_quietly("/#staff", browser: "other")
  set_room(other, ["TEA", "EAT"])
  expect copied_address(other) == first
}

test "the worksheet has the objects and the orders, and the answers come after it" {
  set_time_limit(120s)
  tab = open_quietly("/#staff")
  tab.type("Plea 2", "Arr!")
  set_room(tab, ["DEAR", "PIRATE"], title: "Week 3")
  expect not tab.is_visible(css(".worksheet"))
  tab.click("Print a worksheet")
  tab.set_printing(true)

  things = tab.texts(css(".questions ul b"))
  expect things.size == 10 and tab.count(css(".questions .picture")) == 10
  expect tab.texts(css("h2, h3, ol p, ol b")) == [
    "Week 3",
    "Someone has left a message for you, and I am to rattle it out.",
    "= DEAR",
    "Arr!",
    "= PIRATE",
    "Week 3",
    "LADDER + CANE − CANDLE = DEAR",
    "PIE + RAT = PIRATE",
  ]
  expect tab.screen().split_text("PIE + RAT").list().size == 2 and not tab.is_visible("Copy link")

  tab.set_printing(false)
  tab.click("Play the room")
  expect tab.texts(css(".shelf .tag")) == things
}

test "the fullest worksheet fits one sheet of A4 or Letter paper" {
  set_time_limit(120s)
  tab = open_quietly("/#staff")
  for row in 1..=4 { tab.type("Plea {row}", "W".repeat(80)) }
  set_room(tab, ["HAPPY", "BIRTHDAY", "DEAR", "MUM"], title: "W".repeat(30))
  tab.set_printing(true)
  tab.resize(718, 980)
  sheet = tab.bounding_box(css(".questions"))
  expect sheet.height < 980.0 and not tab.overflows_horizontally(css("html"))
}

test "on a small phone, the page's answer is brought into sight" {
  set_time_limit(120s)
  tab = open_quietly("/#staff")
  tab.resize(360, 640)
  (last, answer) = each(("GO", "small.fault"), ("FOX", "#refusal"), ("MUM", "section .sums"))
  tab.type("Order 4", last)
  tab.press_in("Title", "enter")
  wait(1s)
  expect is_in_sight(tab, answer, window_of(360, 640))
  expect not tab.overflows_horizontally(css("html"))
}
