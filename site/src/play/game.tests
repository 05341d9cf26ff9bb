import test_tabs { BoundingBox, BrowserTab, css, open_blank_tab, wait }
import ../art/pictures { picture_of }
import ../rebus { Sign }
import ../testing/samples { birthday, birthday_room, dear, happy, link_to, mum }
import ../testing/steps { give, give_card, line, line_up, on_shelves, open_quietly, orders, status }
import ../testing/stored { store_cards }

with test_tabs

test "the blackboard shows what's struck out, found and left over" {
  tab = open_quietly("/")
  line_up(tab, "+boat +apple -bat")
  expect line(tab) == "BOAT+APPLE−BAT"
  expect tab.texts(css(".name span:not(.struck)")).join("") == "OAPPLE"
  expect tab.texts(css(".tile.wanted")) == ["N"]
  expect tab.texts(css(".spare b")) == ["APL"]

  tab.click("Rattle the lid")
  expect status(tab) == "That isn't OPEN yet. It needs N. It has A, P and L left over."
  expect orders(tab) == "OPEN, HELP, READ"
  tab.click("Wipe")
  expect line(tab) == "" and tab.count(css(".tile.wanted")) == 4
}

test "a subtraction that's short of a letter is refused, however it's tried" {
  tab = open_quietly("/")
  line_up(tab, "+boat -book")
  expect status(tab) == "To subtract BOOK, you'd be short of O and K." and line(tab) == "BOAT"

  tab.click("Subtract bat")
  tab.click("Put back boat")
  expect status(tab) == "The BOAT has to stay. To subtract BAT, you'd be short of B, A and T."
  tab.click("Subtract boat")
  expect line(tab) == "BOAT−BAT"
}

test "pressing a thing again puts it back, or changes its sign" {
  tab = open_quietly("/")
  line_up(tab, "+bat +boat +pen +pen")
  expect line(tab) == "BAT+BOAT"
  tab.click("Subtract bat")
  expect line(tab) == "BOAT−BAT"
}

test "a refusal is explained even while a given order's card is on the blackboard" {
  tab = open_quietly("/")
  give(tab, "+boat -bat +pen")
  line_up(tab, "+apple +horn -apron")
  tab.click("OPEN ✓")
  tab.click("Add horn")
  expect status(tab) == "The HORN has to stay. To subtract APRON, you'd be short of R, O and N."
}

// A press picks its thing from those that HELP is made of.
type Move = look_at(order: u8) | press(sign: Sign, thing: u8)

test "whichever order is chosen, a press on the shelves shows the line, and why if it's refused" (
  moves: [Move; 8],
) {
  set_time_limit(120s)
  tab = open_quietly("/")
  give(tab, "+boat -bat +pen")

  things: List<Thing> = [:apple, :horn, :apron]
  var expected = Rebus()
  for move in moves {
    match move {
      :look_at(order) => tab.click(["OPEN ✓", "HELP", "READ"][order % 3])
      :press(sign, thing) =>
        check_press(tab, Term { sign, thing: things[thing % 3] }, edit expected)
    }
  }
}

fn check_press(tab: BrowserTab, term: Term, edit expected: Rebus) {
  var reason: Text? = none
  {
    if expected.terms.has(term) { expected.remove(term.thing) } else { expected.put_last(term) }
  } catch refusal {
    reason = wording.explain(refusal)
  }

  tab.click("{if term.sign == :plus { "Add" } else { "Subtract" }} {term.thing.name}")
  expect tab.count(css(".line")) == 1
  expect tab.texts(css(".line .name")).map(name => name.replace(" ", "").lower_ascii())
    == expected.terms.map(kept => "{kept.thing.name}")
  expect tab.is_visible(css(".objection")) == (reason is not none)
  if reason is some(words) { expect status(tab).ends_with(words) }
}

test "an order's things stay away after a reload, until it's taken back" {
  tab = open_quietly("/")
  give(tab, "+boat -bat +pen")
  tab.reload()
  expect orders(tab) == "OPEN ✓, HELP, READ"
  expect on_shelves(tab) == "APPLE APRON BOOK CANDLE CANE HORN LADDER"

  tab.click("OPEN ✓")
  tab.click("Take it back")
  expect orders(tab) == "OPEN, HELP, READ"
  expect on_shelves(tab) == "APPLE APRON BAT BOAT BOOK CANDLE CANE HORN LADDER PEN"
}

test "a line that spells another order gives that one, and the next thing starts a new line" {
  tab = open_quietly("/")
  give(tab, "+apple +horn -apron")
  expect orders(tab) == "OPEN, HELP ✓, READ"
  tab.click("Add pen")
  expect line(tab) == "PEN" and tab.texts(css(".tile.wanted")) == ["O"]
}

test "a line that spells two orders gives the chosen one, or else the first that's waiting" {
  tab = open_quietly("/#box-74")
  (chosen, after) = each(
    ("TEA", "EAT, HASTEN, ANSWER, TEA ✓"),
    ("EAT", "EAT ✓, HASTEN, ANSWER, TEA"),
    ("ANSWER", "EAT ✓, HASTEN, ANSWER, TEA"),
  )
  tab.click(chosen)
  give(tab, "+ant +pie -pin")
  expect orders(tab) == after
}

test "a line is wiped if another tab uses its things, and is otherwise kept" {
  (first, second, third) = (open_quietly("/"), open_quietly("/"), open_quietly("/"))
  second.click("READ")
  line_up(second, "+ladder +pen")
  third.click("READ")
  line_up(third, "+ladder +cane")

  give(first, "+boat -bat +pen")
  wait(1s)
  expect line(second) == "" and line(third) == "LADDER+CANE"
  give(third, "-candle")
  wait(1s)
  expect orders(first) == "OPEN ✓, HELP, READ ✓"
}

test "the headmaster follows the sum, and Matron carries off what it used" {
  tab = open_quietly("/")
  face = css(".headmaster svg")
  tab.click("Subtract bat")
  expect tab.attribute(face, "aria-label") == "A cross teapot in a mortarboard"
  expect tab.has_text(css(".thought"), "Somebody get that door.")

  give(tab, "+boat -bat +pen")
  expect tab.attribute(face, "aria-label") == "A pleased teapot in a mortarboard"
  expect tab.has_text(css(".thought"), "Ah, Matron.")
  expect tab.attribute(css(".matron"), "aria-label") == "Matron carries away: boat, bat, pen"
  wait(4s)
  expect tab.count(css(".matron")) == 0
}

test "hints point out one thing at a time, and start again for the next order" {
  tab = open_quietly("/#nature_room")
  expect status(tab) == "Leave just the letters of HALT, in any arrangement. 4 objects will do it."
  for count in 1..=4 {
    tab.click("Hint")
    expect tab.count(css(".hinted")) == count
  }

  expect tab.is_disabled("Hint")
  expect status(tab) == "He rattles at 4 of 4 objects: + MOTH + PLANET − MOP − NET"
  expect tab.texts(css(".hinted .tag")).sorted() == ["MOP", "MOTH", "NET", "PLANET"]
  tab.click("LEARN")
  expect tab.count(css(".hinted")) == 0
}

test "an order that one thing spells is counted in the singular" {
  tab = open_quietly("/#box-33")
  expect status(tab) == "Leave just the letters of ACT, in any arrangement. 1 object will do it."
  tab.click("Hint")
  expect status(tab) == "He rattles at 1 of 1 object: + CAT"
}

test "a sum that strands another order is pointed out, and can be taken back" {
  tab = open_quietly("/#tower")
  give(tab, "+rope +saw +sled -sword")
  give(tab, "+ham +sun +rat -star")
  expect orders(tab) == "SORRY, PLEASE ✓, HUMAN ✓"
  if each(false, true) { tab.reload() }
  expect tab.is_disabled("Add key")

  tab.click("Take back HUMAN")
  expect orders(tab) == "SORRY, PLEASE ✓, HUMAN"
  give(tab, "+ham +sun +nail -snail")
  expect tab.is_visible("Next order")
}

test "if a tab missed a dead end and played on, each wrong turn is pointed out in its turn" {
  tab = open_quietly("/#box-54")
  store_cards(tab, [("box-54", "pot+nest-net=stop")], is_heard: false)
  give(tab, "+star +pen +cat -ant -car")

  tab.click("Take back STOP")
  expect tab.is_disabled("Add pot")
  tab.click("Take back STEP")
  expect tab.is_enabled("Add pot")
}

test "an order can be given from the keyboard, and the focus stays on the blackboard" {
  tab = open_quietly("/")
  for button in ["Add boat", "Subtract bat", "Add pen", "Rattle the lid"] {
    tab.press_in(button, "enter")
  }

  expect orders(tab) == "OPEN ✓, HELP, READ" and tab.is_focused(css("[role=tabpanel]"))
}

test "in a narrow window, the blackboard doesn't hide the thing that has the focus" {
  set_time_limit(120s)
  tab = open_quietly("/#hall")
  tab.resize(390, 700)
  tab.press_in("Subtract car", "tab")
  expect tab.is_focused("Add cone")
  expect not tab.bounding_box("Add cone").overlaps(tab.bounding_box(css(".easel")))
}

test "Tab shows each of the shelves' buttons, whatever the window and however long the line" {
  set_time_limit(120s)
  tab = open_quietly("/#hall")
  things = on_shelves(tab).lower_ascii()
  for thing in things.words().list()[..each(0, 15)] { tab.click("Add {thing}") }

  // The objection lists every spare letter, which makes the blackboard as tall as it gets.
  tab.click("Rattle the lid")
  (width, height) = each((320, 600), (390, 800), (760, 600), (640, 400), (1280, 800))
  tab.resize(width, height)

  window = BoundingBox { x: 0.0, y: 0.0, width: F64(width), height: F64(height) }
  tab.focus("How to play")
  for _ in 0..30 {
    tab.press("tab")
    button = tab.bounding_box(css(".shelf :focus"))
    expect button.overlaps(window) and not button.overlaps(tab.bounding_box(css(".easel")))
  }
}

fn open_on_phone(address: Str) -> BrowserTab {
  tab = open_blank_tab()
  tab.add_touch_screen()
  tab.resize(360, 640)
  tab.visit(address)
  tab
}

// Whether each shelf is wholly in the window, and clear of the blackboard.
fn shelves_in_sight(tab: BrowserTab) -> List<Bool> {
  blackboard = tab.bounding_box(css(".easel")).y
  tab.bounding_boxes(css(".shelf"))
    .map(shelf => shelf.y >= 0.0 and shelf.y + shelf.height <= blackboard)
}

test "on a small phone, every room opens with two whole shelves in sight" {
  set_time_limit(120s)
  var addresses =
    ["study", "kitchen", "nature_room", "dormitory", "hall", "tower", "box-1"].map(id => "/#{id}")
  for character in ["a", "W", "🎂", "\u{fdfd}"] {
    addresses.push(link_to(birthday_room, title: character.repeat(30), plea: character.repeat(80)))
  }

  tab = open_on_phone("/#cards")
  for address in addresses {
    tab.visit(address)
    expect shelves_in_sight(tab)[..2] == [true, true]
      and not tab.overflows_horizontally(css("html"))
  }
}

test "on a small phone, a finished room opens with two whole shelves in sight too" {
  set_time_limit(120s)

  // The last card is the one on show, and MUM's five objects would take a second row.
  sums = "{happy} {mum} {dear} {birthday}"
  address = link_to(sums, title: "W".repeat(30))
  tab = open_on_phone(address)
  for sum in sums.words() { give_card(tab, sum) }

  tab.visit("/#cards")
  tab.visit(address)
  expect tab.is_visible("Set a reply") and shelves_in_sight(tab)[..2] == [true, true]
}

test "on a small phone, each of four shelves can be scrolled clear, however long the line" {
  set_time_limit(120s)
  tab = open_on_phone(link_to(birthday_room))
  things = on_shelves(tab).lower_ascii()
  for thing in things.words().list()[..each(0, 20)] { tab.click("Add {thing}") }

  tab.click("Rattle the lid")
  tab.scroll_by(css("html"), 0.0, -2000.0)
  var were_seen = List.filled(4, false)
  for _ in 0..16 {
    for at, is_in_sight in shelves_in_sight(tab) { were_seen[at] = were_seen[at] or is_in_sight }
    tab.scroll_by(css("html"), 0.0, 40.0)
  }

  expect were_seen == [true, true, true, true]
}

// Whether every match is wholly in the window, and not cut off by the easel's edge.
fn is_on_show(tab: BrowserTab, selector: Str, width: Int, height: Int) -> Bool {
  easel = tab.bounding_box(css(".easel"))
  (top, bottom) = (max(easel.y, 0.0), min(easel.y + easel.height, F64(height)))
  tab.bounding_boxes(css(selector)).all(box => {
    box.x >= 0.0
      and box.x + box.width <= F64(width)
      and box.y >= top
      and box.y + box.height <= bottom
  })
}

const whole_blackboard = "[role=tab], .line, .remainder, .blackboard footer > *"

test "in a short window, a set room's refusal is in sight, and its last shelf can be used" {
  set_time_limit(120s)
  (width, height) = each((360, 560), (360, 500), (375, 553), (1366, 650))
  tab = open_quietly(link_to(birthday_room))
  tab.resize(width, height)
  tab.click("Subtract pan")
  expect status(tab) == "To subtract PAN, you'd be short of P, A and N."
  expect tab.texts(css(".blackboard footer button")) == ["Hint", "Wipe", "Rattle the lid"]
  expect is_on_show(tab, whole_blackboard, width, height)

  tab.scroll_by(css("html"), 0.0, 2000.0)
  expect shelves_in_sight(tab)[3]
  give_card(tab, birthday)
  expect orders(tab) == "HAPPY, BIRTHDAY ✓, DEAR, MUM"
}

test "in a short window, the Kitchen's line and refusal are in sight" {
  set_time_limit(120s)
  tab = open_quietly("/#kitchen")
  tab.resize(360, 560)
  line_up(tab, "+plate -hat")
  expect line(tab) == "PLATE" and status(tab) == "To subtract HAT, you'd be short of H."
  expect is_on_show(tab, whole_blackboard, 360, 560)
}

// The sizes are on both sides of each change of layout. Each order has eight letters.
test "in any window from 360 by 500, each shelf can be used with the blackboard in sight" {
  set_time_limit(240s)
  tab = open_quietly(link_to(long_orders))
  things = on_shelves(tab).lower_ascii().words().list()
  count = each(1, 5, 20)
  for thing in things[..count] { tab.click("Add {thing}") }

  // The objection lists every spare letter, which makes it as long as a message gets.
  tab.click("Rattle the lid")
  wait(1s)
  for width in [360, 760, 761, 1180, 1181, 1920] {
    for height in [500, 599, 600, 1080] {
      tab.resize(width, height)
      for at in 0..4 {
        tab.scroll_by(css("html"), 0.0, tab.bounding_boxes(css(".shelf"))[at].y - 4.0)
        expect shelves_in_sight(tab)[at]
        expect is_on_show(tab, "[role=tab], .scroller, .blackboard footer > *", width, height)
      }

      // A long line may scroll, but what the last press did is in sight.
      expect is_scrolled_to(tab, ".line li:last-child") and is_scrolled_to(tab, ".remainder")
      expect count > 5 or is_scrolled_to(tab, ".line")
      expect not tab.overflows_horizontally(css("html"))
    }
  }

  tab.resize(360, 500)
  tab.scroll_by(css(".scroller"), 0.0, -2000.0)
  expect is_scrolled_to(tab, ".line li:first-child")
}

const long_orders = """
  snake+lamp+torch-planet=shamrock comb+chair+pan-crab=champion bed+map+heart-bat=hampered
  book+ant+oven-van=notebook
  """

fn is_scrolled_to(tab: BrowserTab, selector: Str) -> Bool {
  (frame, box) = (tab.bounding_box(css(".scroller")), tab.bounding_box(css(selector)))
  box.y >= frame.y and box.y + box.height <= frame.y + frame.height
}

test "a thing has its own picture on the shelf, the blackboard, the tray and the card" {
  tab = open_quietly("/")
  wings = picture_of(:bat)[0].path
  line_up(tab, "+boat -bat")
  expect tab.attribute(css("[aria-label='Add bat'] path:first-child"), "d") == wings
  expect tab.attribute(css("[aria-label='Put back bat'] path:first-child"), "d") == wings
  expect tab.texts(css(".remainder .sign")) == ["→"]

  tab.click("Add pen")
  expect tab.texts(css(".remainder .sign")) == ["="]
  tab.click("Rattle the lid")
  expect tab.attribute(css(".matron g:nth-child(2) path:first-child"), "d") == wings
  expect tab.attribute(css(".face figure:nth-child(3) path:first-child"), "d") == wings
}
