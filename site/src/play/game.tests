import test_tabs { BrowserTab, css, wait }
import ../art/pictures { picture_of }
import ../rebus { Sign }
import ../testing/steps { give, line, line_up, on_shelves, open_quietly, orders, status }
import ../testing/stored { store_cards }

with test_tabs

test "the blackboard shows what's struck out, found and left over" {
  tab = open_quietly("/")
  line_up(tab, "+boat +apple -bat")
  expect line(tab) == "BOAT+APPLE−BAT"
  expect tab.texts(css(".name span:not(.struck)")).join("") == "OAPPLE"
  expect tab.texts(css(".tile.wanted")) == ["N"]
  expect tab.texts(css(".spare b")) == ["APL"]

  tab.click("Rattle the lid")
  expect status(tab) == "That isn't OPEN yet. It needs N. It has A, P and L left over."
  expect orders(tab) == "OPEN, HELP, READ"
  tab.click("Wipe")
  expect line(tab) == "" and tab.count(css(".tile.wanted")) == 4
}

test "a subtraction that's short of a letter is refused, however it's tried" {
  tab = open_quietly("/")
  line_up(tab, "+boat -book")
  expect status(tab) == "To subtract BOOK, you'd be short of O and K." and line(tab) == "BOAT"

  tab.click("Subtract bat")
  tab.click("Put back boat")
  expect status(tab) == "The BOAT has to stay. To subtract BAT, you'd be short of B, A and T."
  tab.click("Subtract boat")
  expect line(tab) == "BOAT−BAT"
}

test "pressing a thing again puts it back, or changes its sign" {
  tab = open_quietly("/")
  line_up(tab, "+bat +boat +pen +pen")
  expect line(tab) == "BAT+BOAT"
  tab.click("Subtract bat")
  expect line(tab) == "BOAT−BAT"
}

test "a refusal is explained even while a given order's card is on the blackboard" {
  tab = open_quietly("/")
  give(tab, "+boat -bat +pen")
  line_up(tab, "+apple +horn -apron")
  tab.click("OPEN ✓")
  tab.click("Add horn")
  expect status(tab) == "The HORN has to stay. To subtract APRON, you'd be short of R, O and N."
}

// A press picks its thing from those that HELP is made of.
type Move = look_at(order: u8) | press(sign: Sign, thing: u8)

test "whichever order is chosen, a press on the shelves shows the line, and why if it's refused" (
  moves: [Move; 8],
) {
  set_time_limit(120s)
  tab = open_quietly("/")
  give(tab, "+boat -bat +pen")

  things: List<Thing> = [:apple, :horn, :apron]
  var expected = Rebus()
  for move in moves {
    match move {
      :look_at(order) => tab.click(["OPEN ✓", "HELP", "READ"][order % 3])
      :press(sign, thing) =>
        check_press(tab, Term { sign, thing: things[thing % 3] }, edit expected)
    }
  }
}

fn check_press(tab: BrowserTab, term: Term, edit expected: Rebus) {
  var reason: Text? = none
  {
    if expected.terms.has(term) { expected.remove(term.thing) } else { expected.put_last(term) }
  } catch refusal {
    reason = phrases.explain(refusal)
  }

  tab.click("{if term.sign == :plus { "Add" } else { "Subtract" }} {term.thing.name}")
  expect tab.count(css(".line")) == 1
  expect tab.texts(css(".line .name")).map(name => name.replace(" ", "").lower_ascii())
    == expected.terms.map(kept => "{kept.thing.name}")
  expect tab.is_visible(css(".objection")) == (reason is not none)
  if reason is some(words) { expect status(tab).ends_with(words) }
}

test "an order's things stay away after a reload, until it's taken back" {
  tab = open_quietly("/")
  give(tab, "+boat -bat +pen")
  tab.reload()
  expect orders(tab) == "OPEN ✓, HELP, READ"
  expect on_shelves(tab) == "APPLE APRON BOOK CANDLE CANE HORN LADDER"

  tab.click("OPEN ✓")
  tab.click("Take it back")
  expect orders(tab) == "OPEN, HELP, READ"
  expect on_shelves(tab) == "APPLE APRON BAT BOAT BOOK CANDLE CANE HORN LADDER PEN"
}

test "a line that spells another order gives that one, and the next thing starts a new line" {
  tab = open_quietly("/")
  give(tab, "+apple +horn -apron")
  expect orders(tab) == "OPEN, HELP ✓, READ"
  tab.click("Add pen")
  expect line(tab) == "PEN" and tab.texts(css(".tile.wanted")) == ["O"]
}

test "a line that spells two orders gives the chosen one, or else the first that's waiting" {
  tab = open_quietly("/#box-74")
  (chosen, after) = each(
    ("TEA", "EAT, HASTEN, ANSWER, TEA ✓"),
    ("EAT", "EAT ✓, HASTEN, ANSWER, TEA"),
    ("ANSWER", "EAT ✓, HASTEN, ANSWER, TEA"),
  )
  tab.click(chosen)
  give(tab, "+ant +pie -pin")
  expect orders(tab) == after
}

test "a line is wiped if another tab uses its things, and is otherwise kept" {
  (first, second, third) = (open_quietly("/"), open_quietly("/"), open_quietly("/"))
  second.click("READ")
  line_up(second, "+ladder +pen")
  third.click("READ")
  line_up(third, "+ladder +cane")

  give(first, "+boat -bat +pen")
  wait(1s)
  expect line(second) == "" and line(third) == "LADDER+CANE"
  give(third, "-candle")
  wait(1s)
  expect orders(first) == "OPEN ✓, HELP, READ ✓"
}

test "the headmaster follows the sum, and Matron carries off what it used" {
  tab = open_quietly("/")
  face = css(".headmaster svg")
  tab.click("Subtract bat")
  expect tab.attribute(face, "aria-label") == "A cross teapot in a mortarboard"
  expect tab.has_text(css(".thought"), "Somebody get that door.")

  give(tab, "+boat -bat +pen")
  expect tab.attribute(face, "aria-label") == "A pleased teapot in a mortarboard"
  expect tab.has_text(css(".thought"), "Ah, Matron.")
  expect tab.attribute(css(".matron"), "aria-label") == "Matron carries away: boat, bat, pen"
  wait(4s)
  expect tab.count(css(".matron")) == 0
}

test "hints point out one thing at a time, and start again for the next order" {
  tab = open_quietly("/#nature_room")
  expect status(tab) == "Leave just the letters of HALT, in any arrangement. 4 objects will do it."
  for count in 1..=4 {
    tab.click("Hint")
    expect tab.count(css(".hinted")) == count
  }

  expect tab.is_disabled("Hint")
  expect status(tab) == "He rattles at 4 of 4 objects: + MOTH + PLANET − MOP − NET"
  expect tab.texts(css(".hinted .tag")).sorted() == ["MOP", "MOTH", "NET", "PLANET"]
  tab.click("LEARN")
  expect tab.count(css(".hinted")) == 0
}

test "an order that one thing spells is counted in the singular" {
  tab = open_quietly("/#box-33")
  expect status(tab) == "Leave just the letters of ACT, in any arrangement. 1 object will do it."
  tab.click("Hint")
  expect status(tab) == "He rattles at 1 of 1 object: + CAT"
}

test "a sum that strands another order is pointed out, and can be taken back" {
  tab = open_quietly("/#tower")
  give(tab, "+rope +saw +sled -sword")
  give(tab, "+ham +sun +rat -star")
  expect orders(tab) == "SORRY, PLEASE ✓, HUMAN ✓"
  if each(false, true) { tab.reload() }
  expect tab.is_disabled("Add key")

  tab.click("Take back HUMAN")
  expect orders(tab) == "SORRY, PLEASE ✓, HUMAN"
  give(tab, "+ham +sun +nail -snail")
  expect tab.is_visible("Next order")
}

test "if a tab missed a dead end and played on, each wrong turn is pointed out in its turn" {
  tab = open_quietly("/#box-54")
  store_cards(tab, [("box-54", "pot+nest-net=stop")], is_heard: false)
  give(tab, "+star +pen +cat -ant -car")

  tab.click("Take back STOP")
  expect tab.is_disabled("Add pot")
  tab.click("Take back STEP")
  expect tab.is_enabled("Add pot")
}

test "an order can be given from the keyboard, and the focus stays on the blackboard" {
  tab = open_quietly("/")
  for button in ["Add boat", "Subtract bat", "Add pen", "Rattle the lid"] {
    tab.press_in(button, "enter")
  }

  expect orders(tab) == "OPEN ✓, HELP, READ" and tab.is_focused(css("[role=tabpanel]"))
}

test "a thing has its own picture on the shelf, the blackboard, the tray and the card" {
  tab = open_quietly("/")
  wings = picture_of(:bat)[0].path
  line_up(tab, "+boat -bat")
  expect tab.attribute(css("[aria-label='Add bat'] path:first-child"), "d") == wings
  expect tab.attribute(css("[aria-label='Put back bat'] path:first-child"), "d") == wings
  expect tab.texts(css(".remainder .sign")) == ["→"]

  tab.click("Add pen")
  expect tab.texts(css(".remainder .sign")) == ["="]
  tab.click("Rattle the lid")
  expect tab.attribute(css(".matron g:nth-child(2) path:first-child"), "d") == wings
  expect tab.attribute(css(".face figure:nth-child(3) path:first-child"), "d") == wings
}
