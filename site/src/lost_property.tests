import test_tabs
import ./steps { on_shelves, open_quietly }

test "a box has four orders and full shelves, and can be finished without its answers" {
  number = each(1, 2, 3, 4, 5, 6, 7, 8, 9, 10, 1000, 1_000_000_000)
  visit = box(number).enter()
  expect visit.words.size == 4 and visit.stock.size == 15
  expect solver.finish(visit) is not none
}

test "every word can be spelled with the school's things" {
  for word in words.words() {
    expect not solver.ways(word, Thing.all, longest_answer).is_empty()
  }
}

// Saved progress names a box by its number, so restocking the boxes would lose that progress.
test "a box is always stocked the same way" {
  answers = box(1).orders.map(order => order.answer.written()).join(" ")
  expect answers
    == "snail+pot-nail=stop ship+ant-hat=spin tie+car+pen-pan=recite ladder+cap+net-candle=depart"
}

// Each line has a box's number, its orders and its stock, as they were first released. If a change
// alters one, it would cost players their cards, so mend the change and not this file.
const pinned: Str = embed "pinned_boxes.txt"

test "the pinned boxes have kept their orders and their stock" {
  line = each(pinned.lines())
  number = line.cut(':').0.to_int() else panic("a line begins with its number")
  visit = box(number).enter()
  stock = visit.stock.map(thing => thing.name).sorted()
  expect "{number}: {visit.words.join(" ")}: {stock.join(" ")}" == line
}

test "every word and every thing is in a pinned box, so none can be changed unnoticed" {
  text = pinned.replace(":", "")
  names = text.words().list()
  expect words.words().list().filter(word => not names.has(word)) == []
  expect Thing.all.filter(thing => not names.has(thing.name)) == []
}

// The tests above run as native code, and the page runs as JavaScript, with other numbers.
test "the page stocks the last box as it's pinned" with test_tabs {
  tab = open_quietly("/#box-4294967295")
  shown = "4294967295: {steps.orders(tab).replace(",", "")}: {on_shelves(tab)}"
  expect pinned.lines().last() == shown.lower_ascii()
}
