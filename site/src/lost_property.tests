import test_tabs
import ./school
import ./testing/steps { on_shelves, open_quietly }

test "a box has four orders and full shelves, and can be finished without its answers" {
  number = each(1, 2, 3, 4, 5, 6, 7, 8, 9, 10, 1000, 1_000_000_000)
  visit = box(number).enter()
  expect visit.words.size == 4 and visit.stock.size == 15
  expect solver.finish(visit) is not none
}

test "every word can be spelled with the school's things" {
  for word in words.words() {
    expect not solver.ways(word, school_things, longest_answer).is_empty()
  }
}

// A sum's things and its word, each as a bit, since a box may use each of them only once.
type Parts = (i128, i128)

fn overlap(a: Parts, b: Parts) -> Bool { (a.0 & b.0) != 0 or (a.1 & b.1) != 0 }

// Whether using up this many things and words could leave none of the sums.
fn can_all_be_spoiled(sums: [Parts], things: Int, orders: Int) -> Bool {
  if things < 0 or orders < 0 { return false }
  sum = sums.last() else return true

  // Sums that have nothing in common each take a thing or a word of their own to spoil.
  var apart = List<Parts>()
  for other in sums {
    if not apart.any(kept => overlap(kept, other)) { apart.push(other) }
  }

  if apart.size > things + orders { return false }
  for at in 0..127 {
    bit = i128(1) << at
    if (sum.0 & bit) != 0
        and can_all_be_spoiled(sums.filter(other => (other.0 & bit) == 0), things - 1, orders) {
      return true
    }

    if (sum.1 & bit) != 0
        and can_all_be_spoiled(sums.filter(other => (other.1 & bit) == 0), things, orders - 1) {
      return true
    }
  }

  false
}

fn shortest_sums() -> List<Parts> {
  var sums = List<Parts>()
  for at, word in words.words().list() {
    for card in solver.ways(word, school_things, shortest_answer) {
      things = card.rebus.terms.map(term => term.thing)

      // The search may pass over a sum that only pads a shorter one, so those aren't counted on.
      if solver.ways(word, things, shortest_answer - 1).is_empty() {
        var bits: i128 = 0
        for thing in things { bits |= i128(1) << Int(thing) }
        sums.push((bits, i128(1) << at))
      }
    }
  }

  sums.sorted_by(sum => sums.count(other => overlap(sum, other)))
}

// This covers every box, without stocking any. One that ended an order short would have tried every
// word, and so have passed over a sum that was still free, which the search is proved not to do.
test "whatever a box's first orders use up, there's a sum left for its last, and space for it" {
  earlier = orders_in_a_box - 1
  sums = shortest_sums()
  expect not can_all_be_spoiled(sums, earlier * longest_answer, earlier)
  expect earlier * longest_answer + shortest_answer <= things_in_a_box

  // There's little to spare, which also shows that the check can fail.
  expect can_all_be_spoiled(sums, earlier * longest_answer + 2, earlier)
}

// Saved progress names a box by its number, so restocking the boxes would lose that progress.
test "a box is always stocked the same way" {
  answers = box(1).orders.map(order => order.answer.written()).join(" ")
  expect answers
    == "snail+pot-nail=stop ship+ant-hat=spin tie+car+pen-pan=recite ladder+cap+net-candle=depart"
}

// Each line has a box's number, its orders and its stock, as they were first released. If a change
// alters one, it would cost players their cards, so mend the change and not this file.
const pinned: Str = embed "pinned_boxes.txt"

test "the pinned boxes have kept their orders and their stock" {
  line = each(pinned.lines())
  number = line.cut(':').0.to_int() else panic("a line begins with its number")
  visit = box(number).enter()
  stock = visit.stock.map(thing => thing.name).sorted()
  expect "{number}: {visit.words.join(" ")}: {stock.join(" ")}" == line
  expect visit.words.all(word => any_box().words.has(word))
  expect visit.stock.all(thing => any_box().has(thing))
}

test "each word and thing that a box may have is in a pinned box, so none can be changed unnoticed" {
  text = pinned.replace(":", "")
  names = text.words().list()
  expect words.words().list().filter(word => not names.has(word)) == []
  expect school_things.filter(thing => not names.has(thing.name)) == []
}

// The tests above run as native code, and the page runs as JavaScript, with other numbers.
test "the page stocks the last box as it's pinned" with test_tabs {
  tab = open_quietly("/#box-4294967295")
  shown = "4294967295: {steps.orders(tab).replace(",", "")}: {on_shelves(tab)}"
  expect pinned.lines().last() == shown.lower_ascii()
}

test "neither the story nor a box has any of the things that are for set rooms" {
  names = Thing.all.filter(thing => not any_box().has(thing)).map(thing => thing.name)
  expect names.join(" ")
    == "bag bed bird bus chair cloud door drum fan fire flag fox house jar jug leaf lemon log nut owl pig pony quill rug tray van wheel zip"
  expect school.rooms.all(room => room.enter().stock.all(thing => school_things.has(thing)))
}
