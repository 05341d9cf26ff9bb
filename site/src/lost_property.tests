test "a box has four orders and full shelves, and can be finished without its answers" {
  number = each(1, 2, 3, 4, 5, 6, 7, 8, 9, 10, 1000, 1_000_000_000)
  visit = box(number).enter()
  expect visit.words.size == 4 and visit.stock.size == 15
  expect solver.finish(visit) is not none
}

test "every word can be spelled with the school's things" {
  for word in words.words() {
    expect not solver.ways(word, Thing.all, longest_answer).is_empty()
  }
}

// Saved progress names a box by its number, so restocking the boxes would lose that progress.
test "a box is always stocked the same way" {
  answers = box(1).orders.map(order => order.answer.written()).join(" ")
  expect answers
    == "snail+pot-nail=stop ship+ant-hat=spin tie+car+pen-pan=recite ladder+cap+net-candle=depart"
}
