test "the story visits each room once, and each fits on three shelves of five" {
  expect rooms.map(room => room.kind.place())
    == [:study, :kitchen, :nature_room, :dormitory, :hall, :tower]
  expect rooms.map(room => room.enter().stock.size) == [10, 13, 15, 15, 15, 15]
  expect rooms.map(room => room.enter().words.size) == [3, 4, 4, 4, 4, 3]
}

test "a room can't be stocked if two of its orders need the same thing" {
  open = order("boat-bat+pen=open", "", "")
  expect Room.stocked(:story(:study), [open, order("boat-bat+net=note", "", "")], []) is none
  expect Room.stocked(:story(:study), [open, order("coat-cat+net=note", "", "")], []) is not none
}

test "an address names one kind of room, or none" {
  for room in rooms { expect Kind.at(room.id()) == room.kind }
  expect Kind.at("box-7") == :box(7) and Kind.at("box-007") == :box(7)
  expect Kind.at("set-") == :set("") and Kind.at("set-box-1") == :set("box-1")
  for address in ["", "lost_property", "staff_room", "staff", "box-", "box-+1", "box-4294967296"] {
    expect Kind.at(address) is none
  }
}
