test "the story visits each room once, and each fits on three shelves of five" {
  expect rooms.map(room => room.place)
    == [:study, :kitchen, :nature_room, :dormitory, :hall, :tower]
  expect rooms.map(room => room.enter().stock.size) == [10, 13, 15, 15, 15, 15]
  expect rooms.map(room => room.enter().words.size) == [3, 4, 4, 4, 4, 3]
}

test "a room can't be stocked if two of its orders need the same thing" {
  open = order("boat-bat+pen=open", "", "")
  expect Room.stocked(:study, [open, order("boat-bat+net=note", "", "")], []) is none
  expect Room.stocked(:study, [open, order("coat-cat+net=note", "", "")], []) is not none
}
