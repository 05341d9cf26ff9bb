import ./room { Order }
import ./solver

type Wing = kitchen | tower | box | set_one | set_two

// A step picks its order, and its way of spelling that, from those that there are. Now and then
// it forgets a set room instead.
data Step { wing: Wing, order: u8, way: u8 }

// Box 1's orders, without the search that would slow each run.
fn first_box() -> Room {
  sums = "snail+pot-nail=stop ship+ant-hat=spin tie+car+pen-pan=recite ladder+cap+net-candle=depart"
  answers = sums.words().list().filter_map(Card.read)
  orders = answers.map(answer => Order { answer, plea: "", thanks: "" })
  Room.stocked(:lost_property, orders, [], box: 1) else panic("the answers share nothing")
}

fn set_room(title: Str) -> Room {
  answers = ["ladder+cane-candle=dear", "pie+rat=pirate"].filter_map(Card.read)
  link.room_at(link.address_of(title, ["", ""], answers)) else panic("it's a good link")
}

test "a save that's written and read after every step agrees with play that's never saved" (
  steps: List<Step>,
) {
  rooms = [school.rooms[1], school.rooms[5], first_box(), set_room("One"), set_room("Two")]
  var visits = rooms.map(Room.enter), saved = Saved()
  for step in steps {
    edit visit = visits[Int(step.wing)]
    word = copy visit.words[Int(step.order) % visit.words.size]
    room = rooms[Int(step.wing)]
    is_forgotten = room.setting is not none and step.way % 4 == 3
    if is_forgotten {
      visit = room.enter()
    } else if visit.card_for(word) is some(card) {
      visit.withdraw(card)
    } else {
      ways = solver.ways(word, visit.things_left(), visit.stock.size)
      if not ways.is_empty() { visit.give(ways[Int(step.way) % ways.size]) }
    }

    if is_forgotten { saved.forget(room) } else { saved.record(room, visit) }
    saved = json.decode<Saved>(json.encode(saved))
    expect rooms.map(other => saved.visit_to(other)) == visits
    expect not rooms.any(other => saved.has_strays(other))
    expect saved.album().map(Card.written).sorted()
      == visits.flat_map(played => played.cards.map(Card.written)).sorted()
    expect saved.next_box() == if visits[Int(Wing.box)].is_finished() { 2 } else { 1 }
  }
}
