import ./room { Order }
import ./solver
import ./staff/link
import ./testing/samples { cards_of, dear }

type Wing = kitchen | tower | box | set_one | set_two

// A step picks its order, and its way of spelling that, from those that there are. Now and then
// it forgets a set room instead.
data Step { wing: Wing, order: u8, way: u8 }

// Box 1's orders, without the search that would slow each run.
fn first_box() -> Room {
  sums = "snail+pot-nail=stop ship+ant-hat=spin tie+car+pen-pan=recite ladder+cap+net-candle=depart"
  answers = cards_of(sums)
  orders = answers.map(answer => Order { answer, plea: "", thanks: "" })
  Room.stocked(:box(1), orders, []) else panic("the answers share nothing")
}

fn set_room(title: Str) -> Room {
  answers = cards_of("{dear} pie+rat=pirate")
  link.room_at(link.address_of(title, ["", ""], answers)) else panic("it's a good link")
}

test "a save that's written and read after every step agrees with play that's never saved" (
  steps: List<Step>,
) {
  rooms = [school.rooms[1], school.rooms[5], first_box(), set_room("One"), set_room("Two")]
  var visits = rooms.map(Room.enter), saved = Saved()
  for step in steps {
    edit visit = visits[Int(step.wing)]
    word = copy visit.words[Int(step.order) % visit.words.size]
    room = rooms[Int(step.wing)]
    is_forgotten = room.kind is :set(_) and step.way % 4 == 3
    if is_forgotten {
      visit = room.enter()
    } else if visit.card_for(word) is some(card) {
      visit.withdraw(card)
    } else {
      ways = solver.ways(word, visit.things_left(), visit.stock.size)
      if not ways.is_empty() { visit.give(ways[Int(step.way) % ways.size]) }
    }

    if is_forgotten { saved.forget(room) } else { saved.record(room, visit) }
    saved = json.decode<Saved>(json.encode(saved))
    expect rooms.map(other => saved.visit_to(other)) == visits
    expect not rooms.any(other => saved.has_strays(other))
    expect saved.album().map(Card.written).sorted()
      == visits.flat_map(played => played.cards.map(Card.written)).sorted()
    expect saved.next_box() == if visits[Int(Wing.box)].is_finished() { 2 } else { 1 }
  }
}

// Three wordings of one room. A step gives or takes back an order under one, or rewords one.
type Title = one | two | three
type Move = toggle(Title, is_first: Bool) | reword(from: Title, to: Title)

test "cards follow a room through its rewordings, and keep their place in the album" (
  moves: List<Move>,
) {
  rooms = Title.all.map(title => set_room(title.name))
  var saved = Saved(), played = List<(Title, List<Card>)>()
  for move in moves {
    match move {
      :toggle(title, is_first) => {
        room = rooms[Int(title)]
        card = room.answer.cards[if is_first { 0 } else { 1 }]
        var visit = saved.visit_to(room)
        if visit.cards.has(card) { visit.withdraw(card) } else { visit.give(card) }
        saved.record(room, visit)
        if not played.any(entry => entry.0 == title) { played.push((title, [])) }
        for edit entry in played {
          if entry.0 == title { entry.1 = visit.cards }
        }
      }
      :reword(from, to) => {
        both = played.filter(entry => entry.0 == from or entry.0 == to)
        is_allowed = both.count(entry => not entry.1.is_empty()) < 2
        expect saved.reword(rooms[Int(from)], rooms[Int(to)]) == is_allowed
        if is_allowed and both.any(entry => entry.0 == from) {
          played.retain(entry => entry.0 == from or entry.0 != to)
          for edit entry in played {
            if entry.0 == from { entry = (to, both.flat_map(either => either.1)) }
          }
        }
      }
    }

    expect saved.ids() == played.map(entry => rooms[Int(entry.0)].id())
    expect saved.album() == played.flat_map(entry => entry.1)
    for (title, cards) in played { expect saved.visit_to(rooms[Int(title)]).cards == cards }
  }
}
