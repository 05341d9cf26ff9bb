import codec
import ./link { SetRoom, Wording }

fn typed(orders: [Text], plea: Str = "", title: Str = "") -> Typing {
  var typing = Typing { title }
  for at, order in orders { typing.rows[at].order = order }

  typing.rows[0].plea = plea
  typing
}

fn faults(typing: Typing) -> List<Fault?> { List.filled_by(most_orders, at => typing.fault_in(at)) }

test "an order is 3 to 8 letters from A to Z" {
  // The last begins with the sign for kelvins.
  typing = typed([each("GO", "CHRISTMAS", "ICE CREAM", "ICE TEA", "CAFÉ", "R2D2", "\u{212a}ey")])
  expect faults(typing) == [:not_a_word, none, none, none] and typing.outcome() == :refused(:faulty)
  expect faults(typed(["Cat", "BIRTHDAY", " \u{a0}birthdax\t", " "])) == [none, none, none, none]
}

test "a word's repeats are refused, and its anagrams aren't" {
  expect faults(typed(["dear", "read", "DEAR", " Dear"])) == [none, none, :repeated, :repeated]
}

test "a plea needs an order, and a room needs at least one" {
  expect faults(typed(["", "cat"], plea: "Please")) == [:plea_alone, none, none, none]
  expect typed([" "], plea: " ", title: each("", "Title")).outcome() == :refused(:no_orders)
}

test "a title may have 30 characters, and a plea 80" {
  expect typed(["dear"], plea: "🎂".repeat(80), title: "ë".repeat(30)).outcome() is :ready(_)
  expect typed(["dear"], plea: "a".repeat(81)).outcome() == :refused(:faulty)
  expect typed(["dear"], title: "a".repeat(31)).outcome() == :refused(:faulty)
}

test "case, spaces and empty rows make no difference to the link, and a title does" {
  expect typed(["", " Cat "], title: " ").outcome() == typed(["cat"]).outcome()
  expect typed(["cat"], title: "One").outcome() != typed(["cat"]).outcome()
}

test "each plea stays with its own order when rows are skipped" {
  var typing = typed(["", "tea", "", "eat"])
  typing.rows[1].plea = " First "
  typing.rows[3].plea = "Second"
  :ready(address) = typing.outcome() else panic("these can be stocked")
  expect link.room_at(address)?.orders.map(order => "{order.answer.word}:{order.plea}")
    == ["tea: First ", "eat:Second"]
}

const words = """
  act ant bad bird birthday cat dear eat family friend happy jam love mum pat pirate please rat
  school tap tar tea thanks top vet yes you zoo
  """

test "whatever is set opens from its link, with the words that were typed" (picks: [u8; 4]) {
  set_time_limit(120s)
  known = words.words().list()
  chosen = Set.of(picks.map(pick => "{known[Int(pick) % known.size]}")).keys()
  :ready(address) = typed(chosen).outcome() else return
  expect link.room_at(address)?.answer.words == chosen
}

fn room_of(typing: Typing) -> SetRoom? {
  :ready(address) = typing.outcome() else return none
  SetRoom.at(address)
}

test "rewording gives the link that typing it that way would have, and refuses what that would" {
  listed = room_of(typed(["tea"], plea: "Old", title: "Old")) else panic("it can be stocked")
  (title, plea) = each(
    ("Old", "Old"),
    ("", "Old"),
    (" New ", "<i>Smile!</i> 🎂"),
    (" \u{a0}".repeat(40), " ".repeat(81)),
    ("👩‍👩‍👧‍👦".repeat(30), "e\u{308}".repeat(80)),
    ("a".repeat(31), ""),
    ("", "a".repeat(81)),
    ("e" + "\u{308}".repeat(1000), ""),
  )
  expect listed.reworded(Wording { title, pleas: [plea] })?.id()
    == room_of(typed(["tea"], plea: plea, title: title))?.room.id()
}

test "a link that was made by hand stays as it is, if its wording does" {
  written = """
    \{"decoys": ["bag", "bed", "bus", "fan", "fox", "jar", "jug", "log"],
     "title": " ", "orders": [\{"plea": "", "sum": "pie+rat=pirate"}]}
    """
  address = "set-{codec.base64_url(written)}"
  listed = SetRoom.at(address) else panic("it's a good link")
  expect listed.reworded(listed.wording())?.id() == address
}
