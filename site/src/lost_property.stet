// An endless run of extra rooms. Each box is stocked from its number, so it's the same for
// everyone.
import random
import ./card { Card }
import ./room { Order, Room }
import ./solver
import ./things { Thing, school_things }
import ./visit { Visit }

pub const orders_in_a_box = 4

const things_in_a_box = 15
const shortest_answer = 3
const longest_answer = 4

const words = """
  act alert answer ask bake brace calm carry catch chant chat clean clear come cook correct dance
  depart eat enter escape hark hasten hear hum leap look note paint pause peel point prance prepare
  print race reach recite repair repeat repent report rest retreat roar scatter scram shout snore
  sort speak spin sprint stand steam steep step stop stretch sweep tea teach trace trot
  """

// Each of these is a plea and its thanks.
const remarks: List<(Text, Text)> = [
  ("I'm still a teapot on Wednesdays. It helps me to think.", "Splendid. Take a house point."),
  ("So this is where Matron puts it all.", "And there it goes again. Where to, this time?"),
  ("Not one of these things has a name tape.", "I couldn't have rattled it better myself."),
  ("Do hurry. I am going tepid.", "That has warmed me right through."),
  ("I confiscated half of this myself.", "Neat work, and you showed your working."),
  ("The governors are coming, and I must seem to be in charge.", "They haven't noticed a thing."),
  ("Something is brewing. I believe that it's an order.", "Just my cup of tea."),
  ("Sit up straight, and watch the lid.", "You may yet make prefect."),
]

pub fn box(number: Int) -> Room {
  claim result.kind == :box(number) and result.orders.size == orders_in_a_box

  var luck = random.new(number)
  answers = pick_answers(edit luck)
  if answers.size != orders_in_a_box { panic("a sum is always left for the last order") }

  var lines = copy remarks
  luck.shuffle(edit lines)
  var orders = List<Order>()
  for i, answer in answers {
    orders.push(Order { answer, plea: lines[i].0, thanks: lines[i].1 })
  }

  var decoys = unused_by(answers)
  luck.shuffle(edit decoys)
  decoys.truncate(space_left(answers))

  Room.stocked(:box(number), orders, decoys) else panic("the answers share nothing")
}

// A room with every thing and every order that a box might have.
pub fn any_box() -> Visit {
  Visit(school_things, words.words().list().map(word => "{word}"))
}

fn pick_answers(edit luck: random.Rng) -> List<Card> {
  var candidates = words.words().list()
  luck.shuffle(edit candidates)

  var answers = List<Card>()
  for word in candidates {
    longest = min(longest_answer, space_left(answers))
    var ways = solver.ways(word, unused_by(answers), longest)
    ways.retain(card => card.rebus.terms.size >= shortest_answer)
    if not ways.is_empty() { answers.push(ways[luck.below(ways.size)]) }
    if answers.size == orders_in_a_box { break }
  }

  answers.sorted_by(card => card.rebus.terms.size)
}

fn unused_by(answers: [Card]) -> List<Thing> {
  school_things.filter(thing => not answers.any(card => card.rebus.uses(thing)))
}

fn space_left(answers: [Card]) -> Int {
  things_in_a_box - answers.sum(card => card.rebus.terms.size)
}
