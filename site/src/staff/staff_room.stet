// The Staff Room, where anyone can set a room of their own words.
import icons { Icon }
import ../cards/send { copy_link, link_to }
import ../room_list/room_list
import ../room { Room }
import ../phrases { capitals }
import ./fields { Field, PleaField, TitleField }
import ./limits { longest_word, shortest_word }
import ./link { SetRoom }
import ../room_list/list_view { ListView }
import ./reword { RewordDialog }
import ./typing { Fault, Outcome, Typing }
import ./worksheet { Worksheet }

pub view StaffRoom() {
  var typing = Typing {}

  // What was last handed in, and what came of it.
  var handed_in = Typing {}
  var outcome: Outcome? = none

  var rewording: SetRoom? = none

  // A link is put away as soon as the typing no longer matches it.
  live room: Room? = match @outcome {
    some(:ready(address)) if @typing == @handed_in =>
      link.room_at(address) else panic("a room that's set keeps the limits")
    else => none
  }

  fn hand_in() {
    @handed_in = @typing
    @outcome = @typing.outcome()
    if @room is some(room) {
      room_list.remember(room)
      Window.focus("ready")
    } else if @outcome == :faulty {
      Window.focus_match("[aria-invalid=true]", 0)
    } else {
      Window.scroll_into_view("refusal")
    }
  }

  // A reworded room is offered just as if it had been handed in.
  fn offer(reworded: Room) {
    @rewording = none
    @handed_in = @typing
    @outcome = :ready(reworded.id())
    Window.focus("ready")
  }

  <main class="sheet" class.has-worksheet={@room is not none}>
    <h2>"Staff Room"</h2>
    <p>"Set a room of your own words, such as a birthday message or this week's spellings."</p>
    <form aria-label="Set a room" on.submit={hand_in()}>
      <Fields typing={edit @typing} shows_faults={@outcome == :faulty}/>
      <button class="primary">"Stock the room"</button>
      <p id="refusal" class="fault" role="alert">{refusal(@outcome, @typing)}</p>
    </form>
    if @room is some(room) {
      <Ready key={room.id()} room={room}/>
      <Worksheet room={room}/>
    }
    <ListView on.reword={@rewording = value}/>
  </main>
  if @rewording is some(listed) {
    <RewordDialog listed={listed} on.save={offer(value)} on.close={@rewording = none}/>
  }
}

view Fields(edit typing: Typing, shows_faults: Bool) {
  <div class="entry"><TitleField text={edit @typing.title} shows_faults={shows_faults}/></div>
  for at in 0..@typing.rows.size {
    <div class="entry">
      <Field
        label="Order {at + 1}"
        hint="{shortest_word} to {longest_word} letters"
        text={edit @typing.rows[at].order}
        fault={if shows_faults { @typing.fault_in(at).map(explain) } else { none }}
      />
      <PleaField
        label="Plea {at + 1}"
        text={edit @typing.rows[at].plea}
        shows_faults={shows_faults}
      />
    </div>
  }
}

fn explain(fault: Fault) -> Text {
  match fault {
    :plea_alone => "This plea needs an order."
    :not_a_word => "An order is {shortest_word} to {longest_word} letters, from A to Z."
    :repeated => "This word is an order already."
  }
}

fn refusal(outcome: Outcome?, typing: Typing) -> Text {
  match outcome {
    some(:faulty) if typing.has_faults() => "Please mend what's marked in red."
    some(:no_orders) => "Type at least one order."
    some(:impossible(words)) =>
      "The school's objects can't spell {phrases.joined(words.map(word => capitals(word)), "or")}."
    some(:crowded_out(word)) =>
      "There aren't enough objects to spell {capitals(word)} as well as the words above it."
    else => ""
  }
}

view Ready(room: Room) {
  var link = link_to(room.id())

  <section id="ready" class="stack" aria-label="Your room" tabindex="-1">
    <h3 class="as-typed" dir="auto">{room.title}</h3>
    <p>
      "It has {room.answer.stock.size} objects. These are your sums, and any others that are right count too."
    </p>
    <ul class="sums">
      for card in room.answer.cards key card.word { <li>{phrases.sum(card)}</li> }
    </ul>
    <label>"Link"<input readonly value={@link}/></label>
    <div class="row">
      <button class="primary" on.click={await copy_link(@link)}>
        <Icon name={icons.link}/>"Copy link"
      </button>
      <a class="button" href="#{room.id()}"><Icon name={icons.play}/>"Play the room"</a>
      <button on.click={Window.print()}><Icon name={icons.printer}/>"Print a worksheet"</button>
    </div>
  </section>
}
