// The Staff Room, where anyone can set a room of their own words.
import icons { Icon }
import ../cards/send { copy_link, link_to }
import ../phrases { capitals }
import ../room { Room }
import ../room_list/list_view { ListView }
import ../room_list/room_list
import ./fields { Field, PleaField, TitleField }
import ./limits { longest_word, shortest_word }
import ./link { SetRoom }
import ./reword { RewordDialog }
import ./typing { Fault, Refusal, Typing }
import ./worksheet { Worksheet }

// A room whose sums, link and worksheet are offered, and what the form held at the time.
data Offer { room: Room, typing: Typing }

pub view StaffRoom() {
  var typing = Typing {}
  var refusal: Refusal? = none
  var offer: Offer? = none
  var rewording: SetRoom? = none

  // An offer is put away as soon as the typing changes.
  live on_offer: Room? = if @offer is some(offer) and offer.typing == @typing {
    offer.room
  } else {
    none
  }

  fn make_offer(room: Room) {
    @offer = Offer { room, typing: @typing }
    @refusal = none
    Window.focus("ready")
  }

  fn refuse(reason: Refusal) {
    @offer = none
    @refusal = reason
    if reason == :faulty {
      Window.focus_match("[aria-invalid=true]", 0)
    } else {
      Window.scroll_into_view("refusal")
    }
  }

  fn hand_in() {
    match @typing.outcome() {
      :ready(address) => {
        room = link.room_at(address) else panic("a room that's set keeps the limits")
        room_list.remember(room)
        make_offer(room)
      }
      :refused(reason) => refuse(reason)
    }
  }

  fn finish_rewording(reworded: Room) {
    @rewording = none
    make_offer(reworded)
  }

  <main class="sheet" class.has-worksheet={@on_offer is not none}>
    <h2>"Staff Room"</h2>
    <p>"Set a room of your own words, such as a birthday message or this week's spellings."</p>
    <form aria-label="Set a room" on.submit={hand_in()}>
      <Fields typing={edit @typing} shows_faults={@refusal == :faulty}/>
      <button class="primary">"Stock the room"</button>
      <p id="refusal" class="fault" role="alert">{explain_refusal(@refusal, @typing)}</p>
    </form>
    if @on_offer is some(room) {
      <Ready key={room.id()} room={room}/>
      <Worksheet room={room}/>
    }
    <ListView on.reword={@rewording = value}/>
  </main>
  if @rewording is some(listed) {
    <RewordDialog listed={listed} on.save={finish_rewording(value)} on.close={@rewording = none}/>
  }
}

view Fields(edit typing: Typing, shows_faults: Bool) {
  <div class="entry"><TitleField text={edit @typing.title} shows_faults={shows_faults}/></div>
  for at in 0..@typing.rows.size {
    <div class="entry">
      <Field
        label="Order {at + 1}"
        hint="{shortest_word} to {longest_word} letters"
        text={edit @typing.rows[at].order}
        fault={if shows_faults { @typing.fault_in(at).map(explain_fault) } else { none }}
      />
      <PleaField
        label="Plea {at + 1}"
        text={edit @typing.rows[at].plea}
        shows_faults={shows_faults}
      />
    </div>
  }
}

fn explain_fault(fault: Fault) -> Text {
  match fault {
    :plea_alone => "This plea needs an order."
    :not_a_word => "An order is {shortest_word} to {longest_word} letters, from A to Z."
    :repeated => "This word is an order already."
  }
}

fn explain_refusal(refusal: Refusal?, typing: Typing) -> Text {
  match refusal {
    some(:faulty) if typing.has_faults() => "Please mend what's marked in red."
    some(:no_orders) => "Type at least one order."
    some(:impossible(words)) =>
      "The school's objects can't spell {phrases.joined(words.map(word => capitals(word)), "or")}."
    some(:crowded_out(word)) =>
      "There aren't enough objects to spell {capitals(word)} as well as the words above it."
    else => ""
  }
}

view Ready(room: Room) {
  var link = link_to(room.id())

  <section id="ready" class="stack" aria-label="Your room" tabindex="-1">
    <h3 class="as-typed" dir="auto">{room.title}</h3>
    <p>
      "It has {room.answer.stock.size} objects. These are your sums, and any others that are right count too."
    </p>
    <ul class="sums">
      for card in room.answer.cards key card.word { <li>{phrases.sum(card)}</li> }
    </ul>
    <label>"Link"<input readonly value={@link}/></label>
    <div class="row">
      <button class="primary" on.click={await copy_link(@link)}>
        <Icon name={icons.link}/>"Copy link"
      </button>
      <a class="button" href="#{room.id()}"><Icon name={icons.play}/>"Play the room"</a>
      <button on.click={Window.print()}><Icon name={icons.printer}/>"Print a worksheet"</button>
    </div>
  </section>
}
