// Screens are chosen by the address's fragment, so the page works in any folder of any host.
import router
import site
import widgets/dialog
import widgets/toasts
import ./cards/album { Album }
import ./cards/decode { Decode }
import ./cards/puzzle
import ./ending { Ending }
import ./masthead { Masthead }
import ./play/screen { RoomScreen }
import ./progress
import ./room { Kind, staff_address }
import ./room_list/room_list
import ./school
import ./staff/staff_room { StaffRoom }
import ./visit { Visit }

// No handler gives an order unless the rules have chosen its card.
claim before progress.give(_, given) { Visit.card_from returned some(given) }

// Neither a room nor its cards are forgotten unless the player has confirmed it.
claim before room_list.forget(_) { dialog.confirm returned true }
claim before progress.forget(_) { dialog.confirm returned true }

const config = site.Config { base: "./" }

view Page() {
  // This is settled as the page opens, so that finishing a room doesn't whisk the player out of it.
  var home = progress.next_stop()

  live address = if router.fragment().is_empty() { @home } else { router.fragment() }

  // Taking an order back closes the ending again.
  task leave_ending {
    run while @home == "ending" and progress.next_stop() != "ending"

    @home = progress.next_stop()
  }

  <div class="light school">
    <Masthead address={@address}/>
    <Screen key={@address} address={@address}/>
    <toasts.ToastList/>
  </div>
}

view Screen(address: Str) {
  live room = school.room_at(address)

  if @room is some(room) {
    <RoomScreen room={room}/>
  } else if address == "ending" and progress.next_stop() == "ending" {
    <Ending/>
  } else if address == "cards" {
    <Album/>
  } else if address == staff_address {
    <StaffRoom/>
  } else if puzzle.card_at(address) is some(card) {
    <Decode card={card}/>
  } else if address.starts_with(puzzle.address_prefix) {
    <Lost title="Someone has spilled tea on this card">
      "Its link is damaged, so ask your friend to send it again."
    </Lost>
  } else if Kind.at(address) is some(:set(_)) {
    <Lost title="Someone has spilled tea on this room">
      "Its link is damaged, so ask your friend to send it again."
    </Lost>
  } else {
    <Lost title="Out of bounds">"There's nothing for you down this corridor."</Lost>
  }
}

view Lost(title: Str, children: view()) {
  <main class="sheet">
    <h2>{title}</h2>
    <p>children()</p>
    <a class="button primary" href="#{progress.next_stop()}">"Back to the headmaster"</a>
  </main>
}
