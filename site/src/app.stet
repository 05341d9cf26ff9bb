// Screens are chosen by the address's fragment, so the page works in any folder of any host.
import router
import site
import ./ending { Ending }
import ./masthead { Masthead }
import ./play/screen { RoomScreen }
import ./progress
import ./school

const config = site.Config { base: "./" }

view Page() {
  // This is settled as the page opens, so that finishing a room doesn't whisk the player out of it.
  var home = progress.next_stop()

  live address = if router.fragment().is_empty() { @home } else { router.fragment() }

  <div class="light school">
    <Masthead address={@address}/>
    <Screen key={@address} address={@address}/>
  </div>
}

view Screen(address: Str) {
  if school.room_at(address) is some(room) {
    <RoomScreen room={room}/>
  } else if address == "ending" and progress.next_stop() == "ending" {
    <Ending/>
  } else {
    <main class="sheet">
      <h2>"Out of bounds"</h2>
      <p>"There's nothing for you down this corridor."</p>
      <a class="button primary" href="#{progress.next_stop()}">"Back to the headmaster"</a>
    </main>
  }
}
