// The title, and a link to each room with a dot for each of its orders.
import icons { Icon }
import ./help { HelpDialog }
import ./progress
import ./room { Kind, Place, Room, box_digits, staff_address }
import ./school
import ./sound

pub view Masthead(address: Str) {
  var shows_help = false

  // A new screen starts at its top, and on a phone the row of rooms slides to the current one.
  task come_into_view {
    restart on address

    Window.scroll_into_view("masthead")
    Window.scroll_into_view("current-room")
  }

  <header id="masthead">
    <h1><small>"The Headmaster's "</small>"Teapot Rebus"</h1>
    <nav aria-label="Rooms">
      for room in school.rooms key room.id() {
        <RoomLink room={room} is_current={room.id() == address}/>
      }
      <BoxLink address={address}/>
    </nav>
    <a class="staff" href="#{staff_address}" aria-current={if address == staff_address { "page" }}>
      {Place.staff_room.title}
    </a>
    <a class="cards" href="#cards" aria-current={if address == "cards" { "page" }}>
      <Icon name={icons.images}/>{progress.cards.size.with_noun("card", "cards")}
    </a>
    <button
      class="ghost icon"
      aria-label="Sound"
      aria-pressed={sound.is_on}
      on.click={sound.toggle()}
    >
      <Icon name={if sound.is_on { icons.volume_2 } else { icons.volume_x }}/>
    </button>
    <button class="ghost icon" aria-label="How to play" on.click={@shows_help = true}>
      <Icon name={icons.circle_question_mark}/>
    </button>
  </header>
  if @shows_help { <HelpDialog on.close={@shows_help = false}/> }
}

view RoomLink(room: Room, is_current: Bool) {
  live given = progress.visit_to(room).cards.size

  <a
    id={if is_current { "current-room" }}
    href="#{room.id()}"
    aria-label="{room.title}, {@given} of {room.orders.size} orders given"
    aria-current={if is_current { "page" }}
  >
    {room.title}
    <span class="dots">
      for position in 0..room.orders.size { <i class.given={position < @given}></i> }
    </span>
  </a>
}

view BoxLink(address: Str) {
  live is_current = Kind.at(address) is some(:box(_))
  live box: Text = if @is_current { address } else { progress.next_box() }

  <a id={if @is_current { "current-room" }} href="#{@box}" aria-current={if @is_current { "page" }}>
    {Place.lost_property.title}
    if box_digits(@box) is some(digits) { <small>" box {digits}"</small> }
  </a>
}
