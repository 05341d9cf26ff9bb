// The screen on which a room is played.
import ../room { Room }
import ./blackboard { Blackboard }
import ./game { game }
import ./shelves { Shelves }

pub view RoomScreen(room: Room) {
  live play = game(room)

  <main class="room">
    <div class="stage" data-place={room.place.name}>
      <Shelves game={@play}/>
    </div>
    <div class="easel"><Blackboard game={@play}/></div>
  </main>
}
