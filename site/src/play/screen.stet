// The screen on which a room is played.
import ../room { Room }
import ./blackboard { Blackboard }
import ./game { game }
import ./headmaster { Headmaster }
import ./matron { Matron }
import ./shelves { Shelves }

pub view RoomScreen(room: Room) {
  live play = game(room)

  <main class="room">
    <div class="stage" data-place={room.kind.place().name}>
      <Headmaster game={@play}/>
      <Shelves game={@play}/>
      if @play.tray is some(tray) { <Matron key={tray} tray={tray}/> }
    </div>
    <div class="easel"><Blackboard game={@play}/></div>
  </main>
}
