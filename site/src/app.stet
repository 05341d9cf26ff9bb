import site
import ./play/screen { RoomScreen }
import ./school

const config = site.Config { base: "./" }

view Page() {
  <div class="light school"><RoomScreen room={school.rooms[0]}/></div>
}
