// The Staff Room's list of the rooms that have been set or opened in this browser. The rest of the
// page reads and changes it only through here.
import ../progress
import ../room { Room }
import ../staff/link { SetRoom }
import ./store

pub live is_loading = store.is_loading

// A room that has been played is among these, even if it couldn't be stored in the list.
live ids = Set.of(store.ids + progress.played)
pub live rooms = @ids.keys().filter_map(SetRoom.at)

pub fn remember(room: Room) {
  if room.kind is :set(_) { store.add(room.id()) }
}

pub fn forget(room: Room) {
  progress.forget(room)
  store.apply(:forget(room.id()))
}

pub type Refusal = both_have_cards | gone

// Files a room's cards, and its place in the list, under its new link. The cards go first and all
// at once. A room that has any is listed anyway, so they can be found even if the list isn't saved.
pub fn reword(room: Room, reworded: Room) {
  proved require reworded.answer == room.answer

  (from, to) = (room.id(), reworded.id())
  if from == to { return }

  // A tab that was frozen may not have heard that the room has gone.
  progress.read_again()
  store.read_again()
  if not @ids.has(from) { fail Refusal.gone }

  progress.move_cards(room, reworded) catch _ { fail Refusal.both_have_cards }
  store.apply(:reword(from, to))
}
