// The cards that have been made, which the browser keeps. save.stet says which of them count.
import json { Json }
import storage
import ./card { Card }
import ./room_list/store
import ./room { Room, box_id }
import ./save { Saved }
import ./school
import ./staff/link
import ./visit { Visit }

// Earlier releases saved here. It's never written, and stands in while there's no newer save.
live saved_earlier = storage.slot("teapot-rebus", Saved())

// Nothing is ever sent, but this is the one area that outlasts a crash of the browser.
live saved = storage.slot("teapot-rebus", @saved_earlier.value, area: :unsent)

// The ids of the rooms that earlier releases listed, which head the list. They can be reworded and
// forgotten, but a new room goes in room_list/store.stet.
data Opened { ids: List<Text> = [] }
Opened is Json

live opened = storage.slot("teapot-rebus-rooms", Opened {}, area: :unsent)

pub live cards = @saved.value.album()

// A room that has been played is among these, even if it couldn't be listed.
live listed = Set.of(@opened.value.ids + store.rooms + @saved.value.ids())
pub live set_rooms = @listed.keys().filter_map(link.room_at)

pub fn visit_to(room: Room) -> Visit { @saved.value.visit_to(room) }

// The address of the story's first unfinished room, or else of its ending.
pub fn next_stop() -> Text {
  school.rooms.first_where(room => not visit_to(room).is_finished())?.id() else "ending"
}

// The address of the first unfinished box.
pub fn next_box() -> Text { box_id(@saved.value.next_box()) }

// Once a box has been stocked, drops whatever is saved for it that doesn't belong there.
pub fn tidy(room: Room) {
  if room.box is none or not @saved.value.has_strays(room) { return }
  @saved.change(saved => saved.record(room, saved.visit_to(room)))
}

pub fn give(room: Room, card: Card) {
  @saved.change(saved => {
    var visit = saved.visit_to(room)
    visit.give(card)
    saved.record(room, visit)
  })

  // Another tab may have forgotten the room since this one opened it.
  remember(room)
}

pub fn withdraw(room: Room, card: Card) { @saved.change(saved => saved.withdraw(room, card)) }

pub fn remember(room: Room) {
  if room.setting is not none { store.add(room.id()) }
}

pub fn forget(room: Room) {
  @saved.change(saved => saved.forget(room))
  @opened.change(opened => opened.ids.retain(id => id != room.id()))
  store.forget(room.id())
}

pub type Refusal = both_have_cards | gone

// Files a room's cards, and its place in the list, under its new link. The cards go first and all
// at once. A room that has any is listed anyway, so they can be found even if the list isn't saved.
pub fn reword(room: Room, reworded: Room) {
  proved require reworded.answer == room.answer

  (from, to) = (room.id(), reworded.id())
  if from == to { return }

  was_played = @saved.change(saved => {
    is_saved = saved.ids().has(from)
    if not saved.reword(room, reworded) { fail Refusal.both_have_cards }
    is_saved
  })

  is_listed = was_played or store.rooms.has(from)
  @opened.change(opened => {
    if not is_listed and not opened.ids.has(from) { fail Refusal.gone }
    opened.ids = opened.ids.filter(id => id != to).map(id => if id == from { to } else { id })
  })

  store.reword(from, to)
}
