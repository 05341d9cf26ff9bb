// The cards that have been made, which the browser keeps. save.stet says which of them count.
import storage
import ./card { Card }
import ./room { Kind, Room }
import ./save { Saved }
import ./school
import ./visit { Visit }

// Earlier releases saved here. It's never written, and stands in while there's no newer save.
live saved_earlier = storage.slot("teapot-rebus", Saved())

// Nothing is ever sent, but this is the one area that outlasts a crash of the browser.
live saved = storage.slot("teapot-rebus", @saved_earlier.value, area: :unsent)

pub live cards = @saved.value.album()

// The id of each room that has a save, even if its orders have all been taken back.
pub live played = @saved.value.ids()

// Takes in any change that this tab has missed.
pub fn read_again() { @saved.read_again() }

pub fn visit_to(room: Room) -> Visit { @saved.value.visit_to(room) }

// The address of the story's first unfinished room, or else of its ending.
pub fn next_stop() -> Text {
  school.rooms.first_where(room => not visit_to(room).is_finished())?.id() else "ending"
}

// The address of the first unfinished box.
pub fn next_box() -> Text { Kind.box(@saved.value.next_box()).id() }

// Once a box has been stocked, drops whatever is saved for it that doesn't belong there.
pub fn tidy(room: Room) {
  if room.kind is not :box(_) or not @saved.value.has_strays(room) { return }
  @saved.change(saved => saved.record(room, saved.visit_to(room)))
}

pub fn give(room: Room, card: Card) {
  @saved.change(saved => {
    var visit = saved.visit_to(room)
    visit.give(card)
    saved.record(room, visit)
  })
}

pub fn withdraw(room: Room, card: Card) { @saved.change(saved => saved.withdraw(room, card)) }

pub fn forget(room: Room) { @saved.change(saved => saved.forget(room)) }

pub type BothHaveCards {}

// Moves a room's cards to its new link. If there are cards under both, nothing is written.
pub fn move_cards(room: Room, reworded: Room) {
  proved require reworded.answer == room.answer

  @saved.change(saved => {
    if not saved.reword(room, reworded) { fail BothHaveCards {} }
  })
}
