// What the player is doing in one room: the order that they're working on, and their line.
import ../phrases
import ../progress
import ../rebus { Rebus, Term }
import ../room { Room, staff_address }
import ../room_list/room_list
import ../solver
import ../sound { Sound }
import ../things { Thing }
import ../visit { Visit }

// This matches the animation in matron.css.
const time_to_cross_room = 3.6s

// The first order that's still to be given, or the last one if they all have been.
fn next_order(visit: Visit) -> Text {
  visit.words_left().first() else visit.words[visit.words.size - 1]
}

pub helper game(room: Room) {
  pub var word = next_order(progress.visit_to(room))
  pub var line = Rebus()

  // Why the latest move was refused, until the next one.
  pub var objection: Text? = none

  var hints_taken: Size = 0

  // How many times the headmaster has rattled his lid.
  pub var rattles = 0

  // What Matron is carrying, while she's in the room.
  pub var tray: List<Thing>? = none

  pub live kind = room.kind
  pub live title = room.title
  pub live visit = progress.visit_to(room)
  pub live order = room.orders[@visit.words.find(@word) else panic("it's one of the orders")]

  // Where to go once this room is finished.
  pub live next_stop: Text = match room.kind {
    :story(_) => progress.next_stop()
    :box(_) => progress.next_box()
    :set(_) => staff_address
  }

  // The card for the chosen order, once that's been given.
  pub live card = @visit.card_for(@word)

  // A way to give the chosen order that leaves enough for the others. It's empty at a dead end.
  pub live plan: List<Term> = solver.hint(@visit, @word)?.rebus.terms else []
  pub live hinted: List<Term> = @plan[..min(@hints_taken, @plan.size)]
  pub live wrong_turn = if @plan.is_empty() { solver.wrong_turn(@visit) } else { none }
  pub live is_over = @visit.is_finished() or @wrong_turn is not none

  task tidy_save { progress.tidy(room) }
  task list_room { room_list.remember(room) }

  task forget_hints {
    restart on @plan, @card

    @hints_taken = 0
  }

  // Another tab may give the chosen order, or use a thing that's in this tab's line.
  task drop_stale_line {
    restart on @visit

    if @card is not none or @line.terms.any(term => not @visit.has(term.thing)) { wipe() }
  }

  fn rattle(noise: Sound) {
    @rattles += 1
    @objection = none
    sound.play(noise)
  }

  fn refuse(reason: Str) {
    rattle(:clunk)
    @objection = reason
  }

  pub fn wipe() {
    @line = Rebus()
    @objection = none
  }

  // The line is kept, since it may suit the other order better.
  pub fn choose(chosen: Str) {
    @word = chosen
    @objection = none
  }

  pub fn move_on() { choose(next_order(@visit)) }

  // Puts a thing at the end of the line, or takes it out if it's there with this sign already.
  pub fn toggle(term: Term) {
    // A given order's card hides the line, and any objection to it.
    if @card is not none { move_on() }
    if @line.terms.has(term) { return take_out(term.thing) }

    @line.put_last(term) catch refusal { return refuse(phrases.explain(refusal)) }
    rattle(:rattle)
  }

  pub fn take_out(thing: Thing) {
    @objection = none
    @line.remove(thing) catch refusal {
      refuse("The {phrases.capitals(thing.name)} has to stay. {phrases.explain(refusal)}")
    }
  }

  pub fn take_hint() {
    @hints_taken += 1
    rattle(:rattle)
  }

  // Gives whichever of the waiting orders the line spells, even if it isn't the chosen one.
  pub fn give_order() {
    solved =
      @visit.card_from(@line, @word) else return refuse(phrases.difference(@line.remainder, @word))

    wipe()
    progress.give(room, solved) catch _ {
      return refuse("Matron has been here already, in another tab.")
    }

    // Another tab may have forgotten the room since this one opened it.
    room_list.remember(room)

    choose(solved.word)
    rattle(:chime)
    send_for_matron(solved.rebus.terms.map(term => term.thing))
  }

  action send_for_matron(used: List<Thing>) {
    restart if running

    @tray = used
    await sleep(time_to_cross_room)
    @tray = none
  }

  pub fn withdraw(given: Str) {
    progress.withdraw(room, @visit.card_for(given) else panic("its card is on show"))
    @tray = none
    choose(given)
  }
}
