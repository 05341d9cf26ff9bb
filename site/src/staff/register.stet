// The rooms that have been set or opened in this browser.
import widgets/dialog
import ../progress
import ../room { Room }
import ../wording { capitals }

pub view Register(on.reword: Room) {
  <section class="register" aria-label="Your rooms" tabindex="-1">
    <h3>"Your rooms"</h3>
    if progress.set_rooms.is_empty() {
      <p>"Each room that you set, or that a friend sends you, will be listed here."</p>
    } else {
      <ul class="list">
        for room in progress.set_rooms key room.id() {
          <Entry room={room} on.reword={on.reword(room)}/>
        }
      </ul>
    }
    <dialog.ConfirmDialog/>
  </section>
}

view Entry(room: Room, on.reword) {
  live visit = progress.visit_to(room)
  live words = @visit.words.map(word => capitals(word)).join(", ")

  <li>
    <div>
      <a class="as-typed" dir="auto" href="#{room.id()}">{room.title()}</a>
      <small>"{@words}: {@visit.cards.size} of {room.orders.size} given"</small>
    </div>
    <button aria-label="Reword {room.title()}" on.click={on.reword()}>"Reword"</button>
    <button aria-label="Forget {room.title()}" on.click={ask_to_forget(room)}>"Forget"</button>
  </li>
}

action ask_to_forget(room: Room) {
  skip if running

  is_sure = await dialog.confirm(
    "Forget “{room.title()}”?",
    detail: "Its cards will go too, and its link will start afresh.",
    accept: "Forget it",
    decline: "Keep it",
    is_destructive: true,
  )
  if is_sure { progress.forget(room) }
}
