// The list of rooms as the Staff Room shows it.
import widgets/dialog
import ./room_list
import ../progress
import ../room { Room }
import ../visit { Visit }
import ../phrases { capitals }
import ../staff/link

pub view ListView(on.reword: Room) {
  <section class="register" aria-label="Your rooms" tabindex="-1">
    <h3>"Your rooms"</h3>
    if room_list.is_loading {
      <p>"Fetching the list…"</p>
    } else if room_list.rooms.is_empty() {
      <p>"Each room that you set, or that a friend sends you, will be listed here."</p>
    } else {
      <ul class="list">
        for room in room_list.rooms key room.id() {
          <Row room={room} on.reword={on.reword(room)}/>
        }
      </ul>
    }
    <dialog.ConfirmDialog/>
  </section>
}

view Row(room: Room, on.reword) {
  live tally = orders_given(progress.visit_to(room))

  <li>
    <div>
      <a class="as-typed" dir="auto" href="#{room.id()}">{room.title}</a>
      <small>{@tally}</small>
      for plea in typed_pleas(room) { <p class="as-typed">{plea}</p> }
    </div>
    <button aria-label="Reword {room.title}" on.click={on.reword()}>"Reword"</button>
    <button aria-label="Forget {room.title}" on.click={ask_to_forget(room)}>"Forget"</button>
  </li>
}

fn orders_given(visit: Visit) -> Text {
  words = visit.words.map(word => capitals(word)).join(", ")
  "{words}: {visit.cards.size} of {visit.words.size} given"
}

// Each plea that the setter typed, after its order. The marks around it keep its direction to
// itself, as dir="auto" would, since Forget's question can only be text.
fn typed_pleas(room: Room) -> List<Text> {
  var lines = List<Text>()
  for at, plea in link.wording_of(room).pleas {
    if plea.is_empty() { continue }
    lines.push("{capitals(room.answer.words[at])}: \u{2068}{plea}\u{2069}")
  }

  lines
}

action ask_to_forget(room: Room) {
  skip if running

  lines = [orders_given(progress.visit_to(room))] + typed_pleas(room)
  is_sure = await dialog.confirm(
    "Forget “{room.title}”?",
    detail: "{lines.join("\n")}\n\nIts cards will go too, and its link will start afresh.",
    accept: "Forget it",
    decline: "Keep it",
    is_destructive: true,
  )
  if is_sure { room_list.forget(room) }
}
