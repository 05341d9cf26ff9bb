// The list of rooms as the Staff Room shows it.
import widgets/dialog
import ../phrases { capitals }
import ../progress
import ../staff/link { SetRoom }
import ../visit { Visit }
import ./room_list

pub view ListView(on.reword: SetRoom) {
  <section class="register" aria-label="Your rooms" tabindex="-1">
    <h3>"Your rooms"</h3>
    if room_list.is_loading {
      <p>"Fetching the list…"</p>
    } else if room_list.rooms.is_empty() {
      <p>"Each room that you set, or that a friend sends you, will be listed here."</p>
    } else {
      <ul class="list">
        for listed in room_list.rooms key listed.room.id() {
          <Row listed={listed} on.reword={on.reword(listed)}/>
        }
      </ul>
    }
    <dialog.ConfirmDialog/>
  </section>
}

view Row(listed: SetRoom, on.reword) {
  live tally = orders_given(progress.visit_to(listed.room))

  <li>
    <div>
      <a class="as-typed" dir="auto" href="#{listed.room.id()}">{listed.room.title}</a>
      <small>{@tally}</small>
      for plea in typed_pleas(listed) { <p class="as-typed">{plea}</p> }
    </div>
    <button aria-label="Reword {listed.room.title}" on.click={on.reword()}>"Reword"</button>
    <button aria-label="Forget {listed.room.title}" on.click={ask_to_forget(listed)}>
      "Forget"
    </button>
  </li>
}

fn orders_given(visit: Visit) -> Text {
  words = visit.words.map(word => capitals(word)).join(", ")
  "{words}: {visit.cards.size} of {visit.words.size} given"
}

// Each plea that the setter typed, after its order. The marks around it keep its direction to
// itself, as dir="auto" would, since Forget's question can only be text.
fn typed_pleas(listed: SetRoom) -> List<Text> {
  var lines = List<Text>()
  for at, plea in listed.wording().pleas {
    if plea.is_empty() { continue }
    lines.push("{capitals(listed.room.answer.words[at])}: \u{2068}{plea}\u{2069}")
  }

  lines
}

action ask_to_forget(listed: SetRoom) {
  skip if running

  lines = [orders_given(progress.visit_to(listed.room))] + typed_pleas(listed)
  is_sure = await dialog.confirm(
    "Forget “{listed.room.title}”?",
    detail: "{lines.join("\n")}\n\nIts cards will go too, and its link will start afresh.",
    accept: "Forget it",
    decline: "Keep it",
    is_destructive: true,
  )
  if is_sure { room_list.forget(listed.room) }
}
