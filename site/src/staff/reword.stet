// The dialog in which a listed room's title and pleas are changed.
import widgets/dialog
import ../phrases { capitals }
import ../room { Room }
import ../room_list/room_list { Refusal }
import ./fields { PleaField, TitleField }
import ./link { SetRoom }

pub view RewordDialog(listed: SetRoom, on.save: Room, on.close) {
  var typed = listed.wording()
  var shows_faults = false
  var refusal: Refusal? = none

  fn save() {
    @refusal = none
    reworded = listed.reworded(@typed) else {
      @shows_faults = true
      return Window.focus_match("dialog [aria-invalid=true]", 0)
    }

    room_list.reword(listed.room, reworded) catch reason {
      @refusal = reason
      return Window.scroll_into_view("reword-refusal")
    }

    on.save(reworded)
  }

  // A tap outside, as to put a phone's keyboard away, mustn't lose the typing.
  <dialog.AlertDialog aria-label="Reword the room" on.close={on.close()}>
    <form on.submit={save()}>
      <h2>"Reword the room"</h2>
      <TitleField text={edit @typed.title} shows_faults={@shows_faults}/>
      for at, word in listed.room.answer.words key at {
        <PleaField
          label="Plea for {capitals(word)}"
          text={edit @typed.pleas[at]}
          shows_faults={@shows_faults}
        />
      }
      if @refusal is some(reason) {
        <p id="reword-refusal" class="fault" role="alert">{explain(reason)}</p>
      }
      <footer>
        <button type="button" on.click={on.close()}>"Cancel"</button>
        <button class="primary">"Save"</button>
      </footer>
    </form>
  </dialog.AlertDialog>
}

table explain(refusal: Refusal) -> Str {
  :both_have_cards => "Another of your rooms has just this wording, and both have cards. Word this one differently, or forget one of them first."
  :gone            => "This room has been reworded or forgotten in another tab."
}
