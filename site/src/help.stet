// The rules, as a player reads them.
import widgets/dialog
import ./cards/face { CardFace }
import ./school

pub view HelpDialog(on.close) {
  <dialog.Dialog aria-label="School rules" on.close={on.close()}>
    <div class="stack">
      // The focus starts here, or a phone would open the rules scrolled to their end.
      <h2 tabindex="-1" autofocus>"School rules"</h2>
      <p>
        "The headmaster can't speak, so he gives his orders by rattling his lid at things. BOAT minus BAT plus PEN leaves the letters of OPEN."
      </p>
      <CardFace card={school.rooms[0].orders[0].answer} shows_names={true}/>
      <ol>
        <li>"You may subtract an object only if all of its letters are there to take."</li>
        <li>"Leave precisely the order's letters. Any arrangement will do."</li>
        <li>
          "Matron carries away whatever you use, but every room has enough for all its orders."
        </li>
        <li>"You may give the orders in any sequence, and take any of them back."</li>
      </ol>
      <button class="primary" on.click={on.close()}>"Yes, Headmaster"</button>
    </div>
  </dialog.Dialog>
}
