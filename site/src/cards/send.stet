// The dialog that sends a card to a friend, as a link or as a picture.
import browser
import icons { Icon }
import widgets/dialog
import widgets/toasts
import ../card { Card }
import ./face { CardFace }
import ./postcard
import ./puzzle

pub view SendDialog(card: Card, on.close) {
  var link = link_to(puzzle.address_of(card))

  <dialog.Dialog aria-label="Send this card" on.close={on.close()}>
    <div class="stack">
      <h2>"Can a friend decode it?"</h2>
      <CardFace card={card}/>
      <label>
        "Link"
        <input readonly value={@link}/>
        <small>"They'll see the pictures, and have to work out the word."</small>
      </label>
      <div class="row">
        <button class="primary" autofocus on.click={await copy_link(@link)}>
          <Icon name={icons.link}/>"Copy link"
        </button>
        <button on.click={save_picture(card)}><Icon name={icons.download}/>"Save picture"</button>
        <a class="button" href="#{puzzle.address_of(card)}">"Try it here"</a>
        <button class="ghost end" on.click={on.close()}>"Close"</button>
      </div>
    </div>
  </dialog.Dialog>
}

pub fn link_to(address: Str) -> Text { "{window.location.href.cut('#').0}#{address}" }

pub fn copy_link(link: Text) {
  if await Clipboard.write(link) {
    toasts.show("The link is copied.", kind: :success)
  } else {
    toasts.show("This browser wouldn't copy the link. Select it and copy it by hand.", kind: :error)
  }
}

fn save_picture(card: Card) {
  Files.download(Files.from_bytes("teapot-rebus.svg", "image/svg+xml", postcard.svg(card)))
}
