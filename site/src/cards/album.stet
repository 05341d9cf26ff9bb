// All of the player's cards, to send or to print.
import icons { Icon }
import ../card { Card }
import ../phrases { capitals }
import ../progress
import ./face { CardFace }
import ./send { SendDialog }

pub view Album() {
  var sending: Card? = none

  <main class="sheet">
    <h2>"Picture cards"</h2>
    if progress.cards.is_empty() {
      <p>"You have none yet. Each order that you spell becomes a card for a friend to decode."</p>
      <a class="button primary" href="#{progress.next_stop()}">"Back to the headmaster"</a>
    } else {
      <p>"Add and subtract the letters of the pictures' names, and make a word of what's left."</p>
      <button on.click={Window.print()}>
        <Icon name={icons.printer}/>"Print without the answers"
      </button>
      <ul>
        for i, card in progress.cards key i {
          <li>
            <CardFace card={card}/>
            <button class="ghost" on.click={@sending = card}>
              <Icon name={icons.mail}/>"Send {capitals(card.word)}"
            </button>
          </li>
        }
      </ul>
    }
  </main>
  if @sending is some(card) { <SendDialog card={card} on.close={@sending = none}/> }
}
