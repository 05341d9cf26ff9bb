// A set room on paper, with its answers on a sheet of their own. It isn't shown on the screen.
import ../art/draw { Picture }
import ../phrases { capitals }
import ../room { Room }

pub view Worksheet(room: Room) {
  <div class="worksheet">
    <article class="questions">
      <h2 class="as-typed" dir="auto">{room.title}</h2>
      <p>
        "Add and subtract the objects' names to leave just the letters of each order, in any arrangement. Use no object twice."
      </p>
      <ul>
        for thing in room.answer.stock {
          <li><Picture thing={thing}/><b>{capitals(thing.name)}</b></li>
        }
      </ul>
      <ol>
        for at, order in room.orders key at {
          <li>
            <p class="as-typed" dir="auto">{order.plea}</p>
            <b class="blank">"= {capitals(order.answer.word)}"</b>
          </li>
        }
      </ol>
    </article>
    <article class="answers">
      <h2 class="as-typed" dir="auto">{room.title}</h2>
      <p>"Here are the answers. Any other right sums count too."</p>
      <ol>
        for card in room.answer.cards key card.word { <li><b>{phrases.sum(card)}</b></li> }
      </ol>
    </article>
  </div>
}
