// The headmaster on his desk, and what he's thinking.
import ../art/draw { Paths }
import ../art/people { Mood }
import ../art/scenery { scenery }
import ../art/teapot { Teapot }
import ./game { game }

pub view Headmaster(game: game) {
  live thought: Text = if game.wrong_turn is not none {
    "Matron! Come back! I hadn't finished with those."
  } else if game.card is none {
    game.order.plea
  } else {
    game.order.thanks
  }

  live mood: Mood = if game.objection is not none or game.wrong_turn is not none {
    :cross
  } else if game.card is not none or game.line.spells(game.word) {
    :pleased
  } else {
    :stern
  }

  <section class="headmaster" aria-label="The headmaster">
    if game.kind is :set(_) { <h2 class="as-typed" dir="auto">{game.title}</h2> }
    <div aria-live="polite">
      <p class="thought" key={@thought}><span class="as-typed" dir="auto">{@thought}</span></p>
    </div>
    <svg viewBox="0 0 480 340" role="img" aria-label="A {@mood.name} teapot in a mortarboard">
      <Paths drawing={scenery(game.kind.place())}/>
      <g transform="translate(152 50)"><Teapot mood={@mood} rattles={game.rattles}/></g>
    </svg>
  </section>
}
