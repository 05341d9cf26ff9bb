// The room's things, each with a plus and a minus. One that's been carried away leaves a gap.
import ../art/draw { Picture }
import ../phrases { capitals, symbol }
import ../rebus { Term }
import ../things { Thing }
import ./game { game }

const things_on_a_shelf = 5

pub view Shelves(game: game) {
  <section class="shelves" aria-label="Objects in the room">
    for i, row in game.visit.stock.chunks(things_on_a_shelf) key i {
      <ul class="shelf">
        for thing in row {
          if game.visit.has(thing) {
            <Ornament game={game} thing={thing}/>
          } else {
            <li class="dust" aria-hidden="true"></li>
          }
        }
      </ul>
    }
  </section>
}

view Ornament(game: game, thing: Thing) {
  live added = Term { sign: :plus, thing }
  live subtracted = Term { sign: :minus, thing }
  live is_hinted = game.hinted.any(term => term.thing == thing)

  <li class="ornament" class.in-line={game.line.uses(thing)} class.hinted={@is_hinted}>
    <button
      class="plain add"
      aria-label="Add {thing.name}"
      aria-pressed={game.line.terms.has(@added)}
      disabled={game.is_over}
      on.click={game.toggle(@added)}
    >
      <Picture thing={thing}/>
      <span class="tag">{capitals(thing.name)}</span>
      <span class="knob">{symbol(:plus)}</span>
    </button>
    <button
      class="plain subtract"
      aria-label="Subtract {thing.name}"
      aria-pressed={game.line.terms.has(@subtracted)}
      disabled={game.is_over}
      on.click={game.toggle(@subtracted)}
    >
      <span class="knob">{symbol(:minus)}</span>
    </button>
  </li>
}
