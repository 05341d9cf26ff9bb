// The blackboard, where the room's orders are listed and the sum is worked.
import icons { Icon }
import widgets/tabs
import ../art/draw { Picture }
import ../card { Card }
import ../cards/face { CardFace }
import ../cards/send { SendDialog }
import ../letters
import ../phrases { capitals, symbol }
import ./game { game }
import ./marks

pub view Blackboard(game: game) {
  <section class="blackboard" aria-label="Blackboard" tabindex="-1">
    <tabs.Tabs
      id="orders"
      aria-label="Orders"
      items={game.visit.words}
      selected={game.word}
      on.select={game.choose(value)}
    >
      view label(word) {
        {capitals(word)}
        if game.visit.is_given(word) { " ✓" }
      }
    </tabs.Tabs>
    <tabs.Panel id="orders">
      if game.wrong_turn is some(word) {
        <DeadEnd game={game} word={word}/>
      } else if game.card is some(card) {
        <Given key={card.written()} game={game} card={card}/>
      } else {
        <Working game={game}/>
      }
    </tabs.Panel>
  </section>
}

view Working(game: game) {
  live is_right = game.line.spells(game.word)

  <div class="scroller">
    <div class="sum">
      <Line game={game}/>
      <Remainder game={game}/>
    </div>
  </div>
  <footer>
    <p role="status" class.objection={game.objection is not none}>
      {game.objection else advice(game)}
    </p>
    <button disabled={game.hinted == game.plan} on.click={game.take_hint()}>
      <Icon name={icons.lightbulb}/>"Hint"
    </button>
    <button disabled={game.line.terms.is_empty()} on.click={game.wipe()}>
      <Icon name={icons.eraser}/>"Wipe"
    </button>
    <button class.primary={@is_right} on.click={game.give_order()}>"Rattle the lid"</button>
  </footer>
}

fn advice(game: game) -> Text {
  order = capitals(game.word)
  objects = game.plan.size.with_noun("object", "objects")
  if game.line.spells(game.word) { return "That's {order} to the letter. Rattle the lid!" }
  if not game.hinted.is_empty() {
    terms = game.hinted.map(term => "{symbol(term.sign)} {capitals(term.thing.name)}")
    return "He rattles at {terms.size} of {objects}: {terms.join(" ")}"
  }

  if game.kind == :story(:study) and game.word == "open" {
    return "To spell OPEN, add the BOAT, subtract the BAT, and add the PEN."
  }

  "Leave just the letters of {order}, in any arrangement. {objects} will do it."
}

view Line(game: game) {
  live struck_out = marks.struck_out(game.line)

  <ol class="line" aria-label="Your line">
    for i, term in game.line.terms {
      <li>
        if i > 0 { <span class="sign">{symbol(term.sign)}</span> }
        <button
          class="plain term"
          aria-label="Put back {term.thing.name}"
          on.click={game.take_out(term.thing)}
        >
          <Picture thing={term.thing}/>
          <span class="name">
            for at, mark in @struck_out[i] key at {
              <span class.struck={mark.is_marked}>{capitals([mark.letter])}</span>
            }
          </span>
        </button>
      </li>
    }
    if game.line.terms.is_empty() {
      <li class="prompt">"Line up objects with + and −"</li>
    }
  </ol>
}

// The order's letters light up as the line supplies them, and any others are listed as left over.
view Remainder(game: game) {
  live spare = letters.missing(game.word, game.line.remainder)

  <div class="remainder">
    <span class="sign">
      if game.line.spells(game.word) { "=" } else { "→" }
    </span>
    <div>
      <div class="tiles">
        for at, mark in marks.found(game.line, game.word) key at {
          <span class="tile" class.wanted={not mark.is_marked}>{capitals([mark.letter])}</span>
        }
      </div>
      if not @spare.is_empty() {
        <p class="spare">"left over: " <b>{capitals(@spare)}</b></p>
      }
    </div>
  </div>
}

view DeadEnd(game: game, word: Str) {
  <div class="sum dead-end">
    <p role="alert">
      "Your sum for {capitals(word)} was right, but Matron has carried off something that another order needs. There's another way to spell it."
    </p>
  </div>
  <footer>
    <button class="primary" on.click={game.withdraw(word)}>
      <Icon name={icons.undo_2}/>"Take back {capitals(word)}"
    </button>
  </footer>
}

view Given(game: game, card: Card) {
  var is_sending = false

  <div class="scroller"><div class="sum"><CardFace card={card}/></div></div>
  if @is_sending { <SendDialog card={card} on.close={@is_sending = false}/> }
  <footer>
    <p role="status">"{capitals(card.word)}! Matron keeps the objects, and you keep the card."</p>
    <button on.click={game.withdraw(game.word)}><Icon name={icons.undo_2}/>"Take it back"</button>
    <button on.click={@is_sending = true}><Icon name={icons.mail}/>"Send to a friend"</button>
    if game.visit.is_finished() {
      <a class="button primary" href="#{game.next_stop}">
        if game.kind is :set(_) { "Set a reply" } else { "Onward" }
        <Icon name={icons.arrow_right}/>
      </a>
    } else {
      <button class="primary" on.click={game.move_on()}>"Next order"</button>
    }
  </footer>
}
