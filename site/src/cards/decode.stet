// What a friend sees when they open a card's link.
import extra/sortable { Sortable }
import ../art/people
import ../art/teapot { Teapot }
import ../card { Card }
import ../phrases { capitals }
import ../progress
import ./face { CardFace }
import ./puzzle { Verdict }

type Clues = pictures | names | letters

pub view Decode(card: Card) {
  var guess = ""
  var guesses = 0
  var verdict: Verdict? = none
  var clues = Clues.pictures

  fn check() {
    @guesses += 1
    @verdict = puzzle.judge(card, @guess)
  }

  <main class="sheet">
    <svg viewBox="0 0 300 230" width="170" aria-hidden="true">
      <Teapot mood={mood_after(@verdict)} rattles={@guesses}/>
    </svg>
    <h2>"What is the headmaster trying to say?"</h2>
    <p>
      "He has become a teapot, and can only rattle his lid at things. Add and subtract the letters of their names, and make a word of the {card.word.size} that are left."
    </p>
    <CardFace card={card} shows_names={@clues != :pictures or @verdict == :right}/>
    if @verdict != :right {
      if @clues == :letters { <Jumble word={card.word}/> }
      <form class="row" on.submit={check()}>
        <input
          aria-label="Your answer"
          placeholder="Answer"
          autocomplete="off"
          spellcheck="false"
          value={edit @guess}
        />
        <button class="primary" disabled={@guess.is_blank()}>"Check"</button>
        if @clues != :letters {
          <button
            type="button"
            on.click={@clues = if @clues == :names { :letters } else { :names }}
          >
            if @clues == :names { "Show the letters" } else { "Name the pictures" }
          </button>
        }
      </form>
    }
    <p role="status">
      match @verdict {
        some(:right) => <strong>"{capitals(card.word)}! Top of the class."</strong>
        some(:anagram) => "Those are the right letters, but he has another word in mind."
        some(:wrong) => "He rattles crossly. That isn't it."
        none => ""
      }
    </p>
    if @verdict == :right {
      <a class="button primary" href="#{progress.next_stop()}">"Help the headmaster yourself"</a>
    }
  </main>
}

table mood_after(verdict: Verdict?) -> people.Mood {
  none         => :stern
  some(:right) => :pleased
  else         => :cross
}

// The letters that are left, as tiles to push about.
view Jumble(word: Str) {
  live letters = puzzle.jumbled(word)
  var tiles: List<Int> = List.filled_by(word.size, tile => tile)

  <div class="jumble">
    <Sortable
      items={@tiles}
      id={tile => tile}
      name={tile => capitals([@letters[tile]])}
      label="Letters to rearrange"
      flow={:across}
      on.move={value.apply(edit @tiles, tile => tile)}
    >
      view row(tile) { <span class="tile">{capitals([@letters[tile]])}</span> }
    </Sortable>
  </div>
}
