// The end of the story, once every room's orders have been given.
import ./art/draw { Paths }
import ./art/people
import ./progress

pub view Ending() {
  <main class="sheet">
    <svg
      viewBox="0 10 300 330"
      width="300"
      role="img"
      aria-label="The headmaster is a man again, with one hand on his hip and the other in the air"
    >
      <Paths drawing={people.restored_headmaster()}/>
    </svg>
    <h2>"Himself again, very nearly"</h2>
    <p>
      "There is a pop, and a strong smell of bergamot. The headmaster has his voice back, and he uses it to thank you, to let Winifred off her detention, and to declare a half holiday."
    </p>
    <p>"He still whistles when he's cross. Matron has kept everything."</p>
    <div class="row">
      <a class="button primary" href="#cards">"Send a card to a friend"</a>
      <a class="button" href="#{progress.next_box()}">"Rummage in Lost Property"</a>
    </div>
  </main>
}
