// The front of a picture card, which has the pictures and signs but not the answer.
import ../art/draw { Picture }
import ../card { Card }
import ../phrases { capitals, symbol }

pub view CardFace(card: Card, shows_names: Bool = false) {
  <div class="face">
    for i, term in card.rebus.terms {
      if i > 0 { <b>{symbol(term.sign)}</b> }
      <figure>
        <Picture thing={term.thing}/>
        if shows_names { <figcaption>{capitals(term.thing.name)}</figcaption> }
      </figure>
    }
    <b>"= ?"</b>
  </div>
}
