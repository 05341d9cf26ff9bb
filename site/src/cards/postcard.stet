// A card as an SVG file, to send as a picture.
import markup
import ../art/pictures { picture_of }
import ../art/shapes { Shape }
import ../card { Card }
import ../phrases { symbol }
import ../rebus { Term }

const margin = 40
const caption_width = 552

// Each term takes a picture that's 100 wide, and a gap for the next sign.
const term_width = 144

pub fn svg(card: Card) -> Text {
  terms = card.rebus.terms
  pictures = List.filled_by(terms.size, position => term_markup(terms[position], position))
  end = margin + terms.size * term_width
  width = max(end + 2 * margin, caption_width)

  file: Html = """
    <svg xmlns="http://www.w3.org/2000/svg" viewBox="0 0 {width} 240" width="{2 * width}"
        stroke-linecap="round" stroke-linejoin="round" fill="#7c2229"
        font-family="Georgia, serif" font-size="36" text-anchor="middle">
      <rect width="{width}" height="240" rx="16" fill="#fffaec"></rect>
      <rect x="9" y="9" width="{width - 18}" height="222" rx="9" fill="none" stroke="#7c2229"></rect>
      <text x="{width / 2}" y="46" font-size="19">What is the headmaster trying to say?</text>
      {pictures}
      <text x="{end}" y="134">= ?</text>
      <text x="{width / 2}" y="208" font-size="14">Add and subtract the letters. Make a word of the {card.word.size} that are left.</text>
    </svg>
    """
  file.text()
}

fn term_markup(term: Term, position: Int) -> Html {
  sign = if position == 0 { "" } else { symbol(term.sign) }
  paths = picture_of(term.thing).map(path_markup)
  """
    <g transform="translate({margin + position * term_width} 70)"><text x="-22" y="64">{sign}</text>{paths}</g>
    """
}

fn path_markup(shape: Shape) -> Html {
  fill = shape.fill?.hex else "none"
  stroke = shape.stroke?.hex else "none"
  "<path d='{shape.path}' fill='{fill}' stroke='{stroke}' stroke-width='{shape.width}'></path>"
}
