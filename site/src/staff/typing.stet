// What a setter types, and the room that comes of it.
import unicode
import ./limits { fits, is_missing, is_word, kept, longest_plea, longest_title, most_orders }
import ./link
import ./stocking

pub data Row { order: Text = "", plea: Text = "" }
pub data Typing { title: Text = "", rows: [Row; most_orders] = [Row {}, Row {}, Row {}, Row {}] }

pub type Fault = plea_alone | not_a_word | repeated

pub type Refusal = faulty | no_orders | impossible(words: List<Text>) | crowded_out(word: Text)
pub type Outcome = ready(address: Text) | refused(Refusal)

// Only A to Z are lowered, since Unicode would turn some other signs into plain letters.
fn Row.word(self) -> Text { unicode.trim(@order).lower_ascii() }

pub fn is_too_long(text: Str, characters: Int) -> Bool { not fits(kept(text), characters) }

fn Row.has_long_plea(self) -> Bool { is_too_long(@plea, longest_plea) }

fn Typing.has_long_title(self) -> Bool { is_too_long(@title, longest_title) }

// What's wrong with a row's order, if anything.
pub fn Typing.fault_in(self, at: Int) -> Fault? {
  word = @rows[at].word()
  if word.is_empty() {
    return if is_missing(@rows[at].plea) { none } else { :plea_alone }
  }

  if not is_word(word) { return :not_a_word }
  if @rows[..at].any(row => row.word() == word) { :repeated } else { none }
}

pub fn Typing.has_faults(self) -> Bool {
  for at, row in @rows {
    if @fault_in(at) is not none or row.has_long_plea() { return true }
  }

  @has_long_title()
}

pub fn Typing.outcome(self) -> Outcome {
  // Typing that has no faults is refused only if it's empty, or no room has its words.
  spec words = @rows.filter(row => not row.word().is_empty()).map(Row.word)
  claim (result is :ready(_))
    == (not @has_faults() and not words.is_empty() and stocking.can_be_stocked(words))

  if @has_faults() { return :refused(:faulty) }
  rows = @rows.filter(row => not row.word().is_empty())
  if rows.is_empty() { return :refused(:no_orders) }
  match stocking.stock(rows.map(Row.word)) {
    :stocked(answers) =>
      :ready(link.address_of(kept(@title), rows.map(row => kept(row.plea)), answers))
    :impossible(named) => :refused(:impossible(named))
    :crowded_out(word) => :refused(:crowded_out(word))
  }
}
