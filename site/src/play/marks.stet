// The chalk marks on the blackboard: which letters are struck out, and which have been found.
import ../rebus { Rebus }

pub data Mark { letter: u8, is_marked: Bool }

spec fn times_marked(marks: [Mark], letter: u8) -> Int {
  marks.count_of(Mark { letter, is_marked: true })
}

// Marks each letter of the word that the pool has, and takes it from the pool.
fn mark(word: [u8], edit pool: List<u8>) -> List<Mark> {
  var marks = List<Mark>()
  for done, letter in word {
    invariant every other: u8 {
      times_marked(marks, other) == min(word[..done].count_of(other), (old pool).count_of(other))
        and pool.count_of(other) == (old pool).count_of(other) - times_marked(marks, other)
    }

    position = pool.find(letter)
    if position is some(at) { pool.remove(at) }
    marks.push(Mark { letter, is_marked: position is not none })
  }

  marks
}

// The letters of the order, marked if the remainder has them.
pub fn found(rebus: Rebus, word: Str) -> List<Mark> {
  claim result.map(tile => tile.letter) == word.bytes
  claim every letter: u8 {
    times_marked(result, letter)
      == min(word.bytes.count_of(letter), rebus.remainder.count_of(letter))
  }

  var pool = copy rebus.remainder
  mark(word, edit pool)
}

// The letters of each term, marked if they've been subtracted.
pub fn struck_out(rebus: Rebus) -> List<List<Mark>> {
  var pool = List<u8>()
  for term in rebus.terms {
    if term.sign == :minus { pool.extend(term.thing.name) }
  }

  var marks = List<List<Mark>>()
  for term in rebus.terms {
    name = term.thing.name.bytes
    match term.sign {
      :plus => marks.push(mark(name, edit pool))
      :minus => marks.push(name.map(letter => Mark { letter, is_marked: true }))
    }
  }

  marks
}
