import ../rebus { Term }

test "the letters that aren't struck out are the remainder" (terms: List<Term>) {
  // These supply enough letters that many of the generated subtractions are allowed.
  var rebus = Rebus()
  rebus.append(Term { sign: :plus, thing: :planet })
  rebus.append(Term { sign: :plus, thing: :acorn })
  for term in terms {
    rebus.append(term) catch _ { continue }
  }

  standing = struck_out(rebus).flat_map(marks => marks.filter(mark => not mark.is_marked))
  expect standing.map(mark => mark.letter) == rebus.remainder
}
