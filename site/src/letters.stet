// Sums on the letters of names. A letter is one byte, and letters are counted: two Ls aren't one.

// The letters of `wanted` that `letters` can't supply, each as many times as it falls short.
pub fn missing(letters: [u8], wanted: [u8]) -> List<u8> {
  claim every letter: u8 {
    result.count_of(letter) == max(0, wanted.count_of(letter) - letters.count_of(letter))
  }

  var short = List<u8>()
  short.extend(wanted)
  for at, supplied in letters {
    invariant every letter: u8 {
      short.count_of(letter) == max(0, wanted.count_of(letter) - letters[..at].count_of(letter))
    }

    if short.find(supplied) is some(position) { short.remove(position) }
  }

  short
}

// Whether `letters` has each letter of `wanted`, as many times as it's wanted.
fn has_all(letters: [u8], wanted: [u8]) -> Bool {
  claim result == every letter: u8 { wanted.count_of(letter) <= letters.count_of(letter) }

  short = missing(letters, wanted)
  prove if not short.is_empty() { short.count_of(short[0]) > 0 }
  short.is_empty()
}

// What's left of `letters` once exactly those of `name` are removed, or none if any is missing.
pub fn subtract(letters: [u8], name: [u8]) -> List<u8>? {
  claim (result is none) == any letter: u8 { name.count_of(letter) > letters.count_of(letter) }
  claim if result is some(rest) {
    every letter: u8 {
      rest.count_of(letter) == letters.count_of(letter) - name.count_of(letter)
    }
  }

  // No letter is lost or conjured up: putting the name back restores what there was.
  claim if result is some(rest) { is_permutation(rest + name, letters) }

  if not has_all(letters, name) { return none }
  missing(name, letters)
}

// Whether `letters` are precisely those of `word`, in any arrangement.
pub fn spell(letters: [u8], word: [u8]) -> Bool {
  claim result == is_permutation(letters, word)

  has_all(letters, word) and has_all(word, letters)
}
