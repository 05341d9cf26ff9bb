test "subtraction removes exactly the named letters" {
  expect subtract("boat", "bat") == "o".bytes
  expect subtract("apple", "pea") == "pl".bytes
  expect subtract("bat", "tab") == "".bytes
}

test "subtraction is refused if a letter is missing, or there are too few of it" {
  expect subtract("boat", "cat") is none
  expect subtract("bale", "ball") is none
  expect subtract("", "a") is none
  expect missing("bat", "ball") == "ll".bytes
}

test "a word is spelled by precisely its letters, in any arrangement" {
  expect spell("nope", "open")
  expect not spell("opens", "open")
  expect not spell("pen", "open")
  expect not spell("tess", "test")
}

test "spelling agrees with sorting both sides" (letters: List<u8>, word: List<u8>) {
  expect spell(letters, word) == (letters.sorted() == word.sorted())
  expect spell(letters, letters.reversed())
}
