fn stocking_of(words: Str) -> Stocking { stock(words.words().list().map(word => "{word}")) }

fn sums_for(words: Str) -> List<Text> {
  :stocked(answers) = stocking_of(words) else panic("these words were refused")
  answers.map(Card.written)
}

test "the shortest sums are chosen, unless another order needs their things" {
  expect sums_for("pirate") == ["pie+rat=pirate"]
  expect sums_for("birthday") == ["tray+bird+hat-rat=birthday"]
  expect sums_for("pirate birthday") == ["nail+pie+star-snail=pirate", "tray+bird+hat-rat=birthday"]
}

test "anagrams each get a sum of their own" {
  expect sums_for("tea eat") == ["ant+pie-pin=tea", "hat+pear-harp=eat"]
}

test "a thing that spells one order by itself isn't used for any" {
  expect sums_for("cat") == ["acorn+tap-apron=cat"]
  expect sums_for("pirate art").all(sum => not sum.contains("rat+") and not sum.contains("+rat"))
}

test "every word that can't be stocked alone is named, and no other" {
  expect stocking_of("fizz dear queen") == :impossible(["fizz", "queen"])
  expect stocking_of("fox") == :impossible(["fox"])
  expect stocking_of("zoo maze fizz") == :impossible(["fizz"])
}

test "otherwise the first word that can't join those above it is named" {
  expect stocking_of("zoo dear maze") == :crowded_out("maze")
  expect stocking_of("maze zoo birthday bird") == :crowded_out("zoo")
  expect stocking_of("birthday bird") == :crowded_out("bird")
  expect stocking_of("bird birthday") == :crowded_out("birthday")
  for word in ["zoo", "dear", "maze", "birthday", "bird"] { expect sums_for(word).size == 1 }
}

// Each Y or V has many sums, so a search has a lot to rule out.
test "words that need more of a letter than the things have are refused" {
  expect stocking_of("toy any yet") is :stocked(_)
  expect stocking_of("toy any yet pay") == :crowded_out("pay")
  expect stocking_of("act vat over vet") == :crowded_out("vet")
}
