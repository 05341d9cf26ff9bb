fn plus(thing: Thing) -> Term { Term { sign: :plus, thing } }
fn minus(thing: Thing) -> Term { Term { sign: :minus, thing } }

test "BOAT minus BAT plus PEN leaves the letters of OPEN" {
  rebus = Rebus.from_terms([plus(:boat), minus(:bat), plus(:pen)])
  expect rebus.remainder == "open".bytes
  expect rebus.spells("open") and rebus.spells("nope")
  expect not rebus.spells("pen") and not rebus.spells("opens")
}

test "a subtraction can't borrow from a later term" {
  expect Rebus.from_terms([minus(:bat), plus(:boat)]) fails :missing(:bat, ['b', 'a', 't'])
  expect Rebus.from_terms([plus(:plate), minus(:apple), plus(:pen)]) fails :missing(:apple, ['p'])
}

test "a thing can't be in the line twice, with either sign" {
  expect Rebus.from_terms([plus(:pen), plus(:pen)]) fails :repeated(:pen)
  expect Rebus.from_terms([plus(:pen), minus(:pen)]) fails :repeated(:pen)
}

test "a thing can be taken out, unless a later subtraction needs it" {
  var rebus = Rebus.from_terms([plus(:boat), minus(:bat), plus(:pen)])
  expect rebus.remove(:boat) fails :missing(:bat, _)
  rebus.remove(:bat)
  expect rebus.remainder == "boatpen".bytes
}

test "a thing that changes its sign moves to the end, unless that would owe a letter" {
  var rebus = Rebus.from_terms([plus(:bat), plus(:boat), plus(:pen)])
  rebus.put_last(minus(:bat))
  expect rebus.terms == [plus(:boat), plus(:pen), minus(:bat)]

  // The BAT would be subtracted before the BOAT was back.
  expect rebus.put_last(plus(:boat)) fails :missing(:bat, ['b', 'a', 't'])
  expect rebus.remainder == "open".bytes
}
