// A rebus is a line of things with plus and minus signs, which is worked from left to right.
import ./letters
import ./things { Thing }

pub type Sign = plus | minus
pub data Term { sign: Sign, key thing: Thing }

// Why a line can't stand. `letters` are the ones that weren't there to be taken away.
pub type Refusal = repeated(thing: Thing) | missing(thing: Thing, letters: List<u8>)

// How many of a letter the terms add, less how many they take away.
pub spec fn tally(terms: [Term], letter: u8) -> Int {
  terms.sum(term => {
    count = term.thing.name.bytes.count_of(letter)
    if term.sign == :plus { count } else { -count }
  })
}

pub spec fn are_different_things(terms: [Term]) -> Bool {
  every later in 0..terms.size {
    every earlier in 0..later { terms[earlier].thing != terms[later].thing }
  }
}

// Whether the terms may be lined up in this order: no thing is there twice, and no letter is owed.
pub spec fn can_stand(terms: [Term]) -> Bool {
  are_different_things(terms) and every end in 0..=terms.size {
    every letter: u8 { tally(terms[..end], letter) >= 0 }
  }
}

pub type Rebus { pub readonly terms: List<Term>, pub readonly remainder: List<u8> }
  claim every letter: u8 { @remainder.count_of(letter) == tally(@terms, letter) }
  // No letter is ever owed, even if a later term would have supplied it.
  claim every end in 0..=@terms.size {
    every letter: u8 { tally(@terms[..end], letter) >= 0 }
  }
  claim are_different_things(@terms)

pub fn Rebus.new() -> Rebus { Rebus { terms: [], remainder: [] } }

// Fails with the Refusal of the first term that can't follow those before it.
pub fn Rebus.from_terms(terms: [Term]) -> Rebus {
  claim succeeds == can_stand(terms)
  claim if succeeds { result.terms == terms }

  var rebus = Rebus()
  for term in terms { rebus.append(term) }

  rebus
}

pub fn Rebus.uses(self, thing: Thing) -> Bool {
  claim result == any term in @terms { term.thing == thing }

  @terms.any(term => term.thing == thing)
}

pub fn Rebus.append(edit self, term: Term) {
  spec name = term.thing.name.bytes
  spec is_short = any letter: u8 { name.count_of(letter) > tally(old @terms, letter) }
  claim fails == (old @uses(term.thing) or (term.sign == :minus and is_short))
  claim if fails { identical(self, old self) } else { @terms == old @terms + [term] }

  thing = term.thing
  if @uses(thing) { fail Refusal.repeated(thing) }
  match term.sign {
    :plus => @remainder.extend(thing.name)
    :minus => {
      @remainder = letters.subtract(@remainder, thing.name)
        else fail Refusal.missing(thing, letters.missing(@remainder, thing.name))
    }
  }

  @terms.push(term)
}

// Takes a thing out of the line. That's refused if a later subtraction needs its letters.
pub fn Rebus.remove(edit self, thing: Thing) {
  spec others = (old @terms).filter(term => term.thing != thing)
  claim succeeds == can_stand(others)
  claim if fails { identical(self, old self) } else { @terms == others }

  // The player is never stuck with a line, since its last thing can always be taken out.
  claim if (old @terms).last()?.thing == thing { succeeds }

  self = Rebus.from_terms(@terms.filter(term => term.thing != thing))
}

// Puts a term at the end of the line, moving its thing there if that's in the line already.
pub fn Rebus.put_last(edit self, term: Term) {
  spec wanted = (old @terms).filter(other => other.thing != term.thing) + [term]
  claim succeeds == can_stand(wanted)
  claim if fails { identical(self, old self) } else { @terms == wanted }

  // A thing that's still on the shelf is never refused unless it would take a letter that isn't
  // left.
  spec is_short = any letter: u8 {
    term.thing.name.bytes.count_of(letter) > (old @remainder).count_of(letter)
  }

  claim if not old @uses(term.thing) { fails == (term.sign == :minus and is_short) }

  self = Rebus.from_terms(@terms.filter(other => other.thing != term.thing) + [term])
}

pub fn Rebus.spells(self, word: Str) -> Bool {
  claim result == every letter: u8 { tally(@terms, letter) == word.bytes.count_of(letter) }

  letters.spell(@remainder, word)
}
