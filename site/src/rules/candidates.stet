// The people who stand, and the rule that each of them stands only once (§ 6(7) WO).
import json { Json }
import text_search
import unicode
import ./quotient { Divisor }

pub type Gender is Json = woman | man | diverse

// A ranked list as it was submitted (a Vorschlagsliste).
pub data Slate { name: Text, people: List<Person> }
pub data Person { name: Text, gender: Gender }

// `place` counts from 1, so it's also the divisor that would elect this candidate. `identity` is
// a plain spelling of the name, by which the same person is known on two lists.
pub data Candidate { list: Size, place: Divisor, name: Text, identity: Text, gender: Gender }

pub spec fn are_in_ballot_order(candidates: [Candidate]) -> Bool {
  every later, b in candidates {
    every a in candidates[..later] { a.list < b.list or (a.list == b.list and a.place < b.place) }
  }
}

// A list has someone in every place above its last.
pub spec fn skip_no_place(candidates: [Candidate]) -> Bool {
  every lower in candidates {
    every place in 1..lower.place {
      any upper in candidates { upper.list == lower.list and upper.place == place }
    }
  }
}

pub spec fn are_different_people(candidates: [Candidate]) -> Bool {
  every later in 0..candidates.size {
    every earlier in 0..later { candidates[earlier].identity != candidates[later].identity }
  }
}

// An umlaut may be written with its dots, with an e, or with neither.
const umlaut_vowels = ["a", "o", "u"]

fn parts_words(c: Char) -> Bool { c.is_space() or unicode.is_punctuation_or_symbol(c) }

// Words may come in any order, but the numbers of a date may not.
fn sorting_key(word: Str) -> Text {
  if word.bytes.all(byte => byte.is_digit()) { "" } else { word }
}

// "Müller, Jörg", "Joerg Mueller" and "Jorg Muller" are taken for one person. If they're two, the
// committee adds a year of birth to each, which costs far less than seating someone twice.
pub fn identity_of(name: Str) -> Text {
  visible = Text.from_chars(name.char_list().filter(c => not unicode.is_default_ignorable(c)))
  folded = text_search.fold(unicode.name_key(visible))
  var plain = Text.from_chars(folded.char_list().map(c => if parts_words(c) { ' ' } else { c }))
  for vowel in umlaut_vowels {
    plain = plain.replace("{vowel}ee", vowel).replace("{vowel}e", vowel)
  }

  plain.words().list().map(word => Text(word)).sorted_by(word => sorting_key(word)).join(" ")
}

// Everyone who stands, list by list and from the top of each.
pub fn candidates_of(slates: [Slate]) -> List<Candidate> {
  claim are_in_ballot_order(result) and skip_no_place(result)
  claim every candidate in result {
    candidate.list < slates.size
      and slates[candidate.list].people.get(candidate.place - 1) is some(person)
      and person.name == candidate.name
      and person.gender == candidate.gender
      and identity_of(person.name) == candidate.identity
  }

  claim every list, slate in slates {
    every at in 0..slate.people.size {
      any c in result { c.list == list and c.place == at + 1 }
    }
  }

  claim result.size == slates.sum(slate => Int(slate.people.size))

  var candidates = List<Candidate>()
  for list, slate in slates {
    for at, person in slate.people {
      invariant every c in candidates { c.list < list or (c.list == list and c.place <= at) }

      (name, gender) = (person.name, person.gender)
      candidates.push(Candidate { list, place: at + 1, name, identity: identity_of(name), gender })
    }
  }

  candidates
}

pub fn has_namesakes(candidates: [Candidate]) -> Bool {
  claim result == not are_different_people(candidates)

  var seen = Set<Text>()
  for at, candidate in candidates {
    invariant every identity: Text {
      seen.has(identity) == any c in candidates[..at] { c.identity == identity }
    }

    if seen.has(candidate.identity) { return true }
    seen.add(candidate.identity)
  }

  false
}
