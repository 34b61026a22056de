import random

test "a gender is read after a comma, a tab, a semicolon or a bracket" {
  line = each(
    "Anna Berg, w",
    "Anna\tBerg\tF",
    "3. Anna Berg (weiblich)",
    "3;Anna;Berg;Frau",
    "3\tAnna Berg\tw\t",
  )
  expect read_people(line) == [Newcomer { name: "Anna Berg", gender: :woman }]
}

test "a line that doesn't end in a gender is all name" {
  name = each("Berg, Anna", "Thomas Mann", "Jan Meier (1971)", "Anna Berg, M.")
  expect read_people(name) == [Newcomer { name, gender: none }]
}

test "the lines keep their order, and empty ones are skipped" {
  people = read_people("2. Öz, MÄNNLICH\r\n\r\n3.\n4. Kim, d\n")
  expect people
    == [Newcomer { name: "Öz", gender: :man }, Newcomer { name: "Kim", gender: :diverse }]
}

test line_out_of_order {
  "3. Anna\n1. Jens\n2. Otto\n1. Kim" => "1. Jens"
  "2. Anna\nJens\n 02) Otto\r\n"      => "02) Otto"
  "3\nAnna\n1\nJens"                  => "1"
  "Anna\n\n7. Jens\n1st Otto"         => none
}

test "any text can be pasted" (text: Text) { expect read_people(text).size <= text.lines().size }

test "each word for a gender is read as that gender" {
  for (gender, words) in [
    (Gender.woman, "w f woman female weiblich Frau"),
    (Gender.man, "m man male männlich Mann Herr"),
    (Gender.diverse, "d diverse divers"),
  ] {
    for word in words.words() {
      expect read_people("Kim Berg, {word}") == [Newcomer { name: "Kim Berg", gender }]
    }
  }
}

test "Erika Mann keeps her surname, and isn't taken for a man" {
  expect read_people("Anna\tBerg\nErika\tMann")[1] == Newcomer { name: "Erika Mann", gender: none }
}

// Any word for a gender that someone may have as a name is among these surnames.
const first_names = ["Erika", "Anna Maria", "Jörg", "Kim"]
const surnames = ["Berg", "von Kaya", "Mann", "Herr", "Frau", "Man", "Male", "MANN"]

const gender_words = [
  ["w", "m", "d"],
  ["Frau", "Herr", "divers"],
  ["Frau", "Mann", "D"],
  ["female", "male", "diverse"],
]

test "a sheet's rows come back with their whole names, and with just the genders that it gives" {
  var rng = random.new(u64(each(0..400)))
  (mark, has_genders) = (["\t", ";"][rng.below(2)], rng.below(2) == 0)
  words = gender_words[rng.below(gender_words.size)]

  // The first row is an ordinary one. The headings, if they're there, are a row to be removed.
  var lines = List<Text>(), expected = List<Newcomer>()
  if rng.below(2) == 0 {
    lines.push("Vorname{mark}Name")
    expected.push(Newcomer { name: "Vorname Name", gender: none })
  }

  for row in 0..2 + rng.below(5) {
    (first, last) = (first_names[rng.below(4)], surnames[rng.below(if row == 0 { 2 } else { 8 })])
    at = rng.below(3)
    line = "{first}{mark}{last}"
    lines.push(if has_genders { "{line}{mark}{words[at]}" } else { line })
    gender = if has_genders { some(Gender.all[at]) } else { none }
    expected.push(Newcomer { name: "{first} {last}", gender })
  }

  expect read_people(lines.join("\n")) == expected
}

test "a word that may be a surname is a gender only after a whole name" {
  expect read_people("Erika;Mann") == [Newcomer { name: "Erika Mann", gender: none }]
  expect read_people("Erika Berg;Frau\nOtto Kay;Mann").map(person => person.gender)
    == [some(:woman), some(:man)]
}

// In order of size, which isn't their order as text. The last two are too large for an Int.
const ranks = [
  "0", "1", "2", "09", "10", "011", "100", "9999999999999999999", "10000000000000000000",
]

test "a sheet is read whole if its numbers rise, and otherwise not at all" {
  var rng = random.new(u64(each(0..400)))
  var lines = List<Text>(), names = List<Text>(), numbered = List<Int>()
  for row in 0..1 + rng.below(5) {
    name = "Anna Berg-{row}"
    names.push(name)
    if rng.below(4) == 0 {
      lines.push(name)
      continue
    }

    rank = rng.below(ranks.size)
    numbered.push(rank)
    lines.push(
      "{["", " "][rng.below(2)]}{ranks[rank]}{[". ", ")", "\t", ";", ",", " "][rng.below(6)]}{name}"
    )
  }

  do_rise = numbered == numbered.sorted() and Set.of(numbered).size == numbered.size
  expect read_people(lines.join("\n")).map(person => person.name)
    == if do_rise { names } else { [] }
}

test "an x alone in a column isn't a gender, and doesn't hide one" {
  (line, name, gender): (Str, Str, Gender?) = each(
    ("1\tAnna Berg\tw\tx", "Anna Berg", some(Gender.woman)),
    ("Kim Berg, x", "Kim Berg", none),
    ("Kim Berg (x)", "Kim Berg", none),
    ("Kim Berg, d", "Kim Berg", some(Gender.diverse)),
    ("Malcolm X, m", "Malcolm X", some(Gender.man)),
  )
  expect read_people(line) == [Newcomer { name, gender }]
}

test "ticks in any columns change nothing about how a sheet is read, or whether it's in order" {
  var rng = random.new(u64(each(0..600)))
  mark = ["\t", ";", ",", ", "][rng.below(4)]
  var plain = List<Text>(), ticked = List<Text>()
  for row in 0..1 + rng.below(4) {
    (first, last) = (first_names[rng.below(4)], surnames[rng.below(8)])
    var columns: List<Text> = if rng.below(2) == 0 { [first, last] } else { ["{first} {last}"] }
    if rng.below(2) == 0 { columns.insert(0, "{2 * row + rng.below(4)}") }
    if rng.below(3) > 0 { columns.push(gender_words[rng.below(4)][rng.below(3)]) }
    if rng.below(4) == 0 { columns.insert(rng.below(columns.size + 1), "") }
    plain.push(columns.join(mark))
    for _ in 0..rng.below(3) {
      columns.insert(rng.below(columns.size + 1), ["x", "X", " x\u{a0}"][rng.below(3)])
    }

    ticked.push(columns.join(mark))
  }

  expect read_people(ticked.join("\n")) == read_people(plain.join("\n"))
  expect (line_out_of_order(ticked.join("\n")) is none)
    == (line_out_of_order(plain.join("\n")) is none)
}
