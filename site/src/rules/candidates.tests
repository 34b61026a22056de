import random

fn has_a_repeat(first: Str, second: Str) -> Bool {
  has_namesakes(candidates_of([
    Slate { name: "A", people: [Person { name: first, gender: :woman }] },
    Slate { name: "B", people: [Person { name: second, gender: :man }] },
  ]))
}

test "the same name is noticed, whatever its case, its spacing or its accents' encoding" {
  expect has_a_repeat("Jörg Özdemir", "JÖRG  ÖZDEMIR ")
  expect has_a_repeat("Jörg", "Jo\u{308}rg")
}

test "the same name is noticed with its surname first, or with its umlauts spelled out" {
  expect has_a_repeat("Müller-Weiß, Jörg", "Joerg Mueller Weiss")
}

test "a Turkish name is noticed in capitals too" {
  expect has_a_repeat("Cem Yıldız", "CEM YILDIZ")
  expect has_a_repeat("İpek Şahin", "ipek şahin")
}

test "the same name is noticed with any dash or space that a word processor has" {
  dash = each(
    "\u{2010}",
    "\u{2011}",
    "\u{2012}",
    "\u{2013}",
    "\u{2014}",
    "\u{2212}",
    "\u{a0}",
    "\u{3000}",
  )
  expect has_a_repeat("Anna-Lena Berg", "Anna{dash}Lena Berg")
}

test "the same name is noticed with a pasted character in it that can't be seen" {
  hidden = each(
    "\u{ad}",
    "\u{200b}",
    "\u{200c}",
    "\u{200d}",
    "\u{200e}",
    "\u{200f}",
    "\u{2060}",
    "\u{feff}",
  )
  expect has_a_repeat("Jens Hartmann", "Jens Hart{hidden}mann")
}

test "names that only look alike are different people" {
  for other in ["Jan Maier", "Jana Meier", "Jan Meier Meier", "Jan", "Nja Meier"] {
    expect not has_a_repeat("Jan Meier", other)
  }
}

test "namesakes can be told apart by a year of birth" {
  expect not has_a_repeat("Jan Meier (1971)", "Jan Meier (1988)")
}

// Each row is one word of a name, in the ways that a passport, a payroll or a typist has it.
const words: List<List<Text>> = [
  ["Goran", "GORAN"],
  ["Petrović", "Petrovic", "PETROVIĆ", "Petrovic\u{301}"],
  ["Özdemir", "Oezdemir", "Ozdemir", "ÖZDEMİR"],
  ["Güell", "Gueell", "Guell"],
  ["Bär", "Baer", "Bar"],
  ["Weiß", "Weiss", "WEIẞ"],
  ["Ștefan", "Ştefan", "Stefan"],
  ["Łukasz", "Lukasz"],
  ["Søren", "Soeren", "Sören", "Soren"],
  ["Đorđe", "Dorde"],
  ["Nguyễn", "Nguyen"],
  ["René", "Rene", "Renè"],
  ["O’Brien", "O'Brien", "O´Brien", "O`Brien", "OʼBrien"],
  ["J.", "J"],
  ["(1971)", "1971", "*1971", "[1971]"],
]

// Writes the name that has these rows' words, in any order and with any mark between them.
fn written(rows: [Int], edit rng: random.Rng) -> Text {
  var spelled = List<Text>()
  for row in rows { spelled.push(words[row][rng.below(words[row].size)]) }
  rng.shuffle(edit spelled)
  spelled.join([" ", ", ", "; ", "-", " / ", "\t"][rng.below(6)])
}

test "two names are one person's just when they have the same words, however those are written" {
  var rng = random.new(u64(each(0..400)))
  var rows = List.filled_by(words.size, row => Int(row))
  rng.shuffle(edit rows)
  name = written(rows[..3], edit rng)
  expect has_a_repeat(name, written(rows[..3], edit rng))
  expect not has_a_repeat(name, written(rows[1..4], edit rng))
}

test "namesakes can be told apart by a whole date of birth" {
  expect not has_a_repeat("Jan Meier, 01.02.1971", "Jan Meier, 02.01.1971")
}
