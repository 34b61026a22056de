// Reads a ranked list that was copied from a spreadsheet or a document, one person to a line.
import unicode
import ../rules/candidates { Gender }
import ./rows { Newcomer }
import ./typed { tidy }

table gender_called(word: Str) -> Gender? {
  "w" or "f" or "woman" or "female" or "weiblich" or "frau" => :woman
  "m" or "man" or "male" or "männlich" or "mann" or "herr" => :man
  "d" or "diverse" or "divers" => :diverse
  else                         => none
}

// These words for a gender are people's names too.
const also_surnames: List<Text> = ["frau", "herr", "male", "man", "mann"]

// The first line whose number isn't higher than that of the numbered line before it.
pub fn line_out_of_order(text: Str) -> Text? {
  var before: (Size, Text)? = none
  for line in text.lines() {
    digits = split_number(without_ticks(line)).0 else continue

    // They're compared as digits, so that no number is too long.
    number = (digits.size, digits)
    if before is some(earlier) and number <= earlier { return tidy(line) }
    before = number
  }

  none
}

// The order of the lines is the ranking, so nobody is read if their numbers give another.
// A gender is never guessed from a name. If a line doesn't end in one, it's left to be chosen.
pub fn read_people(text: Str) -> List<Newcomer> {
  if line_out_of_order(text) is not none { return [] }
  lines = text.lines()
    .map(line => split_number(without_ticks(line)).1)
    .filter(line => not line.is_empty())
  all_have_genders = lines.all(line => gender_called(split_last_column(line).1) is not none)
  lines
    .map(line => read_person(line, all_have_genders))
    .filter(person => not person.name.is_empty())
}

fn read_person(line: Str, all_have_genders: Bool) -> Newcomer {
  (name, word) = split_last_column(line)

  // "Erika;Mann" has no gender. "Otto;Berg;Mann" has, and so has "Otto Berg;Mann" among its like.
  has_two_columns = name.bytes.any(byte => parts_columns(byte))
  is_whole_name = has_two_columns or (all_have_genders and name.has(' '))
  if gender_called(word) is some(gender) and (is_whole_name or not also_surnames.has(word)) {
    return Newcomer { name: spaced(name), gender }
  }

  Newcomer { name: spaced(line), gender: none }
}

fn parts_columns(byte: u8) -> Bool { byte is '\t' | ';' | ',' }

// An x alone in a column, or in a last bracket, is a tick whose heading isn't known. So the line is
// read as if that column weren't there.
fn without_ticks(line: Str) -> Text {
  var kept = List<Text>(), start = 0
  for end in 0..=line.size {
    if end < line.size and not parts_columns(line[end]) { continue }

    // Each column but the first is kept with the mark before it.
    if tidy(line[start..end]) is not "x" | "X" {
      kept.push(line[if kept.is_empty() { start } else { start - 1 }..end])
    }

    start = end + 1
  }

  rest = tidy(kept.join(""))
  (before, last) = split_last_column(rest)
  if last == "x" { before } else { rest }
}

// What comes before the last column or bracket, and the word in that, in lower case.
fn split_last_column(line: Str) -> (Text, Text) {
  at = line.bytes.find_last_where(byte => parts_columns(byte) or byte == '(') else return (line, "")
  (tidy(line[..at]), unicode.lower(tidy(line[at + 1..].replace(")", ""))))
}

// The rank in "03. Anna Berg", without its leading zeros, and the rest of the line.
fn split_number(line: Str) -> (Text?, Text) {
  end = line.bytes.find_where(byte => not byte.is_digit()) else line.size
  is_marked = end == line.size or line[end] is '.' | ')' | '\t' | ';' | ',' | ' '
  if end == 0 or not is_marked { return (none, line) }
  start = line.bytes.find_where(byte => byte != '0') else end
  (Text(line[start..end]), line[min(end + 1, line.size)..])
}

fn spaced(name: Str) -> Text {
  name.replace(";", " ").words().list().map(word => Text(word)).join(" ")
}
