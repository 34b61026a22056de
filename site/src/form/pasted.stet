// Reads a ranked list that was copied from a spreadsheet or a document, one person to a line.
import unicode
import ../rules/candidates { Gender }
import ./typed { tidy }

pub data PastedPerson { name: Text, gender: Gender? }

table gender_called(word: Str) -> Gender? {
  "w" or "f" or "woman" or "female" or "weiblich" or "frau" => :woman
  "m" or "man" or "male" or "männlich" or "mann" or "herr" => :man
  "d" or "x" or "diverse" or "divers" => :diverse
  else                                => none
}

// A gender is never guessed from a name. If a line doesn't end in one, it's left to be chosen.
pub fn read_people(text: Str) -> List<PastedPerson> {
  text.lines().map(line => read_person(line)).filter(person => not person.name.is_empty())
}

fn read_person(line: Str) -> PastedPerson {
  person = without_number(tidy(line))
  start = person.bytes.find_last_where(byte => byte is '\t' | ';' | ',' | '(')
  if start is some(at) {
    word = unicode.lower(tidy(person[at + 1..].replace(")", "")))
    if gender_called(word) is some(gender) {
      return PastedPerson { name: spaced(person[..at]), gender }
    }
  }

  PastedPerson { name: spaced(person), gender: none }
}

// Drops the rank from "3. Anna Berg". The order of the lines is what counts.
fn without_number(line: Str) -> Text {
  end = line.bytes.find_where(byte => not byte.is_digit()) else return ""
  if end > 0 and line[end] is '.' | ')' | '\t' | ';' | ',' | ' ' { line[end + 1..] } else { line }
}

fn spaced(name: Str) -> Text {
  name.replace(";", " ").words().list().map(word => Text(word)).join(" ")
}
