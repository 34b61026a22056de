// Reads what people type.
import unicode
import ../rules/ballots { Count }

// Accepts "1250", and "1.250", "1,250" or "1 250", since no count has decimals. In "1.250,000" the
// second mark can only be a decimal one, so two kinds of mark are refused.
pub fn read_count(text: Str) -> Count? {
  typed = unicode.trim(text)
  mark: u8 = if typed.has(',') { ',' } else if typed.has(' ') { ' ' } else { '.' }
  groups = typed.split(mark).list().map(it => Text(it))
  first = try groups.first()
  is_grouped = 1 <= first.size <= 3
    and not first.starts_with("0")
    and groups[1..].all(group => group.size == 3)
  if groups.size > 1 and not is_grouped { return none }
  Count.of(try groups.join("").parse_digits(10))
}

// The text without the space around it.
pub fn tidy(text: Str) -> Text { unicode.trim(text) }

pub fn is_blank(text: Str) -> Bool { unicode.trim(text).is_empty() }
