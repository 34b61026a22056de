// The small pieces of wording that the page and the record share. The page is in English, and the
// record can be in German too, since that's what a labor court will read.
import json { Json }
import time
import ../rules/candidates { Candidate, Gender }
import ../rules/contest { Contest }
import ../rules/quotient { Quotient }

pub table Language | label: Str | code: Literal {
  english          | "English"  | "en"
  german           | "Deutsch"  | "de"
}

pub Language is Json

// A section sign is kept on the same line as its number.
pub fn Language.pick(self, english: Str, german: Str) -> Text {
  (if self == :english { english } else { german }).replace("§ ", "§\u{a0}")
}

pub fn gender_label(gender: Gender, language: Language) -> Text {
  match gender {
    :woman => language.pick("Woman", "weiblich")
    :man => language.pick("Man", "männlich")
    :diverse => language.pick("Diverse", "divers")
  }
}

pub fn seat_count(seats: Int, language: Language) -> Text {
  language.pick(seats.with_noun("seat", "seats"), seats.with_noun("Sitz", "Sitze"))
}

pub fn list_title(contest: Contest, list: Size, language: Language) -> Text {
  "{language.pick("List", "Liste")} {list + 1} ({contest.list_names[list]})"
}

// The whole part, and what's left in lowest terms, so that equal quotients also look the same.
pub fn parts_of(quotient: Quotient) -> (Text, Text) {
  (whole, left) = quotient.mixed()
  if left == 0 { return ("{whole}", "") }
  common = greatest_common_divisor(quotient.divisor, left)
  (if whole == 0 { "" } else { "{whole}" }, "{left / common}/{quotient.divisor / common}")
}

fn greatest_common_divisor(a: Int, b: Int) -> Int {
  if b == 0 { a } else { greatest_common_divisor(b, a % b) }
}

// Such as "148 ÷ 3 = 49 1/3", with spaces that keep it on one line.
pub fn division(quotient: Quotient) -> Text {
  (whole, fraction) = parts_of(quotient)
  value = "{whole} {fraction}".trim()
  "{quotient.votes} ÷ {quotient.divisor} = {value}".replace(" ", "\u{a0}")
}

const months = [
  "January", "February", "March", "April", "May", "June", "July", "August", "September", "October",
  "November", "December",
]

// Dates and shares follow the record's language, so that it reads the same on every device.
pub fn date_text(date: time.Date, language: Language) -> Text {
  language.pick(
    "{date.day} {months[date.month - 1]} {date.year}",
    "{date.day.zero_pad(2)}.{date.month.zero_pad(2)}.{date.year}",
  )
}

pub fn percent_text(percent: F64, language: Language) -> Text {
  digits = percent.to_fixed(1)
  language.pick("{digits}%", "{digits.replace(".", ",")}\u{a0}%")
}
