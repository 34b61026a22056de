// Doubts about the rules that were entered. None of them stops the count, since the committee is
// bound by its election notice, and the law has exceptions.
import ../rules/ballots { Count }
import ../rules/candidates { Gender }
import ../rules/statute { council_size, least_seats }
import ./form { Form }
import ./review { read_seats }
import ./typed { is_blank, read_count }

pub data Advice { agrees: Bool, text: Text }

pub fn advice_on(form: Form) -> List<Advice> {
  seats = read_seats(form.seats) else return []
  var found = List<Advice>()
  if seats % 2 == 0 {
    found.push(Advice { agrees: false, text: "Councils have an odd number of seats (§ 9 BetrVG)." })
  }

  headcounts = [form.women_employed else "", form.men_employed else ""]
  if read_count(headcounts[0]) is some(women) and read_count(headcounts[1]) is some(men) {
    found.push(on_size(seats, Int(women) + men))
    found.push(on_minimum(form, seats, women, men))
  } else if headcounts.any(text => not is_blank(text) and read_count(text) is none) {
    found.push(Advice { agrees: false, text: "Enter both headcounts as whole numbers." })
  }

  found
}

fn on_size(seats: Int, employees: Int) -> Advice {
  size = council_size(employees)
  Advice {
    agrees: size == seats,
    text: "For {employees.with_noun("employee", "employees")}, § 9 BetrVG gives {size.with_noun("seat", "seats")}.",
  }
}

fn on_minimum(form: Form, seats: Count, women: Count, men: Count) -> Advice {
  // Having no minimum comes to the same as a minimum of 0.
  given = if form.minority?.gender is none { 0 } else { read_count(form.minimum) else -1 }
  if seats < 3 or women == men {
    return Advice {
      agrees: given == 0,
      text: "There’s no minimum with fewer than 3 seats, or with as many women as men (§ 15(2) BetrVG).",
    }
  }

  (gender, group) = if women < men { (Gender.woman, "women") } else { (Gender.man, "men") }
  (least, is_tied) = least_seats(min(women, men), max(women, men), seats)
  by_lots = if is_tied { ", or {least + 1} if they won the drawing of lots" } else { "" }
  Advice {
    agrees: (given == 0 or form.minority?.gender == gender)
      and (given == least or (is_tied and given == least + 1)),
    text: "For this council, § 5 WO gives {group} at least {least.with_noun("seat", "seats")}{by_lots}.",
  }
}
