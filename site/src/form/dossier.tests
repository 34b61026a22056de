import ./drawings { withdraw_drawing }
import ./elections { date_of, drawn_example, sign_as, signed }
import ./examples { tied_example, worked_example }

test "it takes the chair and one other member, in either order" {
  for (members, is_signed) in [
    ([1, 1], false),
    ([2, 3], false),
    ([1, 99], false),
    ([1, 3], true),
    ([2, 1], true),
  ] {
    var dossier = Dossier(worked_example())
    for member in members { sign_as(edit dossier, member) }
    expect dossier.is_signed() == is_signed
  }
}

test "an open tie, a gap, a sum that's off or a count that's still to come can't be signed" {
  for form in [
    tied_example(),
    Form { ..worked_example(), counted_on: none },
    Form { ..worked_example(), spoiled: "8" },
    Form { ..worked_example(), counted_on: time.Date.parse("2026-04-24") },
  ] {
    var dossier = Dossier(form)
    expect not sign_as(edit dossier, 1) and not dossier.is_locked()
  }
}

test "one signature locks the form until it's reopened" {
  var dossier = Dossier(worked_example())
  sign_as(edit dossier, 2)
  expect not dossier.revise(tied_example())
  dossier.reopen()
  expect dossier.revise(tied_example()) and dossier.signatures.is_empty()
}

test "signatures don't carry over to a saved form that was altered" {
  saved = json.encode(signed(worked_example()))
  expect json.decode<Dossier>(saved).is_signed()
  expect not json.decode<Dossier>(saved.replace("Markus Vogel", "Markus Fogel")).is_signed()
}

test "no word or digit of a signed form can be changed in its file and leave it signed" {
  dossier =
    signed(Form { ..drawn_example(), women_employed: "200", men_employed: "89", incidents: "None" })

  saved = json.encode(dossier)

  var altered = List<Text>()
  for (from, to) in [("woman", "man"), ("men", "women"), ("last_seat", "receiving")] {
    altered.push(saved.replace_first("\"{from}\"", "\"{to}\""))
  }

  for at, byte in saved.bytes {
    if byte is '0'..='9' | 'a'..='z' {
      altered.push("{saved[..at]}{if byte == '1' { 2 } else { 1 }}{saved[at + 1..]}")
    }
  }

  forgeries =
    altered.filter_map(text => json.try_decode<Dossier>(text)).filter(it => it.form != dossier.form)
  expect dossier.is_signed() and forgeries.size > 200
  expect forgeries.all(it => it.valid_signatures().is_empty())
}

// If this changes, every record that has been signed loses its signatures.
test "a form's check code stays the same from one version of the page to the next" {
  expect check_code(Form.blank()) == "1CCF-DEB0-DCC2-388C-56FD"
  expect check_code(drawn_example()) == "5623-C41C-763A-4E54-8554"

  var earlier = drawn_example()
  earlier.drawings[0].slips = none
  expect check_code(earlier) == "E8B6-EEAC-A6B2-C678-477E"
}

test "a form that nobody could sign doesn't count as signed, whatever its file says" {
  form = each(tied_example(), Form { ..worked_example(), counted_on: none })
  signed_on = date_of("2026-03-19")
  signatures = [1, 2].map(member => Signature { member, signed_on, code: check_code(form) })
  expect not json.decode<Dossier>(json.encode(Dossier { form, signatures })).is_signed()
}

// The claim on Dossier rests on this check.
test "a drawing isn't kept if it's dropped, reworded, made to fall otherwise or revived" {
  var before = drawn_example()
  expect withdraw_drawing(edit before, 0, "Misread") and keeps_drawings(drawn_example(), before)

  var after = copy before
  match each(0..7) {
    0 => after.drawings.clear()
    1 => after.drawings[0].withdrawn_because = none
    2 => after.drawings[0].withdrawn_because = "Another reason"
    3 => after.drawings[0].slips = none
    4 => after.drawings[0].drawn_by = "Someone else"
    5 => after.drawings[0].draw.tie.quotients[1].votes = 61
    else => after.drawings[0].draw.drawn = before.drawings[0].draw.tie.quotients[1..]
  }

  expect keeps_drawings(before, before) and not keeps_drawings(before, after)
}
