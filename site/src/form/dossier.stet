// The form with its signatures, and the declines and corrections that follow them. Whoever signs,
// signs one exact form.
import codec
import json { Json }
import sha256
import time
import ../rules/candidates { Candidate }
import ../rules/selection { Draw, is_drawing_for }
import ./corrections { Correction, names_of }
import ./declines { Decline, TiedDecline, aftermath_of, keeps_declines, members_and_reserves }
import ./drawings { can_record, has_present_names, new_drawing, proceedings_of, withdraw }
import ./form { Form, keeps_drawings, row_of }
import ./review { review }
import ./soundness { has_heading, is_sound }
import ./typed { is_blank, tidy }

// `member` is a committee member's id, and `code` is the check code of the form that they signed.
pub data Signature is Json { member: Int, signed_on: time.Date, code: Text }

pub type Dossier {
  pub readonly form: Form,
  pub readonly signatures: List<Signature> = [],
  pub readonly declines: List<Decline> = [],
  pub readonly corrections: List<Correction> = [],
}
  // Nothing changes under a signature. The signatures have to be withdrawn first.
  claim every method { (old @signatures).is_empty() or @form == old @form }
  // No change to the form loses a drawing, or alters what one says.
  claim every method { keeps_drawings(old @form, @form) }
  // No signature is ever added with a date before the count's.
  claim every method {
    every signature in @signatures {
      (old @signatures).has(signature)
        or (@form.counted_on is some(day) and day <= signature.signed_on)
    }
  }
  // No decline is ever edited or erased, and neither is any of its drawings.
  claim every method { keeps_declines(old @declines, @declines) }
  // The declines change only under a signed record, which then stays just as it is.
  claim every method {
    @declines == old @declines
      or ((old self).is_signed() and @form == old @form and @signatures == old @signatures)
  }
  // No correction is ever edited or erased.
  claim every method {
    (old @corrections).size <= @corrections.size
      and @corrections[..(old @corrections).size] == old @corrections
  }
  // One is added only under a signed record, and then nothing else changes.
  claim every method {
    @corrections == old @corrections
      or ((old self).is_signed() and self == Dossier { ..old self, corrections: @corrections })
  }

pub Dossier is Json

pub fn Dossier.new(form: Form) -> Dossier { Dossier { form } }

// It's printed on the record, so that a sheet of paper can be matched with a saved file.
pub fn check_code(form: Form) -> Text { code_of(json.encode(form)) }

// It's printed on the addendum and the notice, and covers the declines and the corrections as well
// as the form. Without corrections, it has to match papers that were printed before there were any.
pub fn Dossier.second_code(self) -> Text {
  corrections = if @corrections.is_empty() { "" } else { json.encode(@corrections) }
  code_of(json.encode(@form) + json.encode(@declines) + corrections)
}

fn code_of(text: Str) -> Text {
  digits = codec.hex(sha256.sha256(text)).upper_ascii()
  List.filled_by(5, at => Text(digits[at * 4..at * 4 + 4])).join("-")
}

pub fn is_ready_to_sign(form: Form) -> Bool {
  claim result
    == (is_sound(form) and has_heading(form) and proceedings_of(form)?.open_tie() is none)

  review(form).problems.is_empty() and proceedings_of(form)?.council() is not none
}

pub fn is_before_count(form: Form, today: time.Date) -> Bool {
  form.counted_on is some(day) and today < day
}

pub fn Dossier.is_locked(self) -> Bool { not @signatures.is_empty() }

// Returns false, and changes nothing, once anyone has signed.
pub fn Dossier.revise(edit self, form: Form) -> ignorable Bool {
  require keeps_drawings(@form, form)
  claim result == (old @signatures).is_empty()
  claim if result { @form == form }
  claim @signatures == old @signatures

  if @is_locked() { return false }
  @form = form
  true
}

// `code` is that of the form which the member was shown. Another tab may have changed it since.
pub fn Dossier.sign(edit self, member: Int, code: Str, signed_on: time.Date) -> ignorable Bool {
  claim @form == old @form
  claim result
    == (is_ready_to_sign(@form)
      and @form.counted_on is some(day)
      and day <= signed_on
      and code == check_code(@form)
      and (any other in @form.committee { other.id == member })
      and every signature in old @signatures { signature.member != member })
  claim if result {
    @signatures == old @signatures + [Signature { member, signed_on, code }]
  } else {
    @signatures == old @signatures
  }

  if not is_ready_to_sign(@form) or code != check_code(@form) { return false }
  if is_before_count(@form, signed_on) { return false }
  if not @form.committee.any(other => other.id == member) { return false }
  if @signatures.any(signature => signature.member == member) { return false }
  @signatures.push(Signature { member, signed_on, code })
  true
}

pub fn Dossier.reopen(edit self) {
  claim @signatures.is_empty() and @form == old @form

  @signatures.clear()
}

// A signature stops counting if the saved form has been altered by hand.
pub fn Dossier.valid_signatures(self) -> List<Signature> {
  claim every signature: Signature {
    result.has(signature) == (@signatures.has(signature) and signature.code == check_code(@form))
  }

  if not @is_locked() { return [] }
  code = check_code(@form)
  @signatures.filter(signature => signature.code == code)
}

spec fn Dossier.has_signed(self, member: Int) -> Bool {
  any signature in @signatures {
    signature.member == member and signature.code == check_code(@form)
  }
}

// The chair and at least one other member have to sign (§ 16(2) WO).
pub fn Dossier.is_signed(self) -> Bool {
  claim result
    == (is_ready_to_sign(@form)
      and @form.committee.first() is some(first)
      and @has_signed(first.id)
      and any other in @form.committee { other.id != first.id and @has_signed(other.id) })

  chair = @form.committee.first() else return false
  signers = @valid_signatures().map(signature => signature.member)
  signers.has(chair.id)
    and @form.committee.any(member => member.id != chair.id and signers.has(member.id))
    and is_ready_to_sign(@form)
}

pub fn Dossier.decline(
  edit self,
  person: Candidate,
  declined_on: time.Date,
  today: time.Date,
) -> ignorable Bool {
  claim result
    == ((old self).is_signed()
      and @form.counted_on is some(day)
      and day <= declined_on <= today
      and proceedings_of(@form) is some(proceedings)
      and members_and_reserves(@form, proceedings.contest, old @declines).has(person))
  claim if result {
    row_of(@form, person) is some(nominee_id)
      and names_of(@form, @corrections)?.row_for(person).name is some(name)
      and @declines == old @declines + [Decline { nominee_id, name, declined_on }]
  } else {
    @declines == old @declines
  }

  if not @is_signed() or is_before_count(@form, declined_on) or declined_on > today { return false }
  proceedings = proceedings_of(@form) else panic("a signed form is counted")
  if not members_and_reserves(@form, proceedings.contest, @declines).has(person) { return false }
  names = names_of(@form, @corrections) else panic("a signed form is counted")
  row = names.row_for(person)
  @declines.push(Decline { nominee_id: row.id, name: row.name, declined_on })
  true
}

pub fn Dossier.withdraw_decline(edit self, at: Size, reason: Str) -> ignorable Bool {
  claim result
    == ((old self).is_signed()
      and not is_blank(reason)
      and (old @declines).get(at) is some(was)
      and was.withdrawn_because is none)
  claim if result { @declines[at].withdrawn_because == tidy(reason) }
  claim every other, decline in @declines {
    (result and other == at) or (old @declines).get(other) == decline
  }

  if not @is_signed() or at >= @declines.size { return false }
  withdraw(edit @declines[at].withdrawn_because, reason)
}

// Returns false unless the drawing settles the tie that holds up the declines now.
pub fn Dossier.draw_for_decline(
  edit self,
  draw: Draw,
  drawn_by: Str,
  method: Str,
) -> ignorable Bool {
  claim result
    == ((old self).is_signed()
      and aftermath_of(@form, old @declines)?.open_tie() is some(open)
      and is_drawing_for(draw, open)
      and not is_blank(drawn_by)
      and not is_blank(method))
  claim result or @declines == old @declines

  // It's added to the decline that's tied, with the names that its lists have then.
  claim if result and aftermath_of(@form, old @declines) is some(before) {
    @declines.size == (old @declines).size and every at, was in old @declines {
      if at + 1 == before.effects.size {
        @declines[at].drawings.last() is some(added)
          and @declines[at] == Decline { ..was, drawings: was.drawings + [added] }
          and added.draw == draw
          and has_present_names(@form, added)
      } else {
        @declines[at] == was
      }
    }
  }

  if not @is_signed() { return false }
  TiedDecline { at, tie } = aftermath_of(@form, @declines)?.tied_decline() else return false
  if not can_record(tie, draw, drawn_by, method) { return false }
  @declines[at].drawings.push(new_drawing(@form, draw, drawn_by, method))
  true
}

// `at` is the decline's position, and `number` is the drawing's among its own.
pub fn Dossier.withdraw_decline_drawing(
  edit self,
  at: Size,
  number: Size,
  reason: Str,
) -> ignorable Bool {
  claim result
    == ((old self).is_signed()
      and not is_blank(reason)
      and (old @declines).get(at)?.drawings.get(number) is some(was)
      and was.withdrawn_because is none)
  claim if result {
    @declines[at].drawings[number].withdrawn_because == tidy(reason)
  } else {
    @declines == old @declines
  }

  if not @is_signed() or @declines.get(at)?.drawings.get(number) is none { return false }
  withdraw(edit @declines[at].drawings[number].withdrawn_because, reason)
}

// `person` is a member or a reserve, as the record has them.
pub fn Dossier.correct(edit self, person: Candidate, typed: Str) -> ignorable Bool {
  claim result
    == ((old self).is_signed()
      and proceedings_of(@form) is some(proceedings)
      and members_and_reserves(@form, proceedings.contest, @declines).has(person)
      and names_of(@form, old @corrections) is some(names)
      and names.objection(person, typed) is none)
  claim if result {
    row_of(@form, person) is some(nominee_id)
      and names_of(@form, old @corrections)?.row_for(person).name is some(old_name)
      and @corrections
        == old @corrections
          + [Correction { nominee_id, in_form: person.name, old_name, new_name: tidy(typed) }]
  } else {
    @corrections == old @corrections
  }

  // It moves nobody: the members, the reserves and any open tie are as they were.
  claim aftermath_of(@form, @declines) == aftermath_of(old @form, old @declines)

  // That person then has the new name, and nobody else's changes.
  claim if result
      and names_of(@form, old @corrections) is some(before)
      and names_of(@form, @corrections) is some(after) {
    (any row in before.rows { row.person != person and row_of(@form, person) == row.id })
      or every at, was in before.rows {
        after.rows[at].name == if was.person == person { tidy(typed) } else { was.name }
      }
  }

  if not @is_signed() { return false }
  proceedings = proceedings_of(@form) else panic("a signed form is counted")
  if not members_and_reserves(@form, proceedings.contest, @declines).has(person) { return false }
  names = names_of(@form, @corrections) else panic("a signed form is counted")
  if names.objection(person, typed) is not none { return false }
  row = names.row_for(person)
  @corrections.push(Correction {
    nominee_id: row.id,
    in_form: person.name,
    old_name: row.name,
    new_name: tidy(typed),
  })

  prove @corrections[..@corrections.size - 1] == old @corrections
  true
}
