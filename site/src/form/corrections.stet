// Names that are corrected after the record is signed. The count and the declines never see them,
// so a correction can't move anyone. It only changes what a row is called.
import json { Json }
import ../rules/candidates { Candidate, identity_of }
import ./form { Form, row_of }
import ./review { review }
import ./soundness { is_sound }
import ./typed { is_blank, tidy }

// It follows the row with this id, for as long as the form calls that row `in_form`. `old_name` is
// what it replaced, which may have been an earlier correction's.
pub data Correction is Json { nominee_id: Int, in_form: Text, old_name: Text, new_name: Text }

// What comes of one correction. `name_taken` means that a reopened form gave it to someone else.
pub type CorrectionStatus = applies | row_removed | row_retyped | name_taken

pub data ListedCorrection { correction: Correction, status: CorrectionStatus }

// `person` is the candidate as the record has them, and `name` is what they're called now.
pub data Row { id: Int, person: Candidate, name: Text, identity: Text }

// Why a row can't be given a name.
pub type Objection = blank | unchanged | taken(by: Row)

// What each candidate is called, and what came of each correction.
pub type Names { pub readonly rows: List<Row>, pub readonly listed: List<ListedCorrection> }
  // No two candidates have names that are taken for one, so nobody is shown in two places.
  claim every row in @rows { row.identity == identity_of(row.name) }
  claim every later in 0..@rows.size {
    every earlier in 0..later {
      @rows[earlier].identity != @rows[later].identity
        and @rows[earlier].person != @rows[later].person
    }
  }

pub fn Names.row_for(self, person: Candidate) -> read Row {
  claim @rows.has(result) and result.person == person

  @rows.first_where(row => row.person == person) else panic("each candidate has a row")
}

// The same candidate in the same place, under their present name. It's only for showing.
pub fn Names.corrected(self, person: Candidate) -> Candidate {
  claim result == Candidate { ..person, name: result.name, identity: result.identity }
  claim any row in @rows { row.person == person and row.name == result.name }

  row = @row_for(person)
  Candidate { ..person, name: row.name, identity: row.identity }
}

fn Names.namesake(self, person: Candidate, identity: Str) -> read Row? {
  @rows.first_where(row => row.person != person and row.identity == identity)
}

spec fn Names.is_taken(self, person: Candidate, name: Str) -> Bool {
  any row in @rows {
    row.person != person and identity_of(row.name) == identity_of(name)
  }
}

pub fn Names.objection(self, person: Candidate, typed: Str) -> Objection? {
  claim (result is none)
    == (not is_blank(typed)
      and not identity_of(tidy(typed)).is_empty()
      and tidy(typed) != @row_for(person).name
      and not @is_taken(person, tidy(typed)))

  identity = identity_of(tidy(typed))
  if is_blank(typed) or identity.is_empty() { return :blank }
  if tidy(typed) == @row_for(person).name { return :unchanged }
  :taken(by: try @namesake(person, identity))
}

// A correction changes the name in its own row or nothing, and is listed with which it was.
spec fn is_next(before: Names, correction: Correction, after: Names) -> Bool {
  status = after.listed.last()?.status else return false
  after.listed == before.listed + [ListedCorrection { correction, status }]
    and after.rows.size == before.rows.size
    and match before.rows.find_where(row => row.id == correction.nominee_id) {
      none => status is :row_removed and after.rows == before.rows
      some(own) => status == status_in(before, before.rows[own].person, correction)
        and every at, was in before.rows {
          name = if at == own and status is :applies { correction.new_name } else { was.name }
          after.rows[at].id == was.id
            and after.rows[at].person == was.person
            and after.rows[at].name == name
        }
    }
}

spec fn status_in(names: Names, person: Candidate, correction: Correction) -> CorrectionStatus {
  if person.name != correction.in_form { return :row_retyped }
  if names.is_taken(person, correction.new_name) { :name_taken } else { :applies }
}

fn Names.then(take self, correction: Correction) -> Names {
  claim is_next(old self, correction, result)

  status = @apply(correction)
  @listed.push(ListedCorrection { correction, status })
  self
}

fn Names.apply(edit self, correction: Correction) -> CorrectionStatus {
  at = @rows.find_where(row => row.id == correction.nominee_id) else return :row_removed
  if @rows[at].person.name != correction.in_form { return :row_retyped }
  identity = identity_of(correction.new_name)
  if @namesake(@rows[at].person, identity) is not none { return :name_taken }
  @rows[at] = Row { ..@rows[at], name: correction.new_name, identity }
  :applies
}

// The names as the record has them.
fn uncorrected(form: Form) -> Names? {
  claim (result is not none) == is_sound(form)
  claim if result is some(names) {
    names.listed.is_empty()
      and are_rows_of(form, names.rows)
      and every row in names.rows { row.name == row.person.name }
  }

  contest = try review(form).contest
  rows = contest.candidates.map(person => Row {
    id: row_of(form, person) else panic("each candidate has a row"),
    person,
    name: person.name,
    identity: person.identity,
  })

  Names { rows, listed: [] }
}

// There's one for each candidate, in ballot order, with the id of their row in the form.
spec fn are_rows_of(form: Form, rows: [Row]) -> Bool {
  contest = review(form).contest else return false
  rows.size == contest.candidates.size and every at, row in rows {
    row.person == contest.candidates[at] and row_of(form, row.person) == row.id
  }
}

spec fn in_turn(recorded: Names, corrections: [Correction]) -> Names {
  last = corrections.last() else return recorded
  in_turn(recorded, corrections[..corrections.size - 1]).then(last)
}

spec fn last_came_next(recorded: Names, corrections: [Correction], names: Names) -> Bool {
  last = corrections.last() else return true
  is_next(in_turn(recorded, corrections[..corrections.size - 1]), last, names)
}

// There are none unless the form can be counted.
pub fn names_of(form: Form, corrections: [Correction]) -> Names? {
  claim (result is not none) == is_sound(form)

  // They're applied one by one to the record's names, in the order that they were entered.
  claim if uncorrected(form) is some(recorded) {
    result is some(names)
      and names == in_turn(recorded, corrections)
      and last_came_next(recorded, corrections, names)
  } else {
    result is none
  }

  // Every correction is listed exactly once, and every candidate stays in their row.
  claim if result is some(names) {
    names.listed.map(entry => entry.correction) == corrections and are_rows_of(form, names.rows)
  }

  var names = try uncorrected(form)
  spec recorded = names
  for at, correction in corrections {
    invariant names == in_turn(recorded, corrections[..at])
    invariant last_came_next(recorded, corrections[..at], names)

    names = names.then(correction)
  }

  names
}

// The page records no others, but a file may have been written by anything.
pub fn can_trust_corrections(corrections: [Correction]) -> Bool {
  corrections.all(it => {
    it.new_name != it.old_name
      and [it.in_form, it.old_name, it.new_name].all(name => not identity_of(name).is_empty())
  })
}
