// Names that are corrected after the record is signed. The count and the declines never see them,
// so a correction can't move anyone. It only changes what a row is called.
import json { Json }
import ../rules/candidates { Candidate, identity_of }
import ./declines { row_of }
import ./form { Form }
import ./review { review }
import ./typed { is_blank, tidy }

// It follows the row with this id, for as long as the form calls that row `in_form`. `old_name` is
// what it replaced, which may have been an earlier correction's.
pub data Correction is Json { nominee_id: Int, in_form: Text, old_name: Text, new_name: Text }

// What comes of one correction. `name_taken` means that a reopened form gave it to someone else.
pub type Fate = applies | row_removed | row_retyped | name_taken

pub data Listed { correction: Correction, fate: Fate }

// `person` is the candidate as the record has them, and `name` is what they're called now.
pub data Row { id: Int, person: Candidate, name: Text, identity: Text }

// Why a row can't be given a name.
pub type Objection = blank | unchanged | taken(by: Row)

// What each candidate is called, and what came of each correction.
pub type Names { pub readonly rows: List<Row>, pub readonly listed: List<Listed> }

pub fn Names.row_for(self, person: Candidate) -> read Row {
  @rows.first_where(row => row.person == person) else panic("each candidate has a row")
}

// The same candidate in the same place, under their present name. It's only for showing.
pub fn Names.corrected(self, person: Candidate) -> Candidate {
  row = @row_for(person)
  Candidate { ..person, name: row.name, identity: row.identity }
}

fn Names.namesake(self, person: Candidate, identity: Str) -> read Row? {
  @rows.first_where(row => row.person != person and row.identity == identity)
}

pub fn Names.objection(self, person: Candidate, typed: Str) -> Objection? {
  identity = identity_of(tidy(typed))
  if is_blank(typed) or identity.is_empty() { return :blank }
  if tidy(typed) == @row_for(person).name { return :unchanged }
  :taken(by: try @namesake(person, identity))
}

fn Names.apply(edit self, correction: Correction) -> Fate {
  at = @rows.find_where(row => row.id == correction.nominee_id) else return :row_removed
  if @rows[at].person.name != correction.in_form { return :row_retyped }
  identity = identity_of(correction.new_name)
  if @namesake(@rows[at].person, identity) is not none { return :name_taken }
  @rows[at] = Row { ..@rows[at], name: correction.new_name, identity }
  :applies
}

// There are none unless the form can be counted.
pub fn names_of(form: Form, corrections: [Correction]) -> Names? {
  contest = try review(form).contest
  rows = contest.candidates.map(person => Row {
    id: row_of(form, person) else panic("each candidate has a row"),
    person,
    name: person.name,
    identity: person.identity,
  })

  var names = Names { rows, listed: [] }
  for correction in corrections {
    fate = names.apply(correction)
    names.listed.push(Listed { correction, fate })
  }

  names
}

// The page records no others, but a file may have been written by anything.
pub fn can_trust_corrections(corrections: [Correction]) -> Bool {
  corrections.all(it => {
    it.new_name != it.old_name
      and [it.in_form, it.old_name, it.new_name].all(name => not identity_of(name).is_empty())
  })
}
