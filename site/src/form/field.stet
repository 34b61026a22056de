// Names each place on the form that a problem can point to.
import ./sums { Check }

pub table Step | title: Str | german: Str {
  election     | "Election" | "Wahl"
  lists        | "Lists"    | "Vorschlagslisten"
  ballots      | "Ballots"  | "Stimmen"
  seats        | "Seats"    | "Sitzverteilung"
  record       | "Record"   | "Niederschrift"
  council      | "Council"  | "Betriebsrat"
}

// Each number is the id of a member, a list or a nominee.
pub type Field =
  | workplace
  | counted_on
  | member(Int)
  | seats
  | minority
  | minimum
  | women_employed
  | men_employed
  | new_list
  | list_name(Int)
  | new_nominee(Int)
  | nominee(Int)
  | gender(Int)
  | eligible
  | in_person
  | postal
  | cast
  | spoiled
  | votes(Int)
  | sum(Check)

pub fn Field.step(self) -> Step {
  match self {
    :workplace | :counted_on | :member(_) | :seats | :minority | :minimum => :election
    :women_employed | :men_employed => :election
    :new_list | :list_name(_) | :new_nominee(_) | :nominee(_) | :gender(_) => :lists
    :eligible | :in_person | :postal | :cast | :spoiled | :votes(_) | :sum(_) => :ballots
  }
}

// The id of its element on the page.
pub fn Field.id(self) -> HtmlName {
  match self {
    :workplace => "workplace"
    :counted_on => "counted-on"
    :member(id) => "member-{id}"
    :seats => "seats"
    :minority => "minority"
    :minimum => "minimum"
    :women_employed => "women-employed"
    :men_employed => "men-employed"
    :new_list => "new-list"
    :list_name(id) => "list-{id}"
    :new_nominee(id) => "new-nominee-{id}"
    :nominee(id) => "nominee-{id}"
    :gender(id) => "gender-{id}"
    :eligible => "eligible"
    :in_person => "in-person"
    :postal => "postal"
    :cast => "cast"
    :spoiled => "spoiled"
    :votes(id) => "votes-{id}"
    :sum(check) => "sum-{check.name}"
  }
}

// The heading and the committee are needed for signing, but the seats can be counted without them.
pub fn Field.is_counted(self) -> Bool { self is not :workplace | :counted_on | :member(_) }
