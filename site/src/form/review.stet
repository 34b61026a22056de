// Reads a form, and says both what can be counted and what still stands in the way.
import ../rules/ballots { Count, Figures, max_count, reconcile }
import ../rules/candidates {
  Candidate, Person, Slate, are_different_people, candidates_of, identity_of,
}
import ../rules/contest { Contest, Minimum }
import ./field { Field }
import ./form { Form, ListEntry, Nominee }
import ./soundness {
  add_up, are_candidates_of, are_figures_of, are_nominated, are_submitted, has_figures, has_heading,
  has_minimum, has_seats, have_votes, is_contest_of, is_minimum_of, is_sound, stands_on, who_is,
}
import ./sums { Check }
import ./typed { is_blank, read_count, tidy }

part proofs/review

// The largest council in Germany has fewer than 80 members.
const max_seats = 199

// A field that's merely empty isn't shown as a mistake.
pub data Problem { field: Field, message: Text, is_empty: Bool = false }

// `figures` is there once all the ballot figures can be read, even if they don't add up.
pub data Review { problems: List<Problem>, figures: Figures?, contest: Contest? }

type Reader { problems: List<Problem> = [] }

fn Reader.wrong(edit self, field: Field, message: Str) {
  @problems.push(Problem { field, message })
}

fn Reader.missing(edit self, field: Field, message: Str) {
  @problems.push(Problem { field, message, is_empty: true })
}

pub fn review(form: Form) -> Review {
  // A sound form is always counted, no other is, and the count gets just what the form says.
  claim (result.contest is not none) == is_sound(form)
  claim if result.contest is some(contest) { is_contest_of(form, contest) }
  claim (result.figures is not none) == has_figures(form)
  claim if result.figures is some(figures) { are_figures_of(form, figures) }

  // A form that can't be counted says why, and only a complete one has no problem at all.
  claim is_sound(form) == not result.problems.any(problem => problem.field.is_counted())
  claim result.problems.is_empty() == (is_sound(form) and has_heading(form))

  var reader = Reader {}
  reader.check_heading(form)

  seats = reader.seats(form)
  minimum = reader.minimum(form, seats)
  slates = reader.slates(form.lists)
  figures = reader.figures(form)
  if figures is some(counted) { reader.check_sums(counted) }

  proof if figures is some(counted) { figures_are_unique(form, counted) }
  is_countable = not reader.problems.any(problem => problem.field.is_counted())
  prove is_countable == is_sound(form)
  contest = if is_countable { contest_from(figures, slates, seats, minimum) } else { none }
  proof if is_countable { nobody_stands_twice(form, slates, candidates_of(slates)) }
  Review { problems: reader.problems, figures, contest }
}

fn contest_from(figures: Figures?, slates: [Slate], seats: Count?, minimum: Minimum?) -> Contest? {
  Contest.of(try reconcile(try figures), slates, try seats, minimum)
}

fn Reader.count(edit self, field: Field, what: Str, text: Str) -> Count? {
  proved require field.is_counted()
  claim result == read_count(text) and is_noted(old @problems, @problems, result is not none)

  count = read_count(text)
  if is_blank(text) {
    @missing(field, "Enter {what}.")
  } else if count is none {
    @wrong(field, "Enter {what} as a whole number from 0 to {max_count.with_commas()}.")
  }

  count
}

fn Reader.check_heading(edit self, form: Form) {
  proved require @problems.is_empty()
  claim @problems.is_empty() == has_heading(form)
  claim every problem in @problems { not problem.field.is_counted() }

  if is_blank(form.workplace) { @missing(:workplace, "Name the workplace.") }
  if form.counted_on is none { @missing(:counted_on, "Enter the date of the count.") }

  var seen = Set<Text>()
  for at, member in form.committee {
    invariant every identity: Text {
      seen.has(identity) == any other in form.committee[..at] {
        not is_blank(other.name) and identity_of(other.name) == identity
      }
    }

    field = Field.member(member.id)
    if is_blank(member.name) {
      @missing(
        field,
        if at == 0 { "Name the committee’s chair." } else { "Name committee member {at + 1}." },
      )
    } else if not seen.add(identity_of(member.name)) {
      @wrong(field, "{tidy(member.name)} is on the committee twice.")
    }
  }
}

pub fn read_seats(text: Str) -> Count? {
  seats = try read_count(text)
  if 1 <= seats <= max_seats { seats } else { none }
}

fn Reader.seats(edit self, form: Form) -> Count? {
  claim is_noted(old @problems, @problems, has_seats(form))
  claim if has_seats(form) { result == read_count(form.seats) } else { result is none }

  if read_seats(form.seats) is some(seats) { return seats }
  if is_blank(form.seats) {
    @missing(:seats, "Enter the number of seats.")
  } else {
    @wrong(:seats, "A council has from 1 to {max_seats} seats.")
  }

  none
}

fn Reader.minimum(edit self, form: Form, seats: Count?) -> Minimum? {
  claim is_noted(old @problems, @problems, @problems == old @problems)
  claim if seats is not none and seats == read_count(form.seats) {
    is_noted(old @problems, @problems, has_minimum(form))
  }

  claim if has_minimum(form) { is_minimum_of(form, result) }

  if form.minority is none {
    @missing(:minority, "Choose the gender in the minority, or say that no minimum applies.")
  }

  gender = try form.minority?.gender
  least = try @count(:minimum, "the minimum number of seats", form.minimum)
  if seats is some(all) and least > all {
    @wrong(
      :minimum,
      "The minimum can’t be more than the council’s {all.with_noun("seat", "seats")}.",
    )
  }

  Minimum { gender, seats: least }
}

fn Reader.slates(edit self, lists: [ListEntry]) -> List<Slate> {
  claim is_noted(old @problems, @problems, lists.size >= 2 and are_submitted(lists))
  claim if are_submitted(lists) { are_slates_of(lists, result) }

  if lists.size < 2 {
    @wrong(
      :new_list,
      "A list election needs at least two lists. With one, people vote for individual candidates (§ 20 WO), which this form doesn’t count.",
    )
  }

  var slates = List<Slate>(), places = Map<Text, Text>()
  for at, list in lists {
    invariant is_noted(old @problems, @problems, lists.size >= 2 and are_submitted(lists[..at]))
    invariant if are_submitted(lists[..at]) { are_slates_of(lists[..at], slates) }
    invariant every identity: Text {
      places.has(identity) == (not identity.is_empty() and stands_on(lists[..at], identity))
    }

    if is_blank(list.name) { @missing(:list_name(list.id), "Name list {at + 1}.") }
    if list.nominees.is_empty() {
      @missing(:new_nominee(list.id), "Add the candidates of list {at + 1}.")
    }

    slates.push(Slate { name: tidy(list.name), people: @people(list, at + 1, edit places) })
  }

  slates
}

// `places` has where each person was first seen.
fn Reader.people(
  edit self,
  list: ListEntry,
  number: Int,
  edit places: Map<Text, Text>,
) -> List<Person> {
  claim is_noted(
    old @problems,
    @problems,
    are_nominated(list.nominees)
      and every nominee in list.nominees { not (old places).has(who_is(nominee)) },
  )
  claim if are_nominated(list.nominees) { are_people_of(list.nominees, result) }
  claim every identity: Text {
    places.has(identity)
      == ((old places).has(identity)
        or (not identity.is_empty()
          and any nominee in list.nominees { who_is(nominee) == identity }))
  }

  var people = List<Person>()
  for at, nominee in list.nominees {
    invariant is_noted(
      old @problems,
      @problems,
      are_nominated(list.nominees[..at])
        and every above in list.nominees[..at] { not (old places).has(who_is(above)) },
    )
    invariant every key: Text {
      places.has(key)
        == ((old places).has(key)
          or (not key.is_empty() and any above in list.nominees[..at] { who_is(above) == key }))
    }

    (name, field, place) =
      (tidy(nominee.name), Field.nominee(nominee.id), "no. {at + 1} on list {number}")
    identity = identity_of(name)
    if identity.is_empty() {
      @missing(field, "Name {place}.")
    } else if places.get(identity) is some(first) {
      @wrong(
        field,
        "{name} already stands as {first}. Nobody may stand twice. If these are two people, add a year of birth to each name.",
      )
    } else {
      places[identity] = place
    }

    match nominee.gender {
      some(gender) => people.push(Person { name, gender })
      none => @missing(
        :gender(nominee.id),
        "Choose the gender of {if name.is_empty() { place } else { name }}.",
      )
    }
  }

  people
}

fn Reader.figures(edit self, form: Form) -> Figures? {
  claim is_noted(old @problems, @problems, has_figures(form))
  claim (result is not none) == has_figures(form)
  claim if result is some(figures) { are_figures_of(form, figures) }

  eligible = @count(:eligible, "the number of eligible voters", form.eligible)
  in_person = @count(:in_person, "how many voted in person", form.in_person)
  postal = @count(:postal, "how many postal ballots were admitted", form.postal)
  cast = @count(:cast, "how many ballots were in the box", form.cast)
  var votes = List<Count>()
  spec before_votes = @problems
  for at, list in form.lists {
    invariant votes.size <= at and is_noted(before_votes, @problems, votes.size == at)
    invariant (votes.size == at) == have_votes(form.lists[..at])
    invariant if votes.size == at {
      every i, above in form.lists[..at] {
        read_count(above.votes) is some(typed) and typed == votes[i]
      }
    }

    if @count(:votes(list.id), "the votes for list {at + 1}", list.votes) is some(count) {
      votes.push(count)
    }
  }

  spoiled = @count(:spoiled, "the number of spoiled ballots", form.spoiled)
  if votes.size < form.lists.size { return none }
  Figures {
    eligible: try eligible,
    in_person: try in_person,
    postal: try postal,
    cast: try cast,
    spoiled: try spoiled,
    votes,
  }
}

fn Reader.check_sums(edit self, figures: Figures) {
  claim is_noted(old @problems, @problems, add_up(figures))

  for check in Check.all {
    if not check.passes(figures) { @wrong(:sum(check), check.finding(figures)) }
  }

  if figures.valid() == 0 {
    @wrong(:sum(:piles), "There are no valid votes, so nobody can be elected.")
  }
}
