// What a form has to hold to be counted, and what the count then starts from. These are for claims
// alone. They share with review.stet only the reading of one figure or one name.
import ../rules/ballots { Figures }
import ../rules/candidates { Candidate, identity_of }
import ../rules/contest { Contest, Minimum }
import ./form { Form, ListEntry, Member, Nominee }
import ./typed { is_blank, read_count, tidy }

pub spec fn has_seats(form: Form) -> Bool {
  read_count(form.seats) is some(seats) and 1 <= seats <= 199
}

// The committee has said that no minimum applies, or has given one that fits the council.
pub spec fn has_minimum(form: Form) -> Bool {
  minority = form.minority else return false
  minority == :no_minimum
    or (read_count(form.minimum) is some(least)
      and read_count(form.seats) is some(seats)
      and least <= seats)
}

pub spec fn who_is(nominee: Nominee) -> Str { identity_of(tidy(nominee.name)) }

// Each has a name and a gender, and none is on the list twice.
pub spec fn are_nominated(nominees: [Nominee]) -> Bool {
  every at, nominee in nominees {
    not who_is(nominee).is_empty()
      and nominee.gender is not none
      and every above in nominees[..at] { who_is(above) != who_is(nominee) }
  }
}

// Each list has a name and someone on it, and nobody is on two of them.
pub spec fn are_submitted(lists: [ListEntry]) -> Bool {
  every at, list in lists {
    not is_blank(list.name)
      and not list.nominees.is_empty()
      and are_nominated(list.nominees)
      and every nominee in list.nominees { not stands_on(lists[..at], who_is(nominee)) }
  }
}

pub spec fn stands_on(lists: [ListEntry], identity: Str) -> Bool {
  any list in lists {
    any nominee in list.nominees { who_is(nominee) == identity }
  }
}

pub spec fn have_votes(lists: [ListEntry]) -> Bool {
  every list in lists { read_count(list.votes) is not none }
}

pub spec fn has_figures(form: Form) -> Bool {
  read_count(form.eligible) is not none
    and read_count(form.in_person) is not none
    and read_count(form.postal) is not none
    and read_count(form.cast) is not none
    and read_count(form.spoiled) is not none
    and have_votes(form.lists)
}

pub spec fn add_up(figures: Figures) -> Bool {
  valid = figures.votes.sum(votes => Int(votes))
  valid > 0
    and valid + figures.spoiled == figures.cast
    and figures.in_person + figures.postal == figures.cast
    and figures.cast <= figures.eligible
}

pub spec fn is_sound(form: Form) -> Bool {
  has_seats(form)
    and has_minimum(form)
    and form.lists.size >= 2
    and are_submitted(form.lists)
    and any figures: Figures { are_figures_of(form, figures) and add_up(figures) }
}

pub spec fn are_named(committee: [Member]) -> Bool {
  every at, member in committee {
    not is_blank(member.name)
      and every other in committee[..at] { identity_of(other.name) != identity_of(member.name) }
  }
}

// Signing takes this as well.
pub spec fn has_heading(form: Form) -> Bool {
  not is_blank(form.workplace) and form.counted_on is not none and are_named(form.committee)
}

pub spec fn are_figures_of(form: Form, figures: Figures) -> Bool {
  read_count(form.eligible) == figures.eligible
    and read_count(form.in_person) == figures.in_person
    and read_count(form.postal) == figures.postal
    and read_count(form.cast) == figures.cast
    and read_count(form.spoiled) == figures.spoiled
    and figures.votes.size == form.lists.size
    and every at, list in form.lists {
      read_count(list.votes) is some(votes) and votes == figures.votes[at]
    }
}

pub spec fn is_minimum_of(form: Form, minimum: Minimum?) -> Bool {
  given = minimum else return form.minority == :no_minimum
  read_count(form.minimum) is some(least) and least == given.seats and match given.gender {
    :woman => form.minority == :women
    :man => form.minority == :men
    :diverse => form.minority == :diverse
  }
}

// Each candidate is the nominee in that place on that list, and no nominee is left out.
pub spec fn are_candidates_of(form: Form, candidates: [Candidate]) -> Bool {
  (every candidate in candidates {
    form.lists.get(candidate.list) is some(list)
      and list.nominees.get(candidate.place - 1) is some(nominee)
      and tidy(nominee.name) == candidate.name
      and nominee.gender == candidate.gender
      and who_is(nominee) == candidate.identity
  })
    and every number, list in form.lists {
      every at in 0..list.nominees.size {
        any candidate in candidates { candidate.list == number and candidate.place == at + 1 }
      }
    }
}

pub spec fn is_contest_of(form: Form, contest: Contest) -> Bool {
  are_figures_of(form, contest.tally.figures)
    and are_candidates_of(form, contest.candidates)
    and contest.list_names.size == form.lists.size
    and (every at, list in form.lists { contest.list_names[at] == tidy(list.name) })
    and read_count(form.seats) is some(seats)
    and seats == contest.seats
    and is_minimum_of(form, contest.minimum)
}
