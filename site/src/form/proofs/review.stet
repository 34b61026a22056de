// What the claims on a Reader's steps say, and lemmas that join them up.
part of review

// A step of the reading adds nothing if all is well, and otherwise leaves a problem that stops the
// count.
spec fn is_noted(before: [Problem], after: [Problem], is_well: Bool) -> Bool {
  if is_well { after == before } else { after.any(problem => problem.field.is_counted()) }
}

spec fn are_people_of(nominees: [Nominee], people: [Person]) -> Bool {
  people.size == nominees.size and every at, nominee in nominees {
    people[at].name == tidy(nominee.name) and nominee.gender == people[at].gender
  }
}

spec fn are_slates_of(lists: [ListEntry], slates: [Slate]) -> Bool {
  slates.size == lists.size and every at, list in lists {
    slates[at].name == tidy(list.name) and are_people_of(list.nominees, slates[at].people)
  }
}

// The reader looks for namesakes by itself, in order to name them. Contest.of then finds no others.
proof fn nobody_stands_twice(form: Form, slates: [Slate], candidates: [Candidate]) {
  require are_submitted(form.lists) and are_slates_of(form.lists, slates)
  require candidates == candidates_of(slates)
  claim are_candidates_of(form, candidates)
  claim are_different_people(candidates)

  // Whoever is on a later list was looked for on all the earlier ones.
  prove every a in candidates {
    every b in candidates {
      if a.list < b.list {
        stands_on(form.lists[..b.list], a.identity) and a.identity != b.identity
      }
    }
  }
}

proof fn figures_are_unique(form: Form, figures: Figures) {
  require are_figures_of(form, figures)
  claim every other: Figures {
    if are_figures_of(form, other) { other == figures }
  }
}
