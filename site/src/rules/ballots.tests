fn balanced() -> Figures {
  Figures { eligible: 100, in_person: 60, postal: 20, cast: 80, spoiled: 3, votes: [50, 27] }
}

test "figures that agree are reconciled" {
  expect balanced().valid() == 77
  expect reconcile(balanced()) is not none
  expect reconcile(Figures { ..balanced(), eligible: 80 }) is not none
}

test "one ballot too few or too many in the piles is refused" {
  for (spoiled, gap) in [(2, -1), (4, 1)] {
    figures = Figures { ..balanced(), spoiled }
    expect figures.pile_gap() == gap
    expect reconcile(figures) is none
  }
}

test "a postal voter with no ballot is refused" {
  figures = Figures { ..balanced(), postal: 21 }
  expect figures.voter_gap() == 1
  expect reconcile(figures) is none
}

test "more ballots than eligible voters are refused" {
  figures = Figures { ..balanced(), eligible: 78 }
  expect figures.excess() == 2
  expect reconcile(figures) is none
}
