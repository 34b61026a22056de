// Lemmas that every kind of tie is among the contest's own quotients.
part of count

proof fn ties_fit_the_votes(contest: Contest, won: [Seat], steps: [Substitution]) {
  require are_properly_held(contest, won)
  claim every tie: Tie {
    if is_tie_for_last_seats(contest, tie)
        or is_tie_to_give_way(contest, won, tie)
        or is_tie_to_go_first(contest, won, steps, tie)
        or is_tie_to_receive(contest, won, steps, tie) {
      can_be_drawn(tie) and fits_the_votes(contest, tie)
    }
  }
}

proof fn steps_fit_the_votes(contest: Contest, won: [Seat], steps: [Substitution]) {
  require are_properly_held(contest, won) and go_to_the_entitled(contest, won, steps)
  require draw_only_tied_turns(contest, won, steps)
  claim every at, step in steps {
    (if step.lots is :held(draw) { fits_the_votes(contest, draw.tie) })
      and if step.turn is :held(draw) { fits_the_votes(contest, draw.tie) }
  } by {
    ties_fit_the_votes(contest, won, steps[..at])
  }
}
