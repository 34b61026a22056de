// Picks the highest or the lowest few of some quotients. Every decision of the count is such a
// pick, so this is the one place where a tie can arise. It never breaks one by itself.
import json { Json }
import ./quotient { Quotient, order_carries_over }

part proofs/selection

// Who gets the last seats (§ 15(2) WO), who gives way to the minority gender (§ 15(5) no. 1), which
// of those does so first, and which list receives a seat that moves (§ 15(5) no. 2).
pub type Question is Json = last_seat | giving_way | going_first | receiving

// Such lots are drawn among members, and any others among lists.
pub fn Question.is_about_giving_way(self) -> Bool { self is :giving_way | :going_first }

// Equal quotients, of which there's only room to pick some.
pub data Tie is Json { question: Question, quotients: List<Quotient>, room: Int }

// The committee's drawing of lots. It answers just the tie that it was made for.
pub data Draw is Json { tie: Tie, drawn: List<Quotient> }

pub type Lots = not_needed | awaited(Tie) | held(Draw)

// While lots are awaited, `chosen` has only the quotients that are ahead of the tie.
pub data Selection { chosen: List<Quotient>, lots: Lots }

// The lowest quotient is the first to give way. Otherwise the highest comes first.
pub fn Question.puts_ahead(self, a: Quotient, b: Quotient) -> Bool {
  if @is_about_giving_way() { b.beats(a) } else { a.beats(b) }
}

pub fn Draw.winners(self) -> List<Quotient> {
  @tie.quotients.filter(quotient => @drawn.has(quotient))
}

pub fn Draw.settles(self, tie: Tie) -> Bool {
  claim result == is_drawing_for(self, tie)

  @tie == tie and @winners().size == tie.room
}

pub spec fn has_no_repeats<T: Exact>(items: [T]) -> Bool {
  every later in 0..items.size {
    every earlier in 0..later { items[earlier] != items[later] }
  }
}

// It was made on the same question, among the same quotients, and filled just the places there are.
pub spec fn is_drawing_for(draw: Draw, tie: Tie) -> Bool {
  draw.tie.question == tie.question
    and draw.tie.quotients == tie.quotients
    and draw.tie.room == tie.room
    and tie.quotients.count(quotient => draw.drawn.has(quotient)) == tie.room
}

// Lots that were held are the committee's own, and lots are only awaited if it hasn't drawn them.
pub spec fn are_as_recorded(lots: Lots, draws: [Draw]) -> Bool {
  match lots {
    :not_needed => true
    :awaited(tie) => every draw in draws { not is_drawing_for(draw, tie) }
    :held(draw) => draws.has(draw) and is_drawing_for(draw, draw.tie)
  }
}

// These lots were drawn on this question and between these two, and drew the first.
pub spec fn was_drawn_over(
  question: Question,
  lots: Lots,
  drawn: Quotient,
  other: Quotient,
) -> Bool {
  lots is :held(draw)
    and draw.tie.question == question
    and draw.tie.quotients.has(drawn)
    and draw.tie.quotients.has(other)
    and draw.drawn.has(drawn)
    and not draw.drawn.has(other)
}

// `first` is owed its place before `other`, by its size or else by the lots that the record shows
// for this very choice.
pub spec fn goes_before(question: Question, lots: Lots, first: Quotient, other: Quotient) -> Bool {
  if first.beats(other) { return question is :last_seat | :receiving }
  if other.beats(first) { return question is :giving_way | :going_first }
  was_drawn_over(question, lots, first, other)
}

// `first` is strictly higher, or strictly lower if the question is about giving way.
pub spec fn is_ahead(question: Question, first: Quotient, other: Quotient) -> Bool {
  match question {
    :last_seat | :receiving => first.beats(other)
    :giving_way | :going_first => other.beats(first)
  }
}

pub spec fn are_in_turn(question: Question, quotients: [Quotient]) -> Bool {
  every later in 0..quotients.size {
    every earlier in 0..later { not is_ahead(question, quotients[later], quotients[earlier]) }
  }
}

// The tie that these lots are awaited for, or were held for.
pub spec fn tie_of(lots: Lots) -> Tie? {
  match lots {
    :not_needed => none
    :awaited(tie) => tie
    :held(draw) => draw.tie
  }
}

// Different quotients of exactly the same size, with room for some of them but not for all.
pub spec fn can_be_drawn(tie: Tie) -> Bool {
  0 < tie.room < tie.quotients.size and has_no_repeats(tie.quotients) and every a in tie.quotients {
    every b in tie.quotients { a.ties_with(b) }
  }
}

// No tie leaves the committee stuck. Any of its quotients can be drawn, if they fill its places.
pub proof fn any_drawing_settles(tie: Tie, drawn: List<Quotient>) {
  require can_be_drawn(tie) and has_no_repeats(drawn) and drawn.size == tie.room
  require every quotient in drawn { tie.quotients.has(quotient) }
  claim Draw { tie, drawn }.settles(tie)

  winners = tie.quotients.filter(quotient => drawn.has(quotient))
  pigeonhole(winners, q => q, drawn)
  pigeonhole(drawn, q => q, winners)
}

// The tie has all of the pool's quotients of its size, and its room is what those ahead of it leave
// of the places.
pub spec fn is_tie_in(question: Question, pool: [Quotient], places: Int, tie: Tie) -> Bool {
  tie.question == question and can_be_drawn(tie) and every tied in tie.quotients {
    pool.has(tied)
      and (every other in pool { tie.quotients.has(other) == other.ties_with(tied) })
      and pool.count(other => is_ahead(question, other, tied)) + tie.room == places
  }
}

// Splits off the quotients that share first place.
fn split_leaders(question: Question, pool: [Quotient]) -> (List<Quotient>, List<Quotient>) {
  proved require not pool.is_empty() and has_no_repeats(pool)
  claim not result.0.is_empty() and result.0.size + result.1.size == pool.size
  claim has_no_repeats(result.0) and has_no_repeats(result.1)
  claim every q: Quotient { pool.has(q) == (result.0.has(q) or result.1.has(q)) }
  claim every a in result.0 {
    every b in result.0 { a.ties_with(b) }
  }

  claim every a in result.0 {
    every b in result.1 { question.puts_ahead(a, b) }
  }

  var best = pool[0]
  for at, quotient in pool {
    invariant pool.has(best)
    invariant every seen in pool[..at] { not question.puts_ahead(seen, best) }

    if question.puts_ahead(quotient, best) { best = quotient }
  }

  // Whatever ties with the best is ahead of all that the best is ahead of.
  prove every a in pool {
    every b in pool {
      if a.ties_with(best) and not b.ties_with(best) { question.puts_ahead(a, b) }
    }
  } by {
    order_carries_over(best, a, b)
    order_carries_over(b, a, best)
  }

  (pool.filter(q => q.ties_with(best)), pool.filter(q => not q.ties_with(best)))
}

pub fn select(question: Question, pool: [Quotient], count: Size, draws: [Draw]) -> Selection {
  proved require has_no_repeats(pool)
  claim has_no_repeats(result.chosen) and every chosen in result.chosen { pool.has(chosen) }
  claim are_in_turn(question, result.chosen)
  claim every chosen in result.chosen {
    every other in pool {
      result.chosen.has(other) or goes_before(question, result.lots, chosen, other)
    }
  }

  // Lots are awaited or used only if equal quotients compete for too few places.
  claim if tie_of(result.lots) is some(tie) { is_tie_in(question, pool, count, tie) }
  claim match result.lots {
    :awaited(tie) => result.chosen.size + tie.room == count
    else => result.chosen.size == min(count, pool.size)
      and (result.chosen.size == count or every q in pool { result.chosen.has(q) })
  }

  claim are_as_recorded(result.lots, draws)

  var chosen = List<Quotient>(), rest = pool.list()
  while chosen.size < count and not rest.is_empty() {
    // Each quotient is either chosen or still to be looked at.
    invariant chosen.size <= count and chosen.size + rest.size == pool.size
    invariant every q in chosen { pool.has(q) and not rest.has(q) }
    invariant every q in rest { pool.has(q) }
    invariant every q in pool { chosen.has(q) or rest.has(q) }
    invariant has_no_repeats(chosen) and has_no_repeats(rest) and are_in_turn(question, chosen)
    invariant every a in chosen {
      every b in rest { question.puts_ahead(a, b) }
    }

    (front, behind) = split_leaders(question, rest)
    room = count - chosen.size
    if front.size > room {
      tie = Tie { question, quotients: front, room }
      prove every tied in tie.quotients {
        pool.count(other => is_ahead(question, other, tied)) == chosen.size
      } by {
        chosen_are_those_ahead(question, pool, chosen, tied)
      }

      prove is_tie_in(question, pool, count, tie)
      draw = draws.first_where(draw => draw.settles(tie))
        else return Selection { chosen, lots: :awaited(tie) }
      winners = draw.winners()
      prove every a in winners { tie.quotients.has(a) and draw.drawn.has(a) }
      prove every a in winners {
        every b in tie.quotients {
          winners.has(b) or was_drawn_over(question, :held(draw), a, b)
        }
      }

      prove every a in winners {
        every b in rest { winners.has(b) or goes_before(question, :held(draw), a, b) }
      }

      return Selection { chosen: chosen + winners, lots: :held(draw) }
    }

    chosen.extend(front)
    rest = behind
  }

  Selection { chosen, lots: :not_needed }
}
