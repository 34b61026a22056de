// A lemma about how many quotients are ahead of a tie.
part of selection

proof fn chosen_are_those_ahead(
  question: Question,
  pool: [Quotient],
  chosen: [Quotient],
  tied: Quotient,
) {
  require has_no_repeats(pool) and has_no_repeats(chosen)
  require every q: Quotient {
    chosen.has(q) == (pool.has(q) and is_ahead(question, q, tied))
  }

  claim pool.count(q => is_ahead(question, q, tied)) == chosen.size

  ahead = pool.filter(q => is_ahead(question, q, tied))
  pigeonhole(ahead, q => q, chosen)
  pigeonhole(chosen, q => q, ahead)
}
