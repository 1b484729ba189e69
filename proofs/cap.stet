// Lemmas about capping a ranking.

part of tails

proof fn capped_is_ranking(
  kept: [Discovery],
  left_out: Int,
  all: [Discovery],
  cap: Int,
  log_ps: [F64],
) {
  require is_capped(kept, left_out, all, cap), is_ranking(all, log_ps)
  claim is_ranking(kept, log_ps)
}

proof fn stricter_keeps_no_more(
  few_kept: [Discovery],
  few: [Discovery],
  many_kept: [Discovery],
  many: [Discovery],
  cap: Int,
  log_ps: [F64],
) {
  require is_capped(few_kept, few.size - few_kept.size, few, cap), is_ranking(few, log_ps)
  require is_capped(many_kept, many.size - many_kept.size, many, cap), is_ranking(many, log_ps)
  require every found in few { has_test(many, found.index) }
  claim every found in few_kept { has_test(many_kept, found.index) }

  if many.size > cap {
    prove every found in few_kept { found.log_p < many[cap].log_p } by {
      has_room_for_stronger(few_kept, many[..cap + 1], found, log_ps)
    }
  }
}

// A ranking that has a test has room for all that are as strong.
proof fn has_room_for_stronger(
  ranked: [Discovery],
  others: [Discovery],
  test: Discovery,
  log_ps: [F64],
) {
  require is_ranking(ranked, log_ps), any found in ranked { identical(found, test) }
  require are_distinct(others), every other in others { is_present_in(log_ps, other) }
  claim if every other in others { other.log_p <= test.log_p } { others.size <= ranked.size }

  if every other in others { other.log_p <= test.log_p } {
    pigeonhole(others, other => other.index, ranked.map(found => found.index))
  }
}
