// Lemmas about capping a ranking.

part of tails

proof fn capped_is_ranking(
  kept: [Discovery],
  left_out: Int,
  all: [Discovery],
  cap: Int,
  log_ps: [F64],
) {
  require is_capped(kept, left_out, all, cap), is_ranking(all, log_ps)
  claim is_ranking(kept, log_ps)
}

// If the stricter of two rankings adds no discovery, it adds none once both are capped. This is
// about any such lists, so that its callers needn't name their calls' answers.
proof fn stricter_keeps_no_more(cap: Int) {
  claim every few: [Discovery], many: [Discovery], log_ps: [F64] {
    every few_kept: [Discovery], many_kept: [Discovery] {
      if is_ranking(few, log_ps)
          and is_ranking(many, log_ps)
          and adds_none(few, many)
          and is_capped(few_kept, few.size - few_kept.size, few, cap)
          and is_capped(many_kept, many.size - many_kept.size, many, cap) {
        adds_none(few_kept, many_kept)
      }
    }
  } by {
    if many.size > cap {
      prove every found in few_kept { found.log_p < many[cap].log_p } by {
        has_room_for_stronger(few_kept, many[..cap + 1], found, log_ps)
      }
    }
  }
}

// A ranking that has a test has room for all that are as strong.
proof fn has_room_for_stronger(
  ranked: [Discovery],
  others: [Discovery],
  test: Discovery,
  log_ps: [F64],
) {
  require is_ranking(ranked, log_ps), any found in ranked { identical(found, test) }
  require are_distinct(others), every other in others { is_present_in(log_ps, other) }
  claim if every other in others { other.log_p <= test.log_p } { others.size <= ranked.size }

  if every other in others { other.log_p <= test.log_p } {
    pigeonhole(others, other => other.index, ranked.map(found => found.index))
  }
}
