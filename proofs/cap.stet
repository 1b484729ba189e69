// Lemmas about capping a ranking.

part of tails

proof fn capped_is_ranking(
  kept: [Discovery],
  left_out: Int,
  all: [Discovery],
  cap: Int,
  log_ps: [F64],
) {
  require is_capped(kept, left_out, all, cap), is_ranking(all, log_ps)
  claim is_ranking(kept, log_ps)
}
