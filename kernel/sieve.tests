import ./estimates

// Sifts a pair of rows that all have this level, through a mesh that lets through as much as any
// does. Returns how many of their tests were counted, and how many were held back.
fn fate_of(level: F32) -> (Int, Int) {
  var seen = bands.Bands {}
  for band in 0..128 {
    for share in [1e-9, 1.0 - 1e-9] { seen.add(-(F64(band) + share) / 128.0) }
  }

  mesh = Mesh.new(seen.all, -9.0, estimates.doubt)
  var sieve = Sieve.new(proof_only(mesh.fates([level; 2 * lanes])))
  for row in 0..2 { sieve.sift(row, [level; lanes], mesh) }
  held = sieve.end_block(2 * lanes)
  (sieve.finish(mesh).sum(band => band.count), held)
}

expect fate_of(2.007) == (64, 0)
expect fate_of(F32.nan()) == (0, 0)
expect fate_of(unknown_level) == (0, 64)

test "a level that's below 2 is held back, and never taken for a missing test's" {
  shortfall = each(1e-7, 1.1e-5, 2e-5, 0.0039, 0.004, 1.0, 2.0, 1e9, F64.infinity())
  expect fate_of(F32(2.0 - shortfall)) == (0, 64)
}
