// Why dealing tests into piles of known sizes only reorders them: no two get the same place, and
// there are as many tests as places.

part of ranking

// The tests in the order that they're dealt, and the pile that each goes to.
spec data Deal { tests: List<Test>, piles: List<Int> }

// A deal in which `done` tests have been dealt.
spec data Turn { deal: Deal, done: Int }

spec fn Turn.has_next(self, tests: [Test]) -> Bool {
  0 <= @done <= @deal.tests.size - tests.size
    and every k, test in tests { identical(test, @deal.tests[@done + k]) }
}

// The first `done` tests are in their places, and `next` has each pile's next place.
spec fn Deal.is_at(self, ranked: [Discovery], next: [Int], done: Int) -> Bool {
  @tests.size == ranked.size
    and @piles.size == ranked.size
    and 0 <= done <= ranked.size
    and (every pile, place in next {
      place == pile_start(@piles, pile) + dealt_to(@piles, pile, done)
    })
    and every k in 0..done { identical(test_of(ranked[place_of(@piles, k)]), @tests[k]) }
}

spec fn pile_start(piles: [Int], pile: Int) -> Int { piles.count(other => other < pile) }

spec fn dealt_to(piles: [Int], pile: Int, done: Int) -> Int {
  require 0 <= done <= piles.size

  piles[..done].count(other => other == pile)
}

spec fn place_of(piles: [Int], k: Int) -> Int {
  opaque

  require 0 <= k < piles.size
  claim result == pile_start(piles, piles[k]) + dealt_to(piles, piles[k], k)
  claim 0
      <= pile_start(piles, piles[k])
      <= result
      < pile_start(piles, piles[k] + 1)
      <= piles.size by {
    next_pile_start(piles, piles[k])
    piles_grow(piles, k, piles.size)
  }

  pile_start(piles, piles[k]) + dealt_to(piles, piles[k], k)
}

proof fn next_pile_start(piles: [Int], pile: Int) {
  claim pile_start(piles, pile + 1) == pile_start(piles, pile) + dealt_to(piles, pile, piles.size)
}

proof fn piles_grow(piles: [Int], k: Int, later: Int) {
  require 0 <= k < later <= piles.size
  claim dealt_to(piles, piles[k], k) < dealt_to(piles, piles[k], later)

  if later > k + 1 { piles_grow(piles, k, later - 1) }
}

proof fn one_more_dealt(piles: [Int], done: Int) {
  require 0 <= done < piles.size
  claim every pile: Int {
    dealt_to(piles, pile, done + 1) == dealt_to(piles, pile, done) + Int(piles[done] == pile)
  }

  claim every k in 0..done { place_of(piles, k) != place_of(piles, done) } by {
    piles_grow(piles, k, done)
  }
}

proof fn all_dealt(deal: Deal, ranked: [Discovery], next: [Int]) {
  require deal.is_at(ranked, next, ranked.size)
  claim is_permutation(tests_of(ranked), deal.tests)
  claim every place, found in ranked {
    any k in 0..ranked.size {
      place_of(deal.piles, k) == place and identical(test_of(found), deal.tests[k])
    }
  }

  n = ranked.size
  places = range_list(0, n).map(k => place_of(deal.piles, k))
  prove every j in 0..n {
    every i in 0..j { places[i] != places[j] }
  } by {
    one_more_dealt(deal.piles, j)
  }

  every_place_once(places)

  tests = tests_of(ranked)
  nothing = Test { index: 0, log_p: 0.0 }
  prove identical(range_list(0, n).map(place => tests.get(place) else nothing), tests)
  prove identical(places.map(place => tests.get(place) else nothing), deal.tests)
}

proof fn every_place_once(places: [Int]) {
  require every place in places { 0 <= place < places.size }
  require every j in 0..places.size {
    every i in 0..j { places[i] != places[j] }
  }

  claim every place in 0..places.size { places.has(place) }
  claim is_permutation(range_list(0, places.size), places)

  all = range_list(0, places.size)
  pigeonhole_in_range(places, place => place, 0, places.size)
  prove every place in all + places {
    all.count_of(place) == 1 and places.count_of(place) == 1
  } by {
    prove 0 <= place < places.size and all[place] == place
  }
}

spec fn Deal.by_bits(tests: [Test], top: u64, shift: Int) -> Deal {
  Deal { tests, piles: tests.map(test => pile_number(test.log_p, top, shift)) }
}

spec fn pile_number(log_p: F64, top: u64, shift: Int) -> Int {
  opaque

  if 0 <= shift < 64 and log_p.abs().bits() <= top {
    u64(top - log_p.abs().bits()) >> shift
  } else {
    0
  }
}
