// Puts tests in order, from the smallest probability up. Equal ones keep the order they came in.
//
// The bands' counts already say where each band's tests go, and a band is so narrow that its tests
// are spread about evenly. So two rounds of dealing leave almost nothing to compare.
import masks
import ../tails { Discovery }
import ./bands { Band, band_of }
import ./tally { Test }

// The bands from `first` up to `end`, whose tests come after `ranks_before` others.
pub data Share { first: Size, end: Size, ranks_before: Size }

// Each share costs a look at every test, so there are only a few.
const most_shares = 4
const least_share_size = 1024

// Divides the `count` tests of the bands from `first` on into shares of about the same size, from
// the smallest probabilities up. Band `first` has to have a test, and then every share has one.
pub fn shares(bands: [Band], first: Size, count: Size) -> List<Share> {
  size = max(count.ceil_div(most_shares), least_share_size)
  var shares = List<Share>(), end = bands.size, ranks_before: Size = 0, ranks: Size = 0
  for at in reverse first..bands.size {
    ranks += bands[at].count
    if ranks - ranks_before >= size or at == first {
      shares.push(Share { first: at, end, ranks_before })
      (end, ranks_before) = (at, ranks)
    }
  }

  shares
}

// Fills `ranked` with the share's tests, which all have to be in the parts. They aren't adjusted.
pub fn rank(parts: [List<Test>], all_bands: [Band], share: Share, edit ranked: [Discovery]) {
  bands = all_bands[share.first..share.end]
  var next = List<Size>.filled(bands.size, 0), count: Size = 0
  var smallest = 0.0, largest = -F64.infinity()
  for at, band in reverse bands {
    next[at] = count
    count += band.count
    (smallest, largest) = (min(smallest, band.smallest), max(largest, band.largest))
  }

  for part in parts {
    for tests in part.chunks(64) {
      var ours = marks_between(tests, smallest, largest)
      while ours != 0 {
        test = tests[masks.first_set_bit(ours)]
        ours = masks.clear_first_set_bit(ours)

        edit place = next[band_of(test.log_p) - share.first]
        ranked[place] = Discovery { index: test.index, log_p: test.log_p, adjusted_log_p: 0.0 }
        place += 1
      }
    }
  }

  var sorter = Sorter {}
  for at, band in bands {
    if band.smallest < band.largest {
      sorter.sort(edit ranked[next[at] - band.count..next[at]], band)
    }
  }
}

// A bit for each of up to 64 tests. A branch on each would often be mispredicted.
inline fn marks_between(tests: [Test], smallest: F64, largest: F64) -> u64 {
  var marks: u64 = 0
  for k, test in tests {
    marks |= u64(Int((smallest <= test.log_p) & (test.log_p <= largest))) << k
  }

  marks
}

// An insertion sort is the quickest for this many.
const few = 16

// Scratch space, which is kept from one band to the next.
type Sorter { tests: List<Test> = [], starts: List<Size> = [] }

fn Sorter.sort(edit self, edit tests: [Discovery], band: Band) {
  if tests.size <= few or @deal(edit tests, band) <= few {
    insertion_sort(edit tests)
  } else {
    tests.sort_by(test => test.log_p)
  }
}

// Deals the tests into piles by their leading bits, about one to a pile. Returns the size of the
// largest pile.
fn Sorter.deal(edit self, edit tests: [Discovery], band: Band) -> Size {
  top = band.smallest.abs().bits()
  span = top - band.largest.abs().bits()
  shift = max(span.bit_width() - u64(tests.size).bit_width() - 1, 0)

  @starts.clear()
  @starts.grow_by(Int(span >> shift) + 1, 0)
  @tests.clear()
  for test in tests {
    @starts[pile_of(test.log_p, top, shift)] += 1
    @tests.push(Test { index: test.index, log_p: test.log_p })
  }

  var start: Size = 0, largest_pile: Size = 0
  for edit pile in @starts {
    largest_pile = max(largest_pile, pile)
    (pile, start) = (start, start + pile)
  }

  for test in @tests {
    edit place = @starts[pile_of(test.log_p, top, shift)]
    (tests[place].index, tests[place].log_p) = (test.index, test.log_p)
    place += 1
  }

  largest_pile
}

inline fn pile_of(log_p: F64, top: u64, shift: Int) -> Int {
  Int((top - log_p.abs().bits()) >> shift)
}

fn insertion_sort(edit tests: [Discovery]) {
  for at in 1..tests.size {
    if tests[at].log_p >= tests[at - 1].log_p { continue }

    test = tests[at]
    var place = at
    while place > 0 and test.log_p < tests[place - 1].log_p {
      tests[place] = tests[place - 1]
      place -= 1
    }

    tests[place] = test
  }
}
