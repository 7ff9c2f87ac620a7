const half = Threshold { numerator: 1, denominator: 2 }
const third = Threshold { numerator: 1, denominator: 3 }

fn exactly(share: Share) -> Bounds { Bounds { lower: share, upper: share } }

test "exactly the threshold isn't more than it" {
  expect half.verdict(exactly(whole / 2)) == :at_or_below
  expect half.verdict(exactly(whole / 2 + 1)) == :above
}

test "bounds on both sides of the threshold decide nothing" {
  expect half.verdict(Bounds { lower: whole / 2, upper: whole / 2 + 1 }) == :undecided
  expect half.verdict(Bounds { lower: 0, upper: whole }) == :undecided
}

test "a threshold isn't rounded" {
  expect third.verdict(exactly(whole / 3)) == :at_or_below
  expect third.verdict(exactly(whole / 3 + 1)) == :above
}

test "the most extreme thresholds work" {
  most = Int.max_value()
  expect Threshold { numerator: 0, denominator: most }.verdict(exactly(0)) == :at_or_below
  expect Threshold { numerator: 0, denominator: most }.verdict(exactly(1)) == :above
  expect Threshold { numerator: most, denominator: most }.verdict(exactly(whole)) == :at_or_below
}
