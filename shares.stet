// Shares of a business, and how they compare with a threshold.

// The whole business, in the units that every share is counted in. It's the largest power of ten
// that fits in an Int, so percentages stay exact through several layers.
export const whole = 1_000_000_000_000_000_000

// A part of the business, from nothing to `whole`.
pub type Share = Int where 0 <= it <= whole

// An exact fraction from 0 to 1, such as 25/100 or 1/3.
pub data Threshold { numerator: Int, denominator: Int }
  where 0 <= numerator <= denominator and denominator > 0

// The least and the most that a holder can own.
pub data Bounds { lower: Share, upper: Share } where lower <= upper

// Whether a holder owns more than the threshold.
pub type Verdict = above | at_or_below | undecided

pub fn Threshold.is_exceeded_by(self, share: Share) -> Bool {
  claim result == (share * @denominator > @numerator * whole)

  i128(share) * i128(@denominator) > i128(@numerator) * i128(whole)
}

pub fn Threshold.verdict(self, bounds: Bounds) -> Verdict {
  // There's a verdict exactly when both bounds agree.
  claim (result == :above) == (@is_exceeded_by(bounds.lower) and @is_exceeded_by(bounds.upper))
  claim (result == :at_or_below)
    == (not @is_exceeded_by(bounds.lower) and not @is_exceeded_by(bounds.upper))

  // No share that the holder could have would make the verdict wrong.
  claim every share: Share {
    if bounds.lower <= share <= bounds.upper {
      result != if share * @denominator > @numerator * whole { :at_or_below } else { :above }
    }
  }

  if @is_exceeded_by(bounds.lower) { return :above }
  if @is_exceeded_by(bounds.upper) { :undecided } else { :at_or_below }
}

// Whether the verdict could change if the lower bound rose, or the upper one fell, by up to so
// much.
pub fn Threshold.could_decide(self, bounds: Bounds, rise: Share, fall: Share) -> Bool {
  // If this says no, then no such tightening changes the verdict.
  claim result or every tighter: Bounds {
    if 0 <= tighter.lower - bounds.lower <= rise and 0 <= bounds.upper - tighter.upper <= fall {
      @verdict(tighter) == @verdict(bounds)
    }
  }

  // It says yes just when moving one of them that far would give a verdict where there's none.
  claim result
    == (@verdict(bounds) == :undecided
      and ((bounds.lower + rise) * @denominator > @numerator * whole
        or (bounds.upper - fall) * @denominator <= @numerator * whole))

  if @verdict(bounds) != :undecided { return false }

  width = bounds.upper - bounds.lower
  @is_exceeded_by(bounds.lower + min(rise, width))
    or not @is_exceeded_by(bounds.upper - min(fall, width))
}
