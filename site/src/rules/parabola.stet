// Whether a parabola gets above zero, decided exactly. The ground under a straight line has that
// shape within each cell, so its crest can be anywhere, and not just on the cell's edge.

// At x, its value is `start + slope * x + bend * x * x`. The ranges keep the arithmetic fast.
pub data Parabola {
  start: Int where -10_000_000_000_000 <= it <= 10_000_000_000_000,
  slope: Int where -1_000_000_000 <= it <= 1_000_000_000,
  bend: Int where -6000 <= it <= 6000,
}

pub type Length = Int where 1 <= it <= 16_000

// Any x from 0 on, however fine.
pub spec data Fraction { over: Int, under: Int } where over >= 0 and under >= 1

pub spec fn Parabola.is_positive_at(self, x: Fraction) -> Bool {
  @start * x.under * x.under + @slope * x.over * x.under + @bend * x.over * x.over > 0
}

pub fn Parabola.is_ever_positive(self, length: Length) -> Bool {
  claim result == any x: Fraction { x.over <= length * x.under and @is_positive_at(x) }

  prove @is_positive_at(Fraction { over: 0, under: 1 }) == (@start > 0)
  end = @start + (@slope + @bend * length) * length
  prove @is_positive_at(Fraction { over: length, under: 1 }) == (end > 0)
  if @start > 0 or end > 0 { return true }

  has_crest = @slope > 0 and @slope + 2 * @bend * length < 0
  if not has_crest {
    prove every x: Fraction {
      if x.over <= length * x.under { not @is_positive_at(x) }
    } by {
      is_highest_at_an_end(self, length, x)
    }

    return false
  }

  // The crest is at x = slope / (-2 * bend).
  is_crest_positive = i128(@slope) * @slope > 4 * i128(@bend) * @start
  prove @bend < 0
  proof is_highest_at_crest(self, Fraction { over: @slope, under: -2 * @bend })
  prove every x: Fraction {
    if @is_positive_at(x) { is_crest_positive }
  } by {
    is_highest_at_crest(self, x)
  }

  is_crest_positive
}

proof fn is_highest_at_an_end(curve: Parabola, length: Length, x: Fraction) {
  (start, slope, bend) = (curve.start, curve.slope, curve.bend)

  require start <= 0 and start + (slope + bend * length) * length <= 0
  require slope <= 0 or slope + 2 * bend * length >= 0
  require x.over <= length * x.under

  claim not curve.is_positive_at(x)

  (done, left) = (x.over, length * x.under - x.over)
  end = start + (slope + bend * length) * length
  value = start * x.under * x.under + slope * x.over * x.under + bend * x.over * x.over
  mul_nonnegative(-end, x.under * x.under)
  if bend >= 0 {
    // It sags below the straight line between its ends.
    prove value * length == (start * left + end * done) * x.under - bend * (done * left) * length
    mul_nonnegative(-start, left)
    mul_nonnegative(-(start * left + end * done), x.under)
  } else if slope <= 0 {
    // It falls all the way from its start.
    mul_nonnegative(-slope, done * x.under)
  } else {
    // It rises all the way to its end.
    prove value
      == end * (x.under * x.under)
        - (slope + 2 * bend * length) * (left * x.under)
        + bend * (left * left)
  }
}

proof fn is_highest_at_crest(curve: Parabola, x: Fraction) {
  (start, slope, bend) = (curve.start, curve.slope, curve.bend)
  spec offset = 2 * bend * x.over + slope * x.under
  spec discriminant = slope * slope - 4 * bend * start

  require bend < 0

  claim if curve.is_positive_at(x) { discriminant > 0 }
  claim if offset == 0 and discriminant > 0 { curve.is_positive_at(x) }

  value = start * x.under * x.under + slope * x.over * x.under + bend * x.over * x.over

  // This completes the square.
  prove -4 * bend * value == discriminant * (x.under * x.under) - offset * offset
  prove (value > 0) == (-4 * bend * value > 0)
}

test "a crest between the ends counts only if it's above zero, and within the length" {
  expect Parabola { start: -24, slope: 10, bend: -1 }.is_ever_positive(9)
  expect not Parabola { start: -25, slope: 10, bend: -1 }.is_ever_positive(9)
  expect not Parabola { start: -24, slope: 10, bend: -1 }.is_ever_positive(4)
}
