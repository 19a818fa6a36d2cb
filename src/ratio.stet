// The rational numbers of mathematics, for claims. None of this is built into the program.

// `top / bottom`, in any terms. It only means something if it `is_valid`.
pub spec data Ratio { top: Int, bottom: Int }

pub spec fn of(top: Int, bottom: Int) -> Ratio { Ratio { top, bottom } }

pub spec fn whole(number: Int) -> Ratio { of(number, 1) }

pub spec fn Ratio.is_valid(self) -> Bool { @bottom > 0 }

pub spec fn Ratio.is_within_whole(self) -> Bool { @is_valid() and 0 <= @top <= @bottom }

pub spec fn Ratio.equals(self, other: Ratio) -> Bool { @top * other.bottom == other.top * @bottom }

pub spec fn Ratio.is_below(self, other: Ratio) -> Bool { @top * other.bottom < other.top * @bottom }

pub spec fn Ratio.is_at_most(self, other: Ratio) -> Bool {
  @top * other.bottom <= other.top * @bottom
}

pub spec fn Ratio.plus(self, other: Ratio) -> Ratio {
  of(@top * other.bottom + other.top * @bottom, @bottom * other.bottom)
}

pub spec fn Ratio.minus(self, other: Ratio) -> Ratio {
  of(@top * other.bottom - other.top * @bottom, @bottom * other.bottom)
}

pub spec fn Ratio.times(self, other: Ratio) -> Ratio {
  of(@top * other.top, @bottom * other.bottom)
}

pub spec fn Ratio.precedes(self, other: Ratio, is_strict: Bool) -> Bool {
  if is_strict { @is_below(other) } else { @is_at_most(other) }
}

// Equal ratios compare alike with any other.
pub proof fn substitute(a: Ratio, same: Ratio, other: Ratio) {
  require a.is_valid(), same.is_valid(), other.is_valid(), a.equals(same)
  claim a.is_below(other) == same.is_below(other)
  claim other.is_below(a) == other.is_below(same)
}

// Two inequalities can be added.
pub proof fn add_sides(a: Ratio, b: Ratio, c: Ratio, d: Ratio) {
  require a.is_valid(), b.is_valid(), c.is_valid(), d.is_valid()
  require a.is_at_most(b), c.is_at_most(d)
  claim a.plus(c).precedes(b.plus(d), a.is_below(b) or c.is_below(d))
}

// An inequality can be multiplied by a ratio that isn't negative.
pub proof fn scale_sides(a: Ratio, b: Ratio, factor: Ratio) {
  require a.is_valid(), b.is_valid(), factor.is_valid(), a.is_at_most(b), factor.top >= 0
  claim factor.times(a).precedes(factor.times(b), a.is_below(b) and factor.top > 0)
}

pub proof fn chain(a: Ratio, b: Ratio, c: Ratio) {
  require a.is_valid(), b.is_valid(), c.is_valid(), a.is_at_most(b), b.is_at_most(c)
  claim a.precedes(c, a.is_below(b) or b.is_below(c))
}
