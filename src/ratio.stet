// The rational numbers of mathematics, for claims. None of this is built into the program.

// `top / bottom`, in any terms. It only means something if it `is_valid`.
pub spec data Ratio { top: Int, bottom: Int }

pub spec fn of(top: Int, bottom: Int) -> Ratio { Ratio { top, bottom } }

pub spec fn whole(number: Int) -> Ratio { of(number, 1) }

pub spec fn Ratio.is_valid(self) -> Bool { @bottom > 0 }

pub spec fn Ratio.equals(self, other: Ratio) -> Bool { @top * other.bottom == other.top * @bottom }

pub spec fn Ratio.is_below(self, other: Ratio) -> Bool { @top * other.bottom < other.top * @bottom }

pub spec fn Ratio.is_at_most(self, other: Ratio) -> Bool {
  @top * other.bottom <= other.top * @bottom
}

pub spec fn Ratio.plus(self, other: Ratio) -> Ratio {
  of(@top * other.bottom + other.top * @bottom, @bottom * other.bottom)
}

pub spec fn Ratio.minus(self, other: Ratio) -> Ratio {
  of(@top * other.bottom - other.top * @bottom, @bottom * other.bottom)
}

pub spec fn Ratio.times(self, other: Ratio) -> Ratio {
  of(@top * other.top, @bottom * other.bottom)
}
