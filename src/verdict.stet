// Classifies a holding against the threshold.
import ./fraction { Fraction }
import ./range { Range }
import ./ratio { Ratio }

// Whether an owner crosses the threshold, which means holding that much or more.
pub table Verdict | word: Str {
  definite        | "definitely"
  possible        | "possibly"
  cleared         | "never"
}

pub fn classify(holding: Range, threshold: Fraction) -> Verdict {
  // The rule: the upper bound clears an owner, and the lower bound confirms one.
  spec limit = threshold.exact()
  claim (result == :cleared)
    == (holding.high.value.exact().is_below(limit)
      or (holding.high.is_open and holding.high.value.exact().equals(limit)))
  claim (result == :definite)
    == (result != :cleared and limit.is_at_most(holding.low.value.exact()))

  // The harm: whatever the owner really holds, the verdict isn't wrong about it.
  claim every share: Ratio {
    if holding.allows(share.top, share.bottom) and limit.is_at_most(share) { result != :cleared }
  }

  claim every share: Ratio {
    if holding.allows(share.top, share.bottom) and share.is_below(limit) { result != :definite }
  }

  if holding.is_below(threshold) { return :cleared }
  if holding.low.value.is_below(threshold) { :possible } else { :definite }
}

// The verdict on an owner who can cross the threshold by either of two measures.
pub table either(first: Verdict, second: Verdict) -> Verdict {
  :definite | _         => :definite
  _         | :definite => :definite
  :cleared  | :cleared  => :cleared
  _         | _         => :possible
}
