// The proof that a rounded figure's range is half a step to each side of it.
part of wording

proof fn half_steps(number: Number, middle: Ratio, half: Ratio, near: Range, share: Ratio) {
  spec low = near.low.value.exact()
  spec high = near.high.value.exact()

  require middle.is_valid(), half.is_valid(), not near.low.is_open, not near.high.is_open
  require middle.equals(number.as_percent()), half.equals(ratio.of(1, number.scale.value() * 200))
  require low.equals(middle.minus(half)), high.equals(middle.plus(half))

  claim near.allows(share.top, share.bottom) == (share.is_valid() and number.is_nearest_to(share))

  (digits, scale) = (number.digits.value(), number.scale.value())
  if share.is_valid() {
    one_side(middle, half, high, digits, scale, 1, share)
    one_side(middle, ratio.of(-half.top, half.bottom), low, digits, scale, -1, share)
  }
}

proof fn one_side(
  middle: Ratio,
  half: Ratio,
  end: Ratio,
  digits: Int,
  scale: Int,
  sign: Int,
  share: Ratio,
) {
  spec exact = ratio.of(2 * digits + sign, 200 * scale)

  require middle.is_valid(), half.is_valid(), end.is_valid(), share.is_valid(), scale > 0
  require middle.equals(ratio.of(digits, 100 * scale)), half.equals(ratio.of(sign, 200 * scale))
  require end.equals(middle.plus(half))

  claim end.is_below(share) == exact.is_below(share)
    and share.is_below(end) == share.is_below(exact)

  ratio.substitute(end, middle.plus(half), share)
}
