test "three thirds are exactly one" {
  third = of(1, 3)
  expect third.plus(third).plus(third) == one()
  expect one().minus(third) == of(2, 3)
  expect third.times(of(3, 4)) == of(1, 4)
}

test "a product keeps digits far beyond a machine word" {
  var product = one()
  for _ in 0..50 { product = product.times(of(333, 1000)) }
  expect product.is_below(product.plus(product.times(product)))

  for _ in 0..50 { product = product.times(of(1000, 333)) }
  expect product == one()
}

test "equal values are equal fractions" (top: i16, bottom: u8, factor: u8) {
  scale = Int(factor) + 1
  expect of(top * scale, (Int(bottom) + 1) * scale) == of(top, Int(bottom) + 1)
}

type Small = Int where -12 <= it <= 12
type Bottom = Int where 1 <= it <= 36

// A large factor is put on some of the four numbers, so that it may or may not cancel.
test "a sum, a difference and a product are in lowest terms" (
  tops: [Small; 2],
  bottoms: [Bottom; 2],
  are_large: [Bool; 4],
) {
  numbers = [tops[0], Int(bottoms[0]), tops[1], Int(bottoms[1])]
  [a, b, c, d] = List.filled_by(4, at => {
    Integer.from_int(30).pow(if are_large[at] { 40 } else { 0 }).mul_int(numbers[at])
  }) else panic("there are four")

  (first, second) = (Fraction(a, b), Fraction(c, d))
  expect first.plus(second) == Fraction(a.mul(d).add(c.mul(b)), b.mul(d))
  expect first.minus(second) == Fraction(a.mul(d).sub(c.mul(b)), b.mul(d))
  expect first.times(second) == Fraction(a.mul(c), b.mul(d))
  expect first.minus(first) == zero()
}
