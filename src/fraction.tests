test "three thirds are exactly one" {
  third = of(1, 3)
  expect third.plus(third).plus(third) == one()
  expect one().minus(third) == of(2, 3)
  expect third.times(of(3, 4)) == of(1, 4)
}

test "a product keeps digits far beyond a machine word" {
  var product = one()
  for _ in 0..50 { product = product.times(of(333, 1000)) }
  expect product.is_below(product.plus(product.times(product)))

  for _ in 0..50 { product = product.times(of(1000, 333)) }
  expect product == one()
}

test "equal values are equal fractions" (top: i16, bottom: u8, factor: u8) {
  scale = Int(factor) + 1
  expect of(top * scale, (Int(bottom) + 1) * scale) == of(top, Int(bottom) + 1)
}
