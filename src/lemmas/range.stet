// The lemmas behind the claims in range.stet.
part of range

proof fn sum_allows(first: Range, second: Range, sum: Range, a: Ratio, b: Ratio) {
  require first.allows(a), second.allows(b)
  require sum.low.value.exact().equals(first.low.value.exact().plus(second.low.value.exact()))
  require sum.high.value.exact().equals(first.high.value.exact().plus(second.high.value.exact()))
  require sum.low.is_open == (first.low.is_open or second.low.is_open)
  require sum.high.is_open == (first.high.is_open or second.high.is_open)
  claim sum.allows(a.plus(b))

  ratio.add_sides(first.low.value.exact(), a, second.low.value.exact(), b)
  ratio.add_sides(a, first.high.value.exact(), b, second.high.value.exact())
  ratio.substitute(
    sum.low.value.exact(),
    first.low.value.exact().plus(second.low.value.exact()),
    a.plus(b),
  )
  ratio.substitute(
    sum.high.value.exact(),
    first.high.value.exact().plus(second.high.value.exact()),
    a.plus(b),
  )
}

proof fn rest_allows(taken: Range, rest: Range, share: Ratio) {
  require taken.allows(share)
  require rest.low.value.exact().equals(ratio.whole(1).minus(taken.high.value.exact()))
  require rest.high.value.exact().equals(ratio.whole(1).minus(taken.low.value.exact()))
  require rest.low.is_open == taken.high.is_open, rest.high.is_open == taken.low.is_open
  claim rest.allows(ratio.whole(1).minus(share))

  left = ratio.whole(1).minus(share)
  ratio.substitute(rest.low.value.exact(), ratio.whole(1).minus(taken.high.value.exact()), left)
  ratio.substitute(rest.high.value.exact(), ratio.whole(1).minus(taken.low.value.exact()), left)
}
