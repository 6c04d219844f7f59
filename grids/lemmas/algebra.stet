// Shows that sharing and renumbering factors doesn't change what an operator stands for. If any
// integers are put for its stencils and numbers, it comes to some value. Two formulas that always
// come to the same value multiply out to the same terms.

part of operator

internal spec data Integers { stencils: Map<Along, Int>, numbers: Map<u64, Int> }

internal spec fn Operator.value(self, put: Integers) -> Int {
  value_of(@terms, values_of(@factors, put), put)
}

spec fn values_of(factors: [List<Term>], put: Integers) -> [Int] {
  claim result.size == factors.size

  last = factors.last() else return []
  earlier = values_of(factors[..factors.size - 1], put)
  earlier + [value_of(last, earlier, put)]
}

// `values` are those of the factors.
spec fn value_of(terms: [Term], values: [Int], put: Integers) -> Int {
  terms.sum(term => term.value(values, put))
}

spec fn Term.value(self, values: [Int], put: Integers) -> Int {
  stencil = if @along is some(along) { put.stencils.get(along) else 0 } else { 1 }
  stencil * scales_value(@scales, put) * product_value(@multiplies, values)
}

spec fn scales_value(scales: [u64], put: Integers) -> Int {
  last = scales.last() else return 1
  scales_value(scales[..scales.size - 1], put) * (put.numbers.get(last) else 0)
}

spec fn product_value(places: [Size], values: [Int]) -> Int {
  last = places.last() else return 1
  product_value(places[..places.size - 1], values) * (values.get(last) else 0)
}

spec fn begins_with(all: [List<Term>], first: [List<Term>]) -> Bool {
  all.size >= first.size and every at, terms in first { all[at] == terms }
}

spec fn are_joined(
  all: [List<Term>],
  places: [Size],
  own: [List<Term>],
  others: [List<Term>],
) -> Bool {
  begins_with(all, own)
    and places.size == others.size
    and (every at, place in places {
      place < all.size and are_renumbered(all[place], others[at], places)
    })
    and (every at in own.size..all.size {
      any place in places { place == at }
    })
    and are_in_order(all)
}

spec fn are_renumbered(made: [Term], terms: [Term], places: [Size]) -> Bool {
  made.size == terms.size and every at, term in terms {
    made[at].scales == term.scales
      and made[at].along == term.along
      and made[at].multiplies.size == term.multiplies.size
      and every nth, place in term.multiplies {
        place < places.size and made[at].multiplies[nth] == places[place]
      }
  }
}

proof fn scales_join(one: [u64], other: [u64], put: Integers) {
  claim scales_value(one + other, put) == scales_value(one, put) * scales_value(other, put)

  if other.size > 0 { scales_join(one, other[..other.size - 1], put) }
}

proof fn products_join(one: [Size], other: [Size], values: [Int]) {
  claim product_value(one + other, values)
    == product_value(one, values) * product_value(other, values)

  if other.size > 0 { products_join(one, other[..other.size - 1], values) }
}

proof fn terms_multiply(made: Term, left: Term, right: Term, values: [Int], put: Integers) {
  require made.along is none, left.along is none, right.along is none
  require made.scales == left.scales + right.scales,
    made.multiplies == left.multiplies + right.multiplies

  claim made.value(values, put) == left.value(values, put) * right.value(values, put)

  scales_join(left.scales, right.scales, put)
  products_join(left.multiplies, right.multiplies, values)
}

spec fn pick_alike(places: [Size], values: [Int], others: [Size], theirs: [Int]) -> Bool {
  places.size == others.size
    and every at, place in places { values.get(place) == theirs.get(others[at]) }
}

proof fn products_agree(places: [Size], values: [Int], others: [Size], theirs: [Int]) {
  require pick_alike(places, values, others, theirs)

  claim product_value(places, values) == product_value(others, theirs)

  if places.size > 0 {
    products_agree(places[..places.size - 1], values, others[..others.size - 1], theirs)
  }
}

proof fn sums_agree(terms: [Term], values: [Int], others: [Term], theirs: [Int], put: Integers) {
  require terms.size == others.size
  require every at, term in terms {
    term.scales == others[at].scales
      and term.along == others[at].along
      and pick_alike(term.multiplies, values, others[at].multiplies, theirs)
  }

  claim value_of(terms, values, put) == value_of(others, theirs, put)

  if terms.size > 0 {
    last = terms.size - 1
    sums_agree(terms[..last], values, others[..last], theirs, put)
    products_agree(terms[last].multiplies, values, others[last].multiplies, theirs)
  }
}

proof fn earlier_values_stay(all: [List<Term>], first: [List<Term>], put: Integers) {
  require begins_with(all, first)

  claim every at in 0..first.size { values_of(all, put)[at] == values_of(first, put)[at] }

  if all.size > first.size { earlier_values_stay(all[..all.size - 1], first, put) }
}

proof fn later_factors_change_nothing(
  terms: [Term],
  all: [List<Term>],
  first: [List<Term>],
  put: Integers,
) {
  require begins_with(all, first), multiply_only(terms, first.size)

  claim value_of(terms, values_of(all, put), put) == value_of(terms, values_of(first, put), put)

  earlier_values_stay(all, first, put)
  sums_agree(terms, values_of(all, put), terms, values_of(first, put), put)
}

proof fn factor_has_its_value(factors: [List<Term>], at: Size, put: Integers) {
  require at < factors.size, multiply_only(factors[at], at)

  claim values_of(factors, put)[at] == value_of(factors[at], values_of(factors, put), put)

  earlier_values_stay(factors, factors[..at + 1], put)
  later_factors_change_nothing(factors[at], factors, factors[..at], put)
}

proof fn moved_factors_keep_their_values(
  all: [List<Term>],
  places: [Size],
  own: [List<Term>],
  other: Operator,
  count: Size,
  put: Integers,
) {
  require are_joined(all, places, own, other.factors), count <= places.size
  decreases count

  claim every at in 0..count {
    values_of(all, put)[places[at]] == values_of(other.factors, put)[at]
  }

  if count > 0 {
    last = count - 1
    moved_factors_keep_their_values(all, places, own, other, last, put)
    factor_has_its_value(all, places[last], put)
    sums_agree(
      all[places[last]],
      values_of(all, put),
      other.factors[last],
      values_of(other.factors, put),
      put,
    )
  }
}

proof fn joining_keeps_values(
  one: Operator,
  other: Operator,
  all: [List<Term>],
  places: [Size],
  moved: [Term],
  put: Integers,
) {
  require are_joined(all, places, one.factors, other.factors),
    are_renumbered(moved, other.terms, places)

  claim value_of(one.terms, values_of(all, put), put) == one.value(put)
  claim value_of(moved, values_of(all, put), put) == other.value(put)

  later_factors_change_nothing(one.terms, all, one.factors, put)
  moved_factors_keep_their_values(all, places, one.factors, other, places.size, put)
  sums_agree(moved, values_of(all, put), other.terms, values_of(other.factors, put), put)
}
