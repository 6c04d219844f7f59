import ./taps { rounded }

// Lists the taps as a `Stencil` does, but with rounded weights.
fn Compound.outline(self) -> Text {
  @taps.map(tap => "{tap.offset}: {rounded(tap.numerator, @denominator)}").join(", ")
}

test "a stencil by itself keeps its weights and its order" {
  stencil = each(Stencil.central(2, 30), Stencil.derive(1, [517, -976, 283]), Stencil.central(0, 9))
  compound = Compound.of(stencil)
  expect compound.outline()
    == stencil.taps.map(tap => "{tap.offset}: {tap.weight.to_float()}").join(", ")
  expect compound.derivative == stencil.derivative and compound.order() == stencil.order()
}

fn both(one: Stencil, other: Stencil) -> Compound { Compound.of(one).times(Compound.of(other)) }

test "a product is built from the stencils that were given" {
  slope = Stencil.central(1, 2)
  expect both(slope, slope).outline() == "-2: 0.25, -1: 0, 0: -0.5, 1: 0, 2: 0.25"
  expect both(Stencil.forward(1, 1), Stencil.backward(1, 1)).outline() == "-1: 1, 0: -2, 1: 1"
  expect both(Stencil.derive(1, [4, 0]), slope).outline()
    == "-1: 0.125, 0: 0, 1: -0.125, 3: -0.125, 4: 0, 5: 0.125"
}

test "a product adds the derivatives, and has the lower order, either way round" {
  (one, other) = (Stencil.central(2, 6), Stencil.derive(1, [3, -1, 0, 7]))
  expect both(one, other).derivative == 3 and both(one, other).order() == 3
  expect both(one, other) == both(other, one)

  same = Stencil.central(0, Int.max_value())
  expect both(same, same).order() == Int.max_value() and both(same, one).order() == 6
}

test "a product's offsets and weights may be too long for a stencil" {
  far = Stencil.derive(1, [0, 1 << 62])
  weight = F64(2).powi(-124)
  expect both(far, far).outline()
    == "0: {weight}, 4611686018427387904: {-2.0 * weight}, 9223372036854775808: {weight}"
}
