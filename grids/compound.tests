// Lists the taps as a `Stencil` does, but with rounded weights.
fn Compound.outline(self) -> Text { @taps.map(tap => "{tap.offset}: {@weight(tap)}").join(", ") }

test "a stencil by itself keeps its weights and its order" {
  stencil = each(Stencil.central(2, 30), Stencil.derive(1, [517, -976, 283]), Stencil.central(0, 9))
  compound = Compound.of(stencil)
  expect compound.outline()
    == stencil.taps.map(tap => "{tap.offset}: {tap.weight.to_float()}").join(", ")
  expect compound.derivative == stencil.derivative and compound.order() == stencil.order()
}
