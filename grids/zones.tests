import ../exact/stencils { Stencil }
import ./ends { Ends, open_ends }

fn bounds(wanted: [Stencil?], points: Size, ends: Ends = open_ends) -> List<(Int, Int)> {
  compounds = wanted.map(own => own.map(stencil => Compound.of(stencil)))
  divide(compounds, Line { points, ends }).map(zone => (zone.start, zone.end))
}

test "the widest stencil decides where the middle zone is" {
  wanted: List<Stencil?> = [Stencil.central(1, 2), none, Stencil.central(2, 4)]
  expect bounds(wanted, 100) == [(0, 1), (1, 2), (2, 98), (98, 99), (99, 100)]
  expect bounds([none], 100) == [(0, 100)]
}

test "a stencil with a long reach doesn't take a zone for each point" {
  wanted: List<Stencil?> = [Stencil.derive(1, [-30, 30])]
  expect bounds(wanted, 100) == [(0, 1), (1, 30), (30, 70), (70, 99), (99, 100)]
  expect bounds(wanted, 100, :periodic) == [(0, 30), (30, 70), (70, 100)]
}

test "each point's zone has the stencil for that point" {
  stencil = each(Stencil.central(2, 4), Stencil.backward(1, 3), Stencil.derive(1, [-4, 2, 7]))
  size = each(6..16)
  zones = divide([Compound.of(stencil)], Line { points: size })
  for index in 0..size {
    [zone] = zones.filter(zone => zone.start <= index < zone.end) else panic("no single zone")
    expect zone.stencils[0]
      == if stencil.fits_at(index, size) {
        Fitted.inside(Compound.of(stencil))
      } else {
        Fitted.boundary(stencil.at(index, size))
      }
  }
}
