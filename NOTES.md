# Notes

## Open questions
- The spec doesn't say when a fraction overflows. Here a weight overflows if, in lowest terms, its numerator or denominator doesn't fit in a signed 64-bit integer. The numbers on the way to it may be any size.
- The spec doesn't say what lies past a grid's edge. Here nothing does: there are no periodic grids and no ghost cells, and every point gets an answer from points inside the grid.

## Rules that must always hold
1. A stencil's weights give the exact derivative of every polynomial up to the degree that it states.
2. A request with too few points, or whose fractions overflow, is refused. I never get rounded or wrapped weights.
3. No stencil reads outside my grid, or runs off one row into the next.
4. A point at the boundary gets at least the order that I was promised. If the grid is too small for that, I'm refused.
5. The fast code gives what the weights say at every point, up to floating-point rounding.
6. The checker never says that an order was reached unless it saw the error fall that fast.
