# Notes

## Rules that must always hold
1. A stencil's weights give the exact derivative of every polynomial up to the degree that it states.
2. A request with too few points, or whose fractions overflow, is refused. I never get rounded or wrapped weights.
3. No stencil reads outside my grid, or leaves the line that it started on, even where it's wrapped or mirrored.
4. A point at the boundary gets at least the order that I was promised. If the grid is too small for that, I'm refused. At a wall or a seam, that's for a function that continues smoothly by its rule.
5. The fast code gives what the weights say at every point, up to floating-point rounding. Unless my stencil reaches past an open end there, that's what it gives on the continued values.
6. The checker never says that an order was reached unless it saw the error fall that fast, within my tolerance.
7. I'm never told that an order was missed on one measurement alone, unless that one is under half of what's needed, which is the promised order less my tolerance. Yet an error that doesn't fall is never called unsettled.
8. On any grid that I'm given, neighboring points have different coordinates, in the span's direction.
9. Away from the ends of the axes, and everywhere on a grid whose axes are all periodic, a product gives what its factors give one after another, up to rounding. At any point, it only loses the digits that rounding and applying its true, final weights would cost, however many factors it has, however I group them, and after I scale it or add to it. If that can't be had, I'm refused. So on such a periodic grid, up to 64 steps in one match the steps one at a time within 1e-12 of my largest value, if each step's weights aren't negative and add up to at most 1, and no final weight is out of range.

## Other rules
Neither SPEC.md nor README.md gives these.

### Stencils
- A weight overflows if, in lowest terms, its numerator or denominator doesn't fit in a signed 64-bit integer. The numbers on the way to it may be any size.
- Derivative 0 is allowed, and interpolates. If `derive` is given offset 0 for it, the stencil is exact for everything, so no order is refused. It states the order that was asked for, or one more than its number of points if that's higher.
- A stencil promises the order that it really has, which may be more than was asked for. Its boundary versions keep that higher order.
- A boundary version takes derivative + order consecutive points, as nearly centered as fits, even if the caller's stencil has gaps or leans to one side.

### Grids
- A span that runs downward has a negative spacing.
- A grid is refused for a spacing that's too small only if it has no other fault along any axis. The refusal names the first such axis.
- The limit on a periodic axis's spacing goes by both ends of its span, though no point is at its end.

### Operators and plans
- Every stencil counts toward an operator's promised order, even one for derivative 0 or with a coefficient of 0.
- A term needs its boundary version even if its coefficient is 0, or comes to 0 in a product.
- `laplacian` adds a term for each item of its list, so an axis that's listed twice counts twice.
- An offset whose weight is 0 still counts as landing past an open end. Each of an operator's stencils is judged by itself, so at one point some may be mirrored while others take their boundary versions.
- Weights that wrapping or mirroring puts on one point are added up exactly, at any size, before they're rounded. That sum is never refused as an overflow.
- A weight of 0 isn't applied, so a NaN under it doesn't spread.
- With no product, a plan is refused if a weight, once scaled by its coefficient and spacing, is too large or too small for a normal F64. So is one where a step on the way was, such as a power of the spacing or a coefficient in `scaled`.

### Products
- An operator counts as a product if `times` had any part in making it. But if either side of `times` has no terms, as a Laplacian on no axes has none, the result has none either, and isn't a product.
- In each term of a product, the one stencil along an axis has all the sums of its factors' offsets. Its order is the lowest of theirs, even if it happens to do better.
- A product's weights along an axis are exact, at any size, and are never refused as an overflow. Only its boundary versions can be, since those are ordinary stencils.

### The checker
- The tolerance has no upper limit, since it's the caller's choice. With one as large as the promised order, an error that doesn't fall counts as reached.
- The checker measures no order on a grid whose error is less than 10 times its estimate of rounding, and such a grid doesn't undo `:reached`, even if its error grew.
- That estimate counts terms even if they cancel, and is never below the smallest normal F64. For a product, it goes by the final weights, or by what cancels within any one factor if that's more.
- If several of the checker's grids would be refused, it gives the coarsest one's refusal, and does so before it makes any plan.
- `sample` and the checker call each function once for each point, in the list's order. On a large grid the checker takes turns between `f` and `exact`, a batch of rows at a time. If the operator wraps around the grid's last axis, it samples all of `f` first.
