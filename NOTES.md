# Notes

## Open questions
- Is 20,000 factors enough for one product? Its weights are exact until the end, and get longer with each factor, so a longer product is refused. That includes one of plain numbers. The refusal is `:weight_out_of_range`, since a new case would break a caller's `match`.

## Rules that must always hold
1. A stencil's weights give the exact derivative of every polynomial up to the degree that it states.
2. A request with too few points, or whose fractions overflow, is refused. I never get rounded or wrapped weights.
3. No stencil reads outside my grid, or runs off one row into the next.
4. A point at the boundary gets at least the order that I was promised. If the grid is too small for that, I'm refused. At a wall or a seam, that's for a function that continues smoothly by its rule.
5. The fast code gives what the weights say at every point, up to floating-point rounding.
6. The checker never says that an order was reached unless it saw the error fall that fast, within my tolerance.
7. I'm never told that an order was missed on one measurement alone, unless that one is under half of what's needed, which is the promised order less my tolerance.
8. An error that doesn't fall is never called unsettled.
9. On any grid that I'm given, neighboring points have different coordinates, in the span's direction.
10. Unless it reaches past an open end, every point gets what my own stencil gives on the continued values, up to rounding.
11. Wrapping and mirroring never read outside my grid, and never leave the line that they started on.
12. Away from the ends of the axes, and everywhere on a grid whose axes are all periodic, a product gives what applying one operator and then the other gives, up to rounding.
13. A product only loses the digits that rounding and applying its true, final weights would cost, however many factors it has, however I group them, and after I scale it or add to it. If that can't be had, I'm refused.
14. On a grid whose axes are all periodic, up to 64 steps in one give what the steps give one at a time, within 1e-12 of my largest value. That's for steps whose weights aren't negative and add up to at most 1, unless a final weight is out of range.

## Other rules
The owner has decided these:
- A weight overflows if, in lowest terms, its numerator or denominator doesn't fit in a signed 64-bit integer. The numbers on the way to it may be any size.
- A grid that gives no order doesn't undo `:reached`, even if its error grew.
- The tolerance has no upper limit, since it's the caller's choice. With one as large as the promised order, an error that doesn't fall counts as reached.
- Each axis is periodic, or each end of its span is open, even or odd. Open is the default. Those rules say how my values continue past the ends, and repeat as often as needed, so an axis with no open end is never too short. My list has no ghost cells.
- If any of a stencil's offsets lands past an open end, at once or after mirroring, that point gets the boundary version, made from real points alone.
- Where a stencil's exact weights on one real point add up to 0, that point isn't read.
- A periodic axis doesn't store its span's end, so n points have a spacing of (end - start) / n, and refining makes them 2n.
- Any two operators can be multiplied. The product is built from the stencils that I gave, and promises at least the lower of the two orders.
- A product's range is judged by its final weights, and not by numbers on the way. It's refused if one of those is too large or too small for a normal F64, or if a coefficient that I gave isn't finite.
- Boundary versions keep the order, and needn't be stable in a time loop.

The rest:
- Offsets are whole numbers. For a staggered stencil, derive one on odd offsets, such as -1 and 1, and take h as half a cell.
- Derivative 0 is allowed, and interpolates. If `derive` is given offset 0 for it, the stencil is exact for everything, so no order is refused. It states the order that was asked for, or one more than its number of points if that's higher.
- A request for more than 128 consecutive points is refused as an overflow without being worked out. `derive` has no such shortcut.
- A stencil promises the order that it really has, which may be more than was asked for. Its boundary versions keep that higher order.
- A boundary version takes derivative + order consecutive points, as nearly centered as fits, even if the caller's stencil has gaps or leans to one side.
- An offset whose weight is 0 still counts as landing past an open end. Each of an operator's stencils is judged by itself, so at one point some may be mirrored while others take their boundary versions.
- In each term of a product, the stencils that share an axis become one stencil, and the rules for ends apply to that one. Its offsets are all the sums of theirs, and its order is the lowest of theirs, even if it happens to do better. So near an end a product may differ from two plans in a row, which can lose order there (rule 4).
- A product's weights along an axis are exact, at any size, and are never refused as an overflow. Its boundary version is an ordinary stencil, so a plan can still be refused if that overflows.
- An operator counts as a product if `times` had any part in making it. Its true weights take each of my coefficients, and each `grid.spacing`, as exactly the F64 that it is.
- A product's term needs its boundary version even if its coefficient comes to 0.
- Weights that wrapping or mirroring puts on one point are added up exactly, at any size, before they're rounded. That sum is never refused as an overflow.
- With no product, a plan is refused if a weight, once scaled by its coefficient and spacing, is too large or too small for a normal F64. So is one where a step on the way was, such as a power of the spacing or a coefficient in `scaled`.
- A weight of 0 isn't applied, so a NaN under it doesn't spread.
- A span may run downward, and its spacing is then negative.
- A grid is refused for a spacing that's too small only if it has no other fault along any axis. The refusal names the first such axis.
- The limit on a periodic axis's spacing goes by both ends of its span, though no point is at its end.
- If several of the checker's grids would be refused, it gives the coarsest one's refusal, and does so before it makes any plan.
- The checker measures no order on a grid whose error is less than 10 times its estimate of rounding. That estimate counts terms even if they cancel, and is never below the smallest normal F64. For a product, it goes by the final weights, or by what cancels within any one factor if that's more.
- Every stencil counts toward an operator's promised order, even one for derivative 0 or with a coefficient of 0.
- `laplacian` adds a term for each item of its list, so an axis that's listed twice counts twice.
- `sample` and the checker call each function once for each point, in the list's order. On a large grid the checker takes turns between `f` and `exact`, a batch of rows at a time. If the operator wraps around the grid's last axis, it samples all of `f` first.
