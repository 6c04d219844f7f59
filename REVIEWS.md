# Reviews

## 2027-01-08, at de30859
Three bugs, all in products of many factors. Below, `power(a, n)` starts from `a`, and calls `.times(a)` n - 1 times. Times are from an optimized build.

### Bugs
**1. A long product gives a wrong answer, and isn't refused.**
- Input: a plane whose x is periodic, with 256 points from 0 to 256, and whose y is open, with 2 points from 0 to 1. Every value is 1. `step` is `Operator.identity().plus(Operator.along(:x, Stencil.central(2, 2)).scaled(0.4))`, which is a stable heat step. With `half = power(step, n)`, plan `half.times(half)` and apply it.
- Right answer: 1 everywhere, since heat steps leave a constant alone. By rule 12 of NOTES.md, it's also what applying `half` twice gives. The product's exact weights are all positive and add up to 1, so rounding them would cost about 1e-16.
- What it did, in under 0.2 s each:

  | n | `half`, applied twice | `half.times(half)` |
  |-|-|-|
  | 20 | 1.000000001 | **1.23** |
  | 25 | 1.0000006 | **7,468** |
  | 32 | 1.0001 | **276,750,353** |

  With n = 20, the identity plus 0.24 times the order-2 Laplacian gives 40.5 on a periodic 64² plane with a spacing of 1. README.md warned that rounding grows, but its worst figure was 2e-9, and here no digit is left.

**2. Ten steps in one take minutes to plan on a small box.**
- Input: a box whose axes are all periodic, each with 32 points from 0 to 32. `step` carries and spreads heat: it's the identity, plus 0.1 times the order-2 Laplacian, less 0.1 times the sum of `Stencil.central(1, 2)` along x, y and z. Plan `power(step, 10)`.
- Right answer: a plan in a few seconds at most. Without the first derivatives, ten steps read the same neighbors, and take 5 s to plan on a 64³ box. Ten single steps are planned and applied in about 1 ms.
- What it did: `Plan` took 157 s, and 107 s in another run on 64³. Its results were right.

**3. A product of steps with no stencil doubles its time and memory with each factor.** Fewer users will meet this one.
- Input: the grid and values of bug 1. `step` is plain decay, `Operator.identity().minus(Operator.identity().scaled(0.1))`. Plan `power(step, 24)`.
- Right answer: a plan that multiplies by 0.9²⁴, at once. Twenty-four of bug 1's steps take 6 ms.
- What it did: it gave the right number, after 30 s and with 5.5 GB. Twenty steps took 1.6 s and 350 MB.

### Known gaps, for the owner to decide
README.md, NOTES.md or the last closing note allows each of these.
- **Whether a product is refused depends on the units.** With a spacing of 1e-9, as for nanometers given in meters, 17 heat steps of 0.1 h² in one are refused as `:weight_out_of_range`. All the final weights would be between 1e-17 and 1.
- **A long product can't have an open end.** Thirty-two such steps along an open axis of 256 points, with a spacing of 1, are refused because the boundary version overflows.
- **The checker says little about a high-order biharmonic at open ends.** On sin(3x + 0.7) cos(3y) over the unit square, order 6 from 17² is `:lost_in_rounding`, though its error falls from 3.11e-2 to 4.91e-4, which is order 5.98. From 10² it's `:unsettled`. So is order 4 from 17² with a wrong `exact`, 324.01 f for 324 f.
- **`times` can panic.** Squaring `Stencil.derive(0, [1])` along x 127 times overflows an offset. No real use comes near that.

### What I tried, and found right
- 6,000 drawn nests of `plus`, `minus`, `scaled` and `times`, up to three deep, against a model of my own with exact weights. They had unsorted and gapped offsets, coefficients of 0, downward spans, planes and boxes, axes from 2 points, and every pair of rules at the ends. All 5,340 results and promised orders matched, and both refused the other 660.
- 2,640 of those cases also ran before products could share an axis, and their results are the same to the last bit. Laplacians of orders 8 to 40 take about as long to plan and apply as they did then.
- The ticket's cases, by their tests, and the checker on biharmonics of orders 2 to 8. It never said `:reached` of a wrong `exact`, or `:missed` of a right one.
- 6,547 spans outside the proved range, most of them at or near the least spacing. Neighbors were apart, and `sample` agreed with `point_at`.
- `derive` on 257 consecutive points overflows for derivatives 1, 2, 100, 200 and 255, as the shortcut past 128 presumes.

## 2027-01-08, a second look, at 28f16e8
No new bug. The code hasn't changed, so the three above are still open. This review looked at time loops, the checker, odd shapes of grid and extreme offsets.

### Gaps, for the owner to decide
In each of these the package keeps its written rules, but a user could be hurt. The worst is first.

**1. From order 6, a wave blows up at open ends that the caller holds.** README.md offers `:open` for "an edge whose condition you impose yourself", and says nothing of stability.
- Input: a string. x is open, with 41 points from 0 to 40, and y is open, with 2 points from 0 to 1. Run README.md's wave loop with `Operator.laplacian([:x], order).scaled(0.09)`, from sin(πx / 40). Set both ends to 0 after each of its 500 steps.
- The largest magnitude should then be 0.716, as it is with `:odd` walls. It was:

  | Order | Open ends | Odd walls |
  |-|-|-|
  | 4 | 0.716 | 0.716 |
  | 6 | **2.2e8** | 0.716 |
  | 8 | **1.8e22** | 0.716 |

- The checker says `:reached` of all three operators on that open grid, and a smaller step, 0.01 for 0.09, only delays it. My own 80-digit model of NOTES.md's boundary versions blows up alike, so it comes from that rule, and not from rounding or a slip.

**2. A staggered stencil reads the wrong points near an open end.** NOTES.md says to derive it on odd offsets, but its boundary version takes consecutive points, where a staggered field has no values. On 9 open points from 0 to 4, put f = x at the even indexes and 0 between them. At the odd indexes, `Stencil.derive(1, [-3, -1, 1, 3])` gives 3.33, 1, 1 and -7.33, where the slope is 1.

**3. The checker can blame a sound stencil for the rounding in `f`.** Check `Stencil.central(2, 4)` on 1 - cos x, with the right `exact`, from 17 open points between 0 and 0.1. It's `:missed`, on a single order of -3.59 and an error of 3e-9. The same function written as 2 sin²(x / 2) is `:lost_in_rounding`. README.md's last paragraph allows this, but its table doesn't list it among the causes of a miss.

**4. An odd wall that isn't at 0 drifts in a very long run.** Run README.md's wave loop, which never sets the walls, from a constant 300. The wall is off by 8e-10 after 500 steps. It's 299.98 after a million, and 298.35 after ten million.

**5. A very long axis takes 1.8 times as long to plan as before the last ticket,** which asked that every operator keep its speed. `Stencil.central(2, 8)` along 5,000,000 points took 22 ms at 88c985a, and takes 40 ms now, by the best of 50 runs. On grids of 256² and 64³, five other operators plan within about a tenth of their old time.

### What I tried, and found right
- 20,000 requests to `derive`, with offsets out to both limits of an Int, against a linear solver in exact fractions. The 6,336 stencils had the right weights, orders and `to_float` bits, and the rest had the right refusal. A second derivative on 100,001 points is refused in 4 s.
- 400 drawn operators on long, thin grids of up to 9 million points, with drawn ends and NaNs, half with AVX-512 and half without. Sides ran from 2 to 300,000. 339 gave the bits of drawn/model.stet, and both refused the rest.
- Each of those plans gave the same bits to four parallel callers, on unaligned slices, and left the values beside each slice alone. For 256 of them, the checker's errors and worst points matched a plain pass.
- The checker on 20,000 waves, with a stencil or a product of two, and every pair of rules at the ends. It said `:reached` of 19,178, and `:missed` of 59, which is README.md's "now and then". With an `exact` that was 1% off, it said `:reached` only at orders 1 and 2, where the stencil's own error can hide that much.
- Short products at order 8 on a periodic 64³ box. The biharmonic plans in 0.1 s, and the Laplacian cubed in 1.5 s. The slowest was a whole Runge-Kutta step of advection, at 10 s and 1.9 GB.
- README.md's first example, from another project after `stet add`, prints what README.md shows.
