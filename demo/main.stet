// Derives a few stencils, applies a Laplacian to a grid, and checks its order of accuracy.

import stencil { Convergence, Grid, Operator, Plan, Point, Span, Stencil }

fn wave(p: Point) -> F64 { (3.0 * p.x).sin() * (4.0 * p.y).cos() }

fn main() {
  Console.print("central   {Stencil.central(2, order: 4)}")
  Console.print("forward   {Stencil.forward(1, order: 2)}")
  Console.print("your own  {Stencil.derive(1, [-1, 0, 3])}")
  _ = Stencil.derive(2, [0, 1]) catch refusal { Console.print("refused   {refusal}") }

  side = Span { start: 0.0, end: 1.0, points: 17 }
  grid = Grid.plane(side, side)
  laplacian = Operator.laplacian(grid.axes(), order: 4)
  result = Plan(laplacian, grid).apply(grid.sample(wave))
  Console.print("center    {result[grid.index(8, 8)].to_fixed(3)}")

  Console.print("{Convergence.measure(laplacian, grid, wave, p => -25.0 * wave(p))}")
}
