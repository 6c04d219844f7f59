// Proves that every Stencil is exact for every polynomial up to its degree. A Stencil's own claim
// only covers the single powers 1, x, x^2 and so on.
//
// A polynomial is its coefficients, lowest power first, and x counts grid steps from the point
// where the derivative is wanted. The coefficients are integers. Multiplying through by their
// denominators covers fractions too.

import ./exact/exactness { common_denominator }
import ./exact/polynomials { derivative_at_zero, estimate, exact_powers_add_up }
import ./exact/stencils { Stencil }

pub proof fn is_exact_for_polynomials(stencil: Stencil, polynomial: [Int]) {
  require polynomial.size <= stencil.degree + 1

  claim estimate(stencil.taps, polynomial)
    == common_denominator(stencil.taps) * derivative_at_zero(polynomial, stencil.derivative)

  exact_powers_add_up(stencil.taps, stencil.derivative, polynomial)
}
