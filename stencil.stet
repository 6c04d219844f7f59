// Derives finite-difference stencils as exact fractions, applies them across grids, and measures
// the accuracy that they reach. This file names all that callers can use.

pub module

import ./exact/fraction

pub type Fraction = fraction.Fraction
