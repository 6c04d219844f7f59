// Derives finite-difference stencils as exact fractions, applies them across grids, and measures
// the accuracy that they reach. This file names all that callers can use.

pub module

import ./exact/exactness
import ./exact/fraction
import ./exact/stencils
import ./grids/convergence
import ./grids/ends
import ./grids/grid
import ./grids/operator
import ./grids/plan
import ./grids/refusal

pub type Fraction = fraction.Fraction
pub type Tap = exactness.Tap
pub type Stencil = stencils.Stencil
pub type StencilRefusal = stencils.StencilRefusal

pub type Axis = grid.Axis
pub type Span = grid.Span
pub type End = ends.End
pub type Ends = ends.Ends
pub type Point = grid.Point
pub type Grid = grid.Grid
pub type GridRefusal = grid.GridRefusal

pub type Operator = operator.Operator
pub type Plan = plan.Plan
pub type PlanRefusal = refusal.PlanRefusal

pub type Convergence = convergence.Convergence
pub type CheckOptions = convergence.CheckOptions
pub type Level = convergence.Level
pub type Verdict = convergence.Verdict
pub type NotFinite = convergence.NotFinite
