// Geiger's method, with Levenberg's damping: the move that would best explain the residuals if
// travel times were linear in the hypocenter's position.

pub data Vector { east: F64, north: F64, down: F64 }

// One pick's residual, and how much its travel time grows for each kilometer that the event moves.
pub data Equation { residual: F64, gradient: Vector }

// The sums of products of the equations' columns: e, n and d for the gradient, and r for the
// residual.
pub type NormalEquations {
  ee: F64,
  en: F64,
  ed: F64,
  nn: F64,
  nd: F64,
  dd: F64,
  er: F64,
  nr: F64,
  dr: F64,
}

// A change of origin time absorbs whatever all of the picks have in common. So each column's mean
// is taken out, which leaves three unknowns.
pub fn NormalEquations.of(equations: [Equation]) -> NormalEquations {
  east = centered(equations.map(equation => equation.gradient.east))
  north = centered(equations.map(equation => equation.gradient.north))
  down = centered(equations.map(equation => equation.gradient.down))
  residuals = centered(equations.map(equation => equation.residual))
  NormalEquations {
    ee: dot(east, east),
    en: dot(east, north),
    ed: dot(east, down),
    nn: dot(north, north),
    nd: dot(north, down),
    dd: dot(down, down),
    er: dot(east, residuals),
    nr: dot(north, residuals),
    dr: dot(down, residuals),
  }
}

// Returns the best move, in kilometers, that goes down by between `min_down` and `max_down`. More
// damping gives a shorter one. Returns none if the equations don't determine a move.
pub fn NormalEquations.solve(self, damping: F64, min_down: F64, max_down: F64) -> Vector? {
  ridge = damping * (@ee + @nn + @dd) / 3.0

  // The best horizontal move is `level`, less `tilt` for each kilometer down.
  level = @solve_horizontal(ridge, @er, @nr)
  tilt = @solve_horizontal(ridge, @ed, @nd)
  free_down = (@dr - @ed * level.0 - @nd * level.1) / (@dd + ridge - @ed * tilt.0 - @nd * tilt.1)
  if not free_down.is_finite() { return none }

  down = free_down.clamp(min_down, max_down)
  (east, north) = (level.0 - tilt.0 * down, level.1 - tilt.1 * down)
  if east.hypot(north).is_finite() { Vector { east, north, down } } else { none }
}

fn NormalEquations.solve_horizontal(self, ridge: F64, east: F64, north: F64) -> (F64, F64) {
  (ee, nn) = (@ee + ridge, @nn + ridge)
  determinant = ee * nn - @en * @en
  ((nn * east - @en * north) / determinant, (ee * north - @en * east) / determinant)
}

pub fn mean(values: [F64]) -> F64 { values.sum() / F64(values.size) }

fn centered(values: [F64]) -> List<F64> {
  center = mean(values)
  values.map(value => value - center)
}

fn dot(left: [F64], right: [F64]) -> F64 {
  var total = 0.0
  for at, value in left { total += value * right[at] }
  total
}
