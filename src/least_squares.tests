// The equations of five picks that a move and a delay would explain exactly.
fn explained_by(move: Vector, delay: F64) -> NormalEquations {
  gradients = [
    (0.1, 0.0, 0.05),
    (0.0, 0.15, 0.02),
    (-0.1, 0.1, 0.1),
    (0.05, -0.2, 0.0),
    (0.0, 0.0, 0.3),
  ]
  NormalEquations.of(gradients.map(((east, north, down)) => Equation {
    residual: delay + east * move.east + north * move.north + down * move.down,
    gradient: Vector { east, north, down },
  }))
}

fn solved(equations: NormalEquations, damping: F64, max_down: F64 = 1000.0) -> Vector {
  equations.solve(damping, -1000.0, max_down) else panic("five picks determine a move")
}

fn Vector.length(self) -> F64 { @east.hypot(@north).hypot(@down) }

test "finds the move, whatever the delay" (east: i8, north: i8, down: i8, delay: i8) {
  move = Vector { east: F64(east), north: F64(north), down: F64(down) }
  found = solved(explained_by(move, F64(delay)), 0.0)
  expect (found.east - move.east).hypot(found.north - move.north).hypot(found.down - move.down)
    < 1e-9
}

test "damping shortens a move" {
  equations = explained_by(Vector { east: 3.0, north: -4.0, down: 5.0 }, 1.0)
  expect solved(equations, 1.0).length() < 0.6 * solved(equations, 0.0).length()
}

test "at a limit on depth, the horizontal move is the best one for that depth" {
  equations = explained_by(Vector { east: 3.0, north: -4.0, down: 5.0 }, 1.0)
  move = solved(equations, 0.0, max_down: 2.0)
  expect move.down == 2.0

  // The sum of squares has no slope to the east or the north.
  expect (
    equations.ee * move.east + equations.en * move.north + equations.ed * 2.0 - equations.er
  ).abs() < 1e-12
  expect (
    equations.en * move.east + equations.nn * move.north + equations.nd * 2.0 - equations.nr
  ).abs() < 1e-12
}

test "there's no move if the picks say nothing about one" {
  flat = Equation { residual: 1.0, gradient: Vector { east: 0.0, north: 0.0, down: 0.0 } }
  expect NormalEquations.of(List.filled(each(0, 4), flat)).solve(1.0, -1.0, 1.0) is none
}
