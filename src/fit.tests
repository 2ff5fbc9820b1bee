import ./synthetic { fit_at, half_space, hypocenter, network, picks_from }

test "an origin that's two seconds late makes every pick two seconds early" {
  fit = fit_at(hypocenter(0.0, 0.0, 10.0, 2s), picks_from(hypocenter(0.0, 0.0, 10.0)))
  expect fit.equations().size == 10
  expect fit.equations().all(equation => (equation.residual + 2.0).abs() < 0.1)
  expect fit.residuals() == fit.equations().map(equation => equation.residual)
  expect 40.0 < fit.misfit() < 41.5 and 2.0 < fit.rms_residual() < 2.04
}

test "the gradients say how the residuals change with a small move" {
  picks = picks_from(hypocenter(0.0, 0.0, 10.0))
  before = fit_at(hypocenter(0.0, 0.0, 12.0), picks).equations()
  after = fit_at(hypocenter(0.01, -0.02, 12.03), picks).equations()
  for at, equation in before {
    slope = equation.gradient
    longer_by = 0.01 * slope.east - 0.02 * slope.north + 0.03 * slope.down
    expect (equation.residual - longer_by - after[at].residual).abs() < 1e-4
  }
}

test "a pick with no travel time has a reason, and isn't summed" {
  var picks = picks_from(hypocenter(5.0, 0.0, 10.0), ["N", "FAR", "E"])
  picks[0].station = "NEW"
  picks[1].phase = "PKP"
  outside = fit_at(hypocenter(5.0, 0.0, 10.0), picks)
  expect outside.gap(0) == :unknown_station and outside.gap(1) == :no_table
  expect outside.gap(2) == :outside_grid and outside.residual(2) is none

  inside = fit_at(hypocenter(0.0, 0.0, 10.0), picks)
  expect inside.timed_picks() == [2, 3, 4, 5] and inside.shared_picks(inside) == [2, 3, 4, 5]
  expect inside.shared_picks(outside) == [4, 5] and outside.shared_picks(inside) == [4, 5]
  expect inside.misfit_beside(outside)
    == inside.equations()[2..].sum(equation => equation.residual.powi(2))
  expect inside.misfit() > inside.misfit_beside(outside)
}

test "depth stays within all of the tables that an event uses, and no others" {
  var times = half_space()
  picks = picks_from(hypocenter(0.0, 0.0, 12.0))
  short = Grid { phase: "S", distances: [0.0, 200.0], depths: [-3.0, 20.0], rows: [[], []] }
  grids: List<Grid> = [times.grids[0], short]

  both = Fit.at(hypocenter(0.0, 0.0, 10.0), picks, network(), edit times)
  expect both.depth_limits(grids) == DepthRange { top: 0.0, bottom: 20.0 }
  expect both.without(at => picks[at].phase == "S").depth_limits(grids)
    == DepthRange { top: 0.0, bottom: 40.0 }
  expect both.without(at => picks[at].phase == "P").depth_limits(grids)
    == DepthRange { top: -3.0, bottom: 20.0 }
}
