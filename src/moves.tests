import ./synthetic { half_space, hypocenter, network, picks_from }

test "the moves that change depth are followed by some that hold it still" {
  var times = half_space()
  picks = picks_from(hypocenter(0.0, 0.0, 25.0))
  start = Fit.at(hypocenter(4.0, 3.0, 10.0), picks, network(), edit times)
  targets = candidates(start, times.grids).map(next => {
    :step(target) = next else panic("these tables are too coarse for jumps")
    target
  })

  expect targets[0].depth > 15.0
  expect targets.any(
    next => next.depth == 10.0 and next.place.route_to(start.hypocenter.place).distance > 2.0
  )
}
