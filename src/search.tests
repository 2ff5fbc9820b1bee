import sim
import ./fake_library { CallLog, Calls, CrashingLibrary, LyingLibrary }
import ./synthetic {
  every_station, exact_picks, half_space, hypocenter, network, picks_from, tables_in,
}
import ./tables { Query, Tables }

// The search as it starts, and after each call of `iterate`.
fn steps_from(start: Hypocenter, picks: [Pick]) -> List<Search> {
  var times = half_space()
  var search = Search.from(Fit.at(start, picks, network(), edit times))
  var steps: List<Search> = [search]
  while not search.is_settled {
    search.iterate(picks, network(), edit times)
    steps.push(search)
  }

  steps
}

fn settled_from(start: Hypocenter, picks: [Pick]) -> Search {
  steps_from(start, picks).last() else panic("there's always the start")
}

// The grid is coarse, so its times are a little longer than the straight rays'.
fn expect_near(found: Hypocenter, truth: Hypocenter) {
  expect found.place.route_to(truth.place).distance < 0.5
  expect (found.depth - truth.depth).abs() < 1.0
  expect (found.origin - truth.origin).float_seconds().abs() < 0.1
}

type Offset = Int where -15 <= it <= 15
type Depth = Int where 5 <= it <= 35
type StartDepth = Int where 0 <= it <= 40
data Quake { east: Offset, north: Offset, depth: Depth }
data Guess { east: Offset, north: Offset, depth: StartDepth, seconds_late: Offset }

test "finds the true hypocenter, and every iteration fits better" (quake: Quake, guess: Guess) {
  truth = hypocenter(F64(quake.east), F64(quake.north), F64(quake.depth))
  start = hypocenter(F64(guess.east), F64(guess.north), F64(guess.depth), 1s * guess.seconds_late)
  steps = steps_from(start, picks_from(truth))
  for at in 1..steps.size - 1 {
    expect steps[at].iterations == at and steps[at].fit.misfit() < steps[at - 1].fit.misfit()
  }

  expect_near(steps[steps.size - 1].fit.hypocenter, truth)
}

test "an event that's below the tables stops at their edge" {
  search = settled_from(hypocenter(3.0, 3.0, 20.0), picks_from(hypocenter(0.0, 0.0, 55.0)))
  expect search.fit.hypocenter.depth == 40.0 and search.outside_queries == 0
}

test "a jump into damage doesn't hold a search back" with CallLog = Calls {} {
  with Tables = LyingLibrary { lie: :no_time, near: 25.0, top: 12.0 } {
    var times = tables_in("tenths")
    truth = hypocenter(2.0, 0.0, 9.0)
    picks = exact_picks(truth, edit times)
    start = Fit.at(hypocenter(2.0, 0.0, 8.0), picks, network(), edit times)
    search = Search.run(start, picks, network(), edit times, 100)
    expect_near(search.fit.hypocenter, truth)
    expect not times.damage_report().is_empty() and not search.is_held_back
  }
}

test "a pick that leaves the grid is counted, and doesn't hold the event back" {
  truth = hypocenter(10.0, 0.0, 12.0)
  picks = picks_from(truth, every_station)
  search = settled_from(hypocenter(0.0, 0.0, 10.0), picks)
  expect_near(search.fit.hypocenter, truth)
  expect search.fit.gap(0) == :outside_grid and search.outside_queries >= 2
  expect not search.is_held_back
}

test "an event doesn't follow its picks out of the grid" {
  picks = picks_from(hypocenter(400.0, 0.0, 12.0))
  for search in steps_from(hypocenter(100.0, 0.0, 10.0), picks) {
    expect search.fit.equations().size >= 6
  }
}

test "wherever a search settles, its origin time is the best one there" (
  quake: Quake,
  guess: Guess,
  meters_from_edge: u8,
  has_spare_station: Bool,
) {
  // FAR is just inside the grid, and without a spare station no move may lose it.
  codes: List<Text> = if has_spare_station { ["FAR", "N", "E", "S"] } else { ["FAR", "N", "E"] }
  picks = picks_from(hypocenter(F64(quake.east), F64(quake.north), F64(quake.depth)), codes)
  east = 1.9999 - F64(meters_from_edge) / 1000.0
  search = settled_from(hypocenter(east, 0.0, F64(guess.depth), 1s * guess.seconds_late), picks)

  // The best time takes out the mean, which has to gain under 0.01%, or be under a millisecond.
  residuals = search.steering_fit().equations().map(equation => equation.residual)
  mean_square = least_squares.mean(residuals.map(residual => residual * residual))
  if are_comparable(search.steering_fit(), search.fit, picks, network()) {
    expect least_squares.mean(residuals).powi(2) <= 1e-4 * mean_square + 1e-6
  }
}

test "an origin time isn't moved to before the year 0" {
  truth = Hypocenter { ..hypocenter(0.0, 0.0, 10.0), origin: Moment.from_ms(time.min_millis) - 1s }
  search = settled_from(Hypocenter { ..truth, origin: truth.origin + 2s }, picks_from(truth))
  expect search.fit.hypocenter.origin.ms() >= time.min_millis
}

data Traffic { count: Int, answered: List<Query> }

fn steps_with_crashes(
  start: Hypocenter,
  picks: [Pick],
  crashing_calls: List<Int>,
) -> (List<Search>, Traffic) {
  with CallLog = Calls {} {
    with Tables = CrashingLibrary { crashing_calls } {
      steps = steps_from(start, picks)
      return (steps, Traffic { count: CallLog.count, answered: CallLog.answered })
    }
  }
}

test "wherever the library crashes, no iteration is repeated or skipped" {
  sim.allow_panics(1)
  (start, picks) = (hypocenter(9.0, -7.0, 30.0, 2s), picks_from(hypocenter(0.0, 0.0, 8.0)))
  (undisturbed, calls) = steps_with_crashes(start, picks, [])
  expect undisturbed.size >= 4

  (disturbed, calls_with_crash) = steps_with_crashes(start, picks, [each(0..calls.count)])
  expect disturbed == undisturbed
  expect calls_with_crash.count > calls.count and calls_with_crash.answered == calls.answered
}

test "a pick on the grid's edge doesn't send an event round in circles" {
  var times = half_space()
  var picks = picks_from(hypocenter(1.8, 0.0, 12.0), every_station)
  picks[0].time += 50ms * each(-8..9)
  picks[6].time += 50ms * each(-2..3)
  var search = Search.from(Fit.at(hypocenter(-3.0, 2.0, 5.0), picks, network(), edit times))
  for _ in 0..30 { search.iterate(picks, network(), edit times) }
  expect search.is_settled
}
