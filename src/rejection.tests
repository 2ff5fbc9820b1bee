import ./earth { Hypocenter }
import ./search { Search }
import ./synthetic { every_station, half_space, hypocenter, network, picks_from }

fn truth() -> Hypocenter { hypocenter(0.0, 0.0, 12.0) }
fn guess() -> Hypocenter { hypocenter(-4.0, 3.0, 7.0, 500ms) }

fn solution_of(
  listed: Hypocenter,
  picks: [Pick],
  max_residual: ResidualLimit?,
  trial_depth: F64? = none,
) -> Solution {
  var times = half_space()
  event = Event { id: "a", line: 0, hypocenter: listed, picks }
  solve(event, network(), edit times, Plan { trial_depth, max_iterations: 100 }, max_residual)
}

test "a wrong pick is only rejected if there's a limit, and isn't if it's vouched for" {
  wrong = each(2..10)
  var picks = picks_from(truth())
  picks[wrong].time += each(-3s, 3s)
  solution = solution_of(guess(), picks, 0.3)
  expect solution.rejected == [wrong] and not solution.has_residuals_over_limit
  expect solution.revised.hypocenter.place.route_to(truth().place).distance < 0.5
  expect solution.revised.residual(wrong) is some(residual) and 2.8 < residual.abs() < 3.2

  unlimited = solution_of(guess(), picks, none)
  expect unlimited.rejected.is_empty() and not unlimited.has_residuals_over_limit

  picks[wrong].is_vouched_for = true
  expect not solution_of(guess(), picks, 0.3).rejected.has(wrong)
}

test "a residual that equals the limit isn't over it" {
  var picks = picks_from(truth())
  picks[4].time -= 2s
  largest = solution_of(guess(), picks, none).revised
      .equations()
      .map(row => row.residual.abs())
      .max()
    else panic("there are picks")
  at_limit = solution_of(guess(), picks, largest)
  expect at_limit.rejected.is_empty() and not at_limit.has_residuals_over_limit
  expect solution_of(guess(), picks, largest - 1e-9).rejected == [4]
}

test "of two copies of a pick, the first goes" (late_ms: u8, east: i8) {
  // There are five pairs, so nothing but one of the copies can go.
  var picks = picks_from(truth()).filter(pick => pick.phase == "P")
  picks[1].time += 2s + 1ms * Int(late_ms)
  picks.push(picks[1])
  expect solution_of(hypocenter(F64(east) / 10.0, 0.0, 7.0), picks, 0.001).rejected == [1]
}

test "rejecting leaves more than half of the picks that have a time at the start" {
  // FAR's two picks have none, so five of the other ten would be too few.
  picks = picks_from(hypocenter(5.0, 0.0, 12.0), every_station)
  solution = solution_of(hypocenter(6.0, 1.0, 10.0), picks, 1e-9)
  expect solution.rejected.size == 4 and solution.has_residuals_over_limit
}

test "a pick that has a time only at the result can go" {
  var picks = picks_from(truth(), every_station)
  picks[0].time += 1s
  solution = solution_of(hypocenter(4.0, 0.0, 12.0, 3s), picks, 0.3)
  expect solution.rejected == [0] and solution.start.gap(0) == :outside_grid
}

test "the queries outside a grid are counted in every relocation" {
  var picks = picks_from(hypocenter(15.0, 0.0, 12.0), every_station)
  picks[6].time += 3s
  listed = hypocenter(12.0, 2.0, 10.0)
  solution = solution_of(listed, picks, 0.3)
  first = solution_of(listed, picks, none)
  worst = List
    .filled_by(10, at => at + 2)
    .sorted_by(at => -(first.revised.residual(at) else panic("it's inside")).abs())
  others =
    worst[..3].sum(at => solution_of(listed, picks[..at] + picks[at + 1..], none).outside_queries)
  expect solution.rejected == [6] and others > 0
  expect solution.outside_queries == first.outside_queries + others
}

type Offset = Int where -12 <= it <= 12
type Depth = Int where -1 <= it <= 40
type Choice = Int where 0 <= it < 12
data AnyPick { choice: Choice, error_ms: i16, is_vouched_for: Bool }
type Extra = List<AnyPick> where it.size <= 12

test "however bad its picks are, an event ends where it would without the rejected ones" (
  extra: Extra,
  east: Offset,
  north: Offset,
  depth: Depth,
  trial: Depth?,
) {
  exact = picks_from(truth(), every_station)
  picks = exact[..6] + extra.map(drawn => {
    pick = exact[drawn.choice]
    Pick {
      ..pick,
      time: pick.time + 1ms * Int(drawn.error_ms),
      is_vouched_for: drawn.is_vouched_for,
    }
  })

  listed = hypocenter(F64(east), F64(north), F64(depth))
  trial_depth = trial.map(km => F64(km))
  solution = solution_of(listed, picks, 0.2, trial_depth)
  var rest = List<Pick>()
  for at, pick in picks {
    if solution.rejected.has(at) { expect not pick.is_vouched_for } else { rest.push(pick) }
  }

  twin = solution_of(listed, rest, none, trial_depth)
  expect solution.outcome.verdict == twin.outcome.verdict
    and solution.outcome.end == twin.outcome.end
    and solution.outcome.iterations == twin.outcome.iterations
  expect solution.revised.hypocenter == twin.revised.hypocenter
  expect solution.rejected.is_empty() or solution.outcome.verdict != :kept(:too_few_picks)
}

type Beyond = Int where 3 <= it <= 12
type ErrorSeconds = Int where 2 <= it <= 60

test "a wrong pick that's outside the grid at the start goes, and no good one does" (
  east: Beyond,
  north: Offset,
  error: ErrorSeconds,
  is_early: Bool,
  is_s: Bool,
) {
  // FAR is 2 km inside the grid from the true location.
  var picks = picks_from(truth(), every_station)
  _ = picks.remove(if is_s { 0 } else { 1 })
  picks[0].time += 1s * if is_early { -error } else { error }
  listed = hypocenter(F64(east), F64(north), 12.0)
  solution = solution_of(listed, picks, 0.3)
  expect solution.start.gap(0) == :outside_grid

  // It can pull the search so far that three good picks have larger residuals. Only those are
  // tried.
  var times = half_space()
  end = Search.run(solution.start, picks, network(), edit times, 100).fit
  wrong = end.residual(0) else panic("the search brings it into the grid")
  if end.equations().count(row => row.residual.abs() > wrong.abs()) < 3 {
    expect solution.rejected == [0]
    expect solution.revised.hypocenter.place.route_to(truth().place).distance < 0.5
  } else {
    expect solution.rejected[0] != 0
  }
}
