import sim
import ./catalog { Event }
import ./fake_library { CallLog, Calls, CrashingLibrary }
import ./synthetic {
  every_station, exact_picks, fit_at, half_space, hypocenter, network, picks_from, tables_in,
}
import ./tables { Tables }

fn outcome_of(
  start: Hypocenter,
  picks: [Pick],
  max_iterations: IterationLimit = 100,
  trial_depth: F64? = none,
) -> Outcome {
  var times = half_space()
  event = Event { id: "a", line: 0, hypocenter: start, picks }
  placement = Placement.of(event, times.grids)
  relocate(
    placement,
    fit_at(placement.hypocenter(event), picks),
    picks,
    network(),
    edit times,
    Plan { trial_depth, max_iterations },
  )
}

test "a relocated event has nowhere better to go" {
  picks = picks_from(hypocenter(0.0, 0.0, 12.0))
  first = outcome_of(hypocenter(6.0, -5.0, 3.0, 1s), picks)
  expect not first.ran_out_of_iterations and not first.is_at_depth_limit

  second = outcome_of(first.new_hypocenter() else panic("it moved"), picks)
  expect second.verdict == :kept(:no_better_move) and second.iterations == 0
}

test "an event needs four picks from three stations" {
  (start, truth) = (hypocenter(2.0, 1.0, 10.0), hypocenter(0.0, 0.0, 12.0))
  picks = picks_from(truth, ["N", "E", "W"])
  expect outcome_of(start, picks[1..5]).verdict is :moved

  too_few: List<Pick> = each([], picks[..4], [picks[0], picks[2], picks[4]])
  outcome = outcome_of(start, too_few)
  expect outcome.verdict == :kept(:too_few_picks) and not outcome.ran_out_of_iterations
}

test "a move can't leave an event with three picks and a repeat" {
  // After 2 of its 20 km, it would lose FAR.
  p_picks = picks_from(hypocenter(20.0, 0.0, 12.0), ["FAR", "N", "E", "S", "S"])
    .filter(pick => pick.phase == "P")
  outcome = outcome_of(hypocenter(0.0, 0.0, 12.0), p_picks)
  expect outcome.verdict is :moved and outcome.revised().gap(0) is none
}

test "an event that's far above the tables isn't extrapolated" {
  outcome = outcome_of(hypocenter(0.0, 0.0, -5.5), picks_from(hypocenter(0.0, 0.0, 12.0)))
  expect outcome.verdict == :kept(:outside_tables) and outcome.outside_queries == 10
}

test "an event that fits best at the top is kept, though it was listed above" {
  var picks = picks_from(hypocenter(3.0, 2.0, 0.0))
  for edit pick in picks {
    if pick.station == "MID" { pick.time -= 200ms }
  }

  best = outcome_of(hypocenter(3.0, 2.0, 4.0), picks).revised().hypocenter
  outcome = outcome_of(Hypocenter { ..best, depth: -0.5 }, picks)
  expect outcome.verdict == :kept(:no_better_move) and outcome.started_at_top
  expect outcome.start.hypocenter == best and outcome.outside_queries == 0
}

test "stopping early, and stopping at the tables' edge, are both noted" {
  (start, picks) = (hypocenter(9.0, 9.0, 20.0), picks_from(hypocenter(0.0, 0.0, 55.0)))
  expect outcome_of(start, picks).is_at_depth_limit

  early = outcome_of(start, picks, max_iterations: 1)
  expect early.verdict is :moved and early.iterations == 1 and early.ran_out_of_iterations
}

test "stopping at the top of the tables is noted too" {
  var picks = picks_from(hypocenter(3.0, 2.0, 0.0))
  for edit pick in picks {
    if pick.station == "MID" { pick.time -= 200ms }
  }

  outcome = outcome_of(hypocenter(3.0, 2.0, 4.0), picks)
  expect outcome.new_hypocenter()?.depth == 0.0 and outcome.is_at_depth_limit
}

test "an event stays put if moving brings a bad pick into the grid" {
  var picks = picks_from(hypocenter(0.0, 0.0, 12.0), every_station)
  picks[0].time += 5s
  outcome = outcome_of(hypocenter(3.0, 0.0, 12.0), picks)
  expect outcome.iterations > 0 and outcome.verdict == :kept(:would_fit_worse)
  expect outcome.new_hypocenter() is none and outcome.revised() == outcome.start
}

test "dropping a bad pick doesn't excuse a worse fit to the rest" {
  var picks = picks_from(hypocenter(0.0, 0.0, 12.0), every_station)
  picks[0].time += 60s
  (start, end) =
    (fit_at(hypocenter(0.0, 0.0, 12.0), picks), fit_at(hypocenter(3.0, 0.0, 12.0), picks))
  expect end.misfit() < start.misfit()
  expect judge(start, end, picks, network()) == :kept(:would_fit_worse)
  expect judge(start, fit_at(hypocenter(220.0, 0.0, 12.0), picks), picks, network())
    == :kept(:loses_picks)
}

test "an event beside a malformed row is relocated by its other picks" with CallLog = Calls {} {
  sim.allow_panics(6)
  truth = hypocenter(0.0, 0.0, 12.0)
  with Tables = CrashingLibrary { malformed_rows: [60.0] } {
    end = outcome_of(hypocenter(-8.0, 0.0, 5.0), picks_from(truth)).revised()
    expect end.gap(4) == :library_crash and end.equations().size == 9
    expect end.hypocenter.place.route_to(truth.place).distance < 0.5
  }
}

test "going to the trial depth isn't an iteration" {
  picks = picks_from(hypocenter(0.0, 0.0, 12.0))
  best = outcome_of(hypocenter(6.0, -5.0, 3.0, 1s), picks).revised().hypocenter
  listed = Hypocenter { ..best, depth: 0.0 }
  outcome = outcome_of(listed, picks, max_iterations: 1, trial_depth: best.depth)
  expect outcome.new_hypocenter() == best and outcome.start.hypocenter == listed
  expect outcome.iterations == 0 and not outcome.ran_out_of_iterations
}

test "a search that beats its trial depth still has to beat the start" {
  picks = picks_from(hypocenter(0.0, 0.0, 12.0))
  best = outcome_of(hypocenter(6.0, -5.0, 3.0, 1s), picks).revised().hypocenter
  (start, trial_fit) = (fit_at(best, picks), fit_at(Hypocenter { ..best, depth: 40.0 }, picks))
  var times = half_space()
  second = search_once(:as_listed, start, trial_fit, picks, network(), edit times, 1)
  expect second.iterations == 1 and second.end.misfit() < trial_fit.misfit()
  expect second.verdict == :kept(:would_fit_worse)

  // So the relocation has the verdict of the search from the start.
  outcome = outcome_of(best, picks, max_iterations: 1, trial_depth: 40.0)
  expect outcome.iterations == 0 and outcome.verdict == :kept(:no_better_move)
}

test "a pick that has no time at the start doesn't keep a search from the trial depth" {
  // FAR's two picks are outside the grid at every depth.
  picks = picks_from(hypocenter(15.0, 0.0, 12.0), every_station)
  best = outcome_of(hypocenter(14.0, 1.0, 10.0), picks).revised().hypocenter
  listed = Hypocenter { ..best, depth: 0.0 }
  outcome = outcome_of(listed, picks, max_iterations: 1, trial_depth: best.depth)
  expect outcome.new_hypocenter() == best and outcome.iterations == 0
}

test "the queries at the trial depth are counted once, and only if the event can go there" {
  // FAR's two picks are outside the grid at every depth.
  (start, picks) =
    (hypocenter(15.0, 0.0, 5.0), picks_from(hypocenter(15.0, 0.0, 12.0), every_station))
  twin = outcome_of(Hypocenter { ..start, depth: 20.0 }, picks)
  plain = outcome_of(start, picks)
  expect outcome_of(start, picks, trial_depth: 20.0).outside_queries
    == plain.outside_queries + twin.outside_queries
  expect outcome_of(start, picks, trial_depth: 5.0).outside_queries == plain.outside_queries
  expect outcome_of(start, picks, trial_depth: 41.0).outside_queries == plain.outside_queries + 12
  expect outcome_of(start, picks[..5], trial_depth: 20.0).outside_queries == 2
  expect outcome_of(Hypocenter { ..start, depth: 41.0 }, picks, trial_depth: 20.0).outside_queries
    == 12
}

type Station = Int where 0 <= it < 6
type Depth = Int where -1 <= it <= 41
data AnyPick { station: Station, is_s: Bool, error_ms: i16 }

fn to_picks(drawn: [AnyPick]) -> List<Pick> {
  exact = picks_from(hypocenter(0.0, 0.0, 12.0), every_station)
  drawn.map(any_pick => {
    pick = exact[any_pick.station * 2 + if any_pick.is_s { 1 } else { 0 }]
    Pick { ..pick, time: pick.time + 1ms * Int(any_pick.error_ms) }
  })
}

test "however often three picks are repeated, they never move an event" (
  three: [AnyPick; 3],
  errors_ms: List<i16>,
) {
  repeats =
    List.filled_by(errors_ms.size, at => AnyPick { ..three[at % 3], error_ms: errors_ms[at] })
  outcome = outcome_of(hypocenter(-2.0, 1.0, 10.0), to_picks(three) + to_picks(repeats))
  expect outcome.verdict == :kept(:too_few_picks)
}

// The sum of squared residuals, from fresh lookups and none of Fit's arithmetic.
fn plain_misfit(at: Hypocenter, picks: [Pick]) -> F64 {
  var times = half_space(), total = 0.0
  for pick in picks {
    distance = at.place.route_to(network().get(pick.station) else panic("it's listed")).distance
    query = tables.Query { table: if pick.phase == "S" { 1 } else { 0 }, distance, depth: at.depth }
    if times.look_up([query]) is [:found(time)] {
      total += (F64(pick.time.micros() - at.origin.micros()) / 1e6 - time.seconds).powi(2)
    }
  }

  total
}

test "however bad its picks are, no event ends up fitting worse" (
  extra: List<AnyPick>,
  east: i8,
  north: i8,
  depth: Depth,
  trial: Depth?,
) {
  picks = picks_from(hypocenter(0.0, 0.0, 12.0), every_station)[..6] + to_picks(extra)
  listed = hypocenter(F64(east), F64(north), F64(depth))
  start = Hypocenter { ..listed, depth: max(listed.depth, 0.0) }
  revised =
    outcome_of(listed, picks, trial_depth: trial.map(km => F64(km))).new_hypocenter() else start
  expect plain_misfit(revised, picks) <= plain_misfit(start, picks)
}

type Offset = Int where -40 <= it <= 40
type CrustDepth = Int where 0 <= it <= 20

test "in a layered crust, no event fits worse with a trial depth than without one" (
  east: Offset,
  north: Offset,
  depths: [CrustDepth; 3],
  late_ms: i16,
  max_iterations: IterationLimit?,
) {
  [true_depth, listed_depth, trial_depth] = depths
  var times = tables_in("layered")
  picks = exact_picks(hypocenter(F64(east), F64(north), F64(true_depth)), edit times)
  listed = hypocenter(F64(east), F64(north + 1), F64(listed_depth), 1ms * Int(late_ms))
  start = Fit.at(listed, picks, network(), edit times)

  var plan = Plan { trial_depth: none, max_iterations: max_iterations else 100 }
  without = relocate(:as_listed, start, picks, network(), edit times, plan)
  plan.trial_depth = F64(trial_depth)
  outcome = relocate(:as_listed, start, picks, network(), edit times, plan)

  // The option only changes an event's fate for a strictly better fit.
  (end, plain) = (outcome.revised(), without.revised())
  if end != plain
      or outcome.verdict != without.verdict
      or outcome.iterations != without.iterations {
    expect end.misfit() < plain.misfit() and end.misfit_beside(plain) < plain.misfit_beside(end)
  }
}

type Nearby = Int where -15 <= it <= 15
type TableDepth = Int where 0 <= it <= 40

test "a search from a trial depth is that of an event that starts there" (
  offsets: [Nearby; 4],
  depths: [TableDepth; 3],
  seconds_late: Nearby,
) {
  picks = picks_from(hypocenter(F64(offsets[0]), F64(offsets[1]), F64(depths[0])))
  listed = hypocenter(F64(offsets[2]), F64(offsets[3]), F64(depths[1]), 1s * seconds_late)
  depth = F64(depths[2])
  (plain, twin) = (outcome_of(listed, picks), outcome_of(Hypocenter { ..listed, depth }, picks))
  expected = if twin.revised().misfit() < plain.revised().misfit() { twin } else { plain }
  outcome = outcome_of(listed, picks, trial_depth: depth)
  expect outcome.revised() == expected.revised() and outcome.iterations == expected.iterations
}
