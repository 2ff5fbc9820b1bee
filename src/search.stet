// Moves one event's hypocenter and origin time, an iteration at a time, until its residuals settle.
import time
import ./catalog { Pick }
import ./earth { Hypocenter, Place }
import ./enough_picks { are_comparable, share_enough_picks }
import ./fit { Fit, sum_of_squares }
import ./grid { DepthRange, Grid }
import ./least_squares { NormalEquations, Vector }
import ./stations { Stations }
import ./travel_times { TravelTimes }

// The residuals have settled when no move lowers their sum of squares by this share of it.
const min_gain = 1e-4

// A pick that moves keep taking out of the tables is on an edge, and would lead the event in
// circles or along that edge. After this many iterations with such a move, it no longer steers the
// search.
const max_losses = 2

// An iteration tries each of these in turn, from nearly the full move to a very short one.
const dampings = [1e-6, 1e-4, 1e-3, 1e-2, 0.1, 1.0, 10.0, 100.0]

// A table's slopes are trusted if its depths are this many kilometers apart. They have to be
// further apart for a shallow event.
const min_deep_spacing = 1.0
const min_shallow_spacing = 2.0
const shallow = 2.0

// Where the slopes can't be trusted, an iteration also tries these changes of depth, in kilometers.
// Those that go down come first, since a table that reaches above 0 km may mirror the depths below.
const depth_jumps = [16.0, 8.0, 4.0, 2.0, 1.0, 0.5, 0.25, 0.125, -0.125, -0.25, -0.5, -1.0]

// `fit` is where the last finished iteration left the event. `outside_queries` counts the queries
// that were outside a grid, at the start and at every location that was tried. `is_held_back` says
// that it settled without judging every move on all of the fit's picks, so there may be a far
// better location.
pub type Search {
  pub readonly fit: Fit,
  pub readonly iterations: Int = 0,
  pub readonly is_settled: Bool = false,
  pub readonly is_held_back: Bool = false,
  pub readonly outside_queries: Int = 0,
  // For each pick, the number of iterations that have tried a move that lost its travel time.
  losses: Map<Size, Int> = Map(),
}

pub type IterationLimit = Int where it >= 1

pub fn Search.from(start: Fit) -> Search {
  Search { fit: start, outside_queries: start.count_outside() }
}

// Iterates until the residuals settle, or the limit is reached.
pub fn Search.run(
  start: Fit,
  picks: [Pick],
  stations: Stations,
  edit times: TravelTimes,
  max_iterations: IterationLimit,
) -> Search {
  proved require start.is_true_to(picks, stations, times)

  claim times.follows(old times)
  claim if succeeds { result.fit.is_true_to(picks, stations, times) }
  claim if succeeds and result.iterations == 0 { identical(result.fit, start) }
  claim before Search.iterate(search, _, _, _) {
    search.iterations > 0 or identical(search, Search.from(start))
  }

  // No iteration is repeated or skipped. The one call that isn't counted finds that it has settled.
  claim before Search.iterate(search, _, _, _) {
    search.iterations == Search.iterate.calls.size and not search.is_settled
  }

  claim if succeeds {
    Search.iterate.calls.size == result.iterations + Int(result.is_settled)
      and 0 <= result.iterations <= max_iterations
      and result.is_settled == (result.iterations < max_iterations)
  }

  var search = Search.from(start)
  spec first = search
  while not search.is_settled and search.iterations < max_iterations {
    invariant times.follows(old times) and search.fit.is_true_to(picks, stations, times)
    invariant Search.iterate.calls.size == search.iterations + Int(search.is_settled)
    invariant 0 <= search.iterations
      and search.iterations + Int(search.is_settled) <= max_iterations
    invariant if search.iterations == 0 {
      identical(search.fit, first.fit) and (search.is_settled or identical(search, first))
    }

    search.iterate(picks, stations, edit times)
  }

  search
}

// The fit without the picks that no longer steer the search.
fn Search.steering_fit(self) -> Fit {
  claim identical(result.hypocenter, @fit.hypocenter) and result.readings.size == @fit.readings.size
  claim every at in 0..@fit.readings.size {
    if (@losses.get(at) else 0) < 2 {
      identical(result.readings[at], @fit.readings[at])
    } else {
      not result.has_time(at)
    }
  }

  @fit.without(at => (@losses.get(at) else 0) >= max_losses)
}

// The sum of squared residuals falls by 0.01%, on enough picks.
spec fn improves_on(next: Fit, current: Fit, picks: [Pick], stations: Stations) -> Bool {
  opaque
  share_enough_picks(current, next, picks, stations)
    and sum_of_squares(next, current, picks.size)
      < sum_of_squares(current, next, picks.size) * (1.0 - 1e-4)
}

// Even with its best origin time, the trial doesn't improve on the current fit.
spec fn is_no_better(trial: Fit, current: Fit, picks: [Pick], stations: Stations) -> Bool {
  opaque
  not share_enough_picks(current, trial, picks, stations)
    or if with_best_origin(trial, current) is some(next) {
      not improves_on(next, current, picks, stations)
    } else {
      true
    }
}

// Makes the first move that lowers the residuals, or finds that they've settled.
pub fn Search.iterate(edit self, picks: [Pick], stations: Stations, edit times: TravelTimes) {
  proved require @fit.readings.size == picks.size

  claim times.follows(old times)

  // Whatever the library does, an iteration is either finished and counted once, or leaves no mark.
  claim @iterations == old @iterations + 1
    or (@iterations == old @iterations and identical(@fit, old @fit))
  claim if succeeds { @iterations == old @iterations + 1 or @is_settled }
  claim if fails { @iterations == old @iterations }

  // One that's counted ends on a better fit of the same picks, and doesn't end the search.
  spec steering = (old @steering_fit())
  claim if @iterations > old @iterations {
    @fit.is_true_to(picks, stations, times)
      and improves_on(@fit, steering, picks, stations)
      and @is_settled == old @is_settled
  }

  // The search only settles once every candidate has been tried, and none is better.
  spec proposed = candidates(steering, (old times).grids)
  claim before Candidate.fit(candidate, _, _, _, _, _) {
    Candidate.fit.calls.size < proposed.size
      and identical(candidate, proposed[Candidate.fit.calls.size])
  }

  claim if succeeds and @iterations == old @iterations {
    Candidate.fit.calls.size == proposed.size
      and every Candidate.fit(_, _, _, _, _, _) returned found {
        if found is some(trial) { is_no_better(trial, steering, picks, stations) }
      }
  }

  // Unless it's held back, each of those was judged on every pick that has a travel time.
  claim if succeeds and @iterations == old @iterations and not @is_held_back {
    steering.has_times_of(@fit)
      and every Candidate.fit(_, _, _, _, _, _) returned found {
        if found is some(trial) { trial.has_times_of(@fit) }
      }
  }

  // Every query outside a grid is counted, even at a location that's turned down.
  claim @outside_queries
    == old @outside_queries + Fit.at.calls.sum(call => call.result?.count_outside() else 0)

  current = @steering_fit()
  var better: Fit? = none, lost = Set<Size>()
  var is_held_back = not current.has_times_of(@fit)
  for number, candidate in candidates(current, times.grids) {
    invariant times.follows(old times) and better is none and Candidate.fit.calls.size == number
    invariant every Candidate.fit(_, _, _, _, _, _) returned found {
      if found is some(trial) { is_no_better(trial, current, picks, stations) }
    }

    invariant is_held_back
      or (current.has_times_of(@fit)
        and every Candidate.fit(_, _, _, _, _, _) returned found {
          if found is some(trial) {
            trial.readings.size == picks.size and trial.has_times_of(@fit)
          }
        })

    trial = candidate.fit(current, picks, stations, edit times, edit @outside_queries) else continue
    if not trial.has_times_of(@fit) { is_held_back = true }
    if not are_comparable(current, trial, picks, stations) { continue }

    lost.extend(current.timed_picks().filter(at => trial.gap(at) is not none))

    better = improvement(trial, current, picks, stations)
    if better is not none { break }
  }

  for at in lost { @losses.increment(at) }
  if better is some(next) {
    @fit = next
    @iterations += 1
  } else {
    @is_settled = true
    @is_held_back = is_held_back
  }
}

// Returns the trial with its best origin time, if that fits better than the current location.
fn improvement(take trial: Fit, current: Fit, picks: [Pick], stations: Stations) -> Fit? {
  proved require current.readings.size == picks.size,
    trial.readings.size == picks.size,
    share_enough_picks(current, trial, picks, stations)

  claim if result is none { is_no_better(old trial, current, picks, stations) }
  claim if result is some(next) {
    improves_on(next, current, picks, stations) and differs_only_in_origin(next, old trial)
  }

  next = try with_best_origin(trial, current)
  if next.misfit_beside(current) < current.misfit_beside(next) * (1.0 - min_gain) {
    next
  } else {
    none
  }
}

spec fn differs_only_in_origin(next: Fit, trial: Fit) -> Bool {
  identical(next.readings, trial.readings)
    and identical(next.hypocenter.place, trial.hypocenter.place)
    and identical(next.hypocenter.depth, trial.hypocenter.depth)
}

// A step follows the slopes. A jump goes straight up or down, and then finds its epicenter there.
type Candidate = step(Hypocenter) | jump(Hypocenter)

// Returns none for a jump that loses a pick. It's a blind guess, so that's no sign that the pick is
// on an edge, or that the search is held back.
fn Candidate.fit(
  self,
  current: Fit,
  picks: [Pick],
  stations: Stations,
  edit times: TravelTimes,
  edit outside_queries: Int,
) -> Fit? {
  proved require current.readings.size == picks.size

  claim times.follows(old times)
  claim if succeeds and result is some(trial) { trial.is_true_to(picks, stations, times) }
  claim if succeeds and self is :step(place) {
    result is some(trial) and identical(trial.hypocenter, place)
  }

  claim if succeeds and result is none {
    any Fit.at(_, _, _, _) returned trial {
      trial.readings.size == picks.size and not trial.has_times_of(current)
    }
  }

  claim outside_queries
    == old outside_queries + Fit.at.calls.sum(call => call.result?.count_outside() else 0)

  place = match self {
    :step(place) | :jump(place) => place
  }

  landing = Fit.at(place, picks, stations, edit times)
  outside_queries += landing.count_outside()
  if self is :step(_) { return landing }
  if not landing.has_times_of(current) { return none }

  equations = NormalEquations.of(landing.without(at => current.gap(at) is not none).equations())
  move = equations.solve(dampings[0], 0.0, 0.0) else return landing
  same_depth = DepthRange { top: place.depth, bottom: place.depth }
  trial = Fit.at(moved(place, move, same_depth), picks, stations, edit times)
  outside_queries += trial.count_outside()
  if trial.has_times_of(current) { trial } else { none }
}

// The places to try, best first. They all have the old origin time.
fn candidates(fit: Fit, grids: [Grid]) -> List<Candidate> {
  equations = NormalEquations.of(fit.equations())
  limits = fit.depth_limits(grids)
  depth = fit.hypocenter.depth

  // A table's slope jumps at each depth node, and no move that changes the depth may get past that.
  // So the later candidates hold the depth still.
  var found = List<Candidate>()
  for (min_down, max_down) in [(limits.top - depth, limits.bottom - depth), (0.0, 0.0)] {
    for damping in dampings {
      move = equations.solve(damping, min_down, max_down) else continue
      found.push_unique(:step(moved(fit.hypocenter, move, limits)))
    }
  }

  // Staying put loses no picks, so the origin time can always be improved by itself.
  found.push_unique(:step(fit.hypocenter))

  if not has_doubtful_slopes(fit, grids) { return found }

  // An event that's above 0 km may have been led to the mirror image of where it belongs.
  for base in [depth.abs(), depth] {
    for jump in depth_jumps {
      move = Vector { east: 0.0, north: 0.0, down: base + jump - depth }
      place = moved(fit.hypocenter, move, limits)
      if place.depth != depth { found.push_unique(:jump(place)) }
    }
  }

  found
}

// A slope comes from the rounded times at two neighboring depths. The closer those are, the more of
// it is rounding, until there's none at all. It's worst near 0 km, where the true slope is least.
fn has_doubtful_slopes(fit: Fit, grids: [Grid]) -> Bool {
  min_spacing = if fit.hypocenter.depth < shallow { min_shallow_spacing } else { min_deep_spacing }
  var used = List<Size>()
  for reading in fit.readings {
    :ray(ray) = reading.prediction else continue
    if ray.gradient.down == 0.0 { return true }
    used.push_unique(ray.table)
  }

  used.any(table => grids[table].finest_depth_spacing() < min_spacing)
}

// A location is rounded to about a meter before it's tried, and not when it's written, so that the
// catalog gets exactly the location that was judged.
fn moved(from: Hypocenter, move: Vector, limits: DepthRange) -> Hypocenter {
  place = from.place.moved(move.east, move.north)
  Hypocenter {
    place: Place { latitude: place.latitude.round_to(5), longitude: place.longitude.round_to(5) },
    depth: (from.depth + move.down).round_to(3).clamp(limits.top, limits.bottom),
    origin: from.origin,
  }
}

// Shifts the origin time, to the nearest millisecond, so that the residuals of the shared picks
// average zero. Returns none if a catalog couldn't hold that time.
fn with_best_origin(take trial: Fit, current: Fit) -> Fit? {
  claim if result is some(next) { differs_only_in_origin(next, old trial) }
  claim if result is some(next) {
    time.min_millis <= next.hypocenter.origin.ms() <= time.max_millis
  }

  residuals = trial.shared_picks(current).filter_map(at => trial.residual(at))
  shift = try Duration.from_float_seconds(least_squares.mean(residuals))
  origin = (trial.hypocenter.origin + shift + 500us).round_down(1ms)
  if not (time.min_millis <= origin.ms() <= time.max_millis) { return none }
  trial.hypocenter.origin = origin
  trial
}
