// Moves one event's hypocenter and origin time, an iteration at a time, until its residuals settle.
import time
import ./catalog { Pick }
import ./earth { Hypocenter, Place }
import ./fit { Fit }
import ./least_squares { NormalEquations, Vector }
import ./stations { Stations }
import ./travel_times { TravelTimes }

// There are four unknowns, and two stations can't tell one side of their line from the other.
const min_picks = 4
const min_stations = 3

// The residuals have settled when no move lowers their sum of squares by this share of it.
const min_gain = 1e-4

// A pick that moves keep taking out of the tables is on an edge, and would lead the event in
// circles or along that edge. After this many iterations with such a move, it no longer steers the
// search.
const max_losses = 2

// An iteration tries each of these in turn, from nearly the full move to a very short one.
const dampings = [1e-6, 1e-4, 1e-3, 1e-2, 0.1, 1.0, 10.0, 100.0]

// `fit` is where the last finished iteration left the event. `outside_queries` counts the queries
// that were outside a grid, at the start and at every location that was tried.
pub type Search {
  pub readonly fit: Fit,
  pub readonly iterations: Int = 0,
  pub readonly is_settled: Bool = false,
  pub readonly outside_queries: Int = 0,
  // For each pick, the number of iterations that have tried a move that lost its travel time.
  losses: Map<Size, Int> = Map(),
}

pub fn Search.from(start: Fit) -> Search {
  Search { fit: start, outside_queries: start.count_outside() }
}

// Makes the first move that lowers the residuals, or finds that they've settled.
pub fn Search.iterate(edit self, picks: [Pick], stations: Stations, edit times: TravelTimes) {
  // Whatever the library does, an iteration is either finished and counted once, or leaves no mark.
  claim @iterations == old @iterations + 1
    or (@iterations == old @iterations and identical(@fit, old @fit))
  claim if succeeds { @iterations == old @iterations + 1 or @is_settled }
  claim if fails { @iterations == old @iterations }

  current = @fit.without(at => (@losses.get(at) else 0) >= max_losses)
  var better: Fit? = none, lost = Set<Size>()
  for candidate in candidates(current, times) {
    trial = Fit.at(candidate, picks, stations, edit times)
    @outside_queries += trial.count_outside()
    if not are_comparable(current, trial, picks) { continue }
    lost.extend(current.shared_picks(current).filter(at => trial.gap(at) is not none))

    next = with_best_origin(trial, current) else continue
    if next.misfit_beside(current) < current.misfit_beside(next) * (1.0 - min_gain) {
      better = next
      break
    }
  }

  for at in lost { @losses.increment(at) }
  if better is some(next) {
    @fit = next
    @iterations += 1
  } else {
    @is_settled = true
  }
}

// Two fits are compared on the picks that they share. Those have to be enough to fix a location,
// and most of what there was, or an event could look better just by leaving its picks outside the
// grid.
pub fn are_comparable(before: Fit, after: Fit, picks: [Pick]) -> Bool {
  shared = before.shared_picks(after)
  shared.size >= min_picks
    and shared.size * 2 > before.shared_picks(before).size
    and Set.of(shared.map(at => picks[at].station[..])).size >= min_stations
}

// The shallowest and the deepest that an event can be, in all of the tables that its picks use.
pub fn depth_limits(fit: Fit, times: TravelTimes) -> (F64, F64) {
  var top = -F64.infinity(), bottom = F64.infinity()
  for reading in fit.readings {
    :ray(ray) = reading.prediction else continue
    depths = times.grids[ray.table].depths
    (top, bottom) = (max(top, depths[0]), min(bottom, depths[depths.size - 1]))
  }

  (top, bottom)
}

// The places to try, best first. They all have the old origin time.
fn candidates(fit: Fit, times: TravelTimes) -> List<Hypocenter> {
  equations = NormalEquations.of(fit.equations())
  (top, bottom) = depth_limits(fit, times)
  depth = fit.hypocenter.depth

  // A table's slope jumps at each depth node, and no move that changes the depth may get past that.
  // So the later candidates hold the depth still.
  var found = List<Hypocenter>()
  for (min_down, max_down) in [(top - depth, bottom - depth), (0.0, 0.0)] {
    for damping in dampings {
      move = equations.solve(damping, min_down, max_down) else continue
      found.push_unique(moved(fit.hypocenter, move, top, bottom))
    }
  }

  found
}

// A location is rounded to about a meter before it's tried, and not when it's written, so that the
// catalog gets exactly the location that was judged.
fn moved(from: Hypocenter, move: Vector, top: F64, bottom: F64) -> Hypocenter {
  place = from.place.moved(move.east, move.north)
  Hypocenter {
    place: Place { latitude: place.latitude.round_to(5), longitude: place.longitude.round_to(5) },
    depth: (from.depth + move.down).round_to(3).clamp(top, bottom),
    origin: from.origin,
  }
}

// Shifts the origin time, to the nearest millisecond, so that the residuals of the shared picks
// average zero. Returns none if a catalog couldn't hold that time.
fn with_best_origin(take trial: Fit, current: Fit) -> Fit? {
  residuals = trial.shared_picks(current).filter_map(at => trial.residual(at))
  shift = try Duration.from_float_seconds(least_squares.mean(residuals))
  origin = (trial.hypocenter.origin + shift + 500us).round_down(1ms)
  if not (time.min_millis <= origin.ms() <= time.max_millis) { return none }
  trial.hypocenter.origin = origin
  trial
}
