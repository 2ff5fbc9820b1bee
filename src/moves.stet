// Proposes where an event might go next. Nothing here asks the library, or judges a move.
import ./earth { Hypocenter, Place }
import ./fit { Fit }
import ./grid { DepthRange, Grid }
import ./least_squares { NormalEquations, Vector }

// This gives nearly the full move, and still gives one if the picks barely determine it.
const least_damping = 1e-6

// An iteration tries each of these in turn, from nearly the full move to a very short one.
const dampings = [least_damping, 1e-4, 1e-3, 1e-2, 0.1, 1.0, 10.0, 100.0]

// A table's slopes are trusted if its depths are this many kilometers apart. They have to be
// further apart for a shallow event.
const min_deep_spacing = 1.0
const min_shallow_spacing = 2.0
const shallow = 2.0

// Where the slopes can't be trusted, an iteration also tries these changes of depth, in kilometers.
// Those that go down come first, since a table that reaches above 0 km may mirror the depths below.
const depth_jumps = [16.0, 8.0, 4.0, 2.0, 1.0, 0.5, 0.25, 0.125, -0.125, -0.25, -0.5, -1.0]

// A step follows the slopes. A jump goes straight up or down, and then finds its epicenter there.
pub type Candidate = step(Hypocenter) | jump(Hypocenter)

// The moves to try, best first. They all keep the old origin time.
pub fn candidates(fit: Fit, grids: [Grid]) -> List<Candidate> {
  limits = fit.depth_limits(grids)
  found = steps(fit, limits)
  if has_doubtful_slopes(fit, grids) { found + jumps(fit.hypocenter, limits) } else { found }
}

fn steps(fit: Fit, limits: DepthRange) -> List<Candidate> {
  equations = NormalEquations.of(fit.equations())
  depth = fit.hypocenter.depth

  // A table's slope changes abruptly at each depth node, and no step that changes the depth may get
  // past that. So the later steps hold the depth still.
  var found = List<Candidate>()
  for (min_down, max_down) in [(limits.top - depth, limits.bottom - depth), (0.0, 0.0)] {
    for damping in dampings {
      move = equations.solve(damping, min_down, max_down) else continue
      found.push_unique(:step(moved(fit.hypocenter, move, limits)))
    }
  }

  // Staying put loses no picks, so the origin time can always be improved by itself.
  found.push_unique(:step(fit.hypocenter))
  found
}

fn jumps(current: Hypocenter, limits: DepthRange) -> List<Candidate> {
  depth = current.depth
  var found = List<Candidate>()

  // An event that's above 0 km may have been led to the mirror image of where it belongs.
  for base in [depth.abs(), depth] {
    for jump in depth_jumps {
      move = Vector { east: 0.0, north: 0.0, down: base + jump - depth }
      target = moved(current, move, limits)
      if target.depth != depth { found.push_unique(:jump(target)) }
    }
  }

  found
}

// Where the slopes put the epicenter, if the depth is held still. A jump gets just this one try at
// it, so it takes nearly the full move. Returns none if the picks don't determine one.
pub fn with_best_epicenter(fit: Fit) -> Hypocenter? {
  move = try NormalEquations.of(fit.equations()).solve(least_damping, 0.0, 0.0)
  depth = fit.hypocenter.depth
  moved(fit.hypocenter, move, DepthRange { top: depth, bottom: depth })
}

// A slope comes from the rounded times at two neighboring depths. The closer those are, the more of
// it is rounding, until there's none at all. It's worst near 0 km, where the true slope is least.
fn has_doubtful_slopes(fit: Fit, grids: [Grid]) -> Bool {
  min_spacing = if fit.hypocenter.depth < shallow { min_shallow_spacing } else { min_deep_spacing }
  var used = List<Size>()
  for reading in fit.readings {
    :ray(ray) = reading.prediction else continue
    if ray.gradient.down == 0.0 { return true }
    used.push_unique(ray.table)
  }

  used.any(table => grids[table].finest_depth_spacing() < min_spacing)
}

// A location is rounded to about a meter before it's tried, and not when it's written, so that the
// catalog gets exactly the location that was judged.
fn moved(from: Hypocenter, move: Vector, limits: DepthRange) -> Hypocenter {
  place = from.place.moved(move.east, move.north)
  Hypocenter {
    place: Place { latitude: place.latitude.round_to(5), longitude: place.longitude.round_to(5) },
    depth: (from.depth + move.down).round_to(3).clamp(limits.top, limits.bottom),
    origin: from.origin,
  }
}
