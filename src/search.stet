// Moves one event's hypocenter and origin time, an iteration at a time, until its residuals settle.
import time
import ./catalog { Pick }
import ./earth { Hypocenter }
import ./enough_picks { are_comparable, share_enough_picks }
import ./fit { Fit, sum_of_squares }
import ./least_squares
import ./moves { Candidate, candidates, with_best_epicenter }
import ./stations { Stations }
import ./travel_times { TravelTimes }

// The residuals have settled when no move lowers their sum of squares by this share of it.
const min_gain = 1e-4

// A pick that moves keep taking out of the tables is on an edge, and would lead the event in
// circles or along that edge. After this many iterations with such a move, it no longer steers the
// search.
const max_losses = 2

// `fit` is where the last finished iteration left the event. `outside_queries` counts the queries
// that were outside a grid, at the start and at every location that was tried. `is_held_back` says
// that it settled without judging every step on all of the fit's picks, so there may be a far
// better location. A jump that loses a pick is ignored, and doesn't hold it back.
pub type Search {
  pub readonly fit: Fit,
  pub readonly iterations: Int = 0,
  pub readonly is_settled: Bool = false,
  pub readonly is_held_back: Bool = false,
  pub readonly outside_queries: Int = 0,
  // For each pick, the number of iterations that have tried a move that lost its travel time.
  losses: Map<Size, Int> = Map(),
}

pub type IterationLimit = Int where it >= 1

fn Search.from(start: Fit) -> Search {
  Search { fit: start, outside_queries: start.count_outside() }
}

// Iterates until the residuals settle, or the limit is reached.
pub fn Search.run(
  start: Fit,
  picks: [Pick],
  stations: Stations,
  edit times: TravelTimes,
  max_iterations: IterationLimit,
) -> Search {
  proved require start.is_true_to(picks, stations, times)

  claim times.follows(old times)
  claim if succeeds { result.fit.is_true_to(picks, stations, times) }
  claim if succeeds and result.iterations == 0 { identical(result.fit, start) }
  claim before Search.iterate(search, _, _, _) {
    search.iterations > 0 or identical(search, Search.from(start))
  }

  // No iteration is repeated or skipped. The one call that isn't counted finds that it has settled.
  claim before Search.iterate(search, _, _, _) {
    search.iterations == Search.iterate.calls.size and not search.is_settled
  }

  claim if succeeds {
    Search.iterate.calls.size == result.iterations + Int(result.is_settled)
      and 0 <= result.iterations <= max_iterations
      and result.is_settled == (result.iterations < max_iterations)
  }

  var search = Search.from(start)
  spec first = search
  while not search.is_settled and search.iterations < max_iterations {
    invariant times.follows(old times) and search.fit.is_true_to(picks, stations, times)
    invariant Search.iterate.calls.size == search.iterations + Int(search.is_settled)
    invariant 0 <= search.iterations
      and search.iterations + Int(search.is_settled) <= max_iterations
    invariant if search.iterations == 0 {
      identical(search.fit, first.fit) and (search.is_settled or identical(search, first))
    }

    search.iterate(picks, stations, edit times)
  }

  search
}

// The fit without the picks that no longer steer the search.
fn Search.steering_fit(self) -> Fit {
  claim identical(result.hypocenter, @fit.hypocenter) and result.readings.size == @fit.readings.size
  claim every at in 0..@fit.readings.size {
    if (@losses.get(at) else 0) < 2 {
      identical(result.readings[at], @fit.readings[at])
    } else {
      not result.has_time(at)
    }
  }

  @fit.without(at => (@losses.get(at) else 0) >= max_losses)
}

// The sum of squared residuals falls by 0.01%, on enough picks.
spec fn improves_on(next: Fit, current: Fit, picks: [Pick], stations: Stations) -> Bool {
  opaque
  share_enough_picks(current, next, picks, stations)
    and sum_of_squares(next, current, picks.size)
      < sum_of_squares(current, next, picks.size) * (1.0 - 1e-4)
}

// Even with its best origin time, the fit that was tried doesn't improve on the current fit.
spec fn is_no_better(tried: Fit, current: Fit, picks: [Pick], stations: Stations) -> Bool {
  opaque
  not share_enough_picks(current, tried, picks, stations)
    or if with_best_origin(tried, current) is some(next) {
      not improves_on(next, current, picks, stations)
    } else {
      true
    }
}

// Makes the first move that lowers the residuals, or finds that they've settled.
pub fn Search.iterate(edit self, picks: [Pick], stations: Stations, edit times: TravelTimes) {
  proved require @fit.readings.size == picks.size

  claim times.follows(old times)

  // Whatever the library does, an iteration is either finished and counted once, or leaves no mark.
  claim @iterations == old @iterations + 1
    or (@iterations == old @iterations and identical(@fit, old @fit))
  claim if succeeds { @iterations == old @iterations + 1 or @is_settled }
  claim if fails { @iterations == old @iterations }

  // One that's counted ends on a better fit of the same picks, and doesn't end the search.
  spec steering = (old @steering_fit())
  claim if @iterations > old @iterations {
    @fit.is_true_to(picks, stations, times)
      and improves_on(@fit, steering, picks, stations)
      and @is_settled == old @is_settled
  }

  // The search only settles once every candidate has been tried, and none is better.
  spec proposed = candidates(steering, (old times).grids)
  claim before Search.try_candidate(_, candidate, _, _, _, _) {
    Search.try_candidate.calls.size < proposed.size
      and identical(candidate, proposed[Search.try_candidate.calls.size])
  }

  claim if succeeds and @iterations == old @iterations {
    Search.try_candidate.calls.size == proposed.size
      and every Search.try_candidate(_, _, _, _, _, _) returned found {
        if found is some(tried) { is_no_better(tried, steering, picks, stations) }
      }
  }

  // Unless it's held back, each of those was judged on every pick that has a travel time, or was
  // a jump that lost one.
  claim if succeeds and @iterations == old @iterations and not @is_held_back {
    steering.has_times_of(@fit)
      and every Search.try_candidate(_, _, _, _, _, _) returned found {
        if found is some(tried) { tried.has_times_of(@fit) }
      }
  }

  // Every query outside a grid is counted, even at a location that's turned down.
  claim @outside_queries
    == old @outside_queries + Fit.at.calls.sum(call => call.result?.count_outside() else 0)

  current = @steering_fit()
  var better: Fit? = none, lost = Set<Size>()
  var is_held_back = not current.has_times_of(@fit)
  for number, candidate in candidates(current, times.grids) {
    invariant times.follows(old times)
      and better is none
      and Search.try_candidate.calls.size == number
    invariant every Search.try_candidate(_, _, _, _, _, _) returned found {
      if found is some(tried) { is_no_better(tried, current, picks, stations) }
    }

    invariant is_held_back
      or (current.has_times_of(@fit)
        and every Search.try_candidate(_, _, _, _, _, _) returned found {
          if found is some(tried) {
            tried.readings.size == picks.size and tried.has_times_of(@fit)
          }
        })

    tried = @try_candidate(candidate, current, picks, stations, edit times) else continue
    if not tried.has_times_of(@fit) { is_held_back = true }
    if not are_comparable(current, tried, picks, stations) { continue }

    lost.extend(current.timed_picks().filter(at => tried.gap(at) is not none))

    better = improvement(tried, current, picks, stations)
    if better is not none { break }
  }

  for at in lost { @losses.increment(at) }
  if better is some(next) {
    @fit = next
    @iterations += 1
  } else {
    @is_settled = true
    @is_held_back = is_held_back
  }
}

// Returns the fit that was tried with its best origin time, if that's better than the current one.
fn improvement(take tried: Fit, current: Fit, picks: [Pick], stations: Stations) -> Fit? {
  proved require current.readings.size == picks.size,
    tried.readings.size == picks.size,
    share_enough_picks(current, tried, picks, stations)

  claim if result is none { is_no_better(old tried, current, picks, stations) }
  claim if result is some(next) {
    improves_on(next, current, picks, stations) and differs_only_in_origin(next, old tried)
  }

  next = try with_best_origin(tried, current)
  if next.misfit_beside(current) < current.misfit_beside(next) * (1.0 - min_gain) {
    next
  } else {
    none
  }
}

spec fn differs_only_in_origin(next: Fit, tried: Fit) -> Bool {
  identical(next.readings, tried.readings)
    and identical(next.hypocenter.place, tried.hypocenter.place)
    and identical(next.hypocenter.depth, tried.hypocenter.depth)
}

// Returns the fit where a candidate leads, or none for a jump that loses a pick. A jump is a blind
// guess, so that's no sign that the pick is on an edge, or that the search is held back.
fn Search.try_candidate(
  edit self,
  candidate: Candidate,
  current: Fit,
  picks: [Pick],
  stations: Stations,
  edit times: TravelTimes,
) -> Fit? {
  proved require current.readings.size == picks.size

  claim times.follows(old times) and @has_only_counted_since(old self)
  claim if succeeds and result is some(tried) { tried.is_true_to(picks, stations, times) }
  claim if succeeds and candidate is :step(target) {
    result is some(tried) and identical(tried.hypocenter, target)
  }

  claim if succeeds and result is none {
    any Fit.at(_, _, _, _) returned tried {
      tried.readings.size == picks.size and not tried.has_times_of(current)
    }
  }

  match candidate {
    :step(target) => @fit_at(target, picks, stations, edit times)
    :jump(target) => @try_jump(target, current, picks, stations, edit times)
  }
}

// The old epicenter suits the old depth, so a jump is judged by the best one where it lands.
fn Search.try_jump(
  edit self,
  target: Hypocenter,
  current: Fit,
  picks: [Pick],
  stations: Stations,
  edit times: TravelTimes,
) -> Fit? {
  landing = @fit_at(target, picks, stations, edit times)
  if not landing.has_times_of(current) { return none }

  steering = landing.without(at => current.gap(at) is not none)
  refined = with_best_epicenter(steering) else return landing
  tried = @fit_at(refined, picks, stations, edit times)
  if tried.has_times_of(current) { tried } else { none }
}

// Every location that the search tries goes through here, so that its queries are counted.
fn Search.fit_at(
  edit self,
  hypocenter: Hypocenter,
  picks: [Pick],
  stations: Stations,
  edit times: TravelTimes,
) -> Fit {
  tried = Fit.at(hypocenter, picks, stations, edit times)
  @outside_queries += tried.count_outside()
  tried
}

// Nothing has changed but the count, which has gained this call's queries outside a grid.
spec fn Search.has_only_counted_since(self, earlier: Search) -> Bool {
  identical(self, Search { ..earlier, outside_queries: @outside_queries })
    and @outside_queries
      == earlier.outside_queries + Fit.at.calls.sum(call => call.result?.count_outside() else 0)
}

// Shifts the origin time, to the nearest millisecond, so that the residuals of the shared picks
// average zero. Returns none if a catalog couldn't hold that time.
fn with_best_origin(take tried: Fit, current: Fit) -> Fit? {
  claim if result is some(next) { differs_only_in_origin(next, old tried) }
  claim if result is some(next) {
    time.min_millis <= next.hypocenter.origin.ms() <= time.max_millis
  }

  residuals = tried.shared_picks(current).filter_map(at => tried.residual(at))
  shift = try Duration.from_float_seconds(least_squares.mean(residuals))
  origin = (tried.hypocenter.origin + shift + 500us).round_down(1ms)
  if not (time.min_millis <= origin.ms() <= time.max_millis) { return none }
  tried.hypocenter.origin = origin
  tried
}
