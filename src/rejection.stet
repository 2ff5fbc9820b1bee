// Rejects an event's wrong picks one at a time, by relocating it without each of the likeliest.
import ./catalog { Event, Pick }
import ./enough_picks { has_enough_without, leaves_enough }
import ./fit { Fit, fit_stays_true }
import ./placement { Placement }
import ./relocation { Outcome, Plan, outcome_stays_true, relocate }
import ./stations { Stations }
import ./travel_times { TravelTimes }

// A wrong pick pulls the event toward itself, so the largest residual is often a good pick's.
const max_suspects = 3

pub type ResidualLimit = F64
  where it.is_finite() and it > 0.0, "expected a number of seconds above 0"

// What became of an event. `outcome` is the relocation that gave its result, and covers only the
// picks that weren't rejected. `start` and `revised` cover them all.
pub type Solution {
  pub readonly outcome: Outcome,
  pub readonly start: Fit,
  pub readonly revised: Fit,
  pub readonly rejected: List<Size>,
  pub readonly outside_queries: Int,
  pub readonly has_residuals_over_limit: Bool,
}

pub type Status = used | skipped | rejected

pub fn Solution.status(self, at: Size) -> Status {
  if @rejected.has(at) { return :rejected }
  if @start.gap(at) is none and @revised.gap(at) is none { :used } else { :skipped }
}

pub fn Solution.count(self, status: Status) -> Int {
  var count = 0
  for at in 0..@start.readings.size {
    if @status(at) == status { count += 1 }
  }

  count
}

// The solution is this event's own, and its outcome is that of the picks that weren't rejected.
pub spec fn Solution.is_true_to(
  self,
  event: Event,
  stations: Stations,
  times: TravelTimes,
) -> Bool {
  picks = event.picks
  placement = Placement.of(event, times.grids)
  remaining = unrejected(@rejected, picks.size)
  identical(@start.hypocenter, placement.hypocenter(event))
    and @start.is_true_to(picks, stations, times)
    and @revised.is_true_to(picks, stations, times)
    and may_reject(@rejected, @start, picks, stations)
    and @outcome.is_true_to(placement, picks_at(remaining, picks), stations, times)
    and is_part_of(@outcome.start, @start, remaining)
    and if @outcome.verdict is :moved {
      is_part_of(@outcome.end, @revised, remaining)
    } else {
      identical(@revised, @start)
    }
}

// None of them is marked `keep`, and they don't leave too few.
spec fn may_reject(rejected: [Int], start: Fit, picks: [Pick], stations: Stations) -> Bool {
  opaque
  (every at in rejected { 0 <= at < picks.size and not picks[at].is_vouched_for })
    and (rejected.is_empty() or has_enough_without(rejected, start, picks, stations))
}

proof fn solution_stays_true(
  solution: Solution,
  event: Event,
  stations: Stations,
  earlier: TravelTimes,
  times: TravelTimes,
) {
  require solution.is_true_to(event, stations, earlier), times.follows(earlier)
  claim solution.is_true_to(event, stations, times)

  fit_stays_true(solution.start, event.picks, stations, earlier, times)
}

spec fn unrejected(rejected: [Int], count: Int) -> [Int] {
  claim every at in result { 0 <= at < count }
  claim every i in 0..result.size {
    every later in i + 1..result.size { result[i] < result[later] }
  }

  range_list(0, count).filter(at => not rejected.has(at))
}

spec fn picks_at(positions: [Int], picks: [Pick]) -> [Pick] {
  require every at in positions { 0 <= at < picks.size }
  claim result.size == positions.size
  claim every number, at in positions { identical(result[number], picks[at]) }

  positions.map(at => picks[at])
}

// It's the same fit, with only the readings at these positions.
spec fn is_part_of(part: Fit, whole: Fit, positions: [Int]) -> Bool {
  identical(part.hypocenter, whole.hypocenter)
    and part.readings.size == positions.size
    and every number, at in positions {
      0 <= at < whole.readings.size and identical(part.readings[number], whole.readings[at])
    }
}

// There's a solution for each event, in order.
pub spec fn are_solutions_of(
  solutions: [Solution],
  events: [Event],
  stations: Stations,
  times: TravelTimes,
) -> Bool {
  solutions.size == events.size
    and every at in 0..events.size { solutions[at].is_true_to(events[at], stations, times) }
}

pub fn solve_all(
  events: [Event],
  stations: Stations,
  edit times: TravelTimes,
  plan: Plan,
  max_residual: ResidualLimit?,
) -> List<Solution> {
  claim times.follows(old times)
  claim if succeeds { are_solutions_of(result, events, stations, times) }

  claim before solve(_, _, _, followed, _) { identical(followed, plan) }

  var solutions = List<Solution>()
  for at, event in events {
    // The damage that one event finds doesn't make an earlier event's solution untrue.
    invariant times.follows(old times)
      and are_solutions_of(solutions, events[..at], stations, times)

    spec earlier = times
    solution = solve(event, stations, edit times, plan, max_residual)
    prove every i in 0..at { solutions[i].is_true_to(events[i], stations, times) } by {
      solution_stays_true(solutions[i], events[i], stations, earlier, times)
    }

    solutions.push(solution)
  }

  solutions
}

// A relocation on the `remaining` picks. Both lists have positions among the event's picks.
data Attempt { rejected: List<Size>, remaining: List<Size>, outcome: Outcome }

spec fn Attempt.is_true_to(
  self,
  placement: Placement,
  start: Fit,
  picks: [Pick],
  stations: Stations,
  times: TravelTimes,
) -> Bool {
  opaque
  @remaining == unrejected(@rejected, picks.size)
    and is_part_of(@outcome.start, start, @remaining)
    and @outcome.is_true_to(placement, picks_at(@remaining, picks), stations, times)
}

proof fn attempt_stays_true(
  attempt: Attempt,
  placement: Placement,
  start: Fit,
  picks: [Pick],
  stations: Stations,
  earlier: TravelTimes,
  times: TravelTimes,
) {
  require attempt.is_true_to(placement, start, picks, stations, earlier), times.follows(earlier)
  claim attempt.is_true_to(placement, start, picks, stations, times)

  outcome_stays_true(
    attempt.outcome,
    placement,
    picks_at(attempt.remaining, picks),
    stations,
    earlier,
    times,
  )
}

// A pick that may be wrong: its position among the event's picks, and the size of its residual.
data Suspect { at: Size, seconds: F64 }

spec fn was_relocated_on(picks: [Pick], outcome: Outcome, plan: Plan) -> Bool {
  any relocate(_, _, given, _, _, followed) returned found {
    identical(given, picks) and identical(followed, plan) and identical(found, outcome)
  }
}

spec fn Attempt.was_made(self, picks: [Pick], plan: Plan) -> Bool {
  (every at in @remaining { at < picks.size })
    and was_relocated_on(picks_at(@remaining, picks), @outcome, plan)
}

fn solve(
  event: Event,
  stations: Stations,
  edit times: TravelTimes,
  plan: Plan,
  max_residual: ResidualLimit?,
) -> Solution {
  claim times.follows(old times)
  claim if succeeds { result.is_true_to(event, stations, times) }

  // A rejected pick has no say. The outcome is that of a relocation that was given just the others.
  claim if succeeds {
    was_relocated_on(
      picks_at(unrejected(result.rejected, event.picks.size), event.picks),
      result.outcome,
      plan,
    )
  }

  // Even a relocation that isn't chosen follows the plan.
  claim before relocate(_, _, _, _, _, followed) { identical(followed, plan) }

  // With no limit, an event is relocated once, on all of its picks.
  claim if max_residual is none {
    relocate.calls.size <= 1 and if succeeds { result.rejected.is_empty() } else { true }
  }

  picks = event.picks
  placement = Placement.of(event, times.grids)
  start = Fit.at(placement.hypocenter(event), picks, stations, edit times)
  var best = relocate_without([], placement, start, picks, stations, edit times, plan)
  var outside_queries = best.outcome.outside_queries
  while has_residual_over(best.outcome.evidence(), max_residual) {
    invariant times.follows(old times) and start.is_true_to(picks, stations, times)
    invariant best.is_true_to(placement, start, picks, stations, times)
    invariant may_reject(best.rejected, start, picks, stations) and best.was_made(picks, plan)

    suspects = best.worst_that_can_go(start, picks, stations)
    if not suspects.any(suspect => is_over(suspect.seconds, max_residual)) { break }

    // They're tried in the catalog's order, since `min_by` gives a tie to the first.
    var attempts = List<Attempt>()
    for suspect in suspects.sorted_by(suspect => suspect.at) {
      invariant times.follows(old times) and start.is_true_to(picks, stations, times)

      // Any of the attempts may become the best, so each has what the outer loop needs.
      invariant every tried in attempts {
        tried.is_true_to(placement, start, picks, stations, times)
      }

      invariant every tried in attempts {
        may_reject(tried.rejected, start, picks, stations) and tried.was_made(picks, plan)
      }

      rejected = (copy best.rejected) + [suspect.at]
      spec earlier = times
      attempt = relocate_without(rejected, placement, start, picks, stations, edit times, plan)
      proof fit_stays_true(start, picks, stations, earlier, times)
      prove every tried in attempts {
        tried.is_true_to(placement, start, picks, stations, times)
      } by {
        attempt_stays_true(tried, placement, start, picks, stations, earlier, times)
      }

      outside_queries += attempt.outcome.outside_queries
      attempts.push(attempt)
    }

    best = attempts.min_by(attempt => attempt.outcome.revised().rms_residual())
      else panic("there was a suspect")
  }

  revised = best.fit_of_every_pick(start, picks, stations, edit times)
  if best.outcome.verdict is :moved {
    outside_queries += best.rejected.count(at => revised.gap(at) is some(:outside_grid))
  }

  Solution {
    has_residuals_over_limit: has_residual_over(best.outcome.revised(), max_residual),
    outcome: take best.outcome,
    start,
    revised,
    rejected: take best.rejected,
    outside_queries,
  }
}

fn is_over(residual: F64, max_residual: ResidualLimit?) -> Bool {
  max_residual is some(limit) and residual.abs() > limit
}

fn has_residual_over(fit: Fit, max_residual: ResidualLimit?) -> Bool {
  fit.residuals().any(residual => is_over(residual, max_residual))
}

// The relocation isn't given the rejected picks at all, so they can have no say in it.
fn relocate_without(
  rejected: List<Size>,
  placement: Placement,
  start: Fit,
  picks: [Pick],
  stations: Stations,
  edit times: TravelTimes,
  plan: Plan,
) -> Attempt {
  proved require start.is_true_to(picks, stations, times)

  claim times.follows(old times)
  claim if succeeds {
    identical(result.rejected, rejected)
      and result.is_true_to(placement, start, picks, stations, times)
  }

  claim relocate.calls.size == 1
  claim before relocate(_, _, _, _, _, followed) { identical(followed, plan) }
  claim if succeeds { result.was_made(picks, plan) }

  remaining = positions_except(rejected, picks.size)
  outcome = relocate(
    placement,
    Fit { hypocenter: start.hypocenter, readings: remaining.map(at => start.readings[at]) },
    remaining.map(at => picks[at]),
    stations,
    edit times,
    plan,
  )
  Attempt { rejected, remaining, outcome }
}

fn positions_except(rejected: [Size], count: Size) -> List<Size> {
  claim result == unrejected(rejected, count)

  var remaining = List<Size>()
  for at in 0..count {
    if not rejected.has(at) { remaining.push(at) }
  }

  remaining
}

// Any remaining pick may be wrong if it has a residual in the outcome's evidence. They're in the
// catalog's order.
fn Attempt.suspects(self) -> List<Suspect> {
  evidence = @outcome.evidence()
  var found = List<Suspect>()
  for number, at in @remaining {
    residual = evidence.residual(number) else continue
    found.push(Suspect { at, seconds: residual.abs() })
  }

  found
}

// The sort is stable, so a tie goes to the pick that's first in the catalog.
fn Attempt.worst_that_can_go(self, start: Fit, picks: [Pick], stations: Stations) -> List<Suspect> {
  proved require start.readings.size == picks.size, may_reject(@rejected, start, picks, stations)

  claim every suspect in result { may_reject(@rejected + [suspect.at], start, picks, stations) }

  var worst = List<Suspect>()
  for suspect in @suspects().sorted_by(suspect => -suspect.seconds) {
    if picks[suspect.at].is_vouched_for { continue }
    if leaves_enough((copy @rejected) + [suspect.at], start, picks, stations) {
      worst.push(suspect)
    }

    if worst.size == max_suspects { break }
  }

  worst
}

// The fit at the result, with the rejected picks put back for the reports.
fn Attempt.fit_of_every_pick(
  self,
  start: Fit,
  picks: [Pick],
  stations: Stations,
  edit times: TravelTimes,
) -> Fit {
  proved require start.is_true_to(picks, stations, times),
    any placement: Placement { @is_true_to(placement, start, picks, stations, times) }

  claim times.follows(old times)
  claim if succeeds {
    result.is_true_to(picks, stations, times)
      and if @outcome.verdict is :moved {
        is_part_of(@outcome.end, result, @remaining)
      } else {
        identical(result, start)
      }
  }

  if @outcome.verdict is not :moved { return start }
  end = @outcome.end
  if @rejected.is_empty() { return end }

  // The others keep the readings that were judged, even if the library has failed there since.
  var fit = Fit.at(end.hypocenter, picks, stations, edit times)
  proof fit_stays_true(end, picks_at(@remaining, picks), stations, old times, times)
  for number, at in @remaining {
    invariant identical(fit.hypocenter, end.hypocenter) and fit.is_true_to(picks, stations, times)
    invariant every i in 0..number { identical(fit.readings[@remaining[i]], end.readings[i]) }

    fit.readings[at] = end.readings[number]
  }

  fit
}
