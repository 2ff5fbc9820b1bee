// Relocates an event, and decides whether its new location may replace the old one.
import ./catalog { Pick }
import ./earth { Hypocenter }
import ./enough_picks { are_comparable, can_locate, has_enough_picks, share_enough_picks }
import ./fit { Fit, fit_stays_true, sum_of_squares }
import ./placement { Placement }
import ./search { IterationLimit, Search }
import ./stations { Stations }
import ./travel_times { TravelTimes }

// Where a relocation's second search begins, if it has one, and how long each search may go on.
pub data Plan { trial_depth: F64?, max_iterations: IterationLimit }

// Why an event keeps its old location.
pub table Reason  | message: Str {
  outside_tables  | "its depth is outside the tables"
  too_few_picks   | "it needs travel times for 4 picks from 3 stations"
  no_better_move  | "no move lowers the sum of squared residuals"
  loses_picks     | "too few of its picks have travel times at the new location"
  would_fit_worse | "the new location would have a larger sum of squared residuals"
}

pub type Verdict = moved | kept(Reason)

// `end` is where the search ended, whether or not the event was moved there. It's the start if
// there was no search.
pub type Outcome {
  pub readonly start: Fit,
  pub readonly end: Fit,
  pub readonly verdict: Verdict,
  pub readonly iterations: Int = 0,
  pub readonly outside_queries: Int,
  pub readonly ran_out_of_iterations: Bool = false,
  pub readonly is_held_back: Bool = false,
  pub readonly is_at_depth_limit: Bool = false,
  pub readonly started_at_top: Bool,
}
  claim if @verdict is :moved { fits_no_worse(@end, @start) }

// Its depth is within the tables, and it has enough picks at its start.
spec fn can_move(placement: Placement, start: Fit, picks: [Pick], stations: Stations) -> Bool {
  placement is not :outside_tables and has_enough_picks(start, picks, stations)
}

// The outcome is that of these picks, and its verdict gives the true reason.
pub spec fn Outcome.is_true_to(
  self,
  placement: Placement,
  picks: [Pick],
  stations: Stations,
  times: TravelTimes,
) -> Bool {
  has_enough = has_enough_picks(@start, picks, stations)
  @started_at_top == (placement is :at_top(_))
    and (@verdict is :kept(:outside_tables)) == (placement is :outside_tables)
    and @start.is_true_to(picks, stations, times)
    and @end.is_true_to(picks, stations, times)
    and match @verdict {
      :kept(:outside_tables) => @iterations == 0
      :kept(:too_few_picks) => not has_enough and @iterations == 0
      :kept(:no_better_move) => has_enough and @iterations == 0 and not @ran_out_of_iterations
      else => has_enough
        and (@iterations > 0 or @end.hypocenter.depth != @start.hypocenter.depth)
        and is_fair(@verdict, @start, @end, picks, stations)
    }
}

pub proof fn outcome_stays_true(
  outcome: Outcome,
  placement: Placement,
  picks: [Pick],
  stations: Stations,
  earlier: TravelTimes,
  times: TravelTimes,
) {
  require outcome.is_true_to(placement, picks, stations, earlier), times.follows(earlier)
  claim outcome.is_true_to(placement, picks, stations, times)

  fit_stays_true(outcome.start, picks, stations, earlier, times)

  // The end has to stay true as well, even if the event wasn't moved there.
  fit_stays_true(outcome.end, picks, stations, earlier, times)
}

// The verdict that's due to a search that has left its start.
spec fn is_fair(verdict: Verdict, start: Fit, end: Fit, picks: [Pick], stations: Stations) -> Bool {
  match verdict {
    :moved => share_enough_picks(start, end, picks, stations) and fits_no_worse(end, start)
    :kept(:would_fit_worse) =>
      share_enough_picks(start, end, picks, stations) and not fits_no_worse(end, start)
    :kept(:loses_picks) => not share_enough_picks(start, end, picks, stations)
    :kept(:outside_tables | :too_few_picks | :no_better_move) => false
  }
}

spec fn fits_no_worse(end: Fit, start: Fit) -> Bool {
  count = start.readings.size
  end.readings.size == count
    and sum_of_squares(end, start, count) <= sum_of_squares(start, end, count)
    and sum_of_squares(end, end, count) <= sum_of_squares(start, start, count)
}

spec fn fits_better(end: Fit, other: Fit) -> Bool {
  count = other.readings.size
  sum_of_squares(end, other, count) < sum_of_squares(other, end, count)
    and sum_of_squares(end, end, count) < sum_of_squares(other, other, count)
}

// It's the start's epicenter and origin time, at a trial depth that isn't the start's own.
spec fn is_at_trial_depth(at: Hypocenter, start: Hypocenter, trial_depth: F64?) -> Bool {
  trial_depth is some(depth)
    and depth != start.depth
    and identical(at, Hypocenter { place: start.place, depth, origin: start.origin })
}

// Nothing differs but the count of queries outside a grid.
spec fn Outcome.is_same_as(self, other: Outcome) -> Bool {
  identical(self, Outcome { ..other, outside_queries: @outside_queries })
}

// Moves an event from its start, by these picks alone.
pub fn relocate(
  placement: Placement,
  take start: Fit,
  picks: [Pick],
  stations: Stations,
  edit times: TravelTimes,
  plan: Plan,
) -> Outcome {
  proved require start.is_true_to(picks, stations, times)

  claim times.follows(old times)
  claim if succeeds {
    identical(result.start, old start) and result.is_true_to(placement, picks, stations, times)
  }

  // The searches only differ in where they begin. The first begins at the start.
  claim search_once.calls.size <= 2
  claim before search_once(placed, listed, trial_fit, given, _, _, limit) {
    identical(placed, placement)
      and identical(listed, old start)
      and identical(given, picks)
      and limit == plan.max_iterations
      and (trial_fit is none) == (search_once.calls.size == 0)
      and if trial_fit is some(first) {
        is_at_trial_depth(first.hypocenter, listed.hypocenter, plan.trial_depth)
      } else {
        true
      }
  }

  // An event that can't move isn't searched for, whatever the plan is.
  spec is_movable = can_move(placement, old start, picks, stations)
  claim if not is_movable {
    search_once.calls.size == 0
      and fit_at_trial_depth.calls.size == 0
      and identical(times, old times)
  }

  claim if succeeds and not is_movable {
    identical(result.end, old start)
      and result.verdict is :kept(:outside_tables | :too_few_picks)
      and result.outside_queries == result.start.count_outside()
  }

  // No relocation fits worse with a trial depth than without one.
  claim if succeeds and is_movable {
    any search_once(_, _, trial_fit, _, _, _, _) returned plain {
      trial_fit is none
        and (result.is_same_as(plain) or fits_better(result.revised(), plain.revised()))
    }
  }

  // If it has no other depth to go to, the first search is all that's done.
  spec has_other_depth = plan.trial_depth is some(other) and other != (old start).hypocenter.depth
  claim if succeeds and is_movable and not has_other_depth {
    search_once.calls.size == 1
      and fit_at_trial_depth.calls.size == 0
      and any search_once(_, _, _, _, _, _, _) returned plain { identical(result, plain) }
  }

  // Otherwise the trial depth is tried and counted, and only a lost pick turns it down. Its search
  // gives the outcome exactly if it beats the first.
  claim if succeeds and is_movable and has_other_depth {
    any search_once(_, _, nowhere, _, _, _, _) returned plain {
      nowhere is none and any fit_at_trial_depth(_, _, _, _, _) returned trial_fit {
        is_at_trial_depth(trial_fit.hypocenter, plain.start.hypocenter, plan.trial_depth)
          and trial_fit.is_true_to(picks, stations, times)
          and if trial_fit.has_times_of(plain.start) {
            any search_once(_, _, first, _, _, _, _) returned second {
              identical(first, some(trial_fit))
                and result.is_same_as(if second.beats(plain) { second } else { plain })
                and result.outside_queries == plain.outside_queries + second.outside_queries
            }
          } else {
            result.is_same_as(plain)
              and result.outside_queries == plain.outside_queries + trial_fit.count_outside()
          }
      }
    }
  }

  // Only the trial depth can move an event in no iterations.
  claim if succeeds and result.iterations == 0 and result.verdict is :moved {
    is_at_trial_depth(result.end.hypocenter, result.start.hypocenter, plan.trial_depth)
  }

  if reason_not_to_search(placement, start, picks, stations) is some(reason) {
    return Outcome {
      verdict: :kept(reason),
      outside_queries: start.count_outside(),
      started_at_top: placement is :at_top(_),
      end: start,
      start,
    }
  }

  plain = search_once(placement, start, none, picks, stations, edit times, plan.max_iterations)
  depth = plan.trial_depth else return plain
  if depth == plain.start.hypocenter.depth { return plain }

  spec earlier = times
  trial_fit = fit_at_trial_depth(plain.start.hypocenter, depth, picks, stations, edit times)
  proof outcome_stays_true(plain, placement, picks, stations, earlier, times)
  if not trial_fit.has_times_of(plain.start) {
    return Outcome { ..plain, outside_queries: plain.outside_queries + trial_fit.count_outside() }
  }

  second =
    search_once(placement, plain.start, trial_fit, picks, stations, edit times, plan.max_iterations)
  outside_queries = plain.outside_queries + second.outside_queries
  best = if second.beats(plain) { second } else { plain }
  Outcome { ..best, outside_queries }
}

// Returns none if the event can move.
fn reason_not_to_search(
  placement: Placement,
  start: Fit,
  picks: [Pick],
  stations: Stations,
) -> Reason? {
  proved require start.readings.size == picks.size

  if placement is :outside_tables { return :outside_tables }
  if can_locate(start, picks, stations) { none } else { :too_few_picks }
}

// The searches call `Fit.at` too. This call has its own name so that `relocate`'s claims can tell
// it from theirs.
fn fit_at_trial_depth(
  start: Hypocenter,
  depth: F64,
  picks: [Pick],
  stations: Stations,
  edit times: TravelTimes,
) -> Fit {
  Fit.at(Hypocenter { ..start, depth }, picks, stations, edit times)
}

// It moves the event, to somewhere that fits strictly better than where the other leaves it.
fn Outcome.beats(self, other: Outcome) -> Bool {
  require @start.readings.size == other.start.readings.size

  claim result == (@verdict is :moved and fits_better(@end, other.revised()))

  if @verdict is not :moved { return false }
  rival = other.revised()
  @end.misfit_beside(rival) < rival.misfit_beside(@end) and @end.misfit() < rival.misfit()
}

// Searches from `trial_fit`, or else from the start, and judges the end against the start.
fn search_once(
  placement: Placement,
  take start: Fit,
  trial_fit: Fit?,
  picks: [Pick],
  stations: Stations,
  edit times: TravelTimes,
  max_iterations: IterationLimit,
) -> Outcome {
  proved require start.is_true_to(picks, stations, times),
    can_move(placement, start, picks, stations)
  proved require if trial_fit is some(first) {
    first.is_true_to(picks, stations, times) and first.hypocenter.depth != start.hypocenter.depth
  }

  claim times.follows(old times)
  claim if succeeds {
    identical(result.start, old start) and result.is_true_to(placement, picks, stations, times)
  }

  // The event is searched for once, and the outcome has that search's results.
  claim Search.run.calls.size <= 1
  claim if succeeds {
    any Search.run(first, _, _, _, limit) returned search {
      identical(first, trial_fit else result.start)
        and limit == max_iterations
        and identical(search.fit, result.end)
        and search.iterations == result.iterations
        and search.outside_queries == result.outside_queries
        and (result.verdict is :kept(:no_better_move))
          == (search.iterations == 0 and trial_fit is none)
        and search.is_settled != result.ran_out_of_iterations
        and result.is_held_back
          == (search.is_held_back and result.verdict is :moved | :kept(:no_better_move))
    }
  }

  claim if succeeds and result.iterations == 0 and result.verdict is :moved {
    identical(trial_fit, some(result.end))
  }

  search = Search.run(trial_fit else start, picks, stations, edit times, max_iterations)
  verdict: Verdict = if search.iterations == 0 and trial_fit is none {
    :kept(:no_better_move)
  } else {
    judge(start, search.fit, picks, stations)
  }

  limits = search.fit.depth_limits(times.grids)
  depth = search.fit.hypocenter.depth
  Outcome {
    start,
    end: search.fit,
    is_held_back: search.is_held_back and verdict is :moved | :kept(:no_better_move),
    is_at_depth_limit: verdict is :moved and (depth == limits.top or depth == limits.bottom),
    started_at_top: placement is :at_top(_),
    verdict,
    iterations: search.iterations,
    outside_queries: search.outside_queries,
    ran_out_of_iterations: not search.is_settled,
  }
}

// Each iteration improves on the one before, but a trial depth may fit worse than the start, and
// picks can enter and leave the grid along the way. So the end is compared with the start, both on
// the picks that they share and on all that each has.
fn judge(start: Fit, end: Fit, picks: [Pick], stations: Stations) -> Verdict {
  proved require start.readings.size == picks.size

  claim is_fair(result, start, end, picks, stations)

  if not are_comparable(start, end, picks, stations) { return :kept(:loses_picks) }
  is_no_worse =
    end.misfit_beside(start) <= start.misfit_beside(end) and end.misfit() <= start.misfit()
  if is_no_worse { :moved } else { :kept(:would_fit_worse) }
}

// The fit of the new location, or of the start if the event is kept.
pub fn Outcome.revised(self) -> read Fit {
  if @verdict is :moved { @end } else { @start }
}

// The fit whose residuals show which picks may be wrong. A pick that makes the new location fit
// worse may have no residual at the start, where the good ones have large ones.
pub fn Outcome.evidence(self) -> read Fit {
  claim if @verdict is :kept(:would_fit_worse) {
    identical(result, @end)
  } else {
    identical(result, @revised())
  }

  if @verdict is :kept(:would_fit_worse) { @end } else { @revised() }
}

pub fn Outcome.new_hypocenter(self) -> Hypocenter? {
  claim (result is none) == (@verdict is :kept(_))
  claim if @verdict is :moved { identical(result, some(@end.hypocenter)) }

  if @verdict is :moved { @end.hypocenter } else { none }
}
