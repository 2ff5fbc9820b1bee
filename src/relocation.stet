// Relocates an event, and decides whether its new location may replace the old one.
import ./catalog { Pick }
import ./earth { Hypocenter }
import ./fit { Fit, fit_stays_true, sum_of_squares }
import ./search {
  Plan, Search, are_comparable, depth_limits, is_at_trial_depth, share_enough_picks,
}
import ./start { Start }
import ./stations { Stations }
import ./travel_times { TravelTimes }

// Why an event keeps its old location.
pub table Reason  | message: Str {
  outside_tables  | "its depth is outside the tables"
  too_few_picks   | "it needs travel times for 4 picks from 3 stations"
  no_better_move  | "no move lowers the sum of squared residuals"
  loses_picks     | "too few of its picks have travel times at the new location"
  would_fit_worse | "the new location would have a larger sum of squared residuals"
}

pub type Verdict = moved(Fit) | kept(Reason)

// `end` is where the search ended, whether or not the event was moved there.
pub type Outcome {
  pub readonly start: Fit,
  end: ProofOnly<Fit>,
  pub readonly verdict: Verdict,
  pub readonly iterations: Int,
  pub readonly outside_queries: Int,
  pub readonly ran_out_of_iterations: Bool,
  pub readonly is_held_back: Bool,
  pub readonly is_at_depth_limit: Bool,
  pub readonly started_at_top: Bool,
}
  claim if @verdict is :moved(end) { fits_no_worse(end, @start) }

// The outcome is that of these picks, and its verdict gives the true reason.
pub spec fn Outcome.is_true_to(
  self,
  from: Start,
  picks: [Pick],
  stations: Stations,
  times: TravelTimes,
) -> Bool {
  can_move = share_enough_picks(@start, @start, picks)
  @started_at_top == (from is :at_top(_))
    and (@verdict is :kept(:outside_tables)) == (from is :outside_tables)
    and @start.is_true_to(picks, stations, times)
    and @end.is_true_to(picks, stations, times)
    and match @verdict {
      :kept(:outside_tables) => @iterations == 0
      :kept(:too_few_picks) => not can_move and @iterations == 0
      :kept(:no_better_move) => can_move and @iterations == 0 and not @ran_out_of_iterations
      else => can_move
        and (@iterations > 0 or @end.hypocenter.depth != @start.hypocenter.depth)
        and is_fair(@verdict, @start, @end, picks)
    }
}

pub proof fn outcome_stays_true(
  outcome: Outcome,
  from: Start,
  picks: [Pick],
  stations: Stations,
  earlier: TravelTimes,
  times: TravelTimes,
) {
  require outcome.is_true_to(from, picks, stations, earlier), times.follows(earlier)
  claim outcome.is_true_to(from, picks, stations, times)

  fit_stays_true(outcome.start, picks, stations, earlier, times)

  // The end has to stay true as well, even if the event wasn't moved there.
  fit_stays_true(outcome.end, picks, stations, earlier, times)
}

// The verdict that's due to a search that has left its start.
spec fn is_fair(verdict: Verdict, start: Fit, end: Fit, picks: [Pick]) -> Bool {
  match verdict {
    :moved(fit) =>
      identical(fit, end) and share_enough_picks(start, end, picks) and fits_no_worse(end, start)
    :kept(:would_fit_worse) =>
      share_enough_picks(start, end, picks) and not fits_no_worse(end, start)
    :kept(:loses_picks) => not share_enough_picks(start, end, picks)
    :kept(:outside_tables | :too_few_picks | :no_better_move) => false
  }
}

spec fn fits_no_worse(end: Fit, start: Fit) -> Bool {
  count = start.readings.size
  end.readings.size == count
    and sum_of_squares(end, start, count) <= sum_of_squares(start, end, count)
    and sum_of_squares(end, end, count) <= sum_of_squares(start, start, count)
}

// Moves an event from its start, by these picks alone.
pub fn relocate(
  from: Start,
  take start: Fit,
  picks: [Pick],
  stations: Stations,
  edit times: TravelTimes,
  plan: Plan,
) -> Outcome {
  proved require start.is_true_to(picks, stations, times)

  claim times.follows(old times)
  claim if succeeds {
    identical(result.start, old start) and result.is_true_to(from, picks, stations, times)
  }

  // An event with enough picks is searched for once, and the outcome has that search's results.
  claim Search.run.calls.size <= 1
  claim if succeeds and result.verdict is not :kept(:outside_tables | :too_few_picks) {
    any Search.run(first, _, _, _, followed) returned search {
      identical(first, result.start)
        and identical(followed, plan)
        and identical(search.fit, result.end)
        and search.iterations == result.iterations
        and search.outside_queries == result.outside_queries
        and (result.verdict is :kept(:no_better_move))
          == (search.iterations == 0 and not search.began_at_trial_depth)
        and search.is_settled != result.ran_out_of_iterations
        and result.is_held_back
          == (search.is_held_back and result.verdict is :moved(_) | :kept(:no_better_move))
    }
  }

  // Any other event isn't searched for, even at the trial depth.
  claim if succeeds and result.verdict is :kept(:outside_tables | :too_few_picks) {
    identical(times, old times) and result.outside_queries == result.start.count_outside()
  }

  // Only the trial depth can move an event in no iterations.
  claim if succeeds and result.iterations == 0 and result.verdict is :moved(end) {
    is_at_trial_depth(end.hypocenter, result.start.hypocenter, plan.trial_depth)
  }

  can_move = from is not :outside_tables and are_comparable(start, start, picks)
  search = if can_move {
    Search.run(start, picks, stations, edit times, plan)
  } else {
    Search.from(start)
  }

  verdict: Verdict = if from is :outside_tables {
    :kept(:outside_tables)
  } else if not can_move {
    :kept(:too_few_picks)
  } else if search.iterations == 0 and not search.began_at_trial_depth {
    :kept(:no_better_move)
  } else {
    judge(start, search.fit, picks)
  }

  (top, bottom) = depth_limits(search.fit, times.grids)
  depth = search.fit.hypocenter.depth
  Outcome {
    start,
    end: proof_only(search.fit),
    is_held_back: search.is_held_back and verdict is :moved(_) | :kept(:no_better_move),
    is_at_depth_limit: verdict is :moved(_) and (depth == top or depth == bottom),
    started_at_top: from is :at_top(_),
    verdict,
    iterations: search.iterations,
    outside_queries: search.outside_queries,
    ran_out_of_iterations: can_move and not search.is_settled,
  }
}

// Each iteration improves on the one before, but a trial depth may fit worse than the start, and
// picks can enter and leave the grid along the way. So the end is compared with the start, both on
// the picks that they share and on all that each has.
fn judge(start: Fit, end: Fit, picks: [Pick]) -> Verdict {
  proved require start.readings.size == picks.size

  claim is_fair(result, start, end, picks)

  if not are_comparable(start, end, picks) { return :kept(:loses_picks) }
  is_no_worse =
    end.misfit_beside(start) <= start.misfit_beside(end) and end.misfit() <= start.misfit()
  if is_no_worse { :moved(end) } else { :kept(:would_fit_worse) }
}

// The fit of the new location, or of the start if the event is kept.
pub fn Outcome.revised(self) -> read Fit {
  if @verdict is :moved(fit) { fit } else { @start }
}

pub fn Outcome.new_hypocenter(self) -> Hypocenter? {
  claim (result is none) == (@verdict is :kept(_))
  claim if @verdict is :moved(end) { identical(result, some(end.hypocenter)) }

  if @verdict is :moved(fit) { fit.hypocenter } else { none }
}
