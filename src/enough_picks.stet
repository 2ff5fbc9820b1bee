// Whether an event has enough picks to be moved, or to have one rejected.
import ./catalog { Pick }
import ./fit { Fit }
import ./stations { Stations }

// There are four unknowns. Rejecting has to leave one more, since four would fit almost anything.
const min_pairs_to_locate = 4
const min_pairs_after_rejecting = 5

// Two sites can't tell one side of their line from the other.
const min_sites = 3

// Whether the picks that have a time in this fit are enough to fix a location.
pub fn can_locate(fit: Fit, picks: [Pick], stations: Stations) -> Bool {
  proved require fit.readings.size == picks.size

  claim result == has_enough_picks(fit, picks, stations)

  timed = fit.timed_picks()
  are_enough(timed, timed.size, min_pairs_to_locate, picks, stations)
}

// Two fits are compared on the picks that they share. Those have to be enough to fix a location,
// and most of what there was, or an event could look better just by leaving its picks outside the
// grid.
pub fn are_comparable(before: Fit, after: Fit, picks: [Pick], stations: Stations) -> Bool {
  proved require before.readings.size == picks.size

  claim result == share_enough_picks(before, after, picks, stations)

  shared = before.shared_picks(after)
  timed = before.timed_picks()
  prove shared == range_list(0, picks.size).filter(at => before.has_time(at) and after.has_time(at))
  prove timed.size == range_list(0, picks.size).count(at => before.has_time(at))
  are_enough(shared, timed.size, min_pairs_to_locate, picks, stations)
}

// Whether the picks at these positions may all be rejected.
pub fn leaves_enough(rejected: [Int], start: Fit, picks: [Pick], stations: Stations) -> Bool {
  proved require start.readings.size == picks.size

  claim result == has_enough_without(rejected, start, picks, stations)

  timed = start.timed_picks()
  spec positions = range_list(0, picks.size)
  prove timed == positions.filter(at => start.has_time(at))
  left = timed.filter(at => not rejected.has(at))
  prove left == positions.filter(at => start.has_time(at)).filter(at => not rejected.has(at))
  are_enough(left, timed.size, min_pairs_after_rejecting, picks, stations)
}

// `left` has the positions of the picks that remain, out of `total`. They're counted by site and
// phase, since a second pick of the same pair says nothing more about where the event is.
fn are_enough(
  left: [Size],
  total: Size,
  min_pairs: Int,
  picks: [Pick],
  stations: Stations,
) -> Bool {
  proved require every at in left { at < picks.size }

  spec pairs = left.map(at => (stations.get(picks[at].station), picks[at].phase.bytes))
  spec is_spread =
    left.size * 2 > total and has_three_different(left.map(at => stations.get(picks[at].station)))
  claim if min_pairs == 4 { result == (is_spread and has_four_different(pairs)) }
  claim if min_pairs == 5 { result == (is_spread and has_five_different(pairs)) }

  left.size * 2 > total
    and has_different(
      left.map(at => (stations.get(picks[at].station), picks[at].phase.bytes)),
      min_pairs,
    )
    and has_different(left.map(at => stations.get(picks[at].station)), min_sites)
}

fn has_different<T: Equal + Copy>(items: [T], needed: Int) -> Bool {
  require needed > 0
  proved require every item in items { item == item }

  claim if needed == 3 { result == has_three_different(items) }
  claim if needed == 4 { result == has_four_different(items) }
  claim if needed == 5 { result == has_five_different(items) }

  var seen = List<T>()
  for at, item in items {
    invariant seen.size < needed and seen.all_distinct(known => known)
    invariant every known in seen { items.has(known) }

    // No item has been missed, so an answer of false is right too.
    invariant every i in 0..at { seen.has(items[i]) }

    seen.push_unique(item)
    if seen.size == needed { return true }
  }

  false
}

// The fit has times for 4 different pairs of site and phase, from 3 sites.
pub spec fn has_enough_picks(fit: Fit, picks: [Pick], stations: Stations) -> Bool {
  opaque
  timed = range_list(0, picks.size).filter(at => fit.has_time(at))
  has_four_different(timed.map(at => (stations.get(picks[at].station), picks[at].phase.bytes)))
    and has_three_different(timed.map(at => stations.get(picks[at].station)))
}

// Both fits have times for 4 different pairs of site and phase, from 3 sites, and for more
// than half of the picks that the first has times for.
pub spec fn share_enough_picks(before: Fit, after: Fit, picks: [Pick], stations: Stations) -> Bool {
  opaque
  positions = range_list(0, picks.size)
  shared = positions.filter(at => before.has_time(at) and after.has_time(at))
  has_four_different(shared.map(at => (stations.get(picks[at].station), picks[at].phase.bytes)))
    and shared.size * 2 > positions.count(at => before.has_time(at))
    and has_three_different(shared.map(at => stations.get(picks[at].station)))
}

// Of the picks that have a time at the start, more than half are left, with five different pairs of
// site and phase from three sites.
pub spec fn has_enough_without(
  rejected: [Int],
  start: Fit,
  picks: [Pick],
  stations: Stations,
) -> Bool {
  opaque
  timed = range_list(0, picks.size).filter(at => start.has_time(at))
  left = timed.filter(at => not rejected.has(at))
  left.size * 2 > timed.size
    and has_five_different(left.map(at => (stations.get(picks[at].station), picks[at].phase.bytes)))
    and has_three_different(left.map(at => stations.get(picks[at].station)))
}

spec fn has_three_different<T: Exact + Equal>(sites: [T]) -> Bool {
  any a in sites {
    any b in sites {
      any c in sites { a != b and b != c and a != c }
    }
  }
}

spec fn has_four_different<T: Exact + Equal>(pairs: [T]) -> Bool {
  opaque
  any a in pairs {
    any b in pairs {
      any c in pairs {
        any d in pairs {
          a != b and a != c and a != d and b != c and b != d and c != d
        }
      }
    }
  }
}

spec fn has_five_different<T: Exact + Equal>(pairs: [T]) -> Bool {
  opaque
  any a in pairs {
    any b in pairs {
      any c in pairs {
        any d in pairs {
          any e in pairs {
            a != b
              and a != c
              and a != d
              and a != e
              and b != c
              and b != d
              and b != e
              and c != d
              and c != e
              and d != e
          }
        }
      }
    }
  }
}
