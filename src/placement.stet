// The depth that an event starts from. Its tables are those for its picks' phases, and its top is
// the shallowest depth that they all cover.
import ./catalog { Event }
import ./earth { Hypocenter }
import ./grid { DepthRange, Grid, covers }

// An event may start this many kilometers below its catalog depth. The extra micrometer is for
// rounding, which makes 8.3 - 3.3 more than 5.
const max_drop = 5.000_000_001

// Where an event starts, given how its catalog depth lies against its tables.
pub type Placement = as_listed | at_top(F64) | outside_tables

pub fn Placement.of(event: Event, grids: [Grid]) -> Placement {
  // An event that any of its tables covers is left at its own depth, as is one that has none.
  claim (result is :as_listed)
    == ((every grid in grids { not is_table_of(grid, event) }) or any grid in grids {
      is_table_of(grid, event) and covers(grid, event.hypocenter.depth)
    })

  claim if result is :at_top(top) { is_just_above(event, top, grids) }
  claim if result is :outside_tables {
    every grid in grids { not is_just_above(event, grid.depths[0], grids) }
  }

  ranges = depth_ranges_for(event, grids)
  depth = event.hypocenter.depth
  if ranges.is_empty() or ranges.any(range => range.covers(depth)) { return :as_listed }

  var top = ranges[0].top
  for range in ranges {
    if range.top > top { top = range.top }
  }

  if top - depth <= max_drop and ranges.all(range => depth < range.top and range.covers(top)) {
    :at_top(top)
  } else {
    :outside_tables
  }
}

// This is the event's top, and the event is above all of its tables, by at most 5 km from here.
spec fn is_just_above(event: Event, top: F64, grids: [Grid]) -> Bool {
  depth = event.hypocenter.depth
  top - depth <= 5.000_000_001
    and (any grid in grids { is_table_of(grid, event) and identical(grid.depths[0], top) })
    and every grid in grids {
      if is_table_of(grid, event) { depth < grid.depths[0] and covers(grid, top) }
    }
}

spec fn is_table_of(grid: Grid, event: Event) -> Bool {
  any pick in event.picks { pick.phase == grid.phase }
}

pub fn Placement.hypocenter(self, event: Event) -> Hypocenter {
  // Only the depth may differ from the catalog's, and only for an event that starts at its top.
  claim identical(result.place, event.hypocenter.place) and result.origin == event.hypocenter.origin
  claim identical(result.depth, if self is :at_top(top) { top } else { event.hypocenter.depth })

  if self is :at_top(depth) { Hypocenter { ..event.hypocenter, depth } } else { event.hypocenter }
}

fn depth_ranges_for(event: Event, grids: [Grid]) -> List<DepthRange> {
  grids.filter_map(grid => {
    if not event.picks.any(pick => pick.phase == grid.phase) { return none }
    grid.depth_range()
  })
}
