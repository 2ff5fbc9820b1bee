// The older C library in ttlib/, which runs in a process of its own. tables.c answers the port.
import glue
import grants
import ./grid { Cell, Grid }

// A folder's tables, which the library loads when they're first used.
pub foreign type TableSet

// `checksum` changes if the table files do.
pub data Contents { grids: List<Grid>, checksum: u64 }

// `table` is a position in `Contents.grids`.
pub data Query { table: Size, distance: F64, depth: F64 }

// The slopes are in seconds for each kilometer.
pub data TravelTime { seconds: F64, distance_slope: F64, depth_slope: F64, cell: Cell }

// A time is none if its query is outside the grid. `checksum` says which tables gave the times.
pub data Reply { times: List<TravelTime?>, checksum: u64 }

// What the library has to get right. A negative corner spoils the whole cell, even where the
// interpolated time comes out positive.
pub fn TravelTime.is_sound_for(self, query: Query) -> Bool {
  @cell.near <= query.distance <= @cell.far
    and @cell.top <= query.depth <= @cell.bottom
    and @seconds >= 0.0
    and @cell.corners.all(corner => corner >= 0.0)
    and @cell.corners.any(corner => corner <= @seconds)
    and @cell.corners.any(corner => corner >= @seconds)
    and @is_bilinear_at(query)
}

// How far rounding may take a result, as a share of the corners' sum and one more second. That's
// about a thousand times what it really does.
const rounding = 1e-12

// The time and its slopes are what the corners give at this very point. A range alone would pass
// the answer to another query in the same cell.
fn TravelTime.is_bilinear_at(self, query: Query) -> Bool {
  [near_top, near_bottom, far_top, far_bottom] = @cell.corners
  (width, height) = (@cell.far - @cell.near, @cell.bottom - @cell.top)
  (across, down) = ((query.distance - @cell.near) / width, (query.depth - @cell.top) / height)
  (near, far) = (blend(near_top, near_bottom, down), blend(far_top, far_bottom, down))
  (top, bottom) = (blend(near_top, far_top, across), blend(near_bottom, far_bottom, across))

  slack = rounding * (1.0 + near_top + near_bottom + far_top + far_bottom)
  (@seconds - blend(near, far, across)).abs() <= slack
    and (@distance_slope * width - (far - near)).abs() <= slack
    and (@depth_slope * height - (bottom - top)).abs() <= slack
}

fn blend(from: F64, to: F64, share: F64) -> F64 { from + share * (to - from) }

pub port Tables {
  // A crash in the call that makes a handle can't be caught, so this only notes the folder's name.
  TableSet.open(folder: grants.Readable) -> TableSet

  // Fails if the tables can't be loaded.
  TableSet.contents(self) readonly -> Contents fails glue.LibraryError

  // Panics if the tables can't be loaded. The library crashes if a query's cell touches a malformed
  // row.
  TableSet.interpolate(self, queries: [Query]) readonly -> Reply
    guarded claim result.times.size == queries.size
    guarded claim every i in 0..queries.size {
      if result.times[i] is some(time) { time.is_sound_for(queries[i]) }
    }
}
