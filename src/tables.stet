// The older C library in ttlib/, which runs in a process of its own. tables.c answers the port.
import glue
import grants
import ./grid { Grid }

// The tables that the library has loaded.
pub foreign type TableSet

// `checksum` changes if the table files do.
pub data Contents { grids: List<Grid>, checksum: u64 }

// `table` is a position in `Contents.grids`.
pub data Query { table: Size, distance: F64, depth: F64 }

// A cell of a grid: the nodes on each side, and the times at its four corners.
pub data Cell { near: F64, far: F64, top: F64, bottom: F64, corners: [F64; 4] }

// The slopes are in seconds for each kilometer.
pub data TravelTime { seconds: F64, distance_slope: F64, depth_slope: F64, cell: Cell }

// A time is none if its query is outside the grid. `checksum` says which tables gave the times.
pub data Reply { times: List<TravelTime?>, checksum: u64 }

// What the library has to get right. A negative corner spoils the whole cell, even where the
// interpolated time comes out positive.
pub fn TravelTime.is_sound_for(self, query: Query) -> Bool {
  @cell.near <= query.distance <= @cell.far
    and @cell.top <= query.depth <= @cell.bottom
    and @seconds >= 0.0
    and @cell.corners.all(corner => corner >= 0.0)
    and @cell.corners.any(corner => corner <= @seconds)
    and @cell.corners.any(corner => corner >= @seconds)
}

pub port Tables {
  TableSet.load(folder: grants.Readable) -> TableSet fails glue.LibraryError
  TableSet.contents(self) readonly -> Contents

  // The library crashes if a query's cell touches a malformed row.
  TableSet.interpolate(self, queries: [Query]) readonly -> Reply
    guarded claim result.times.size == queries.size
    guarded claim every i in 0..queries.size {
      if result.times[i] is some(time) { time.is_sound_for(queries[i]) }
    }
}
