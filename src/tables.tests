// These tests call the real C library.
import sim
import tasks

test "loads a table for each phase" {
  grids = TableSet.open(grants.readable("testdata/half_space")).contents().grids
  expect grids.map(grid => grid.phase).join(" ") == "P S"
  expect grids[0].distances.size == 23
  expect grids[1].depths == [0.0, 2.5, 5.0, 10.0, 15.0, 20.0, 30.0, 40.0]
}

test "a malformed row doesn't stop a table from loading" {
  [grid] = TableSet.open(grants.readable("testdata/damaged")).contents().grids else panic("just P")
  expect grid.rows.map(row => row.size) == [3, 3, 3, 3, 3, 3, 0]
  expect grid.rows[2] == [4.0, 5.0, -1.0]
}

test "a row is malformed unless it has one finite number for each depth" {
  [p, s] = TableSet.open(grants.readable("testdata/odd_rows")).contents().grids
    else panic("the hidden file is ignored")
  expect p.rows[0] == [1.5, 20.0] and p.rows[8] == [1.0, 2.0]
  expect p.rows[1..8].all(row => row.is_empty())

  // A zero byte is in the middle of the last number.
  expect s.rows[0] == [1.0, 2.0] and s.rows[1].is_empty()
}

test "the same times for another phase are another velocity model" {
  expect TableSet.open(grants.readable("testdata/renamed")).contents().checksum
    != TableSet.open(grants.readable("testdata/damaged")).contents().checksum
}

test "only the same files give the same checksum" {
  checksum = TableSet.open(grants.readable("testdata/half_space")).contents().checksum
  expect TableSet.open(grants.readable("testdata/half_space")).contents().checksum == checksum
  expect TableSet.open(grants.readable("testdata/damaged")).contents().checksum != checksum
}

fn refusal(folder: grants.Readable) -> Text {
  _ = TableSet.open(folder).contents() catch e { return e.message }
  "loaded"
}

test "a table is refused if its rows can't be matched with its nodes" {
  expect refusal(grants.readable("testdata/refused/unsorted"))
    == "P.tt: expected 'distances' and two or more increasing numbers"
  expect refusal(grants.readable("testdata/refused/one_depth"))
    == "P.tt: expected 'depths' and two or more increasing numbers"
  expect refusal(grants.readable("testdata/refused/repeated_node"))
    == "P.tt: expected 'depths' and two or more increasing numbers"
  expect refusal(grants.readable("testdata/refused/missing_row"))
    == "P.tt: there are fewer rows than distances"
  expect refusal(grants.readable("testdata/refused/extra_row"))
    == "P.tt: there are more rows than distances"
  expect refusal(grants.readable("testdata/refused/no_tables")) == "there are no .tt files"
}

fn time_at(tables: TableSet, distance: F64, depth: F64) -> TravelTime? {
  tables.interpolate([Query { table: 0, distance, depth }]).times[0]
}

test "interpolates between a cell's four corners" {
  tables = TableSet.open(grants.readable("testdata/damaged"))
  expect time_at(tables, 2.5, 7.5) == TravelTime {
    seconds: 2.0,
    distance_slope: 0.2,
    depth_slope: 0.2,
    cell: Cell { near: 0.0, far: 10.0, top: 5.0, bottom: 10.0, corners: [1.0, 2.0, 3.0, 4.0] },
  }
}

test "the grid's edges are inside it, and nothing beyond them is" {
  tables = TableSet.open(grants.readable("testdata/half_space"))
  expect time_at(tables, 0.0, 0.0)?.seconds == 0.0
  expect time_at(tables, 200.0, 40.0)?.seconds == 33.993

  beyond = each(-1e-9, 200.000001, F64.infinity(), F64.infinity() * 0.0)
  expect time_at(tables, beyond, 10.0) is none
  expect time_at(tables, 10.0, beyond) is none
  expect time_at(tables, 10.0, 40.000001) is none
}

// Tenths of a kilometer, which often land on a node.
type Distance = Int where 0 <= it <= 2000
type Depth = Int where 0 <= it <= 400

test "agrees with a plain search and weighted corners" (tenths: Distance, depth_tenths: Depth) {
  tables = TableSet.open(grants.readable("testdata/half_space"))
  grid = tables.contents().grids[0]
  (distance, depth) = (F64(tenths) / 10.0, F64(depth_tenths) / 10.0)
  i = grid.distances.find_last_where(node => node <= distance and node < 200.0) else panic("inside")
  j = grid.depths.find_last_where(node => node <= depth and node < 40.0) else panic("inside")
  (near, far) = (grid.distances[i], grid.distances[i + 1])
  (top, bottom) = (grid.depths[j], grid.depths[j + 1])

  var weighted = 0.0
  for (x, x_weight) in [(near, far - distance), (far, distance - near)] {
    for (z, z_weight) in [(top, bottom - depth), (bottom, depth - top)] {
      weighted += x_weight * z_weight * (x * x + z * z).sqrt() / 6.0
    }
  }

  time = time_at(tables, distance, depth) else panic("it's inside the grid")
  expect (time.cell.near, time.cell.far, time.cell.top, time.cell.bottom)
    == (near, far, top, bottom)

  // The file rounds.
  expect (time.seconds - weighted / (far - near) / (bottom - top)).abs() <= 0.0005
}

test "a time from a cell with a negative corner never gets through" {
  sim.allow_panics(1)
  tables = TableSet.open(grants.readable("testdata/damaged"))
  expect tasks.isolated(() => time_at(tables, 11.0, 6.0)) fails tasks.StopReport {
    reason: :panic,
    ..,
  }
}

test "a time isn't sound outside its cell, or outside its corners' range" {
  cell = Cell { near: 0.0, far: 10.0, top: 5.0, bottom: 10.0, corners: [1.0, 2.0, 3.0, 4.0] }
  time = TravelTime { seconds: 2.0, distance_slope: 0.2, depth_slope: 0.2, cell }
  query = Query { table: 0, distance: 2.5, depth: 7.5 }
  expect time.is_sound_for(query)
  expect not time.is_sound_for(Query { ..query, distance: each(-0.1, 10.1) })
  expect not time.is_sound_for(Query { ..query, depth: each(4.9, 10.1) })
  expect not TravelTime { ..time, seconds: each(0.9, 4.1, F64.infinity() * 0.0) }.is_sound_for(
    query
  )
}

test "a time isn't sound unless it and its slopes are what the corners give at that point" {
  cell = Cell { near: 0.0, far: 10.0, top: 5.0, bottom: 10.0, corners: [1.0, 2.0, 3.0, 8.0] }
  time = TravelTime { seconds: 2.5, distance_slope: 0.4, depth_slope: 0.4, cell }
  query = Query { table: 0, distance: 2.5, depth: 7.5 }
  expect time.is_sound_for(query)

  error = each(-1e-9, 1e-9, F64.infinity(), F64.nan())
  expect not TravelTime { ..time, seconds: 2.5 + error }.is_sound_for(query)
  expect not TravelTime { ..time, distance_slope: 0.4 + error }.is_sound_for(query)
  expect not TravelTime { ..time, depth_slope: 0.4 + error }.is_sound_for(query)
}

type Share = F64 where 0.0 <= it <= 1.0

// The port's check would panic.
test "rounding never spoils a sound time, however uneven the table" (across: Share, down: Share) {
  tables = TableSet.open(grants.readable("testdata/uneven"))
  grid = tables.contents().grids[0]
  for distance in points_between(grid.distances, across) {
    for depth in points_between(grid.depths, down) {
      expect time_at(tables, distance, depth) is not none
    }
  }
}

fn points_between(nodes: [F64], share: Share) -> List<F64> {
  List.filled_by(nodes.size - 1, i => min(blend(nodes[i], nodes[i + 1], share), nodes[i + 1]))
}
