// A travel-time table as it was loaded: its nodes in kilometers, and its times in seconds.

pub type Axis = List<F64> where it.size >= 2 and every i in 1..it.size { it[i - 1] < it[i] }

// There's a row for each distance, with a time for each depth. A malformed row is empty.
pub data Grid { phase: Text, distances: Axis, depths: Axis, rows: List<List<F64>> }
  where rows.size == distances.size and rows.all(row => row.is_empty() or row.size == depths.size)

// A cell of a grid: the nodes on each side, and the times at its four corners. Those are the near
// side's top and bottom, and then the far side's.
pub data Cell { near: F64, far: F64, top: F64, bottom: F64, corners: [F64; 4] }

// A cell, by the positions of its nearer and shallower nodes.
pub data CellIndex { row: Size, column: Size }

// The depths from `top` down to `bottom`, ends included.
pub data DepthRange { top: F64, bottom: F64 }

pub fn DepthRange.covers(self, depth: F64) -> Bool { @top <= depth <= @bottom }

pub fn Grid.depth_range(self) -> DepthRange {
  DepthRange { top: @depths[0], bottom: @depths[@depths.size - 1] }
}

// What the claims mean by a table that covers a depth.
pub spec fn covers(grid: Grid, depth: F64) -> Bool {
  grid.depths[0] <= depth <= grid.depths[grid.depths.size - 1]
}

// The nodes at `i` and `i + 1` bracket the value. As in the library, a value that's on a node is in
// the interval that begins there, unless that's the last node.
pub spec fn is_in_interval(nodes: [F64], i: Int, value: F64) -> Bool {
  0 <= i < nodes.size - 1
    and nodes[i] <= value <= nodes[i + 1]
    and (value < nodes[i + 1] or i + 1 == nodes.size - 1)
}

// Finds the one interval that a value is in.
fn bracket(nodes: Axis, value: F64) -> Size? {
  claim (result is not none) == (nodes[0] <= value <= nodes[nodes.size - 1])
  claim if result is some(i) { is_in_interval(nodes, i, value) }
  claim every i in 0..nodes.size {
    if is_in_interval(nodes, i, value) { result == i }
  }

  prove every i in 0..nodes.size {
    every j in i..nodes.size { nodes[i] <= nodes[j] }
  }

  var low = 0, high = nodes.size - 1
  if not (nodes[low] <= value <= nodes[high]) { return none }
  while high - low > 1 {
    invariant 0 <= low < high < nodes.size and nodes[low] <= value <= nodes[high]
    invariant value < nodes[high] or high == nodes.size - 1

    middle = low + (high - low) / 2
    if nodes[middle] <= value { low = middle } else { high = middle }
  }

  low
}

// Returns none if the point is outside the grid.
pub fn Grid.cell_at(self, distance: F64, depth: F64) -> CellIndex? {
  CellIndex { row: try bracket(@distances, distance), column: try bracket(@depths, depth) }
}

// The least distance between two of the depths.
pub fn Grid.finest_depth_spacing(self) -> F64 {
  var finest = F64.infinity()
  for at in 1..@depths.size { finest = min(finest, @depths[at] - @depths[at - 1]) }
  finest
}

// Whether the cells that begin at this row touch a malformed one.
pub fn Grid.is_malformed_at(self, row: Size) -> Bool {
  @rows[row].is_empty() or @rows[row + 1].is_empty()
}

// Returns none if the cell touches a malformed row.
pub fn Grid.cell(self, index: CellIndex) -> Cell? {
  CellIndex { row, column } = index
  if @is_malformed_at(row) { return none }
  (near_times, far_times) = (@rows[row], @rows[row + 1])
  Cell {
    near: @distances[row],
    far: @distances[row + 1],
    top: @depths[column],
    bottom: @depths[column + 1],
    corners: [near_times[column], near_times[column + 1], far_times[column], far_times[column + 1]],
  }
}

test "finds the interval around a value, and none beyond the ends" {
  nodes: Axis = [0.0, 10.0, 30.0]
  expect bracket(nodes, each(0.0, 9.9)) == 0
  expect bracket(nodes, each(10.0, 29.9, 30.0)) == 1
  expect bracket(nodes, each(-0.1, 30.1)) is none
}
