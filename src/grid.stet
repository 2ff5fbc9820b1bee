// The nodes of a travel-time table, in kilometers.

pub type Axis = List<F64> where it.size >= 2 and every i in 1..it.size { it[i - 1] < it[i] }

pub data Grid { phase: Text, distances: Axis, depths: Axis }

// A cell, by the positions of its nearer and shallower nodes.
pub data CellIndex { row: Size, column: Size }

// Finds the first of the two neighboring nodes that bracket a value. Like the library, it puts a
// value that's on a node in the interval that begins there, unless that's the last node.
fn bracket(nodes: Axis, value: F64) -> Size? {
  claim (result is not none) == (nodes[0] <= value <= nodes[nodes.size - 1])
  claim if result is some(i) { i + 1 < nodes.size and nodes[i] <= value <= nodes[i + 1] }

  var low = 0, high = nodes.size - 1
  if not (nodes[low] <= value <= nodes[high]) { return none }
  while high - low > 1 {
    invariant 0 <= low < high < nodes.size and nodes[low] <= value <= nodes[high]

    middle = low + (high - low) / 2
    if nodes[middle] <= value { low = middle } else { high = middle }
  }

  low
}

// Returns none if the point is outside the grid.
pub fn Grid.cell_at(self, distance: F64, depth: F64) -> CellIndex? {
  CellIndex { row: try bracket(@distances, distance), column: try bracket(@depths, depth) }
}

test "finds the interval around a value, and none beyond the ends" {
  nodes: Axis = [0.0, 10.0, 30.0]
  expect bracket(nodes, each(0.0, 9.9)) == 0
  expect bracket(nodes, each(10.0, 29.9, 30.0)) == 1
  expect bracket(nodes, each(-0.1, 30.1)) is none
}
