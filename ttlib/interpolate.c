/* Bilinear interpolation in one table. */
#include <stdlib.h>
#include "ttlib.h"

/* Finds the first of the two neighboring nodes that bracket `value`. Returns 0 if none do. */
static int bracket(const tt_axis *axis, double value, size_t *index) {
  size_t low = 0, high = axis->count - 1;
  if (!(axis->nodes[low] <= value && value <= axis->nodes[high])) return 0;
  while (high - low > 1) {
    size_t middle = low + (high - low) / 2;
    if (axis->nodes[middle] <= value) low = middle;
    else high = middle;
  }
  *index = low;
  return 1;
}

/* Measures from the nearer end, so that rounding can't take the result past either one. */
static double between(double a, double b, double fraction) {
  return fraction < 0.5 ? a + fraction * (b - a) : b - (1 - fraction) * (b - a);
}

int tt_interpolate(const tt_table *table, double distance, double depth, tt_result *result) {
  size_t i, j;
  const double *x, *z, *near, *far;
  double across, down, near_time, far_time;

  if (!bracket(&table->distances, distance, &i) || !bracket(&table->depths, depth, &j)) return 0;
  if (!table->rows[i] || !table->rows[i + 1]) abort(); /* See BUGS in ttlib.h. */

  x = table->distances.nodes + i;
  z = table->depths.nodes + j;
  near = table->rows[i] + j;
  far = table->rows[i + 1] + j;
  across = (distance - x[0]) / (x[1] - x[0]);
  down = (depth - z[0]) / (z[1] - z[0]);
  near_time = between(near[0], near[1], down);
  far_time = between(far[0], far[1], down);

  *result = (tt_result){
      .time = between(near_time, far_time, across),
      .dtdx = (far_time - near_time) / (x[1] - x[0]),
      .dtdz = between(near[1] - near[0], far[1] - far[0], across) / (z[1] - z[0]),
      .x = {x[0], x[1]},
      .z = {z[0], z[1]},
      .corners = {near[0], near[1], far[0], far[1]},
  };
  return 1;
}
