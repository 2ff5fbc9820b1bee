/*
 * ttlib: travel-time tables, interpolated by distance and depth.
 *
 * A folder holds one file for each phase, named PHASE.tt. It gives the grid's
 * nodes in kilometers, and then a row of times in seconds for each distance,
 * with one time for each depth. Blank lines, and anything after a #, are
 * ignored.
 *
 *     distances 0 10 20
 *     depths    0 5
 *     0.000 0.833
 *     1.667 1.863
 *     3.333 3.436
 *
 * BUGS: tt_open checks the nodes and counts the rows, but accepts whatever is
 * in a row. If a row isn't one finite number for each depth, tt_interpolate
 * aborts the process on any query whose cell touches that row. Negative times
 * are interpolated like any others.
 */
#ifndef TTLIB_H
#define TTLIB_H

#include <stddef.h>
#include <stdint.h>

typedef struct {
  size_t count;  /* at least 2 */
  double *nodes; /* strictly increasing */
} tt_axis;

typedef struct {
  char *phase;
  tt_axis distances, depths;
  double **rows; /* rows[distance][depth]. A malformed row is NULL. */
} tt_table;

typedef struct {
  size_t count;
  tt_table *tables;  /* in order of file name */
  uint64_t checksum; /* of the names and contents of the files */
} tt_set;

typedef struct {
  double time;
  double dtdx, dtdz;  /* the time's slopes by distance and by depth */
  double x[2], z[2];  /* the nodes of the cell that was used */
  double corners[4];  /* its times at x0 z0, x0 z1, x1 z0 and x1 z1 */
} tt_result;

/* Loads every table in a folder. On failure, returns NULL and fills `error`. */
tt_set *tt_open(const char *folder, char *error, size_t error_size);

void tt_close(tt_set *set);

/*
 * Interpolates bilinearly and returns 1, or returns 0 if the query is outside
 * the grid. A query on a node uses the cell that begins there, unless that's
 * the last node. Any number of threads may call this at once.
 */
int tt_interpolate(const tt_table *table, double distance, double depth, tt_result *result);

#endif
