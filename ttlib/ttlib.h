/*
 * ttlib: travel-time tables, interpolated by distance and depth.
 *
 * A folder holds one file for each phase, named PHASE.tt. It gives the grid's
 * nodes in kilometers, and then a row of times in seconds for each distance,
 * with one time for each depth. Blank lines, and anything after a #, are
 * ignored.
 *
 *     distances 0 10 20
 *     depths    0 5
 *     0.000 0.833
 *     1.667 1.863
 *     3.333 3.436
 */
#ifndef TTLIB_H
#define TTLIB_H

#include <stddef.h>
#include <stdint.h>

typedef struct {
  size_t count;  /* at least 2 */
  double *nodes; /* strictly increasing */
} tt_axis;

typedef struct {
  char *phase;
  tt_axis distances, depths;
  double **rows; /* rows[distance][depth]. A malformed row is NULL. */
} tt_table;

typedef struct {
  size_t count;
  tt_table *tables;  /* in order of file name */
  uint64_t checksum; /* of the names and contents of the files */
} tt_set;

/* Loads every table in a folder. On failure, returns NULL and fills `error`. */
tt_set *tt_open(const char *folder, char *error, size_t error_size);

void tt_close(tt_set *set);

#endif
