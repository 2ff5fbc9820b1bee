// The C side of tables.stet, which only converts to and from ttlib's types.
// files: ttlib
// cc: -Ittlib ttlib/load.c ttlib/interpolate.c
#include <stdlib.h>
#include "stet.h"
#include "ttlib.h"

static StetOutcome tables_TableSet_load(Text folder, StetOutcome ok(TableSet *result)) {
  char error[512];
  tt_set *set = tt_open(folder.data, error, sizeof error);
  return set ? ok((TableSet *)set) : stet_fail("%s", error);
}

static void tables_free_TableSet(TableSet *self) { tt_close((tt_set *)self); }

static Contents tables_TableSet_contents(TableSet *self) {
  const tt_set *set = (const tt_set *)self;
  Contents contents = {.checksum = set->checksum};
  for (size_t i = 0; i < set->count; i++) {
    const tt_table *table = &set->tables[i];
    Grid grid = {
      .phase = stet_string(table->phase),
      .distances = {table->distances.nodes, table->distances.count},
      .depths = {table->depths.nodes, table->depths.count},
    };
    for (size_t row = 0; row < table->distances.count; row++) {
      stet_push(&grid.rows, (F64List){table->rows[row], table->rows[row] ? table->depths.count : 0});
    }
    stet_push(&contents.grids, grid);
  }
  return contents;
}

static TravelTime to_travel_time(const tt_result *found) {
  const double *corners = found->corners;
  return (TravelTime){
    .seconds = found->time,
    .distance_slope = found->dtdx,
    .depth_slope = found->dtdz,
    .cell = {
      .near = found->x[0], .far = found->x[1], .top = found->z[0], .bottom = found->z[1],
      .corners = {{corners[0], corners[1], corners[2], corners[3]}},
    },
  };
}

static Reply tables_TableSet_interpolate(TableSet *self, QueryList queries) {
  const tt_set *set = (const tt_set *)self;
  TravelTimeOrNone *times = stet_allocate(queries.size * sizeof *times);
  for (size_t i = 0; i < queries.size; i++) {
    Query query = queries.data[i];
    if ((size_t)query.table >= set->count) abort();

    tt_result found;
    if (tt_interpolate(&set->tables[query.table], query.distance, query.depth, &found)) {
      times[i] = (TravelTimeOrNone){.is_some = true, .value = to_travel_time(&found)};
    }
  }
  return (Reply){.times = {times, queries.size}, .checksum = set->checksum};
}
