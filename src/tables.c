// The C side of tables.stet, which loads the tables when they're needed, and converts to and from
// ttlib's types.
// files: ttlib
// cc: -Ittlib ttlib/load.c ttlib/interpolate.c
#include <pthread.h>
#include <stdlib.h>
#include <string.h>
#include "stet.h"
#include "ttlib.h"

struct TableSet {
  char *folder;
  pthread_mutex_t lock;
  tt_set *set;  // NULL until the tables are loaded
};

static TableSet *tables_TableSet_open(Text folder) {
  TableSet *self = calloc(1, sizeof *self);
  if (!self || !(self->folder = strdup(folder.data)) || pthread_mutex_init(&self->lock, NULL)) abort();
  return self;
}

static void tables_free_TableSet(TableSet *self) {
  if (self->set) tt_close(self->set);
  pthread_mutex_destroy(&self->lock);
  free(self->folder);
  free(self);
}

typedef struct { char text[512]; } LoadError;

// Loads the tables if this process hasn't yet. On failure, returns NULL and fills `error`.
static const tt_set *loaded(TableSet *self, LoadError *error) {
  pthread_mutex_lock(&self->lock);
  if (!self->set) self->set = tt_open(self->folder, error->text, sizeof error->text);
  const tt_set *set = self->set;
  pthread_mutex_unlock(&self->lock);
  return set;
}

static StetOutcome tables_TableSet_contents(TableSet *self, StetOutcome ok(Contents result)) {
  LoadError error;
  const tt_set *set = loaded(self, &error);
  if (!set) return stet_fail("%s", error.text);

  Contents contents = {.checksum = set->checksum};
  for (size_t i = 0; i < set->count; i++) {
    const tt_table *table = &set->tables[i];
    Grid grid = {
      .phase = stet_string(table->phase),
      .distances = {table->distances.nodes, table->distances.count},
      .depths = {table->depths.nodes, table->depths.count},
    };
    for (size_t row = 0; row < table->distances.count; row++) {
      stet_push(&grid.rows, (F64List){table->rows[row], table->rows[row] ? table->depths.count : 0});
    }
    stet_push(&contents.grids, grid);
  }
  return ok(contents);
}

static TravelTime to_travel_time(const tt_result *found) {
  const double *corners = found->corners;
  return (TravelTime){
    .seconds = found->time,
    .distance_slope = found->dtdx,
    .depth_slope = found->dtdz,
    .cell = {
      .near = found->x[0], .far = found->x[1], .top = found->z[0], .bottom = found->z[1],
      .corners = {{corners[0], corners[1], corners[2], corners[3]}},
    },
  };
}

static Reply tables_TableSet_interpolate(TableSet *self, QueryList queries) {
  LoadError error;
  const tt_set *set = loaded(self, &error);
  if (!set) {
    stet_fail("%s", error.text);
    return (Reply){0};
  }

  TravelTimeOrNone *times = stet_allocate(queries.size * sizeof *times);
  for (size_t i = 0; i < queries.size; i++) {
    Query query = queries.data[i];
    if ((size_t)query.table >= set->count) abort();

    tt_result found;
    if (tt_interpolate(&set->tables[query.table], query.distance, query.depth, &found)) {
      times[i] = (TravelTimeOrNone){.is_some = true, .value = to_travel_time(&found)};
    }
  }
  return (Reply){.times = {times, queries.size}, .checksum = set->checksum};
}
