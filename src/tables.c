// The C side of tables.stet, which only converts to and from ttlib's types.
// files: ttlib
// cc: -Ittlib ttlib/load.c
#include "stet.h"
#include "ttlib.h"

static StetOutcome tables_TableSet_load(Text folder, StetOutcome ok(TableSet *result)) {
  char error[512];
  tt_set *set = tt_open(folder.data, error, sizeof error);
  return set ? ok((TableSet *)set) : stet_fail("%s", error);
}

static void tables_free_TableSet(TableSet *self) { tt_close((tt_set *)self); }

static Contents tables_TableSet_contents(TableSet *self) {
  const tt_set *set = (const tt_set *)self;
  Contents contents = {.checksum = set->checksum};
  for (size_t i = 0; i < set->count; i++) {
    const tt_table *table = &set->tables[i];
    stet_push(&contents.grids, (Grid){
      .phase = stet_string(table->phase),
      .distances = {table->distances.nodes, table->distances.count},
      .depths = {table->depths.nodes, table->depths.count},
    });
  }
  return contents;
}
