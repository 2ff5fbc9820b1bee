/* Reads a folder of tables. ttlib.h describes the format. */
#define _POSIX_C_SOURCE 200809L
#include <dirent.h>
#include <errno.h>
#include <math.h>
#include <stdio.h>
#include <stdlib.h>
#include <string.h>
#include "ttlib.h"

#define SUFFIX ".tt"
#define SUFFIX_LENGTH (sizeof SUFFIX - 1)
#define BLANKS " \t\r\n"

typedef struct {
  FILE *file;
  char *line;
  size_t capacity;
  uint64_t *checksum;
} reader;

static void *must(void *memory) {
  if (!memory) abort();
  return memory;
}

/* FNV-1a */
static void add_to_checksum(uint64_t *checksum, const char *bytes, size_t count) {
  size_t i;
  for (i = 0; i < count; i++) *checksum = (*checksum ^ (unsigned char)bytes[i]) * 0x100000001b3u;
}

/* Returns the next line that has something in it, or NULL at the end. */
static const char *next_line(reader *in) {
  ssize_t length, i;
  while ((length = getline(&in->line, &in->capacity, in->file)) >= 0) {
    const char *start;
    add_to_checksum(in->checksum, in->line, (size_t)length);
    /* A zero byte would hide the rest of the line, and might cut a number short. */
    for (i = 0; i < length; i++) if (in->line[i] == '\0') in->line[i] = '?';
    in->line[strcspn(in->line, "#")] = '\0';
    start = in->line + strspn(in->line, BLANKS);
    if (*start) return start;
  }
  return NULL;
}

/* Returns the numbers in `text`, or NULL if it has a word that isn't a finite number. */
static double *read_numbers(const char *text, size_t *count) {
  double *numbers = must(calloc(strlen(text) / 2 + 1, sizeof *numbers));
  *count = 0;
  while (*(text += strspn(text, BLANKS))) {
    char *end;
    double number = strtod(text, &end);
    if (end != text + strcspn(text, BLANKS) || !isfinite(number)) {
      free(numbers);
      return NULL;
    }
    numbers[(*count)++] = number;
    text = end;
  }
  return numbers;
}

static int read_axis(reader *in, const char *label, tt_axis *axis) {
  const char *line = next_line(in);
  size_t length = strlen(label), i;
  if (!line || strcspn(line, BLANKS) != length || strncmp(line, label, length) != 0) return 0;
  axis->nodes = read_numbers(line + length, &axis->count);
  if (!axis->nodes || axis->count < 2) return 0;
  for (i = 1; i < axis->count; i++) if (axis->nodes[i] <= axis->nodes[i - 1]) return 0;
  return 1;
}

/* Returns NULL, or what's wrong with the table. */
static const char *read_table(reader *in, tt_table *table) {
  size_t i, count;
  if (!read_axis(in, "distances", &table->distances))
    return "expected 'distances' and two or more increasing numbers";
  if (!read_axis(in, "depths", &table->depths))
    return "expected 'depths' and two or more increasing numbers";

  table->rows = must(calloc(table->distances.count, sizeof *table->rows));
  for (i = 0; i < table->distances.count; i++) {
    const char *line = next_line(in);
    double *row;
    if (!line) return "there are fewer rows than distances";
    row = read_numbers(line, &count);
    if (row && count == table->depths.count) table->rows[i] = row;
    else free(row);
  }
  return next_line(in) ? "there are more rows than distances" : NULL;
}

/* Adds a table to the set. Returns NULL, or what's wrong with the file. */
static const char *add_table(tt_set *set, const char *folder, const char *name) {
  tt_table *table = &set->tables[set->count++];
  char *path = must(malloc(strlen(folder) + strlen(name) + 2));
  reader in = {NULL, NULL, 0, &set->checksum};
  const char *problem;

  table->phase = must(strndup(name, strlen(name) - SUFFIX_LENGTH));
  add_to_checksum(&set->checksum, name, strlen(name) + 1);
  sprintf(path, "%s/%s", folder, name);
  in.file = fopen(path, "r");
  problem = in.file ? read_table(&in, table) : strerror(errno);
  if (in.file && ferror(in.file)) problem = "it can't be read";

  if (in.file) fclose(in.file);
  free(in.line);
  free(path);
  return problem;
}

static int is_table(const struct dirent *entry) {
  const char *name = entry->d_name;
  size_t length = strlen(name), i;
  for (i = 0; i < length; i++) if (name[i] <= ' ' || name[i] > '~') return 0;
  return name[0] != '.' && length > SUFFIX_LENGTH && !strcmp(name + length - SUFFIX_LENGTH, SUFFIX);
}

tt_set *tt_open(const char *folder, char *error, size_t error_size) {
  struct dirent **entries;
  int count = scandir(folder, &entries, is_table, alphasort), i;
  tt_set *set;

  if (count <= 0) {
    snprintf(error, error_size, "%s", count < 0 ? strerror(errno) : "there are no " SUFFIX " files");
    if (count == 0) free(entries);
    return NULL;
  }

  set = must(calloc(1, sizeof *set));
  set->tables = must(calloc((size_t)count, sizeof *set->tables));
  set->checksum = 0xcbf29ce484222325u;
  for (i = 0; i < count; i++) {
    const char *problem = set ? add_table(set, folder, entries[i]->d_name) : NULL;
    if (problem) {
      snprintf(error, error_size, "%s: %s", entries[i]->d_name, problem);
      tt_close(set);
      set = NULL;
    }
    free(entries[i]);
  }
  free(entries);
  return set;
}

void tt_close(tt_set *set) {
  size_t i, row;
  for (i = 0; i < set->count; i++) {
    tt_table *table = &set->tables[i];
    for (row = 0; table->rows && row < table->distances.count; row++) free(table->rows[row]);
    free(table->rows);
    free(table->distances.nodes);
    free(table->depths.nodes);
    free(table->phase);
  }
  free(set->tables);
  free(set);
}
