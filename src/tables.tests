// These tests call the real C library.

test "loads a table for each phase" {
  grids = TableSet.load(grants.readable("testdata/half_space")).contents().grids
  expect grids.map(grid => grid.phase).join(" ") == "P S"
  expect grids[0].distances.size == 23
  expect grids[1].depths == [0.0, 2.5, 5.0, 10.0, 15.0, 20.0, 30.0, 40.0]
}

test "a malformed row doesn't stop a table from loading" {
  expect TableSet.load(grants.readable("testdata/damaged")).contents().grids.size == 1
}

test "only the same files give the same checksum" {
  checksum = TableSet.load(grants.readable("testdata/half_space")).contents().checksum
  expect TableSet.load(grants.readable("testdata/half_space")).contents().checksum == checksum
  expect TableSet.load(grants.readable("testdata/damaged")).contents().checksum != checksum
}

fn refusal(folder: grants.Readable) -> Text {
  _ = TableSet.load(folder) catch e { return e.message }
  "loaded"
}

test "a table is refused if its rows can't be matched with its nodes" {
  expect refusal(grants.readable("testdata/refused/unsorted"))
    == "P.tt: expected 'distances' and two or more increasing numbers"
  expect refusal(grants.readable("testdata/refused/one_depth"))
    == "P.tt: expected 'depths' and two or more increasing numbers"
  expect refusal(grants.readable("testdata/refused/missing_row"))
    == "P.tt: there are fewer rows than distances"
  expect refusal(grants.readable("testdata/refused/extra_row"))
    == "P.tt: there are more rows than distances"
  expect refusal(grants.readable("testdata/refused/no_tables")) == "there are no .tt files"
}
