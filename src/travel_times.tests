import sim
import ./fake_library { CallLog, Calls, CrashingLibrary, Lie, LyingLibrary }
import ./synthetic { half_space }
import ./tables { Tables }

with CallLog = Calls {}

fn p_at(distance: F64, depth: F64 = 0.0) -> Query { Query { table: 0, distance, depth } }

fn shown(lookups: [Lookup]) -> Text {
  lookups
    .map(lookup => match lookup {
      :found(time) => "{time.seconds}"
      :outside_grid => "outside"
      :failed(fault) => "{fault.name}"
    })
    .join(" ")
}

test "answers each query in its place" {
  var times = half_space()
  s_table = times.table_for("S") else panic("there's a table for S")
  queries = [p_at(201.0), p_at(60.0), p_at(60.0, -0.1), Query { ..p_at(70.0), table: s_table }]
  expect shown(times.look_up(queries)) == "outside 10 outside 20"
  expect times.table_for("PKP") is none
}

test "a crash that doesn't come again costs nothing" {
  sim.allow_panics(3)
  var times = half_space()

  // The calls are the batch, a reload, the first query alone, and so on.
  with Tables = CrashingLibrary { crashing_calls: each([0], [0, 1], [0, 2], [0, 2, 5]) } {
    expect shown(times.look_up([p_at(30.0), p_at(60.0)])) == "5 10"
  }

  expect times.damage_report().is_empty()
}

test "a malformed row costs only the queries beside it, and isn't tried again" {
  sim.allow_panics(3)
  var times = half_space()
  with Tables = CrashingLibrary { malformed_rows: [40.0] } {
    expect shown(times.look_up([p_at(60.0), p_at(45.0), p_at(46.0), p_at(120.0)]))
      == "10 crash crash 20"
    expect shown(times.look_up([p_at(41.0, 35.0), p_at(60.0)])) == "crash 10"
  }

  expect times.damage_report().join("\n") == "the library crashes on P from 40 to 50 km"
}

type Row = Int where 0 <= it < 23
type Distance = Int where 0 <= it <= 200

test "however many rows are malformed, the library crashes at most three times" (
  rows: List<Row>,
  batches: List<List<Distance>>,
) {
  sim.allow_panics(3)
  var times = half_space()
  nodes = copy times.grids[0].distances
  for row in rows { times.grids[0].rows[row] = [] }

  var lost_bands = Set<Int>()
  with Tables = CrashingLibrary { malformed_rows: rows.map(row => nodes[row]) } {
    for batch in batches {
      for at, lookup in times.look_up(batch.map(distance => p_at(F64(distance)))) {
        band = nodes.count(node => node <= F64(batch[at]) and node < 200.0) - 1
        if rows.any(row => row == band or row == band + 1) {
          expect lookup == :failed(:crash)
          lost_bands.add(band)
        } else {
          expect lookup is :found(_)
        }
      }
    }
  }

  expect times.damage_report().size == lost_bands.size
}

test "a negative time costs only the cells around it" {
  sim.allow_panics(3)
  var times = TravelTimes.load(grants.readable("testdata/damaged"))
  for _ in 0..2 {
    expect shown(times.look_up([p_at(15.0, 9.0), p_at(15.0, 0.0)])) == "wrong_answer 3"
  }

  expect times.damage_report().join("\n")
    == "the library gives impossible times for P from 10 to 20 km, at depths of 5 to 10 km"
}

test "an answer has to come from the grid's own cell" {
  var times = half_space()
  [:found(time)] = times.look_up([p_at(45.0, 7.0)]) else panic("it's inside the grid")

  // These are so nearly right that the port's own check passes them.
  var cell = time.cell
  match each(0..8) {
    0 => cell.near -= 1e-12
    1 => cell.far += 1e-12
    2 => cell.top -= 1e-12
    3 => cell.bottom += 1e-12
    other => cell.corners[other - 4] += 1e-12
  }

  wrong: TravelTime? = TravelTime { ..time, cell }

  // The batch, and then each query twice by itself.
  for answers in [[wrong, none][..], [wrong], [wrong], [none], [none]] {
    Tables.interpolate.answer_next(Reply { times: answers, checksum: times.checksum })
  }

  expect shown(times.look_up([p_at(45.0, 7.0), p_at(60.0)])) == "wrong_answer wrong_answer"
}

test "an answer that doesn't match the grid is damage, and isn't asked for again" {
  var times = half_space()
  with Tables = LyingLibrary { lie: each(Lie.all), near: 40.0 } {
    for _ in 0..2 {
      expect shown(times.look_up([p_at(30.0), p_at(45.0), p_at(60.0)])) == "5 wrong_answer 10"
    }
  }

  expect CallLog.answered.count(query => query.distance == 45.0) == 3
  expect times.damage_report().join("\n")
    == "the library gives impossible times for P from 40 to 50 km, at depths of 0 to 2.5 km"
}

test "a wrong answer that doesn't come again costs nothing" {
  var times = half_space()
  for _ in 0..each(1, 2) {
    Tables.interpolate.answer_next(Reply { times: [none], checksum: times.checksum })
  }

  expect shown(times.look_up([p_at(60.0)])) == "10" and times.damage_report().is_empty()
}

test "a time that's made up for a malformed row isn't used" {
  var times = TravelTimes.load(grants.readable("testdata/damaged"))
  cell = Cell { near: 50.0, far: 60.0, top: 0.0, bottom: 5.0, corners: [10.0, 11.0, 12.0, 13.0] }
  time = TravelTime { seconds: 11.0, distance_slope: 0.2, depth_slope: 0.2, cell }
  for _ in 0..3 {
    Tables.interpolate.answer_next(Reply { times: [time], checksum: times.checksum })
  }

  expect shown(times.look_up([p_at(55.0)])) == "wrong_answer"
}

test "times from other tables are refused" {
  var times = half_space()
  Tables.interpolate.answer_next(Reply { times: [none], checksum: times.checksum +% 1 })
  expect times.look_up([p_at(60.0)]) fails TablesLost.changed
}

test "an impossible time from other tables isn't taken for damage" {
  sim.allow_panics(3)
  var times = half_space()
  [:found(time)] = times.look_up([p_at(60.0)]) else panic("it's inside the grid")
  other = times.checksum +% 1
  impossible = Reply { times: [TravelTime { ..time, seconds: -1.0 }], checksum: other }
  Tables.interpolate.answer_next(impossible)
  Tables.interpolate.answer_next(Reply { times: [], checksum: other })
  expect times.look_up([p_at(60.0)]) fails TablesLost.changed
}

test "a library that can't be started again isn't taken for a malformed row" {
  sim.allow_panics(3)
  var times = half_space()
  with Tables = CrashingLibrary { crashing_calls: [0, 1, 2] } {
    expect times.look_up([p_at(60.0)]) fails TablesLost.not_reloaded
  }
}
