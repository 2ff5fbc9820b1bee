// A real crash of the library fails any test, so this wraps it and panics in its place, which looks
// the same to a caller. test/ has the real crashes.
import ./tables { Contents, Query, Reply, TableSet, Tables, TravelTime }

// A panic while a shared value is being edited would end the test, so the count has its own port.
pub port CallLog {
  next_call() -> Int
  add_answered(queries: [Query])
}

pub shared type Calls { pub count: Int = 0, pub answered: List<Query> = [] }

pub Calls is CallLog {
  fn next_call(edit self) -> Int {
    @count += 1
    @count - 1
  }

  fn add_answered(edit self, queries: [Query]) { @answered.extend(queries) }
}

pub data CrashingLibrary {
  crashing_calls: List<Int> = [],  // These count from 0.
  malformed_rows: List<F64> = [],  // The distances of rows in the first table.
}

fn CrashingLibrary.begin_call(self) {
  if @crashing_calls.has(CallLog.next_call()) { panic("the library was killed") }
}

pub CrashingLibrary is Tables {
  forward open  // It does no work, and a crash in it can't be caught.

  fn contents(self, table_set: TableSet) -> Contents {
    @begin_call()
    table_set.contents()
  }

  fn interpolate(self, table_set: TableSet, queries: [Query]) -> Reply {
    @begin_call()
    reply = table_set.interpolate(queries)
    for at, query in queries {
      if query.table == 0 and reply.times[at] is some(time) {
        if @malformed_rows.has(time.cell.near) or @malformed_rows.has(time.cell.far) {
          panic("the row is malformed")
        }
      }
    }

    CallLog.add_answered(queries)
    reply
  }
}

// Ways to be wrong that the port's own check can't see, since it doesn't know the grid.
pub type Lie = no_time | wider_cell | other_times

// Gives a wrong answer for the first table's cells that begin at a distance, from a depth on down.
pub data LyingLibrary { lie: Lie, near: F64, top: F64 = 0.0 }

pub LyingLibrary is Tables {
  forward open, contents

  fn interpolate(self, table_set: TableSet, queries: [Query]) -> Reply {
    var reply = table_set.interpolate(queries)
    for at, query in queries {
      time = reply.times[at] else continue
      if query.table == 0 and time.cell.near == @near and time.cell.top >= @top {
        reply.times[at] = @lie.about(time)
      }
    }

    CallLog.add_answered(queries)
    reply
  }
}

fn Lie.about(self, take time: TravelTime) -> TravelTime? {
  match self {
    :no_time => return none
    :wider_cell => time.cell.far += 1e-12
    :other_times => {
      time.seconds += 1.0
      for edit corner in time.cell.corners { corner += 1.0 }
    }
  }

  time
}
