// Looks up travel times, and carries on when the library fails. Everything about a relocation is
// kept outside the library's process, so a crash only costs the lookup that was in progress.
import glue
import grants
import reopen
import runtime
import tasks
import ./grid { Cell, CellIndex, Grid, is_in_interval }
import ./tables { Query, Reply, TableSet, Tables, TravelTime }

// One crash may be bad luck, as when the library's process is killed. A load is only given up, or
// a query blamed, once it has failed this many times by itself.
const attempts = 2

// The ways that the library can fail.
pub type Fault = crash | wrong_answer

pub type Lookup = found(TravelTime) | outside_grid | failed(Fault)

// The failures that end a run, since it can't go on with the same velocity model.
pub table TablesLost | message: Str {
  changed            | "the tables changed during the run"
  not_reloaded       | "the library crashed, and couldn't load the tables again"
}

// A part of a table that the library is known to fail on. It crashes on whole rows, so a crash has
// no column, and stands for every depth.
data Damage { table: Size, row: Size, column: Size? }

pub type TravelTimes {
  table_set: TableSet,
  checksum: u64,
  pub readonly grids: List<Grid>,
  // Each crash loads every table again and prints a report, so known damage isn't tried again.
  damage: Set<Damage> = Set(),
  // Once one malformed row has crashed the library, the others aren't tried at all.
  has_crashed_on_malformed_row: Bool = false,
}
  claim if @has_crashed_on_malformed_row { @damage.size > 0 }

// Only main's own task may call this.
pub fn TravelTimes.load(folder: grants.Readable) -> TravelTimes {
  claim if succeeds { not result.is_damaged() }

  table_set = reopen.after_crash(() => TableSet.open(folder))
  for _ in 0..attempts {
    contents = tasks.isolated(() => table_set.contents()) catch tasks.StopReport(_) { continue }
    return TravelTimes { table_set, checksum: contents.checksum, grids: contents.grids }
  }

  fail glue.LibraryError { message: "the library keeps crashing as it loads the tables" }
}

pub fn TravelTimes.table_for(self, phase: Str) -> Size? {
  @grids.find_where(grid => grid.phase == phase)
}

// A query is called outside exactly if it is, and a time always comes from the table's own cell
// around the query.
spec fn is_faithful(lookup: Lookup, query: Query, grids: [Grid]) -> Bool {
  if query.table >= grids.size { return false }
  grid = grids[query.table]
  is_inside = spans(grid.distances, query.distance) and spans(grid.depths, query.depth)
  match lookup {
    :outside_grid => not is_inside
    :failed(_) => is_inside
    :found(time) => is_inside
      and time.is_sound_for(query)
      and any row in 0..grid.distances.size - 1 {
        any column in 0..grid.depths.size - 1 { is_from_cell(time, query, grid, row, column) }
      }
  }
}

spec fn spans(nodes: [F64], value: F64) -> Bool {
  nodes.size >= 2 and nodes[0] <= value <= nodes[nodes.size - 1]
}

// The cell that begins at this row and column brackets the query, and is the one that the library
// interpolated. The time isn't negative, and is within the range of the table's four times there.
spec fn is_from_cell(time: TravelTime, query: Query, grid: Grid, row: Int, column: Int) -> Bool {
  if not is_in_interval(grid.distances, row, query.distance) { return false }
  if not is_in_interval(grid.depths, column, query.depth) { return false }

  (near, far) = (grid.rows[row], grid.rows[row + 1])
  if near.size != grid.depths.size or far.size != grid.depths.size { return false }

  (a, b, c, d) = (near[column], near[column + 1], far[column], far[column + 1])
  Cell { corners, .. } = time.cell
  seconds = time.seconds
  (time.cell.near, time.cell.far) == (grid.distances[row], grid.distances[row + 1])
    and (time.cell.top, time.cell.bottom) == (grid.depths[column], grid.depths[column + 1])
    and (corners[0], corners[1], corners[2], corners[3]) == (a, b, c, d)
    and seconds >= 0.0
    and (a <= seconds or b <= seconds or c <= seconds or d <= seconds)
    and (a >= seconds or b >= seconds or c >= seconds or d >= seconds)
}

// The library gave a true time for each query.
spec fn is_right(answer: Answer, queries: [Query], grids: [Grid]) -> Bool {
  :times(times) = answer else return false
  times.size == queries.size and every at in 0..queries.size {
    times[at] is some(time) and is_faithful(:found(time), queries[at], grids)
  }
}

// The query is in this part of a table, and the library fails there in this way.
spec fn is_blamed_on(damage: Damage, query: Query, fault: Fault, grids: [Grid]) -> Bool {
  if damage.table != query.table or query.table >= grids.size { return false }
  grid = grids[query.table]
  is_in_interval(grid.distances, damage.row, query.distance) and match damage.column {
    none => fault is :crash
    some(column) => fault is :wrong_answer and is_in_interval(grid.depths, column, query.depth)
  }
}

spec fn TravelTimes.has_given_up_on(self, query: Query, fault: Fault) -> Bool {
  any damage in @damage { is_blamed_on(damage, query, fault, @grids) }
}

pub spec fn TravelTimes.is_damaged(self) -> Bool { @damage.size > 0 }

// The answer is true to the table, and a failure is in a part that's recorded as damaged.
pub spec fn TravelTimes.may_answer(self, query: Query, lookup: Lookup) -> Bool {
  is_faithful(lookup, query, @grids)
    and if lookup is :failed(fault) { @has_given_up_on(query, fault) } else { true }
}

// The tables are the same, and no damage has been forgotten.
pub spec fn TravelTimes.follows(self, earlier: TravelTimes) -> Bool {
  identical(@grids, earlier.grids) and every damage in earlier.damage { @damage.has(damage) }
}

// Any new damage is beside a malformed row, and such a row had already crashed the library.
spec fn TravelTimes.has_only_foreseen_damage_since(self, earlier: TravelTimes) -> Bool {
  @has_crashed_on_malformed_row == earlier.has_crashed_on_malformed_row
    and every damage in @damage {
      earlier.damage.has(damage)
        or (earlier.has_crashed_on_malformed_row and is_beside_malformed_row(damage, @grids))
    }
}

spec fn is_beside_malformed_row(damage: Damage, grids: [Grid]) -> Bool {
  if damage.table >= grids.size { return false }
  rows = grids[damage.table].rows
  damage.row + 1 < rows.size and (rows[damage.row].is_empty() or rows[damage.row + 1].is_empty())
}

// Answers each query, in order.
pub fn TravelTimes.look_up(edit self, queries: [Query]) -> List<Lookup> {
  claim @follows(old self)
  claim if succeeds {
    result.size == queries.size
      and every at in 0..queries.size { @may_answer(queries[at], result[at]) }
  }

  // While the library's answers are right, the only new damage is a crash that was foreseen.
  claim if every TravelTimes.ask(_, batch) returned answer { is_right(answer, batch, @grids) } {
    @has_only_foreseen_damage_since(old self)
  }

  // Each query that's worth asking has a position in the batch.
  var asked = List<Query>(), positions = List<Size?>()
  for at, query in queries {
    invariant positions.size == at
    invariant every i in 0..at {
      if positions[i] is some(n) { n < asked.size and identical(asked[n], queries[i]) }
    }

    if @refusal(query) is none and not @foresees_crash(query) {
      positions.push(asked.size)
      asked.push(query)
    } else {
      positions.push(none)
    }
  }

  batch = @ask(asked)
  var lookups = List<Lookup>()
  for at, query in queries {
    if positions[at] is some(n)
        and batch is :times(times)
        and @verified(query, times[n]) is some(time) {
      lookups.push(:found(time))
    } else {
      lookups.push(@look_up_alone(query))
    }
  }

  lookups
}

// Says where the library has failed so far, in a line for each place.
pub fn TravelTimes.damage_report(self) -> List<Text> {
  claim result.size == @damage.size

  @damage.keys()
    .sorted_by(damage => (damage.table, damage.row, damage.column else -1))
    .map(damage => describe(damage, @grids[damage.table]))
}

fn describe(damage: Damage, grid: Grid) -> Text {
  band = "{grid.phase} from {grid.distances[damage.row]} to {grid.distances[damage.row + 1]} km"
  column = damage.column else return "the library crashes on {band}"
  "the library gives impossible times for {band}, "
    + "at depths of {grid.depths[column]} to {grid.depths[column + 1]} km"
}

fn TravelTimes.cell_of(self, query: Query) -> CellIndex? {
  @grids[query.table].cell_at(query.distance, query.depth)
}

// The answer to a query that the library shouldn't be asked.
fn TravelTimes.refusal(self, query: Query) -> Lookup? {
  claim if result is some(lookup) { @may_answer(query, lookup) }

  cell = @cell_of(query) else return :outside_grid
  if @damage.has(damage_at(query, cell, :crash)) { return :failed(:crash) }
  if @damage.has(damage_at(query, cell, :wrong_answer)) { return :failed(:wrong_answer) }
  none
}

fn TravelTimes.foresees_crash(self, query: Query) -> Bool {
  @has_crashed_on_malformed_row and @touches_malformed_row(query)
}

fn TravelTimes.touches_malformed_row(self, query: Query) -> Bool {
  @cell_of(query) is some(cell) and @grids[query.table].is_malformed_at(cell.row)
}

fn damage_at(query: Query, cell: CellIndex, fault: Fault) -> Damage {
  Damage {
    table: query.table,
    row: cell.row,
    column: if fault is :crash { none } else { cell.column },
  }
}

// The port's own check takes the library's word for the cell. This compares that with the table as
// it was first loaded.
fn TravelTimes.verified(self, query: Query, answer: TravelTime?) -> TravelTime? {
  proved require if answer is some(time) { time.is_sound_for(query) }

  claim (result is not none) == (answer is some(time) and is_faithful(:found(time), query, @grids))
  claim result is none or identical(result, answer)

  time = try answer
  cell = try @grids[query.table].cell(try @cell_of(query))
  if time.cell == cell { time } else { none }
}

// Answers a query that its batch gave no time for, and notes the damage if it fails by itself.
fn TravelTimes.look_up_alone(edit self, query: Query) -> Lookup {
  claim @follows(old self)
  claim if succeeds { @may_answer(query, result) }

  // New damage is where this query is, and takes two failures of it by itself unless it's foreseen.
  claim every damage in @damage {
    (old @damage).has(damage)
      or (succeeds and result is :failed(fault) and is_blamed_on(damage, query, fault, @grids))
  }

  claim before TravelTimes.ask(_, batch) { identical(batch, [query][..]) }
  claim @has_only_foreseen_damage_since(old self)
    or (TravelTimes.ask.calls.size == 2
      and every TravelTimes.ask(_, batch) returned answer { not is_right(answer, batch, @grids) })

  if @refusal(query) is some(refusal) { return refusal }

  cell = @cell_of(query) else panic("a query outside the grid was refused above")
  if @foresees_crash(query) {
    @damage.add(damage_at(query, cell, :crash))
    return :failed(:crash)
  }

  var fault = Fault.crash
  for _ in 0..attempts {
    match @ask([query]) {
      :times(times) => {
        if @verified(query, times[0]) is some(time) { return :found(time) }
        fault = :wrong_answer
      }
      :failed(latest) => fault = latest
    }
  }

  @damage.add(damage_at(query, cell, fault))
  if fault is :crash and @touches_malformed_row(query) { @has_crashed_on_malformed_row = true }
  :failed(fault)
}

type Answer = times(List<TravelTime?>) | failed(Fault)

fn TravelTimes.ask(self, queries: [Query]) -> Answer {
  claim if succeeds and result is :times(times) {
    times.size == queries.size and every at in 0..queries.size {
      if times[at] is some(time) { time.is_sound_for(queries[at]) }
    }
  }

  // The times are the library's, from this run's tables.
  claim if succeeds and result is :times(times) {
    any Tables.interpolate(_, asked) returned reply {
      identical(asked, queries) and identical(reply.times, times) and reply.checksum == @checksum
    }
  }

  reply = tasks.isolated(() => @table_set.interpolate(queries)) catch _ {
    // "Ensures" is the runtime's name for a guarded claim that was false.
    fault: Fault = if runtime.last_stop()?.kind == "Ensures" { :wrong_answer } else { :crash }
    @reload()
    return :failed(fault)
  }

  @check_same_tables(reply)
  :times(reply.times)
}

// The first call after a crash loads the tables again. Making that call with no queries keeps a
// failure to load from being taken for a malformed row. It follows an impossible time too, since
// that reply's checksum was thrown away with it.
fn TravelTimes.reload(self) {
  for _ in 0..attempts {
    reply = tasks.isolated(() => @table_set.interpolate([])) catch _ { continue }
    return @check_same_tables(reply)
  }

  fail TablesLost.not_reloaded
}

fn TravelTimes.check_same_tables(self, reply: Reply) {
  if reply.checksum != @checksum { fail TablesLost.changed }
}
