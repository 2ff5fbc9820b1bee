// Looks up travel times, and carries on when the library fails. Everything about a relocation is
// kept outside the library's process, so a crash only costs the lookup that was in progress.
import grants
import reopen
import runtime
import tasks
import ./grid { CellIndex, Grid }
import ./tables { Query, Reply, TableSet, TravelTime }

// One crash may be bad luck, as when the library's process is killed. A query is only blamed once
// it has failed this many times by itself.
const attempts = 2

// The ways that the library can fail.
pub type Fault = crash | wrong_answer

pub type Lookup = found(TravelTime) | outside_grid | failed(Fault)

// The failures that end a run, since it can't go on with the same velocity model.
pub table TablesLost | message: Str {
  changed            | "the tables changed during the run"
  not_reloaded       | "the library crashed, and couldn't load the tables again"
}

// A part of a table that the library is known to fail on. It crashes on whole rows, so a crash has
// no column, and stands for every depth.
data Damage { table: Size, row: Size, column: Size? }

pub type TravelTimes {
  table_set: TableSet,
  checksum: u64,
  pub readonly grids: List<Grid>,
  // Each crash takes milliseconds and prints a report, so known damage isn't tried again.
  damage: Set<Damage> = Set(),
}

// Only main's own task may call this.
pub fn TravelTimes.load(folder: grants.Readable) -> TravelTimes {
  table_set = reopen.after_crash(() => TableSet.load(folder))
  contents = table_set.contents()
  TravelTimes { table_set, checksum: contents.checksum, grids: contents.grids }
}

pub fn TravelTimes.table_for(self, phase: Str) -> Size? {
  @grids.find_where(grid => grid.phase == phase)
}

// A query is called outside exactly if it is, and a time always comes from a cell whose sides are
// neighboring nodes of the grid, on each side of the query.
spec fn is_faithful(lookup: Lookup, query: Query, grids: [Grid]) -> Bool {
  if query.table >= grids.size { return false }
  grid = grids[query.table]
  is_inside = spans(grid.distances, query.distance) and spans(grid.depths, query.depth)
  match lookup {
    :outside_grid => not is_inside
    :failed(_) => is_inside
    :found(time) => is_inside
      and are_neighbors_around(grid.distances, time.cell.near, time.cell.far, query.distance)
      and are_neighbors_around(grid.depths, time.cell.top, time.cell.bottom, query.depth)
  }
}

spec fn spans(nodes: [F64], value: F64) -> Bool {
  nodes.size >= 2 and nodes[0] <= value <= nodes[nodes.size - 1]
}

spec fn are_neighbors_around(nodes: [F64], low: F64, high: F64, value: F64) -> Bool {
  low <= value <= high and any i in 0..nodes.size - 1 { nodes[i] == low and nodes[i + 1] == high }
}

// Answers each query, in order.
pub fn TravelTimes.look_up(edit self, queries: [Query]) -> List<Lookup> {
  claim identical(@grids, old @grids)
  claim if succeeds {
    result.size == queries.size
      and every at in 0..queries.size { is_faithful(result[at], queries[at], @grids) }
  }

  refusals = queries.map(query => @refusal(query))
  batch = @ask(queries.filter(query => @refusal(query) is none))

  var lookups = List<Lookup>(), answered = 0
  for at, query in queries {
    if refusals[at] is some(refusal) {
      lookups.push(refusal)
      continue
    }

    found = if batch is :times(times) { @verified(query, times[answered]) } else { none }
    answered += 1
    lookups.push(if found is some(time) { :found(time) } else { @look_up_alone(query) })
  }

  lookups
}

// Says where the library has failed so far, in a line for each place.
pub fn TravelTimes.damage_report(self) -> List<Text> {
  @damage.keys()
    .sorted_by(damage => (damage.table, damage.row, damage.column else -1))
    .map(damage => {
      grid = @grids[damage.table]
      band = "{grid.phase} from {grid.distances[damage.row]} to {grid.distances[damage.row + 1]} km"
      column = damage.column else return "the library crashes on {band}"
      "the library gives impossible times for {band}, "
        + "at depths of {grid.depths[column]} to {grid.depths[column + 1]} km"
    })
}

fn TravelTimes.cell_of(self, query: Query) -> CellIndex? {
  @grids[query.table].cell_at(query.distance, query.depth)
}

// The answer to a query that the library shouldn't be asked.
fn TravelTimes.refusal(self, query: Query) -> Lookup? {
  claim if result is some(lookup) { is_faithful(lookup, query, @grids) }

  cell = @cell_of(query) else return :outside_grid
  if @damage.has(damage_at(query, cell, :crash)) { return :failed(:crash) }
  if @damage.has(damage_at(query, cell, :wrong_answer)) { return :failed(:wrong_answer) }
  none
}

fn damage_at(query: Query, cell: CellIndex, fault: Fault) -> Damage {
  Damage {
    table: query.table,
    row: cell.row,
    column: if fault is :crash { none } else { cell.column },
  }
}

// The port's own check can't see the grid, so it would pass a cell that's too wide.
fn TravelTimes.verified(self, query: Query, answer: TravelTime?) -> TravelTime? {
  claim if result is some(time) { is_faithful(:found(time), query, @grids) }

  index = try @cell_of(query)
  time = try answer
  grid = @grids[query.table]
  is_grid_cell = time.cell.near == grid.distances[index.row]
    and time.cell.far == grid.distances[index.row + 1]
    and time.cell.top == grid.depths[index.column]
    and time.cell.bottom == grid.depths[index.column + 1]
  if is_grid_cell { time } else { none }
}

// Asks again about a query that its batch gave no time for, and notes the damage if it fails by
// itself.
fn TravelTimes.look_up_alone(edit self, query: Query) -> Lookup {
  claim identical(@grids, old @grids)
  claim if succeeds { is_faithful(result, query, @grids) }

  if @refusal(query) is some(refusal) { return refusal }

  var fault = Fault.crash
  for _ in 0..attempts {
    match @ask([query]) {
      :times(times) => {
        if @verified(query, times[0]) is some(time) { return :found(time) }
        fault = :wrong_answer
      }
      :failed(latest) => fault = latest
    }
  }

  cell = @cell_of(query) else panic("a query outside the grid was refused above")
  @damage.add(damage_at(query, cell, fault))
  :failed(fault)
}

type Answer = times(List<TravelTime?>) | failed(Fault)

fn TravelTimes.ask(self, queries: [Query]) -> Answer {
  reply = tasks.isolated(() => @table_set.interpolate(queries)) catch _ {
    // "Ensures" is the runtime's name for a guarded claim that was false.
    fault: Fault = if runtime.last_stop()?.kind == "Ensures" { :wrong_answer } else { :crash }
    @reload()
    return :failed(fault)
  }

  @check_same_tables(reply)
  :times(reply.times)
}

// The first call after a crash loads the tables again. Making that call with no queries keeps a
// failure to load from being taken for a malformed row. It follows an impossible time too, since
// that reply's checksum was thrown away with it.
fn TravelTimes.reload(self) {
  for _ in 0..attempts {
    reply = tasks.isolated(() => @table_set.interpolate([])) catch _ { continue }
    return @check_same_tables(reply)
  }

  fail TablesLost.not_reloaded
}

fn TravelTimes.check_same_tables(self, reply: Reply) {
  if reply.checksum != @checksum { fail TablesLost.changed }
}
