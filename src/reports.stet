// What a run writes.
import csv
import ./catalog { Catalog, Event, Pick, hypocenter_on }
import ./earth { Hypocenter }
import ./fit { Fit, Gap, is_outside_grid }
import ./least_squares { mean }
import ./placement { Placement }
import ./rejection { Solution, are_solutions_of }
import ./stations { Stations }
import ./travel_times { TravelTimes }

pub type Row = List<Text>

pub const event_header =
  "event,status,iterations,moved_km,picks,ssr_before,ssr_after,outside_queries,reason,rejected"

pub const station_header =
  "station,picks,skipped,mean_before,rms_before,mean_after,rms_after,rejected"

const pick_header = "event,station,phase,line,distance_km,residual_before,residual_after,status"
pub const skipped_pick_header = "event,station,phase,location,distance_km,depth_km,reason"

pub type Results {
  catalog: Catalog,
  stations: Stations,
  times: TravelTimes,
  solutions: List<Solution>,
}
  claim are_solutions_of(@solutions, @catalog.events, @stations, @times)

pub fn Results.of(
  take catalog: Catalog,
  take stations: Stations,
  take times: TravelTimes,
  take solutions: List<Solution>,
) -> Results {
  proved require are_solutions_of(solutions, catalog.events, stations, times)

  Results { catalog, stations, times, solutions }
}

pub fn Results.revised_catalog(self) -> Text {
  "{@catalog.byte_order_mark}{@revised_lines().join("\n")}"
}

// Each event's line gives the location that its own outcome was judged at.
fn Results.revised_lines(self) -> List<Text> {
  claim result.size == @catalog.lines.size
  claim every at, event in @catalog.events {
    written = hypocenter_on(result[event.line], event.id)
    match @solutions[at].outcome.verdict {
      :moved => written == @solutions[at].outcome.end.hypocenter
      :kept(_) => identical(written, some(event.hypocenter))
    }
  }

  claim every at, line in @catalog.lines {
    result[at] == line or any event in @catalog.events { event.line == at }
  }

  @catalog.revised_lines(@solutions.map(solution => solution.outcome.new_hypocenter()))
}

// It's never empty if the library's failure cost a pick its time at a location that's reported.
pub fn Results.damage_report(self) -> List<Text> {
  claim result.is_empty() == not @times.is_damaged()
  claim if result.is_empty() {
    every solution in @solutions {
      not solution.start.has_library_fault() and not solution.revised.has_library_fault()
    }
  }

  @times.damage_report()
}

pub fn Results.summary(self, counts_rejected: Bool) -> Text {
  moved = @solutions.count(solution => solution.outcome.verdict is :moved)
  skipped = @solutions.sum(solution => solution.count(:skipped))
  rejected = @solutions.sum(solution => solution.count(:rejected))
  ending = if counts_rejected { ", {rejected.with_commas()} rejected" } else { "" }

  "{@solutions.size.with_noun("event", "events")}: {moved.with_commas()} relocated, "
    + "{(@solutions.size - moved).with_commas()} kept, "
    + "{skipped.with_noun("pick", "picks")} skipped{ending}"
}

// A row for each event, with what became of it and why.
pub fn Results.event_rows(self) -> List<Row> {
  claim result.size == @catalog.events.size
  claim every at, event in @catalog.events { is_row_of(result[at], event, @solutions[at]) }

  List.filled_by(@solutions.size, at => event_row(@catalog.events[at], @solutions[at]))
}

spec fn is_row_of(row: Row, event: Event, solution: Solution) -> Bool {
  [id, status, iterations, _, _, _, _, outside_queries, reason, _] = row else return false
  outcome = solution.outcome
  id == event.id
    and iterations.bytes == signed_decimal(outcome.iterations)
    and outside_queries.bytes == signed_decimal(solution.outside_queries)
    and not (outcome.is_held_back and reason.is_empty())
    and match outcome.verdict {
      :moved => status == "relocated"
      :kept(why) => status == "kept" and why.message.bytes.is_prefix_of(reason.bytes)
    }
}

fn event_row(event: Event, solution: Solution) -> Row {
  claim is_row_of(result, event, solution)

  // The outcome has no rejected picks, so those that its two fits share are the used ones.
  outcome = solution.outcome
  (before, after) = (outcome.start, outcome.revised())
  (from, to) = (event.hypocenter, outcome.new_hypocenter() else event.hypocenter)
  [
    event.id,
    if outcome.verdict is :moved { "relocated" } else { "kept" },
    "{outcome.iterations}",
    from.place.route_to(to.place).distance.hypot(to.depth - from.depth).to_fixed(3),
    "{solution.count(:used)}",
    before.misfit_beside(after).to_fixed(6),
    after.misfit_beside(before).to_fixed(6),
    "{solution.outside_queries}",
    remarks(solution).join("; "),
    "{solution.count(:rejected)}",
  ]
}

fn remarks(solution: Solution) -> List<Str> {
  outcome = solution.outcome
  var found = List<Str>()
  if outcome.verdict is :kept(reason) { found.push(reason.message) }
  if outcome.ran_out_of_iterations { found.push("it reached the limit on iterations") }
  if outcome.is_held_back {
    found.push("it may have stopped short because its moves lose picks")
  }

  if outcome.is_at_depth_limit { found.push("its depth is at the edge of the tables") }
  if solution.has_residuals_over_limit { found.push("it has residuals over the limit") }
  if outcome.started_at_top { found.push("it started at the top of the tables") }
  found
}

// One station's residuals, for the picks that are used.
data Residuals {
  before: List<F64> = [],
  after: List<F64> = [],
  skipped: Int = 0,
  rejected: Int = 0,
}

// A row for each station in the list, even one with no picks.
pub fn Results.station_rows(self) -> List<Row> {
  var by_station = Map.of(@stations.keys(), code => (code, Residuals {}))
  for number, event in @catalog.events {
    solution = @solutions[number]
    for at, pick in event.picks {
      edit residuals = by_station.get(pick.station) else continue  // It's among the skipped picks.
      match solution.status(at) {
        :used => {
          residuals.before.push(solution.start.residual(at) else panic("a used pick has a time"))
          residuals.after.push(solution.revised.residual(at) else panic("a used pick has a time"))
        }
        :skipped => residuals.skipped += 1
        :rejected => residuals.rejected += 1
      }
    }
  }

  by_station.map((code, residuals) => {
    counts: Row = [code, "{residuals.before.size}", "{residuals.skipped}"]
    counts
      + mean_and_rms(residuals.before)
      + mean_and_rms(residuals.after)
      + ["{residuals.rejected}"]
  })
}

fn mean_and_rms(residuals: [F64]) -> List<Text> {
  if residuals.is_empty() { return ["", ""] }
  rms = mean(residuals.map(residual => residual * residual)).sqrt()
  [mean(residuals).to_fixed(4), rms.to_fixed(4)]
}

// A row for each pick, in the catalog's order. Holding every event's rows at once would nearly
// double a run's memory.
pub fn Results.picks_csv(self) -> Text {
  claim result.bytes
    == pick_header.bytes
      + ['\n']
      + range_list(0, @catalog.events.size).flat_map(number => csv_lines(@pick_rows(number)).bytes)

  var text = "{pick_header}\n"
  for number in 0..@catalog.events.size { text.add(csv_lines(@pick_rows(number))) }
  text
}

fn Results.pick_rows(self, number: Size) -> List<Row> {
  require number < @catalog.events.size

  claim result.size == @catalog.events[number].picks.size
  claim every at, row in result {
    is_pick_row_of(row, @catalog.events[number], at, @solutions[number])
  }

  event = @catalog.events[number]
  List.filled_by(event.picks.size, at => pick_row(event, at, @solutions[number], @stations))
}

spec fn is_pick_row_of(row: Row, event: Event, at: Int, solution: Solution) -> Bool {
  [id, station, phase, line, _, _, _, status] = row else return false
  pick = event.picks.get(at) else return false
  is_rejected = any rejected in solution.rejected { rejected == at }
  id == event.id
    and station == pick.station
    and phase == pick.phase
    and line.bytes == signed_decimal(pick.line + 1)
    and if is_rejected {
      status == "rejected"
    } else if solution.start.has_time(at) and solution.revised.has_time(at) {
      status == "used"
    } else {
      status == "skipped"
    }
}

fn pick_row(event: Event, at: Size, solution: Solution, stations: Stations) -> Row {
  claim is_pick_row_of(result, event, at, solution)

  pick = event.picks[at]
  [
    event.id,
    pick.station,
    pick.phase,
    "{pick.line + 1}",
    distance_cell(solution.revised.hypocenter, pick, stations),
    solution.start.residual(at)?.to_fixed(4) else "",
    solution.revised.residual(at)?.to_fixed(4) else "",
    solution.status(at).name,
  ]
}

// It's blank if the pick's station isn't in the list.
fn distance_cell(from: Hypocenter, pick: Pick, stations: Stations) -> Text {
  station = stations.get(pick.station) else return ""
  from.place.route_to(station).distance.to_fixed(3)
}

// A row for each pick that has no travel time at its event's starting location, and another for
// each that has none where its event was moved to. That goes for rejected picks too.
pub fn Results.skipped_pick_rows(self) -> List<Row> {
  claim every at, event in @catalog.events { lists_gaps_of(result, event, @solutions[at]) }
  claim result.size == @solutions.sum(solution => count_gaps_of(solution))

  // By the tables' own nodes, no pick is outside a grid without a row that says so.
  claim every at, event in @catalog.events {
    @lists_outside(result, event, "start", Placement.of(event, @times.grids).hypocenter(event))
      and if @solutions[at].outcome.verdict is :moved {
        @lists_outside(result, event, "revised", @solutions[at].outcome.end.hypocenter)
      } else {
        true
      }
  } by {
    // Each fit is true to the tables, so such a pick is one of its gaps.
    outside_is_a_gap(self, result, event, "start", @solutions[at].start)
    if @solutions[at].outcome.verdict is :moved {
      outside_is_a_gap(self, result, event, "revised", @solutions[at].revised)
    }
  }

  var rows = List<Row>()
  for at, event in @catalog.events {
    solution = @solutions[at]
    add_gaps(edit rows, event, "start", solution.start, @stations)
    if solution.outcome.verdict is :moved {
      add_gaps(edit rows, event, "revised", solution.revised, @stations)
    }
  }

  rows
}

spec fn Results.lists_outside(
  self,
  rows: [Row],
  event: Event,
  location: Str,
  from: Hypocenter,
) -> Bool {
  every pick in event.picks {
    if is_outside_grid(pick, from, @stations, @times.grids) {
      lists(rows, event, pick, location, :outside_grid)
    }
  }
}

proof fn outside_is_a_gap(results: Results, rows: [Row], event: Event, location: Str, fit: Fit) {
  require fit.is_true_to(event.picks, results.stations, results.times),
    lists_gaps(rows, event, location, fit)
  claim results.lists_outside(rows, event, location, fit.hypocenter)
}

spec fn lists_gaps_of(rows: [Row], event: Event, solution: Solution) -> Bool {
  lists_gaps(rows, event, "start", solution.start)
    and if solution.outcome.verdict is :moved {
      lists_gaps(rows, event, "revised", solution.revised)
    } else {
      true
    }
}

spec fn lists_gaps(rows: [Row], event: Event, location: Str, fit: Fit) -> Bool {
  fit.readings.size == event.picks.size and every at in 0..event.picks.size {
    if fit.readings[at].prediction is :gap(gap) {
      lists(rows, event, event.picks[at], location, gap)
    }
  }
}

spec fn lists(rows: [Row], event: Event, pick: Pick, location: Str, gap: Gap) -> Bool {
  any row in rows {
    row is [id, station, phase, place, _, _, reason]
      and id == event.id
      and station == pick.station
      and phase == pick.phase
      and place == location
      and reason == gap.message
  }
}

spec fn count_gaps_of(solution: Solution) -> Int {
  count_gaps(solution.start)
    + if solution.outcome.verdict is :moved { count_gaps(solution.revised) } else { 0 }
}

spec fn count_gaps(fit: Fit) -> Int { fit.readings.count(reading => reading.prediction is :gap(_)) }

fn add_gaps(edit rows: List<Row>, event: Event, location: Str, fit: Fit, stations: Stations) {
  proved require fit.readings.size == event.picks.size

  claim (old rows).is_prefix_of(rows) and rows.size == old rows.size + count_gaps(fit)
  claim lists_gaps(rows, event, location, fit)

  for at, pick in event.picks {
    // Every gap so far has its row.
    invariant every i in 0..at {
      if fit.readings[i].prediction is :gap(gap) {
        lists(rows, event, event.picks[i], location, gap)
      }
    }

    gap = fit.gap(at) else continue
    distance = distance_cell(fit.hypocenter, pick, stations)
    depth = fit.hypocenter.depth.to_fixed(3)
    rows.push([event.id, pick.station, pick.phase, location, distance, depth, gap.message])
  }
}

// The header is a line of CSV already.
pub fn to_csv(header: Str, rows: [Row]) -> Text {
  claim result.bytes
    == header.bytes + ['\n'] + rows.flat_map(row => csv.format_row(row, row.size, ',') + ['\n'])

  "{header}\n{csv_lines(rows)}"
}

fn csv_lines(rows: [Row]) -> Text {
  claim result.bytes == rows.flat_map(row => csv.format_row(row, row.size, ',') + ['\n'])

  var table = csv.Writer.for_programs(',', line_ending: :lf)
  for at, row in rows {
    invariant table.pending_text()
      == rows[..at].flat_map(row => csv.format_row(row, row.size, ',') + ['\n'])

    table.write_row(row)
  }

  table.take_text()
}
