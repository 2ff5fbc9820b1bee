// What a run writes.
import csv
import ./catalog { Catalog, Event, hypocenter_on }
import ./fit { Fit }
import ./least_squares { mean }
import ./relocation { Outcome, are_outcomes_of }
import ./stations { Stations }
import ./travel_times { TravelTimes }

pub type Results {
  catalog: Catalog,
  stations: Stations,
  times: TravelTimes,
  outcomes: List<Outcome>,
}
  claim are_outcomes_of(@outcomes, @catalog.events, @stations, @times)

pub fn Results.of(
  take catalog: Catalog,
  take stations: Stations,
  take times: TravelTimes,
  take outcomes: List<Outcome>,
) -> Results {
  proved require are_outcomes_of(outcomes, catalog.events, stations, times)

  Results { catalog, stations, times, outcomes }
}

// Each event's line gives the location that its own outcome was judged at.
pub fn Results.revised_lines(self) -> List<Text> {
  claim result.size == @catalog.lines.size
  claim every at, event in @catalog.events {
    written = hypocenter_on(result[event.line], event.id)
    match @outcomes[at].verdict {
      :moved(fit) => written == fit.hypocenter
      :kept(_) => identical(written, some(event.hypocenter))
    }
  }

  claim every at, line in @catalog.lines {
    result[at] == line or any event in @catalog.events { event.line == at }
  }

  @catalog.revised_lines(@outcomes.map(outcome => outcome.new_hypocenter()))
}

// It's never empty if the library's failure cost a pick its time at a location that's reported.
pub fn Results.damage_report(self) -> List<Text> {
  claim result.is_empty() == not @times.is_damaged()
  claim if result.is_empty() {
    every outcome in @outcomes {
      not outcome.start.has_library_fault() and not outcome.revised().has_library_fault()
    }
  }

  @times.damage_report()
}

pub fn Results.summary(self) -> Text {
  moved = @outcomes.count(outcome => outcome.verdict is :moved(_))
  skipped = @outcomes.sum(outcome => {
    outcome.start.readings.size - outcome.start.shared_picks(outcome.revised()).size
  })

  "{@outcomes.size.with_noun("event", "events")}: {moved} relocated, {@outcomes.size - moved} kept, "
    + "{skipped.with_noun("pick", "picks")} skipped"
}

// A row for each event, with what became of it and why.
pub fn Results.event_table(self) -> Text {
  var table =
    table_with("event,status,iterations,moved_km,picks,ssr_before,ssr_after,outside_queries,reason")
  for at, event in @catalog.events { table.write_row(event_row(event, @outcomes[at])) }
  table.take_text()
}

fn event_row(event: Event, outcome: Outcome) -> List<Text> {
  (before, after) = (outcome.start, outcome.revised())
  (from, to) = (before.hypocenter, after.hypocenter)
  [
    event.id,
    if outcome.verdict is :moved(_) { "relocated" } else { "kept" },
    "{outcome.iterations}",
    from.place.route_to(to.place).distance.hypot(to.depth - from.depth).to_fixed(3),
    "{before.shared_picks(after).size}",
    before.misfit_beside(after).to_fixed(6),
    after.misfit_beside(before).to_fixed(6),
    "{outcome.outside_queries}",
    remarks(outcome).join("; "),
  ]
}

fn remarks(outcome: Outcome) -> List<Str> {
  var found = List<Str>()
  if outcome.verdict is :kept(reason) { found.push(reason.message) }
  if outcome.ran_out_of_iterations { found.push("it reached the limit on iterations") }
  if outcome.is_at_depth_limit { found.push("its depth is at the edge of the tables") }
  found
}

// One station's residuals, for the picks that have a travel time both before and after.
data Residuals { before: List<F64> = [], after: List<F64> = [], skipped: Int = 0 }

// A row for each station in the list, even one with no picks.
pub fn Results.station_table(self) -> Text {
  var by_station = Map.of(@stations.keys(), code => (code, Residuals {}))
  for number, event in @catalog.events {
    outcome = @outcomes[number]
    for at, pick in event.picks {
      edit residuals = by_station.get(pick.station) else continue  // It's among the skipped picks.
      if outcome.start.residual(at) is some(before)
          and outcome.revised().residual(at) is some(after) {
        residuals.before.push(before)
        residuals.after.push(after)
      } else {
        residuals.skipped += 1
      }
    }
  }

  var table = table_with("station,picks,skipped,mean_before,rms_before,mean_after,rms_after")
  for code, residuals in by_station {
    counts: List<Text> = [code, "{residuals.before.size}", "{residuals.skipped}"]
    table.write_row(counts + mean_and_rms(residuals.before) + mean_and_rms(residuals.after))
  }

  table.take_text()
}

fn mean_and_rms(residuals: [F64]) -> List<Text> {
  if residuals.is_empty() { return ["", ""] }
  rms = mean(residuals.map(residual => residual * residual)).sqrt()
  [mean(residuals).to_fixed(4), rms.to_fixed(4)]
}

// A row for each pick that has no travel time at its event's starting location, and another for
// each that has none where its event was moved to.
pub fn Results.skipped_pick_table(self) -> Text {
  var table = table_with("event,station,phase,location,distance_km,depth_km,reason")
  for at, event in @catalog.events {
    outcome = @outcomes[at]
    @write_gaps(edit table, event, "start", outcome.start)
    if outcome.verdict is :moved(fit) { @write_gaps(edit table, event, "revised", fit) }
  }

  table.take_text()
}

fn Results.write_gaps(self, edit table: csv.Writer, event: Event, location: Str, fit: Fit) {
  for at, pick in event.picks {
    gap = fit.gap(at) else continue
    route = @stations.get(pick.station).map(station => fit.hypocenter.place.route_to(station))
    distance = if route is some(known) { known.distance.to_fixed(3) } else { "" }
    depth = fit.hypocenter.depth.to_fixed(3)
    table.write_row([event.id, pick.station, pick.phase, location, distance, depth, gap.message])
  }
}

fn table_with(header: Str) -> csv.Writer {
  var table = csv.Writer.for_programs(',', line_ending: :lf)
  table.write_row(header.split(',').map(name => copy name))
  table
}
