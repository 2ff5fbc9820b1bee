// What a run writes.
import csv
import ./catalog { Catalog, Event }
import ./relocation { Outcome }

// There's an outcome for each of the catalog's events, in order.
pub data Results { catalog: Catalog, outcomes: List<Outcome> }
  where outcomes.size == catalog.events.size

pub fn Results.revised_catalog(self) -> Text {
  @catalog.revised_lines(@outcomes.map(outcome => outcome.new_hypocenter())).join("\n")
}

pub fn Results.summary(self) -> Text {
  moved = @outcomes.count(outcome => outcome.verdict is :moved(_))
  "{@outcomes.size.with_noun("event", "events")}: {moved} relocated, {@outcomes.size - moved} kept"
}

// A row for each event, with what became of it and why.
pub fn Results.event_table(self) -> Text {
  var table =
    table_with("event,status,iterations,moved_km,picks,ssr_before,ssr_after,outside_queries,reason")
  for at, event in @catalog.events { table.write_row(event_row(event, @outcomes[at])) }
  table.take_text()
}

fn event_row(event: Event, outcome: Outcome) -> List<Text> {
  (before, after) = (outcome.start, outcome.revised())
  (from, to) = (before.hypocenter, after.hypocenter)
  [
    event.id,
    if outcome.verdict is :moved(_) { "relocated" } else { "kept" },
    "{outcome.iterations}",
    from.place.route_to(to.place).distance.hypot(to.depth - from.depth).to_fixed(3),
    "{before.shared_picks(after).size}",
    before.misfit_beside(after).to_fixed(6),
    after.misfit_beside(before).to_fixed(6),
    "{outcome.outside_queries}",
    remarks(outcome).join("; "),
  ]
}

fn remarks(outcome: Outcome) -> List<Str> {
  var found = List<Str>()
  if outcome.verdict is :kept(reason) { found.push(reason.message) }
  if outcome.ran_out_of_iterations { found.push("it reached the limit on iterations") }
  if outcome.is_at_depth_limit { found.push("its depth is at the edge of the tables") }
  found
}

fn table_with(header: Str) -> csv.Writer {
  var table = csv.Writer.for_programs(',', line_ending: :lf)
  table.write_row(header.split(',').map(name => copy name))
  table
}
