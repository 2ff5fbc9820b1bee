// Reads back what the command wrote. `out` is the folder that a run was given for its results.
import server/scenarios { CommandResult, read_file }
import ../catalog { hypocenter_on }
import ../earth { Hypocenter, Place }

// These are as `verdicts_in` gives them.
pub const relocated_from_top = "relocated: it started at the top of the tables"
pub const kept_outside = "kept: its depth is outside the tables"
pub const kept_with_too_few = "kept: it needs travel times for 4 picks from 3 stations"
pub const kept_with_no_better_move = "kept: no move lowers the sum of squared residuals"

pub fn refused(message: Str) -> CommandResult {
  CommandResult { exit_code: 2, stderr: "relocate: {message}\n" }
}

pub fn lines_of(path: Str) -> List<Text> {
  (read_file(path) else panic("the file was written")).lines().map(line => copy line)
}

pub fn files_in(out: Str) -> List<Text?> {
  ["catalog.txt", "events.csv", "stations.csv", "picks.csv", "skipped_picks.csv"].map(
    name => read_file("{out}/{name}")
  )
}

pub fn column_in(path: Str, column: Size) -> List<Text> {
  lines_of(path).map(row => copy row.split(',').list()[column])
}

pub fn columns_of_first_event(out: Str) -> List<Text> {
  lines_of("{out}/events.csv")[1].split(',').map(column => copy column)
}

pub fn outside_queries_in(out: Str) -> Int {
  columns_of_first_event(out)[7].to_int() else panic("it's a count")
}

// Each event's status and reason.
pub fn verdicts_in(out: Str) -> List<Text> {
  lines_of("{out}/events.csv")[1..].map(row => {
    columns = row.split(',').list()
    "{columns[1]}: {columns[8]}"
  })
}

// Each rejected pick's event, station, phase and line.
pub fn rejected_in(out: Str) -> List<Text> {
  lines_of("{out}/picks.csv")
    .filter(row => row.ends_with(",rejected"))
    .map(row => row.split(',').list()[..4].join(" "))
}

pub fn first_hypocenter_in(path: Str) -> Hypocenter {
  hypocenter_on(lines_of(path)[0], "ev1") else panic("it's the first line")
}

// How many kilometers the first event ended from a location.
pub fn error_in(out: Str, latitude: F64, longitude: F64, depth: F64) -> F64 {
  found = first_hypocenter_in("{out}/catalog.txt")
  found.place.route_to(Place { latitude, longitude }).distance.hypot(found.depth - depth)
}
