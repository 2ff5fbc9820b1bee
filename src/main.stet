// relocate CATALOG STATIONS TABLES --out FOLDER
import cli
import error
import file_details
import file_trees
import grants
import io
import system
import tasks
import ./catalog { Catalog }
import ./fields { BadLine }
import ./grid { Grid, covers }
import ./rejection { ResidualLimit, solve_all }
import ./relocation { Plan }
import ./reports { Results, to_csv }
import ./search { IterationLimit }
import ./stations
import ./travel_times { TravelTimes }

// Relocates every event in a catalog, by a folder of travel-time tables.
data Options {
  catalog: cli.File,
  stations: cli.File,
  tables: cli.File,
  out: cli.File,                         // a new or empty folder for the results
  max_iterations: IterationLimit = 100,  // stop moving an event after N iterations
  max_residual: ResidualLimit?,          // reject wrong picks while a residual is over this limit
  trial_depth: F64?,                     // search from this depth as well as from the start
}

Options is cli.Cli {
  catalog as "CATALOG",
  stations as "STATIONS",
  tables as "TABLES",
  out as "--out FOLDER",
  max_residual as "--max-residual SECONDS",
  trial_depth as "--trial-depth KM"
}

table Exit       | code: u8 {
  done           | 0
  damaged_tables | 1
  bad_input      | 2
  lost_output    | 3
}

data Failure { exit: Exit, message: Text }

fn bad_input(message: Str) -> Failure { Failure { exit: :bad_input, message } }

fn read_input<T: Owned>(file: cli.File, parse: fn(Str) -> T fails BadLine) -> T {
  bytes = io.read(file.path()) catch e { fail bad_input(e.unquoted()) }
  parse(fields.decode(bytes)) catch bad {
    fail bad_input("{file.text()}:{bad.number}: {bad.problem.message}")
  }
}

// Saving would refuse the folder too, but only after all of the work.
fn check_unused(folder: cli.File) {
  names = io.list_names(folder.path()) catch e {
    if e.reason is :missing { return }
    fail bad_input(e.unquoted())
  }

  if not names.is_empty() {
    fail bad_input("{folder.text()}: the folder for the results isn't empty")
  }
}

fn check_trial_depth(depth: F64, grids: [Grid]) {
  claim succeeds == any grid in grids { covers(grid, depth) }

  if not grids.any(grid => grid.depth_range().covers(depth)) {
    fail bad_input("--trial-depth: no table covers a depth of {depth} km")
  }
}

// The folder appears whole or not at all, so a catalog is never beside another run's reports.
fn save(folder: Path, files: [(Text, Text)]) {
  options = system.TreeOptions {
    max_total_bytes: Size.largest(),
    mode: 0o666,
    allow_empty_target: true,
  }

  file_trees.save_tree_with(file_details.resolve_link(folder), options, (edit tree) => {
    for (name, text) in files { tree.add_file(name, fill: add => add(text)) }
  })
}

fn run(options: Options) -> Exit {
  // A run is only called clean if its results are saved and the library has no damage to report.
  claim if succeeds {
    save returned _
      and any Results.damage_report(_) returned damage {
        result == if damage.is_empty() { Exit.done } else { Exit.damaged_tables }
      }
  }

  claim if fails Failure { exit: :bad_input, .. } { save never called }

  // The searches get the trial depth that was asked for, and only if some table covers it.
  claim before solve_all(_, _, loaded, followed, _) {
    identical(followed.trial_depth, options.trial_depth)
      and if options.trial_depth is some(depth) {
        any grid in loaded.grids { covers(grid, depth) }
      } else {
        true
      }
  }

  catalog = read_input(options.catalog, text => Catalog.read(text))
  network = read_input(options.stations, text => stations.read(text))
  check_unused(options.out)
  var times = TravelTimes.load(grants.readable(options.tables.path())) catch e {
    fail bad_input("{options.tables.text()}: {e.message}")
  }

  if options.trial_depth is some(depth) { check_trial_depth(depth, times.grids) }

  plan = Plan { trial_depth: options.trial_depth, max_iterations: options.max_iterations }
  solutions = solve_all(
    catalog.events,
    network,
    edit times,
    plan,
    options.max_residual,
  ) catch lost {
    fail bad_input("{options.tables.text()}: {lost.message}")
  }

  results = Results.of(catalog, network, times, solutions)
  save(options.out.path(), [
    ("catalog.txt", results.revised_catalog()),
    ("events.csv", to_csv(reports.event_header, results.event_rows())),
    ("stations.csv", to_csv(reports.station_header, results.station_rows())),
    ("picks.csv", results.picks_csv()),
    ("skipped_picks.csv", to_csv(reports.skipped_pick_header, results.skipped_pick_rows())),
  ]) catch e {
    reason: Text = match e {
      error.Error(unsaved) => "{unsaved.operator_message()}"
      io.Error(unresolved) => unresolved.unquoted()
    }

    fail Failure { exit: :lost_output, message: "can't save the results: {reason}" }
  }

  damage = results.damage_report()
  for line in damage { Console.print(line) }
  Console.print(results.summary(counts_rejected: options.max_residual is not none))
  if damage.is_empty() { :done } else { :damaged_tables }
}

fn main() -> u8 {
  options = cli.read<Options>("relocate") catch e { return cli.report(e) }
  exit = run(options) catch failure {
    return io.report(failure.exit.code, "relocate: {system.unquoted_line(failure.message)}")
  }

  // Returning would wait for the library to end, and exit with 101 if it crashed meanwhile.
  tasks.quit(exit.code)
}
