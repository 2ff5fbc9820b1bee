// Searching a second time, with --trial-depth.
import server/scenarios { CommandResult, read_file, run_command, write_file }
import ../fake_library { CallLog, Calls, LyingLibrary }
import ../main { with_inputs }
import ../synthetic { hypocenter, picks_from }
import ../tables { Tables }
import ./inputs {
  event_from, example_stations, half_space_inputs, p_picks_of, retimed, synthetic_event,
  synthetic_stations,
}
import ./outputs {
  column_in, columns_of_first_event, error_in, files_in, kept_outside, kept_with_no_better_move,
  kept_with_too_few, lines_of, outside_queries_in, refused, rejected_in, relocated_from_top,
  verdicts_in,
}

// These were timed through testdata/layered, from 35.6 -117.9 13, on the hour.
const layered_picks: List<Text> = [
  "RIDG P 04.290", "RIDG S 07.422", "COSO P 08.301", "COSO S 14.361", "TRON P 08.930",
  "TRON S 15.450", "JAWB P 06.565", "JAWB S 11.358", "GARL P 08.232", "GARL S 14.242",
  "PANA P 15.051", "PANA S 26.038",
]

// Each is the seconds of an origin time, and a location. A search from the first settles at the
// second.
const placeholder = "00.500 35.62 -117.88 0"
const false_minimum = "00.003 35.60377 -117.90135 4.785"

const layered_stations = "{example_stations}PANA 36.10 -117.10\n"
const layered_inputs = "catalog stations testdata/layered"

fn expect_true_location(out: Str) { expect error_in(out, 35.6, -117.9, 13.0) < 0.05 }

// These were timed through testdata/layered, from 35.87 -117.57 2, on the hour.
const shallow_picks: List<Text> = [
  "RIDG P 05.715", "RIDG S 09.887", "COSO P 05.360", "COSO S 09.273", "TRON P 04.238",
  "TRON S 07.332", "JAWB P 13.394", "JAWB S 23.173", "GARL P 09.740", "GARL S 16.851",
]

test "a trial depth avoids a false minimum, where a good pick would be rejected" with scenarios {
  with_inputs(event_from(1, placeholder, layered_picks), layered_stations, () => {
    expect run_command("{layered_inputs} --out new --max-residual 0.2 --trial-depth 10")
      == CommandResult { stdout: "1 event: 1 relocated, 0 kept, 0 picks skipped, 0 rejected\n" }
    expect_true_location("new")
    expect run_command("{layered_inputs} --out plain --max-residual 0.2")
      == CommandResult { stdout: "1 event: 1 relocated, 0 kept, 0 picks skipped, 1 rejected\n" }
  })
}

test "a trial depth doesn't spoil a shallow event that a plain run gets right" with scenarios {
  (origin, limit, ending) =
    each(("00.100", " --max-residual 0.2", ", 0 rejected"), ("00.050", "", ""))
  with_inputs(event_from(1, "{origin} 35.87 -117.57 2", shallow_picks), layered_stations, () => {
    expect run_command("{layered_inputs} --out new --trial-depth 10{limit}")
      == CommandResult { stdout: "1 event: 1 relocated, 0 kept, 0 picks skipped{ending}\n" }
    expect error_in("new", 35.87, -117.57, 2.0) < 0.05
    expect run_command("{layered_inputs} --out plain{limit}").exit_code == 0
    expect files_in("new") == files_in("plain")
  })
}

test "an event leaves a false minimum, and the reports still measure from there" with scenarios {
  with_inputs(event_from(1, false_minimum, layered_picks), layered_stations, () => {
    expect run_command("{layered_inputs} --out new --trial-depth 10")
      == CommandResult { stdout: "1 event: 1 relocated, 0 kept, 0 picks skipped\n" }
    expect_true_location("new")
    expect columns_of_first_event("new")[3].starts_with("8.2")

    expect run_command("{layered_inputs} --out plain").exit_code == 0
    for (name, before) in [("events.csv", 5), ("stations.csv", 4), ("picks.csv", 5)] {
      expect column_in("new/{name}", before) == column_in("plain/{name}", before)
    }
  })
}

test "an event that starts at the trial depth fares as it does without one" with scenarios {
  (listed, depth, counts) = each(
    (false_minimum, "4.785", "0 relocated, 1 kept"),
    (placeholder, "-0", "1 relocated, 0 kept"),
    ("00.500 35.62 -117.88 -0.5", "0", "1 relocated, 0 kept"),
  )
  with_inputs(event_from(1, listed, layered_picks), layered_stations, () => {
    expect run_command("{layered_inputs} --out new --trial-depth {depth}")
      == CommandResult { stdout: "1 event: {counts}, 0 picks skipped\n" }
    expect run_command("{layered_inputs} --out plain").exit_code == 0
    expect files_in("new") == files_in("plain")
  })
}

test "a search begins at the start if a pick's table doesn't reach the trial depth" with scenarios {
  with_inputs(event_from(1, false_minimum, layered_picks), layered_stations, () => {
    expect run_command("catalog stations testdata/shallow_s --out new --trial-depth 10")
      == CommandResult { stdout: "1 event: 0 relocated, 1 kept, 0 picks skipped\n" }
    expect verdicts_in("new") == [kept_with_no_better_move]
    expect outside_queries_in("new") == 6 and lines_of("new/skipped_picks.csv").size == 1
  })
}

test "a trial depth changes neither an event's start nor whether it can move" with scenarios {
  p_picks = p_picks_of(layered_picks)
  one_wrong = retimed(layered_picks, ["TRON P 11.930"])
  events = event_from(1, "00.500 35.62 -117.88 -0.5", one_wrong + ["AFAR P 40.000"])
    + event_from(2, "00.500 35.62 -117.88 60", p_picks)
    + event_from(3, "00.000 35.6 -117.9 12.5", p_picks[..3])
  with_inputs(events, layered_stations, () => {
    expect run_command("{layered_inputs} --out new --max-residual 0.2 --trial-depth 20")
      == CommandResult { stdout: "3 events: 1 relocated, 2 kept, 7 picks skipped, 1 rejected\n" }
    expect_true_location("new")
    expect rejected_in("new") == ["ev1 TRON P 6"]
    expect verdicts_in("new") == [relocated_from_top, kept_outside, kept_with_too_few]
    expect lines_of("new/skipped_picks.csv")[1]
      == "ev1,AFAR,P,start,258.524,0.000,it's outside the table's grid"
    expect lines_of("new/catalog.txt")[1..] == lines_of("catalog")[1..]
  })
}

test "a rejected pick doesn't keep a search from the trial depth" with scenarios {
  // The only S pick is wrong, and its table ends at 8 km.
  p_picks = p_picks_of(layered_picks)
  with_inputs(event_from(1, placeholder, p_picks + ["JAWB S 14.358"]), layered_stations, () => {
    options = "stations testdata/shallow_s --trial-depth 12 --out"
    expect run_command("catalog {options} new --max-residual 0.2").exit_code == 0
    expect rejected_in("new") == ["ev1 JAWB S 8"]
    expect_true_location("new")

    write_file("listed", event_from(1, placeholder, p_picks))
    expect run_command("listed {options} twin").exit_code == 0
    expect lines_of("new/catalog.txt")[0] == lines_of("twin/catalog.txt")[0]
    expect columns_of_first_event("new")[..7] == columns_of_first_event("twin")[..7]
  })
}

test "an event that only goes to the trial depth has its numbers unrounded" with scenarios {
  // One pick is a second early and one is a second late, so no small move gains 0.01%.
  picks = layered_picks + ["RIDG P 03.290", "RIDG P 05.290"]
  with_inputs(event_from(1, "00.000123 35.600001 242.1 0", picks), layered_stations, () => {
    expect run_command("{layered_inputs} --out new --trial-depth 13.0001").exit_code == 0
    expect lines_of("new/catalog.txt")[0]
      == "event ev1 2026-01-01T01:00:00.000123Z 35.600001 242.1 13.0001 M2.1"
    expect lines_of("new/events.csv")[1].starts_with("ev1,relocated,0,13.000,14,")
  })
}

test "an event is kept if its trial depth leads to a worse place than its start" with scenarios {
  with_inputs(event_from(1, "00.100 35.6 -117.9 13", layered_picks), layered_stations, () => {
    expect run_command("{layered_inputs} --out first").exit_code == 0
    expect run_command("first/catalog.txt stations testdata/layered --out new --trial-depth 0")
      == CommandResult { stdout: "1 event: 0 relocated, 1 kept, 0 picks skipped\n" }
    expect verdicts_in("new") == [kept_with_no_better_move]
    expect read_file("new/catalog.txt") == read_file("first/catalog.txt")
  })
}

test "an event is kept if its trial depth only leads back to its start" with scenarios {
  with_inputs(event_from(1, placeholder, layered_picks), layered_stations, () => {
    options = "stations testdata/layered --trial-depth 10 --out"
    expect run_command("catalog {options} first").exit_code == 0
    expect run_command("first/catalog.txt {options} new").exit_code == 0
    expect verdicts_in("new") == [kept_with_no_better_move]
    expect columns_of_first_event("new")[3] == "0.000"
    expect read_file("new/catalog.txt") == read_file("first/catalog.txt")
  })
}

test "damage at the trial depth is reported, and the search begins at the start" with scenarios {
  picks = picks_from(hypocenter(0.0, 0.0, 12.0))
  with CallLog = Calls {}, Tables = LyingLibrary { lie: :no_time, near: 60.0, top: 30.0 } {
    with_inputs(synthetic_event(hypocenter(1.0, 1.0, 10.0), picks), synthetic_stations(), () => {
      run = run_command("{half_space_inputs} --out new --trial-depth 35")
      expect run.exit_code == 1 and run.stdout == """
        the library gives impossible times for P from 60 to 70 km, at depths of 30 to 40 km
        1 event: 1 relocated, 0 kept, 0 picks skipped

        """
      expect run_command("{half_space_inputs} --out plain").exit_code == 0
      expect files_in("new") == files_in("plain")
    })
  }
}

test "a trial depth has to be a number that some table covers" with scenarios {
  with_inputs(event_from(1, placeholder, layered_picks), layered_stations, () => {
    depth = each("20.001", "-0.001", "nan", "inf", "-inf", "1e999", "10km", "")
    run = run_command("{layered_inputs} --out new --trial-depth={depth}")
    expect run.exit_code == 2 and run.stdout == "" and run.stderr.contains("--trial-depth")
    expect files_in("new").all(file => file is none)
  })
}

test "the help says that the trial depth adds a search" with scenarios {
  with_inputs(() => {
    expect run_command("--help").stdout
      .contains("--trial-depth KM        search from this depth as well as from the start\n")
  })
}

test "any one table will do for the trial depth, even if no pick uses it" with scenarios {
  with_inputs("", () => {
    command = "catalog stations testdata/staggered --out new --trial-depth"
    expect run_command("{command} -2.001")
      == refused("--trial-depth: no table covers a depth of -2.001 km")
    expect run_command("{command} {each("-2", "40")}").exit_code == 0
  })
}
