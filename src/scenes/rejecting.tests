// Rejecting wrong picks, with --max-residual.
import sim
import server/scenarios { CommandResult, read_file, run_command, write_file }
import ../catalog { Pick }
import ../earth { Place }
import ../fake_library { CallLog, Calls, CrashingLibrary }
import ../main { with_inputs }
import ../synthetic { hypocenter, picks_from }
import ../tables { Tables }
import ./inputs {
  coarse_inputs, event_at, event_from, half_space_inputs, p_picks_of, retimed, synthetic_event,
  synthetic_stations, ten_picks, ten_with_one_wrong, three_picks,
}
import ./outputs {
  columns_of_first_event, files_in, first_hypocenter_in, kept_with_no_better_move, lines_of,
  outside_queries_in, rejected_in, verdicts_in,
}

fn expect_summary(max_residual: Str, summary: Str) {
  expect run_command("{coarse_inputs} --out new --max-residual {max_residual}")
    == CommandResult { stdout: "{summary}\n" }
}

// These were timed from 35.28 -117.22 10, but AFAR P is five seconds late. It's just outside the
// grid from where the event is listed.
const listed_beyond_afar = "00.000 35.31 -117.24 10"

const picks_with_late_afar: List<Text> = [
  "RIDG P 09.415", "RIDG S 16.139", "TRON P 09.506", "TRON S 16.296", "JAWB P 13.126",
  "JAWB S 22.502", "GARL P 04.362", "GARL S 07.477", "AFAR P 38.099",
]

test "a wrong pick is rejected, and every report says so" with scenarios {
  with_inputs(event_at(1, "12", ten_with_one_wrong() + ["AFAR P 42.146"]), () => {
    expect run_command("{coarse_inputs} --out new --max-residual 0.5")
      == CommandResult { stdout: "1 event: 1 relocated, 0 kept, 1 pick skipped, 1 rejected\n" }
    expect lines_of("new/catalog.txt")[1..] == lines_of("catalog")[1..]

    expect lines_of("new/catalog.txt")[0]
      == "event ev1 2026-01-01T01:00:00.000Z 35.69999 -117.55 8 M2.1"
    expect lines_of("new/events.csv")[1] == "ev1,relocated,3,6.339,9,25.846037,0.000001,42,,1"
    expect lines_of("new/stations.csv")[3] == "TRON,1,0,-0.3670,0.3670,0.0002,0.0002,1"
    rows = lines_of("new/picks.csv")
    expect rows[5] == "ev1,TRON,P,6,18.016,2.4530,3.0004,rejected"
    expect rows[6] == "ev1,TRON,S,7,18.016,-0.3670,0.0002,used"
    expect rows[11] == "ev1,AFAR,P,12,252.874,,,skipped"

    expect run_command("{coarse_inputs} --out plain")
      == CommandResult { stdout: "1 event: 1 relocated, 0 kept, 1 pick skipped\n" }
  })
}

test "picks that are a minute and two seconds wrong are both rejected" with scenarios {
  given = event_at(1, "12", retimed(ten_picks, ["COSO P 67.239", "JAWB S 16.633"]))
  with_inputs(given, () => {
    expect_summary("0.5", "1 event: 1 relocated, 0 kept, 0 picks skipped, 2 rejected")
    expect rejected_in("new") == ["ev1 COSO P 4", "ev1 JAWB S 9"]
  })
}

test "the wrong pick is rejected though a good one has the largest residual" with scenarios {
  picks = ten_picks.filter(pick => not pick.starts_with("COSO"))
  with_inputs(event_at(1, "12", retimed(picks, ["TRON S 08.696"])), () => {
    expect_summary("0.3", "1 event: 1 relocated, 0 kept, 0 picks skipped, 1 rejected")
    expect rejected_in("new") == ["ev1 TRON S 5"]
  })
}

test "a pick only goes if five different pairs are left" with scenarios {
  five = p_picks_of(ten_picks)
  wrong = retimed(five, ["JAWB P 13.869"])
  given = event_at(1, "12", wrong)
    + event_at(2, "12", wrong[..1] + ["RIDG S 04.703"] + wrong[1..])
    + event_at(3, "12", five + ["RIDG P 05.743"])
  with_inputs(given, () => {
    expect_summary("0.3", "3 events: 3 relocated, 0 kept, 0 picks skipped, 2 rejected")
    expect rejected_in("new") == ["ev2 JAWB P 12", "ev3 RIDG P 20"]
    expect verdicts_in("new") == [
      "relocated: its depth is at the edge of the tables; it has residuals over the limit",
      "relocated: ",
      "relocated: ",
    ]
  })
}

test "a pick that's marked keep stays, and its event has a warning" with scenarios {
  given = event_at(1, "12", retimed(ten_picks, ["TRON P 06.323 keep"]))
    + event_at(2, "12", ten_with_one_wrong())
  with_inputs(given, () => {
    expect_summary("1.5", "2 events: 2 relocated, 0 kept, 0 picks skipped, 1 rejected")
    expect rejected_in("new") == ["ev2 TRON P 17"]
    expect verdicts_in("new") == ["relocated: it has residuals over the limit", "relocated: "]
  })
}

test "an event may leave the location that a wrong pick had pulled it to" with scenarios {
  given = event_from(1, "00.487 35.69222 -117.57618 7.023", ten_with_one_wrong())
  with_inputs(given, () => {
    expect_summary("0.5", "1 event: 1 relocated, 0 kept, 0 picks skipped, 1 rejected")
    expect lines_of("new/catalog.txt")[0]
      == "event ev1 2026-01-01T01:00:00.000Z 35.69999 -117.55 8 M2.1"
  })
}

test "an event that's right without its wrong pick is kept" with scenarios {
  given = event_from(1, "00.000 35.69999 -117.55 8", ten_with_one_wrong())
  with_inputs(given, () => {
    expect_summary("0.5", "1 event: 0 relocated, 1 kept, 0 picks skipped, 1 rejected")
    expect verdicts_in("new") == [kept_with_no_better_move]
    expect read_file("new/catalog.txt") == read_file("catalog")
    expect lines_of("new/picks.csv")[5] == "ev1,TRON,P,6,18.016,3.0004,3.0004,rejected"
  })
}

test "a wrong pick that's just outside the grid at the start is the one to go" with scenarios {
  with_inputs(event_from(1, listed_beyond_afar, picks_with_late_afar), () => {
    expect run_command("{half_space_inputs} --out new --max-residual 0.3")
      == CommandResult { stdout: "1 event: 1 relocated, 0 kept, 0 picks skipped, 1 rejected\n" }
    expect rejected_in("new") == ["ev1 AFAR P 10"]
    found = first_hypocenter_in("new/catalog.txt")
    expect found.place.route_to(Place { latitude: 35.28, longitude: -117.22 }).distance < 0.1
  })
}

test "if that pick is marked keep, no good one goes in its place" with scenarios {
  picks = retimed(picks_with_late_afar, ["AFAR P 38.099 keep"])
  with_inputs(event_from(1, listed_beyond_afar, picks), () => {
    expect run_command("{half_space_inputs} --out new --max-residual 0.3")
      == CommandResult { stdout: "1 event: 0 relocated, 1 kept, 1 pick skipped, 0 rejected\n" }
    expect verdicts_in("new") == [
      "kept: the new location would have a larger sum of squared residuals; it has residuals over the limit",
    ]

    // The reports and the warning still go by the start, where no residual is over two seconds.
    expect run_command("{half_space_inputs} --out loose --max-residual 2").exit_code == 0
    expect run_command("{half_space_inputs} --out plain").exit_code == 0
    expect files_in("loose") == files_in("plain")
  })
}

test "the warning about residuals comes just before the note about the top" with scenarios {
  with_inputs(event_at(1, "-1", three_picks), () => {
    expect_summary("0.5", "1 event: 0 relocated, 1 kept, 0 picks skipped, 0 rejected")
    expect verdicts_in("new") == [
      "kept: it needs travel times for 4 picks from 3 stations; it has residuals over the limit; it started at the top of the tables",
    ]
  })
}

test "the limit on iterations is for each relocation" with scenarios {
  with_inputs(event_at(1, "12", ten_with_one_wrong()), () => {
    expect run_command("{coarse_inputs} --out new --max-residual 0.5 --max-iterations 2").exit_code
      == 0
    expect rejected_in("new") == ["ev1 TRON P 6"] and columns_of_first_event("new")[2] == "2"
    expect verdicts_in("new") == ["relocated: it reached the limit on iterations"]
  })
}

test "a rejected pick's table still sets the start, but no longer limits the depth" with scenarios {
  // P begins at a depth of 0, and S at 2 km.
  picks = picks_from(hypocenter(3.0, 2.0, 0.5))
    .filter(pick => pick.phase == "P")
    .map(pick => Pick { ..pick, is_vouched_for: true })
  wrong = Pick { ..picks[1], phase: "S", time: picks[1].time + 20s, is_vouched_for: false }
  given = synthetic_event(hypocenter(2.0, 1.0, -1.0), picks + [wrong])
  with_inputs(given, synthetic_stations(), () => {
    expect run_command("catalog stations testdata/staggered --out new --max-residual 0.5")
      == CommandResult { stdout: "1 event: 1 relocated, 0 kept, 0 picks skipped, 1 rejected\n" }
    expect rejected_in("new") == ["a N S 7"]

    write_file("listed", synthetic_event(hypocenter(2.0, 1.0, 2.0), picks))
    expect run_command("listed stations testdata/staggered --out twin").exit_code == 0
    expect lines_of("new/catalog.txt")[0] == lines_of("twin/catalog.txt")[0]
    expect columns_of_first_event("new")[4..7] == columns_of_first_event("twin")[4..7]

    // The event ends above the rejected pick's table.
    expect lines_of("new/picks.csv")[6].ends_with(",,rejected")
    [_, skipped] = lines_of("new/skipped_picks.csv") else panic("one pick has no time")
    expect skipped.starts_with("a,N,S,revised,")
      and skipped.ends_with(",it's outside the table's grid")

    // That query is counted, with those of the two relocations.
    expect run_command("catalog stations testdata/staggered --out plain").exit_code == 0
    expect outside_queries_in("new") == outside_queries_in("plain") + outside_queries_in("twin") + 1
  })
}

test "a failure of the library that only costs a rejected pick is reported" with scenarios {
  // E is 66 km from the true location. Its pick pulls the event the other way.
  sim.allow_panics(3)
  var picks = picks_from(hypocenter(0.0, 0.0, 12.0))
  picks[4].time += 20s
  with CallLog = Calls {}, Tables = CrashingLibrary { malformed_rows: [60.0] } {
    with_inputs(synthetic_event(hypocenter(-8.0, 0.0, 12.0), picks), synthetic_stations(), () => {
      run = run_command("{half_space_inputs} --out new --max-residual 0.5")
      expect run.exit_code == 1 and run.stdout == """
        the library crashes on P from 60 to 70 km
        1 event: 1 relocated, 0 kept, 0 picks skipped, 1 rejected

        """
      [_, skipped] = lines_of("new/skipped_picks.csv") else panic("one pick has no time")
      expect skipped.starts_with("a,E,P,revised,")
        and skipped.ends_with(",the library crashes on this part of the table")
    })
  }
}

test "the limit on residuals has to be a finite number above 0" with scenarios {
  with_inputs(() => {
    limit = each("0", "-0", "-0.5", "inf", "NaN", "1e999", "1e-999", "0.5s", "")
    run = run_command("{half_space_inputs} --out new --max-residual={limit}")
    expect run.exit_code == 2 and run.stdout == "" and run.stderr.contains("--max-residual")
    expect read_file("new/catalog.txt") is none
  })
}
