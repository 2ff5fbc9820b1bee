// These tests run the real main on a simulated machine, with the real C library.
import file_details
import sim
import server/scenarios { CommandResult, check_all_or_nothing, read_file, run_command, write_file }
import ./catalog { Pick }
import ./earth { Place }
import ./fake_library { CallLog, Calls, CrashingLibrary, Lie, LyingLibrary }
import ./scenes/inputs {
  coarse_inputs, event_at, event_from, example_catalog, example_stations, half_space_inputs,
  p_picks_of, pick_lines, retimed, synthetic_event, synthetic_stations, ten_picks,
  ten_with_one_wrong, three_picks,
}
import ./scenes/outputs {
  column_in, columns_of_first_event, error_in, files_in, first_hypocenter_in, kept_outside,
  kept_with_no_better_move, kept_with_too_few, lines_of, outside_queries_in, refused, rejected_in,
  relocated_from_top, verdicts_in,
}
import ./synthetic { every_station, hypocenter, picks_from }
import ./tables { Reply, Tables }

// Runs a scene on a machine that has the command, and files named catalog and stations.
pub fn with_inputs(catalog: Str = example_catalog, stations: Str = example_stations, scene: fn()) {
  scenarios.run(main, autostart: false, () => {
    write_file("catalog", catalog)
    write_file("stations", stations)
    scene()
  })
}

test "relocates the example" with scenarios {
  with_inputs(() => {
    expect run_command("{half_space_inputs} --out new")
      == CommandResult { stdout: "3 events: 2 relocated, 1 kept, 3 picks skipped\n" }

    // The picks were made from 35.70 -117.55 8 at 04:05:06, and 35.55 -117.60 14 at 17:30:00.
    var expected = lines_of("catalog")
    expected[1] = "event ev1 2026-03-01T04:05:05.999Z 35.70197 -117.55117 7.711 M3.1"
    expected[10] = "event ev2 2026-03-02T17:29:59.998Z 35.54916 -117.59817 13.875 M2.4"
    expect lines_of("new/catalog.txt") == expected
    expect read_file("new/events.csv") == """
      event,status,iterations,moved_km,picks,ssr_before,ssr_after,outside_queries,reason,rejected
      ev1,relocated,3,6.475,7,16.172633,0.001888,5,,0
      ev2,relocated,3,10.179,7,11.016350,0.000586,0,,0
      ev3,kept,0,0.000,2,0.438492,0.438492,0,it needs travel times for 4 picks from 3 stations,0

      """
  })
}

test "summarizes each station, and lists each pick that was skipped" with scenarios {
  with_inputs(() => {
    expect run_command("{half_space_inputs} --out new").exit_code == 0
    expect read_file("new/stations.csv") == """
      station,picks,skipped,mean_before,rms_before,mean_after,rms_after,rejected
      RIDG,5,0,-0.3498,1.7608,-0.0907,0.1986,0
      COSO,2,1,-0.2355,0.7136,0.0080,0.0080,0
      TRON,4,0,-0.3120,0.4012,-0.1222,0.2463,0
      JAWB,2,0,-0.0675,1.6579,-0.0092,0.0152,0
      GARL,3,0,0.3789,1.2866,0.0029,0.0132,0
      AFAR,0,1,,,,,0
      IDLE,0,0,,,,,0

      """
    expect read_file("new/skipped_picks.csv") == """
      event,station,phase,location,distance_km,depth_km,reason
      ev1,AFAR,P,start,254.535,12.000,it's outside the table's grid
      ev1,AFAR,P,revised,253.118,7.711,it's outside the table's grid
      ev2,TEMP,P,start,,5.000,the station isn't in the list
      ev2,TEMP,P,revised,,13.875,the station isn't in the list
      ev3,COSO,Pn,start,29.490,7.000,there's no table for the phase

      """
  })
}

test "lists every pick, and leaves blank what can't be known" with scenarios {
  with_inputs(() => {
    expect run_command("{half_space_inputs} --out new").exit_code == 0
    expect read_file("new/picks.csv") == """
      event,station,phase,line,distance_km,residual_before,residual_after,status
      ev1,RIDG,P,3,14.083,-1.8638,-0.0123,used
      ev1,RIDG,S,4,14.083,-2.5899,0.0113,used
      ev1,COSO,P,5,42.363,-0.9091,0.0076,used
      ev1,TRON,P,6,18.017,-0.5093,0.0229,used
      ev1,TRON,S,7,18.017,-0.3602,-0.0203,used
      ev1,JAWB,P,8,64.739,-1.7240,-0.0213,used
      ev1,GARL,P,9,35.877,-1.3431,0.0126,used
      ev1,AFAR,P,10,253.118,,,skipped
      ev2,RIDG,P,12,10.210,1.2828,-0.0116,used
      ev2,RIDG,S,13,10.210,1.8652,0.0027,used
      ev2,COSO,P,14,55.733,0.4381,0.0085,used
      ev2,TRON,P,15,32.062,0.1132,0.0002,used
      ev2,JAWB,P,16,51.118,1.5890,0.0029,used
      ev2,GARL,P,17,22.209,1.0308,-0.0154,used
      ev2,GARL,S,18,22.209,1.4490,0.0113,used
      ev2,TEMP,P,19,,,,skipped
      ev3,RIDG,P,21,21.810,-0.4435,-0.4435,used
      ev3,TRON,P,22,22.100,-0.4917,-0.4917,used
      ev3,COSO,Pn,23,29.490,,,skipped

      """
  })
}

test "a second run on the revised catalog changes nothing" with scenarios {
  with_inputs(() => {
    expect run_command("{half_space_inputs} --out first").exit_code == 0
    expect run_command("first/catalog.txt stations testdata/half_space --out second")
      == CommandResult { stdout: "3 events: 0 relocated, 3 kept, 3 picks skipped\n" }
    expect read_file("second/catalog.txt") == read_file("first/catalog.txt")
    expect lines_of("second/events.csv")[1]
      .ends_with(",no move lowers the sum of squared residuals,0")
  })
}

test "an event that's stopped early says so" with scenarios {
  with_inputs(() => {
    expect run_command("{half_space_inputs} --out new --max-iterations 1").exit_code == 0
    row = lines_of("new/events.csv")[1]
    expect row.starts_with("ev1,relocated,1,")
      and row.ends_with(",it reached the limit on iterations,0")
  })
}

test "the count of iterations is the least limit that gives the same location" with scenarios {
  with_inputs(() => {
    var locations = Set<Text>()
    for limit in 1..=5 {
      expect run_command("{half_space_inputs} --out by{limit} --max-iterations {limit}").exit_code
        == 0
      locations.add(lines_of("by{limit}/catalog.txt")[1])
      expect lines_of("by{limit}/events.csv")[1].starts_with("ev1,relocated,{locations.size},")
    }

    expect locations.size == 3
  })
}

test "an event that would fit worse keeps its line, and is listed with the reason" with scenarios {
  // The better location for the other picks brings a wrong one into the grid.
  var picks = picks_from(hypocenter(0.0, 0.0, 12.0), every_station)
  picks[0].time += 5s
  with_inputs(synthetic_event(hypocenter(3.0, 0.0, 12.0), picks), synthetic_stations(), () => {
    expect run_command("{half_space_inputs} --out new")
      == CommandResult { stdout: "1 event: 0 relocated, 1 kept, 2 picks skipped\n" }
    expect read_file("new/catalog.txt") == read_file("catalog")
    row = lines_of("new/events.csv")[1]
    expect row.starts_with("a,kept,")
      and row.ends_with(",the new location would have a larger sum of squared residuals,0")
    expect lines_of("new/skipped_picks.csv")[1..].join(" ")
      == "a,FAR,P,start,201.000,12.000,it's outside the table's grid a,FAR,S,start,201.000,12.000,it's outside the table's grid"
  })
}

test "an event that ends at the edge of the tables says so" with scenarios {
  // These picks were made from a depth of 60 km.
  given = """
    event deep 2026-03-01T00:00:00Z 35.62 -117.67 30
    pick RIDG P 2026-03-01T00:00:10.000Z
    pick RIDG S 2026-03-01T00:00:17.143Z
    pick COSO P 2026-03-01T00:00:12.621Z
    pick TRON P 2026-03-01T00:00:11.319Z
    pick JAWB P 2026-03-01T00:00:13.089Z
    """
  with_inputs(given, () => {
    expect run_command("{half_space_inputs} --out new").exit_code == 0
    expect lines_of("new/catalog.txt")[0].ends_with(" 40")
    expect lines_of("new/events.csv")[1].ends_with(",its depth is at the edge of the tables,0")
  })
}

test "an event that stops short of its best location says so" with scenarios {
  // After 2 of its 20 km, it would lose FAR and have just two stations.
  picks = picks_from(hypocenter(20.0, 0.0, 12.0), ["FAR", "N", "E"])
  with_inputs(synthetic_event(hypocenter(0.0, 0.0, 12.0), picks), synthetic_stations(), () => {
    expect run_command("{half_space_inputs} --out new").exit_code == 0
    row = lines_of("new/events.csv")[1]
    expect row.starts_with("a,relocated,")
    expect row.ends_with(",it may have stopped short because its moves lose picks,0")
  })
}

test "an event that can't leave its place still has its origin time mended" with scenarios {
  // FAR is a meter inside the grid, and the origin is a minute late.
  picks = picks_from(hypocenter(20.0, 0.0, 12.0), ["FAR", "N", "E"])
  given = synthetic_event(hypocenter(1.999, 0.0, 12.0, 1m), picks)
  with_inputs(given, synthetic_stations(), () => {
    expect run_command("{half_space_inputs} --out new").exit_code == 0
    expect lines_of("new/events.csv")[1].starts_with("a,relocated,1,0.000,6,")
  })
}

const seven_picks: List<Text> = [
  "RIDG P 02.464", "RIDG S 04.224", "COSO P 07.141", "TRON P 03.099", "TRON S 05.313",
  "JAWB P 10.805", "GARL P 05.987",
]

test "an event just above the tables starts from their top" with scenarios {
  with_inputs(event_at(1, "-0.2", seven_picks + ["AFAR P 42.146"]), () => {
    expect run_command("{coarse_inputs} --out new")
      == CommandResult { stdout: "1 event: 1 relocated, 0 kept, 1 pick skipped\n" }
    expect verdicts_in("new") == [relocated_from_top]
    expect lines_of("new/skipped_picks.csv")[1]
      == "ev1,AFAR,P,start,254.535,0.000,it's outside the table's grid"
  })
}

test "an event is kept if it's over 5 km above the tables, or below them" with scenarios {
  given = event_at(1, "-5", seven_picks)
    + event_at(2, "-5.001", seven_picks)
    + event_at(3, "40.001", seven_picks)
  with_inputs(given, () => {
    expect run_command("{coarse_inputs} --out new")
      == CommandResult { stdout: "3 events: 1 relocated, 2 kept, 14 picks skipped\n" }
    expect verdicts_in("new") == [relocated_from_top, kept_outside, kept_outside]
  })
}

test "an event's top is that of its own picks' tables" with scenarios {
  // P begins at a depth of 0, and S at 2 km.
  p_picks = p_picks_of(seven_picks)
  picks = p_picks + ["RIDG S 04.203", "TRON S 05.297"]
  given = event_at(1, "-3", picks) + event_at(2, "-3.5", picks) + event_at(3, "-3.5", p_picks)
  with_inputs(given, () => {
    expect run_command("catalog stations testdata/staggered --out new")
      == CommandResult { stdout: "3 events: 2 relocated, 1 kept, 7 picks skipped\n" }
    expect verdicts_in("new") == [relocated_from_top, kept_outside, relocated_from_top]
  })
}

test "an event that's kept after starting at the top hasn't moved" with scenarios {
  with_inputs(event_at(1, "-1", three_picks), () => {
    expect run_command("{coarse_inputs} --out new")
      == CommandResult { stdout: "1 event: 0 relocated, 1 kept, 0 picks skipped\n" }
    expect verdicts_in("new") == [
      "kept: it needs travel times for 4 picks from 3 stations; it started at the top of the tables",
    ]
    expect lines_of("new/events.csv")[1].starts_with("ev1,kept,0,0.000,3,")
    expect read_file("new/catalog.txt") == read_file("catalog")
  })
}

// The depths in meters that each phase's table covers, in testdata/staggered.
table depths_of(phase: Str) -> (Int, Int)? {
  "P"  => (0, 40_000)
  "S"  => (2000, 40_000)
  "Pg" => (8300, 30_000)
  "Sg" => (-2000, 1500)
  else => none
}

// A plain model of the depth that an event starts from. It's none if that's outside the tables.
fn plain_start(meters: Int, phases: [Str]) -> Int? {
  ranges = phases.filter_map(phase => depths_of(phase))
  if ranges.is_empty() or ranges.any(((top, bottom)) => top <= meters <= bottom) { return meters }
  if ranges.any(((top, _)) => meters > top) { return none }
  for depth in meters..=meters + 5000 {
    if ranges.all(((top, bottom)) => top <= depth <= bottom) { return depth }
  }

  none
}

fn in_km(meters: Int) -> Text { (F64(meters) / 1000.0).to_fixed(3) }

test "at any depth, an event fares just as one that's listed at its start" with scenarios {
  phases: List<Str> = [each("P", "S", "Pg", "Sg"), each("P", "Sg", "Lg")]
  meters = each(-2000, 0, 1500, 2000, 8300, 40_000) + each(-5001, -5000, -1, 0, 1)
  picks = seven_picks.map(pick => {
    if pick.contains(" P ") {
      pick.replace(" P ", " {phases[0]} ")
    } else {
      pick.replace(" S ", " {phases[1]} ")
    }
  })

  with_inputs(event_at(1, in_km(meters), picks), () => {
    expect run_command("catalog stations testdata/staggered --out new").exit_code == 0
    var row = columns_of_first_event("new")
    if row[1] == "kept" {
      expect read_file("new/catalog.txt") == read_file("catalog") and row[3] == "0.000"
    }

    start = plain_start(meters, phases) else {
      expect verdicts_in("new") == [kept_outside]
      return
    }

    write_file("listed", event_at(1, in_km(start), picks))
    expect run_command("listed stations testdata/staggered --out twin").exit_code == 0
    expect read_file("new/stations.csv") == read_file("twin/stations.csv")
    expect read_file("new/skipped_picks.csv") == read_file("twin/skipped_picks.csv")

    var expected = columns_of_first_event("twin")
    expect not expected[8].contains("outside the tables") and not expected[8].contains("started")
    if start != meters {
      if not expected[8].is_empty() { expected[8].add("; ") }
      expected[8].add("it started at the top of the tables")
    }

    if expected[1] == "relocated" {
      expect read_file("new/catalog.txt") == read_file("twin/catalog.txt")
      from = first_hypocenter_in("catalog")
      to = first_hypocenter_in("new/catalog.txt")
      expected[3] = from.place.route_to(to.place).distance.hypot(to.depth - from.depth).to_fixed(3)
    }

    expect row == expected
  })
}

test "a repeated pick doesn't count toward the four that an event needs" with scenarios {
  (extra, skipped): (List<Text>, Str) = each(
    (["TRON P 03.099"], "0 picks"),
    (["TRON P 03.139", "RIDG P 02.434", "AFAR P 42.146"], "1 pick"),
  )
  with_inputs(event_at(1, "12", three_picks + extra), () => {
    expect run_command("{coarse_inputs} --out new")
      == CommandResult { stdout: "1 event: 0 relocated, 1 kept, {skipped} skipped\n" }
    expect verdicts_in("new") == [kept_with_too_few]
    expect read_file("new/catalog.txt") == read_file("catalog")
  })
}

test "a repeat of one of four different picks still counts in the reports" with scenarios {
  given = event_at(1, "12", three_picks + ["TRON S 05.313", "TRON P 03.099"])
  with_inputs(given, () => {
    expect run_command("{coarse_inputs} --out new")
      == CommandResult { stdout: "1 event: 1 relocated, 0 kept, 0 picks skipped\n" }
    expect columns_of_first_event("new")[4] == "5"
  })
}

test "two codes at one site count as one station, but each has its row" with scenarios {
  listed = "00.300 35.6 -117.93 10"
  two_sites: List<Text> = [
    "RIDG P 04.872", "RIDG S 08.352", "RID2 P 04.872", "RID2 S 08.352", "TRON P 09.366",
    "TRON S 16.055",
  ]
  given = event_from(1, listed, two_sites)
    + event_from(2, listed, ["RIDG P 04.872", "RID2 P 04.872", "TRON P 09.366", "COSO P 06.850"])
    + event_from(3, listed, ["RIDG P 04.872", "RID2 S 08.352", "TRON P 09.366", "COSO P 06.850"])
  with_inputs(given, "{example_stations}RID2 35.620 -117.670\n", () => {
    expect run_command("{half_space_inputs} --out new")
      == CommandResult { stdout: "3 events: 1 relocated, 2 kept, 0 picks skipped\n" }
    expect verdicts_in("new") == [kept_with_too_few, kept_with_too_few, "relocated: "]
    rows = lines_of("new/stations.csv")
    expect rows[1].starts_with("RIDG,4,0,") and rows[8].starts_with("RID2,4,0,")
  })
}

test "a wrong pick is rejected, and every report says so" with scenarios {
  with_inputs(event_at(1, "12", ten_with_one_wrong() + ["AFAR P 42.146"]), () => {
    expect run_command("{coarse_inputs} --out new --max-residual 0.5")
      == CommandResult { stdout: "1 event: 1 relocated, 0 kept, 1 pick skipped, 1 rejected\n" }
    expect lines_of("new/catalog.txt")[1..] == lines_of("catalog")[1..]

    expect lines_of("new/catalog.txt")[0]
      == "event ev1 2026-01-01T01:00:00.000Z 35.69999 -117.55 8 M2.1"
    expect lines_of("new/events.csv")[1] == "ev1,relocated,3,6.339,9,25.846037,0.000001,42,,1"
    expect lines_of("new/stations.csv")[3] == "TRON,1,0,-0.3670,0.3670,0.0002,0.0002,1"
    rows = lines_of("new/picks.csv")
    expect rows[5] == "ev1,TRON,P,6,18.016,2.4530,3.0004,rejected"
    expect rows[6] == "ev1,TRON,S,7,18.016,-0.3670,0.0002,used"
    expect rows[11] == "ev1,AFAR,P,12,252.874,,,skipped"

    expect run_command("{coarse_inputs} --out plain")
      == CommandResult { stdout: "1 event: 1 relocated, 0 kept, 1 pick skipped\n" }
  })
}

fn expect_summary(max_residual: Str, summary: Str) {
  expect run_command("{coarse_inputs} --out new --max-residual {max_residual}")
    == CommandResult { stdout: "{summary}\n" }
}

test "picks that are a minute and two seconds wrong are both rejected" with scenarios {
  given = event_at(1, "12", retimed(ten_picks, ["COSO P 67.239", "JAWB S 16.633"]))
  with_inputs(given, () => {
    expect_summary("0.5", "1 event: 1 relocated, 0 kept, 0 picks skipped, 2 rejected")
    expect rejected_in("new") == ["ev1 COSO P 4", "ev1 JAWB S 9"]
  })
}

test "the wrong pick is rejected though a good one has the largest residual" with scenarios {
  picks = ten_picks.filter(pick => not pick.starts_with("COSO"))
  with_inputs(event_at(1, "12", retimed(picks, ["TRON S 08.696"])), () => {
    expect_summary("0.3", "1 event: 1 relocated, 0 kept, 0 picks skipped, 1 rejected")
    expect rejected_in("new") == ["ev1 TRON S 5"]
  })
}

test "a pick only goes if five different pairs are left" with scenarios {
  five = p_picks_of(ten_picks)
  wrong = retimed(five, ["JAWB P 13.869"])
  given = event_at(1, "12", wrong)
    + event_at(2, "12", wrong[..1] + ["RIDG S 04.703"] + wrong[1..])
    + event_at(3, "12", five + ["RIDG P 05.743"])
  with_inputs(given, () => {
    expect_summary("0.3", "3 events: 3 relocated, 0 kept, 0 picks skipped, 2 rejected")
    expect rejected_in("new") == ["ev2 JAWB P 12", "ev3 RIDG P 20"]
    expect verdicts_in("new") == [
      "relocated: its depth is at the edge of the tables; it has residuals over the limit",
      "relocated: ",
      "relocated: ",
    ]
  })
}

test "a pick that's marked keep stays, and its event has a warning" with scenarios {
  given = event_at(1, "12", retimed(ten_picks, ["TRON P 06.323 keep"]))
    + event_at(2, "12", ten_with_one_wrong())
  with_inputs(given, () => {
    expect_summary("1.5", "2 events: 2 relocated, 0 kept, 0 picks skipped, 1 rejected")
    expect rejected_in("new") == ["ev2 TRON P 17"]
    expect verdicts_in("new") == ["relocated: it has residuals over the limit", "relocated: "]
  })
}

test "an event may leave the location that a wrong pick had pulled it to" with scenarios {
  given = event_from(1, "00.487 35.69222 -117.57618 7.023", ten_with_one_wrong())
  with_inputs(given, () => {
    expect_summary("0.5", "1 event: 1 relocated, 0 kept, 0 picks skipped, 1 rejected")
    expect lines_of("new/catalog.txt")[0]
      == "event ev1 2026-01-01T01:00:00.000Z 35.69999 -117.55 8 M2.1"
  })
}

test "an event that's right without its wrong pick is kept" with scenarios {
  given = event_from(1, "00.000 35.69999 -117.55 8", ten_with_one_wrong())
  with_inputs(given, () => {
    expect_summary("0.5", "1 event: 0 relocated, 1 kept, 0 picks skipped, 1 rejected")
    expect verdicts_in("new") == [kept_with_no_better_move]
    expect read_file("new/catalog.txt") == read_file("catalog")
    expect lines_of("new/picks.csv")[5] == "ev1,TRON,P,6,18.016,3.0004,3.0004,rejected"
  })
}

// These were timed from 35.28 -117.22 10, but AFAR P is five seconds late. It's just outside the
// grid from where the event is listed.
const listed_beyond_afar = "00.000 35.31 -117.24 10"

const picks_with_late_afar: List<Text> = [
  "RIDG P 09.415", "RIDG S 16.139", "TRON P 09.506", "TRON S 16.296", "JAWB P 13.126",
  "JAWB S 22.502", "GARL P 04.362", "GARL S 07.477", "AFAR P 38.099",
]

test "a wrong pick that's just outside the grid at the start is the one to go" with scenarios {
  with_inputs(event_from(1, listed_beyond_afar, picks_with_late_afar), () => {
    expect run_command("{half_space_inputs} --out new --max-residual 0.3")
      == CommandResult { stdout: "1 event: 1 relocated, 0 kept, 0 picks skipped, 1 rejected\n" }
    expect rejected_in("new") == ["ev1 AFAR P 10"]
    found = first_hypocenter_in("new/catalog.txt")
    expect found.place.route_to(Place { latitude: 35.28, longitude: -117.22 }).distance < 0.1
  })
}

test "if that pick is marked keep, no good one goes in its place" with scenarios {
  picks = retimed(picks_with_late_afar, ["AFAR P 38.099 keep"])
  with_inputs(event_from(1, listed_beyond_afar, picks), () => {
    expect run_command("{half_space_inputs} --out new --max-residual 0.3")
      == CommandResult { stdout: "1 event: 0 relocated, 1 kept, 1 pick skipped, 0 rejected\n" }
    expect verdicts_in("new") == [
      "kept: the new location would have a larger sum of squared residuals; it has residuals over the limit",
    ]

    // The reports and the warning still go by the start, where no residual is over two seconds.
    expect run_command("{half_space_inputs} --out loose --max-residual 2").exit_code == 0
    expect run_command("{half_space_inputs} --out plain").exit_code == 0
    expect files_in("loose") == files_in("plain")
  })
}

test "the warning about residuals comes just before the note about the top" with scenarios {
  with_inputs(event_at(1, "-1", three_picks), () => {
    expect_summary("0.5", "1 event: 0 relocated, 1 kept, 0 picks skipped, 0 rejected")
    expect verdicts_in("new") == [
      "kept: it needs travel times for 4 picks from 3 stations; it has residuals over the limit; it started at the top of the tables",
    ]
  })
}

test "the limit on iterations is for each relocation" with scenarios {
  with_inputs(event_at(1, "12", ten_with_one_wrong()), () => {
    expect run_command("{coarse_inputs} --out new --max-residual 0.5 --max-iterations 2").exit_code
      == 0
    expect rejected_in("new") == ["ev1 TRON P 6"] and columns_of_first_event("new")[2] == "2"
    expect verdicts_in("new") == ["relocated: it reached the limit on iterations"]
  })
}

test "a rejected pick's table still sets the start, but no longer limits the depth" with scenarios {
  // P begins at a depth of 0, and S at 2 km.
  picks = picks_from(hypocenter(3.0, 2.0, 0.5))
    .filter(pick => pick.phase == "P")
    .map(pick => Pick { ..pick, is_vouched_for: true })
  wrong = Pick { ..picks[1], phase: "S", time: picks[1].time + 20s, is_vouched_for: false }
  given = synthetic_event(hypocenter(2.0, 1.0, -1.0), picks + [wrong])
  with_inputs(given, synthetic_stations(), () => {
    expect run_command("catalog stations testdata/staggered --out new --max-residual 0.5")
      == CommandResult { stdout: "1 event: 1 relocated, 0 kept, 0 picks skipped, 1 rejected\n" }
    expect rejected_in("new") == ["a N S 7"]

    write_file("listed", synthetic_event(hypocenter(2.0, 1.0, 2.0), picks))
    expect run_command("listed stations testdata/staggered --out twin").exit_code == 0
    expect lines_of("new/catalog.txt")[0] == lines_of("twin/catalog.txt")[0]
    expect columns_of_first_event("new")[4..7] == columns_of_first_event("twin")[4..7]

    // The event ends above the rejected pick's table.
    expect lines_of("new/picks.csv")[6].ends_with(",,rejected")
    [_, skipped] = lines_of("new/skipped_picks.csv") else panic("one pick has no time")
    expect skipped.starts_with("a,N,S,revised,")
      and skipped.ends_with(",it's outside the table's grid")

    // That query is counted, with those of the two relocations.
    expect run_command("catalog stations testdata/staggered --out plain").exit_code == 0
    expect outside_queries_in("new") == outside_queries_in("plain") + outside_queries_in("twin") + 1
  })
}

test "a failure of the library that only costs a rejected pick is reported" with scenarios {
  // E is 66 km from the true location. Its pick pulls the event the other way.
  sim.allow_panics(3)
  var picks = picks_from(hypocenter(0.0, 0.0, 12.0))
  picks[4].time += 20s
  with CallLog = Calls {}, Tables = CrashingLibrary { malformed_rows: [60.0] } {
    with_inputs(synthetic_event(hypocenter(-8.0, 0.0, 12.0), picks), synthetic_stations(), () => {
      run = run_command("{half_space_inputs} --out new --max-residual 0.5")
      expect run.exit_code == 1 and run.stdout == """
        the library crashes on P from 60 to 70 km
        1 event: 1 relocated, 0 kept, 0 picks skipped, 1 rejected

        """
      [_, skipped] = lines_of("new/skipped_picks.csv") else panic("one pick has no time")
      expect skipped.starts_with("a,E,P,revised,")
        and skipped.ends_with(",the library crashes on this part of the table")
    })
  }
}

test "the limit on residuals has to be a finite number above 0" with scenarios {
  with_inputs(() => {
    limit = each("0", "-0", "-0.5", "inf", "NaN", "1e999", "1e-999", "0.5s", "")
    run = run_command("{half_space_inputs} --out new --max-residual={limit}")
    expect run.exit_code == 2 and run.stdout == "" and run.stderr.contains("--max-residual")
    expect read_file("new/catalog.txt") is none
  })
}

// These were timed through testdata/layered, from 35.6 -117.9 13, on the hour.
const layered_picks: List<Text> = [
  "RIDG P 04.290", "RIDG S 07.422", "COSO P 08.301", "COSO S 14.361", "TRON P 08.930",
  "TRON S 15.450", "JAWB P 06.565", "JAWB S 11.358", "GARL P 08.232", "GARL S 14.242",
  "PANA P 15.051", "PANA S 26.038",
]

// Each is the seconds of an origin time, and a location. A search from the first settles at the
// second.
const placeholder = "00.500 35.62 -117.88 0"
const false_minimum = "00.003 35.60377 -117.90135 4.785"

const layered_stations = "{example_stations}PANA 36.10 -117.10\n"
const layered_inputs = "catalog stations testdata/layered"

fn expect_true_location(out: Str) { expect error_in(out, 35.6, -117.9, 13.0) < 0.05 }

test "a trial depth avoids a false minimum, where a good pick would be rejected" with scenarios {
  with_inputs(event_from(1, placeholder, layered_picks), layered_stations, () => {
    expect run_command("{layered_inputs} --out new --max-residual 0.2 --trial-depth 10")
      == CommandResult { stdout: "1 event: 1 relocated, 0 kept, 0 picks skipped, 0 rejected\n" }
    expect_true_location("new")
    expect run_command("{layered_inputs} --out plain --max-residual 0.2")
      == CommandResult { stdout: "1 event: 1 relocated, 0 kept, 0 picks skipped, 1 rejected\n" }
  })
}

// These were timed through testdata/layered, from 35.87 -117.57 2, on the hour.
const shallow_picks: List<Text> = [
  "RIDG P 05.715", "RIDG S 09.887", "COSO P 05.360", "COSO S 09.273", "TRON P 04.238",
  "TRON S 07.332", "JAWB P 13.394", "JAWB S 23.173", "GARL P 09.740", "GARL S 16.851",
]

test "a trial depth doesn't spoil a shallow event that a plain run gets right" with scenarios {
  (origin, limit, ending) =
    each(("00.100", " --max-residual 0.2", ", 0 rejected"), ("00.050", "", ""))
  with_inputs(event_from(1, "{origin} 35.87 -117.57 2", shallow_picks), layered_stations, () => {
    expect run_command("{layered_inputs} --out new --trial-depth 10{limit}")
      == CommandResult { stdout: "1 event: 1 relocated, 0 kept, 0 picks skipped{ending}\n" }
    expect error_in("new", 35.87, -117.57, 2.0) < 0.05
    expect run_command("{layered_inputs} --out plain{limit}").exit_code == 0
    expect files_in("new") == files_in("plain")
  })
}

test "an event leaves a false minimum, and the reports still measure from there" with scenarios {
  with_inputs(event_from(1, false_minimum, layered_picks), layered_stations, () => {
    expect run_command("{layered_inputs} --out new --trial-depth 10")
      == CommandResult { stdout: "1 event: 1 relocated, 0 kept, 0 picks skipped\n" }
    expect_true_location("new")
    expect columns_of_first_event("new")[3].starts_with("8.2")

    expect run_command("{layered_inputs} --out plain").exit_code == 0
    for (name, before) in [("events.csv", 5), ("stations.csv", 4), ("picks.csv", 5)] {
      expect column_in("new/{name}", before) == column_in("plain/{name}", before)
    }
  })
}

test "an event that starts at the trial depth fares as it does without one" with scenarios {
  (listed, depth, counts) = each(
    (false_minimum, "4.785", "0 relocated, 1 kept"),
    (placeholder, "-0", "1 relocated, 0 kept"),
    ("00.500 35.62 -117.88 -0.5", "0", "1 relocated, 0 kept"),
  )
  with_inputs(event_from(1, listed, layered_picks), layered_stations, () => {
    expect run_command("{layered_inputs} --out new --trial-depth {depth}")
      == CommandResult { stdout: "1 event: {counts}, 0 picks skipped\n" }
    expect run_command("{layered_inputs} --out plain").exit_code == 0
    expect files_in("new") == files_in("plain")
  })
}

test "a search begins at the start if a pick's table doesn't reach the trial depth" with scenarios {
  with_inputs(event_from(1, false_minimum, layered_picks), layered_stations, () => {
    expect run_command("catalog stations testdata/shallow_s --out new --trial-depth 10")
      == CommandResult { stdout: "1 event: 0 relocated, 1 kept, 0 picks skipped\n" }
    expect verdicts_in("new") == [kept_with_no_better_move]
    expect outside_queries_in("new") == 6 and lines_of("new/skipped_picks.csv").size == 1
  })
}

test "a trial depth changes neither an event's start nor whether it can move" with scenarios {
  p_picks = p_picks_of(layered_picks)
  one_wrong = retimed(layered_picks, ["TRON P 11.930"])
  events = event_from(1, "00.500 35.62 -117.88 -0.5", one_wrong + ["AFAR P 40.000"])
    + event_from(2, "00.500 35.62 -117.88 60", p_picks)
    + event_from(3, "00.000 35.6 -117.9 12.5", p_picks[..3])
  with_inputs(events, layered_stations, () => {
    expect run_command("{layered_inputs} --out new --max-residual 0.2 --trial-depth 20")
      == CommandResult { stdout: "3 events: 1 relocated, 2 kept, 7 picks skipped, 1 rejected\n" }
    expect_true_location("new")
    expect rejected_in("new") == ["ev1 TRON P 6"]
    expect verdicts_in("new") == [relocated_from_top, kept_outside, kept_with_too_few]
    expect lines_of("new/skipped_picks.csv")[1]
      == "ev1,AFAR,P,start,258.524,0.000,it's outside the table's grid"
    expect lines_of("new/catalog.txt")[1..] == lines_of("catalog")[1..]
  })
}

test "a rejected pick doesn't keep a search from the trial depth" with scenarios {
  // The only S pick is wrong, and its table ends at 8 km.
  p_picks = p_picks_of(layered_picks)
  with_inputs(event_from(1, placeholder, p_picks + ["JAWB S 14.358"]), layered_stations, () => {
    options = "stations testdata/shallow_s --trial-depth 12 --out"
    expect run_command("catalog {options} new --max-residual 0.2").exit_code == 0
    expect rejected_in("new") == ["ev1 JAWB S 8"]
    expect_true_location("new")

    write_file("listed", event_from(1, placeholder, p_picks))
    expect run_command("listed {options} twin").exit_code == 0
    expect lines_of("new/catalog.txt")[0] == lines_of("twin/catalog.txt")[0]
    expect columns_of_first_event("new")[..7] == columns_of_first_event("twin")[..7]
  })
}

test "an event that only goes to the trial depth has its numbers unrounded" with scenarios {
  // One pick is a second early and one is a second late, so no small move gains 0.01%.
  picks = layered_picks + ["RIDG P 03.290", "RIDG P 05.290"]
  with_inputs(event_from(1, "00.000123 35.600001 242.1 0", picks), layered_stations, () => {
    expect run_command("{layered_inputs} --out new --trial-depth 13.0001").exit_code == 0
    expect lines_of("new/catalog.txt")[0]
      == "event ev1 2026-01-01T01:00:00.000123Z 35.600001 242.1 13.0001 M2.1"
    expect lines_of("new/events.csv")[1].starts_with("ev1,relocated,0,13.000,14,")
  })
}

test "an event is kept if its trial depth leads to a worse place than its start" with scenarios {
  with_inputs(event_from(1, "00.100 35.6 -117.9 13", layered_picks), layered_stations, () => {
    expect run_command("{layered_inputs} --out first").exit_code == 0
    expect run_command("first/catalog.txt stations testdata/layered --out new --trial-depth 0")
      == CommandResult { stdout: "1 event: 0 relocated, 1 kept, 0 picks skipped\n" }
    expect verdicts_in("new") == [kept_with_no_better_move]
    expect read_file("new/catalog.txt") == read_file("first/catalog.txt")
  })
}

test "an event is kept if its trial depth only leads back to its start" with scenarios {
  with_inputs(event_from(1, placeholder, layered_picks), layered_stations, () => {
    options = "stations testdata/layered --trial-depth 10 --out"
    expect run_command("catalog {options} first").exit_code == 0
    expect run_command("first/catalog.txt {options} new").exit_code == 0
    expect verdicts_in("new") == [kept_with_no_better_move]
    expect columns_of_first_event("new")[3] == "0.000"
    expect read_file("new/catalog.txt") == read_file("first/catalog.txt")
  })
}

test "damage at the trial depth is reported, and the search begins at the start" with scenarios {
  picks = picks_from(hypocenter(0.0, 0.0, 12.0))
  with CallLog = Calls {}, Tables = LyingLibrary { lie: :no_time, near: 60.0, top: 30.0 } {
    with_inputs(synthetic_event(hypocenter(1.0, 1.0, 10.0), picks), synthetic_stations(), () => {
      run = run_command("{half_space_inputs} --out new --trial-depth 35")
      expect run.exit_code == 1 and run.stdout == """
        the library gives impossible times for P from 60 to 70 km, at depths of 30 to 40 km
        1 event: 1 relocated, 0 kept, 0 picks skipped

        """
      expect run_command("{half_space_inputs} --out plain").exit_code == 0
      expect files_in("new") == files_in("plain")
    })
  }
}

test "a trial depth has to be a number that some table covers" with scenarios {
  with_inputs(event_from(1, placeholder, layered_picks), layered_stations, () => {
    depth = each("20.001", "-0.001", "nan", "inf", "-inf", "1e999", "10km", "")
    run = run_command("{layered_inputs} --out new --trial-depth={depth}")
    expect run.exit_code == 2 and run.stdout == "" and run.stderr.contains("--trial-depth")
    expect files_in("new").all(file => file is none)
  })
}

test "the help says that the trial depth adds a search" with scenarios {
  with_inputs(() => {
    expect run_command("--help").stdout
      .contains("--trial-depth KM        search from this depth as well as from the start\n")
  })
}

test "any one table will do for the trial depth, even if no pick uses it" with scenarios {
  with_inputs("", () => {
    command = "catalog stations testdata/staggered --out new --trial-depth"
    expect run_command("{command} -2.001")
      == refused("--trial-depth: no table covers a depth of -2.001 km")
    expect run_command("{command} {each("-2", "40")}").exit_code == 0
  })
}

// These were timed through testdata/tenths and testdata/halves, whose depths are 0.1 and 0.5 km
// apart, from 15 km below where the test lists them.
const tenths_picks: List<Text> = [
  "RIDG P 04.293", "RIDG S 07.359", "COSO P 08.287", "COSO S 14.207", "TRON P 08.935",
  "TRON S 15.317", "JAWB P 06.522", "JAWB S 11.181", "GARL P 08.217", "GARL S 14.086",
]

const halves_picks: List<Text> = [
  "RIDG P 03.005", "RIDG S 05.159", "COSO P 06.567", "COSO S 11.254", "TRON P 05.409",
  "TRON S 09.271", "JAWB P 09.881", "JAWB S 16.939", "GARL P 07.313", "GARL S 12.537",
]

test "an event leaves a depth of 0 though the tables' depths are finely spaced" with scenarios {
  (folder, latitude, longitude, picks) =
    each(("tenths", 35.6, -117.9, tenths_picks), ("halves", 35.71, -117.68, halves_picks))
  (limit, ending) = each((" --max-residual 0.2", ", 0 rejected"), ("", ""))
  with_inputs(event_from(1, "00.000 {latitude} {longitude} 0", picks), () => {
    expect run_command("catalog stations testdata/{folder} --out new{limit}")
      == CommandResult { stdout: "1 event: 1 relocated, 0 kept, 0 picks skipped{ending}\n" }
    expect error_in("new", latitude, longitude, 15.0) < 0.2
    expect verdicts_in("new") == ["relocated: "]
  })
}

test "an impossible time is reported, and the results are still written" with scenarios {
  sim.allow_panics(3)
  given = "event a 2026-03-01T00:00:00Z 35.72 -117.67 7\npick RIDG P 2026-03-01T00:00:03Z"
  with_inputs(given, () => {
    run = run_command("catalog stations testdata/damaged --out new")
    expect run.exit_code == 1 and run.stdout == """
      the library gives impossible times for P from 10 to 20 km, at depths of 5 to 10 km
      1 event: 0 relocated, 1 kept, 1 pick skipped

      """
    expect lines_of("new/skipped_picks.csv")[1]
      == "a,RIDG,P,start,11.119,7.000,the library gives an impossible time for this part of the table"
  })
}

test "an answer that doesn't match the grid is reported as damage too" with scenarios {
  with CallLog = Calls {}, Tables = LyingLibrary { lie: each(Lie.all), near: 60.0 } {
    given = "event a 2026-03-01T00:00:00Z 36.2 -117.67 7\npick RIDG P 2026-03-01T00:00:11Z"
    with_inputs(given, () => {
      run = run_command("{half_space_inputs} --out new")
      expect run.exit_code == 1 and run.stdout == """
        the library gives impossible times for P from 60 to 70 km, at depths of 5 to 10 km
        1 event: 0 relocated, 1 kept, 1 pick skipped

        """
    })
  }
}

test "an empty catalog is relocated too" with scenarios {
  with_inputs("", () => {
    expect run_command("{half_space_inputs} --out new")
      == CommandResult { stdout: "0 events: 0 relocated, 0 kept, 0 picks skipped\n" }
    expect read_file("new/catalog.txt") == ""
  })
}

test "bad input is refused, and nothing is written" with scenarios {
  with_inputs(() => {
    expect run_command("missing stations testdata/half_space --out new")
      == refused("missing: no such file or folder")
    expect run_command("stations stations testdata/half_space --out new")
      == refused("stations:2: expected a line that begins with event or pick")
    expect run_command("catalog catalog testdata/half_space --out new")
      == refused("catalog:2: expected a latitude from -90 to 90")
    expect run_command("catalog stations testdata/refused/missing_row --out new")
      == refused("testdata/refused/missing_row: P.tt: there are fewer rows than distances")
    expect read_file("new/catalog.txt") is none
  })
}

test "a relocated event keeps its tabs and blanks, and the file its byte-order mark"
    with scenarios {
  tabbed_picks = pick_lines(
    1,
    [
      "RIDG P 02.721", "RIDG S 04.664", "COSO P 07.237", "COSO S 12.407", "TRON P 03.311",
      "TRON S 05.677", "JAWB P 10.869", "JAWB S 18.632", "GARL P 06.104", "GARL S 10.463",
    ],
    indent: "",
    blank: "\t",
  )
  indented_picks = pick_lines(2, [
    "RIDG P 02.750", "RIDG S 04.713", "COSO P 09.525", "COSO S 16.329", "TRON P 05.789",
    "TRON S 09.924", "JAWB P 08.785", "JAWB S 15.061", "GARL P 04.342", "GARL S 07.443",
  ])
  given = "\u{feff}# Exported with tabs.\n"
    + "event\tev1\t2026-01-01T01:00:00.800Z\t35.73\t-117.51\t12\tM2.1\n{tabbed_picks}"
    + "  event   ev2 2026-01-01T01:59:59.500Z 35.52 -117.64    5  M2.1\n{indented_picks}"
  expected = "\u{feff}# Exported with tabs.\n"
    + "event\tev1\t2026-01-01T01:00:00.000Z\t35.7\t-117.55\t7.997\tM2.1\n{tabbed_picks}"
    + "  event   ev2 2026-01-01T02:00:00.000Z 35.55 -117.60001    12.999  M2.1\n{indented_picks}"
  with_inputs(given, () => {
    expect run_command("{half_space_inputs} --out new")
      == CommandResult { stdout: "2 events: 2 relocated, 0 kept, 0 picks skipped\n" }
    expect read_file("new/catalog.txt") == expected
  })
}

test "a line that isn't UTF-8 is refused by its number" with scenarios {
  with_inputs(() => {
    write_file("stations", concat([example_stations, "PENA 35.1 -117.2 Pe", [0xf1], "as\n"]))
    expect run_command("{half_space_inputs} --out new")
      == refused("stations:9: expected UTF-8 text")
  })
}

test "a catalog whose lines end in CR alone is refused" with scenarios {
  with_inputs(() => {
    write_file("catalog", lines_of("catalog").join("\r"))
    expect run_command("{half_space_inputs} --out new")
      == refused("catalog:1: expected each line to end with LF or CR LF, and not CR alone")
  })
}

table Ending | text: Str {
  lf         | "\n"
  cr_lf      | "\r\n"
  cr_cr_lf   | "\r\r\n"
  lf_cr      | "\n\r"
  cr         | "\r"
}

table Blank | text: Str {
  space     | " "
  spaces    | "   "
  tab       | "\t"
  mixed     | " \t\u{c}\t"
}

table Tail  | text: Str {
  nothing   | ""
  blanks    | " \t"
  magnitude | "\t12  M2.1"
  comment   | "#12  35.73\tPe\u{f1}as"
}

test "however a catalog is laid out, only a relocated event's four words change" (
  has_mark: Bool,
  indent: Blank?,
  blanks: [Blank; 5],
  tail: Tail,
  is_cr_lf: Bool,
  is_id_a_number: Bool,
  has_last_ending: Bool,
) with scenarios {
  head = (if has_mark { "\u{feff}" } else { "" })
    + (indent?.text else "")
    + "event{blanks[0].text}{if is_id_a_number { "35.73" } else { "ev1" }}"

  // The second event is kept.
  later_lines = (pick_lines(1, ten_picks) + event_at(2, "12.0", three_picks)).trim_end()
    .lines()
    .map(line => line.split(' ').list().join(blanks[0].text))
  ending = if is_cr_lf { "\r\n" } else { "\n" }
  rest = tail.text + ending + later_lines.join(ending) + (if has_last_ending { ending } else { "" })

  var given = copy head, expected = copy head
  for at, (old_word, new_word) in [
    ("2026-01-01T01:00:00.800Z", "2026-01-01T01:00:00.000Z"),
    ("35.73", "35.69999"),
    ("-117.51", "-117.55001"),
    ("12", "8"),
  ] {
    given.add(blanks[at + 1].text + old_word)
    expected.add(blanks[at + 1].text + new_word)
  }

  with_inputs(given + rest, () => {
    expect run_command("{coarse_inputs} --out new").exit_code == 0
    expect read_file("new/catalog.txt") == expected + rest
  })
}

type InputFile = catalog | stations

test "however a line ends, the next is never lost without a word" (
  file: InputFile,
  number: u8,
  ending: Ending,
) with scenarios {
  with_inputs(() => {
    expect run_command("{half_space_inputs} --out plain").exit_code == 0
    lines = lines_of("./{file.name}")
    before = 1 + Int(number) % (lines.size - 1)
    write_file(
      "./{file.name}",
      lines[..before].join("\n") + ending.text + lines[before..].join("\n"),
    )

    run = run_command("{half_space_inputs} --out new")
    if ending is :cr {
      expect run.exit_code == 2 and run.stderr.starts_with("relocate: {file.name}:{before}: ")
    } else {
      expect read_file("new/events.csv") == read_file("plain/events.csv")
      expect read_file("new/stations.csv") == read_file("plain/stations.csv")
    }
  })
}

test "whatever is added to a line, a refusal names that line" (
  file: InputFile,
  number: u8,
  added: List<u8>,
) with scenarios {
  with_inputs(() => {
    var lines = lines_of("./{file.name}").map(line => copy line.bytes)
    at = Int(number) % lines.size
    lines[at].extend(added.filter(byte => byte != '\n'))
    write_file("./{file.name}", lines.join("\n"))

    run = run_command("{half_space_inputs} --out new")
    if run.exit_code != 0 {
      expect run.exit_code == 2 and run.stderr.starts_with("relocate: {file.name}:{at + 1}: ")
    }
  })
}

test "whichever call crashes the library, the run gives the same results" with scenarios {
  sim.allow_panics(1)
  (given, options): (Text, Str) = each(
    (example_catalog, ""),
    (event_at(1, "12", ten_with_one_wrong()), " --max-residual 0.5"),
    (example_catalog, " --trial-depth 20"),
  )
  var calls = 0, expected = List<Text?>()
  with CallLog = Calls {}, Tables = CrashingLibrary {} {
    with_inputs(given, () => expected = all_output(options))
    calls = CallLog.count
  }

  with CallLog = Calls {}, Tables = CrashingLibrary { crashing_calls: [each(0..calls)] } {
    with_inputs(given, () => { expect all_output(options) == expected })
    expect CallLog.count > calls
  }
}

// Runs the command, and returns what it printed and saved.
fn all_output(options: Str) -> List<Text?> {
  run = run_command("{half_space_inputs} --out new{options}")
  expect run.exit_code == 0
  [some(run.stdout)] + files_in("new")
}

test "nothing is written if the library keeps crashing as it loads" with scenarios {
  sim.allow_panics(2)
  with CallLog = Calls {}, Tables = CrashingLibrary { crashing_calls: [0, 1] } {
    with_inputs(() => {
      run = run_command("{half_space_inputs} --out new")
      expect run
        == refused("testdata/half_space: the library keeps crashing as it loads the tables")
      expect read_file("new/catalog.txt") is none
    })
  }
}

test "nothing is written if the tables change during the run" with scenarios {
  with_inputs(() => {
    Tables.interpolate.answer_next(Reply { times: List.filled(7, none), checksum: 0 })
    expect run_command("{half_space_inputs} --out new")
      == refused("testdata/half_space: the tables changed during the run")
    expect read_file("new/catalog.txt") is none
  })
}

test "earlier results are never overwritten" with scenarios {
  with_inputs(() => {
    expect run_command("{half_space_inputs} --out new").exit_code == 0
    expect run_command("{half_space_inputs} --out new")
      == refused("new: the folder for the results isn't empty")
  })
}

test "the results can go through a link to an empty folder" with scenarios {
  with_inputs(() => {
    scenarios.main_host()
      .run_function(
        () => {
          io.make_folders("scratch")
          file_details.make_symlink("scratch", "new")
        } catch _ {
          panic("the disk has room")
        }
      )

    expect run_command("{half_space_inputs} --out {each("new", "new/")}").exit_code == 0
    expect lines_of("scratch/events.csv").size == 4
  })
}

test "a failure to save has its own exit code" with scenarios {
  with_inputs(() => {
    expect run_command("{half_space_inputs} --out no/such") == CommandResult {
      exit_code: 3,
      stderr: "relocate: can't save the results: no/such: no such file or folder\n",
    }
  })
}

test "whatever fails, the results are all there or none are" with scenarios {
  with_inputs(() => check_all_or_nothing("{half_space_inputs} --out new"))
}
