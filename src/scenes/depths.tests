// Events that are listed outside the tables' depths, and tables whose depths are finely spaced.
import server/scenarios { CommandResult, read_file, run_command, write_file }
import ../main { with_inputs }
import ./inputs { coarse_inputs, event_at, event_from, p_picks_of, three_picks }
import ./outputs {
  columns_of_first_event, error_in, first_hypocenter_in, kept_outside, lines_of, relocated_from_top,
  verdicts_in,
}

const seven_picks: List<Text> = [
  "RIDG P 02.464", "RIDG S 04.224", "COSO P 07.141", "TRON P 03.099", "TRON S 05.313",
  "JAWB P 10.805", "GARL P 05.987",
]

// The depths in meters that each phase's table covers, in testdata/staggered.
table depths_of(phase: Str) -> (Int, Int)? {
  "P"  => (0, 40_000)
  "S"  => (2000, 40_000)
  "Pg" => (8300, 30_000)
  "Sg" => (-2000, 1500)
  else => none
}

// A plain model of the depth that an event starts from. It's none if that's outside the tables.
fn plain_start(meters: Int, phases: [Str]) -> Int? {
  ranges = phases.filter_map(phase => depths_of(phase))
  if ranges.is_empty() or ranges.any(((top, bottom)) => top <= meters <= bottom) { return meters }
  if ranges.any(((top, _)) => meters > top) { return none }
  for depth in meters..=meters + 5000 {
    if ranges.all(((top, bottom)) => top <= depth <= bottom) { return depth }
  }

  none
}

fn in_km(meters: Int) -> Text { (F64(meters) / 1000.0).to_fixed(3) }

// These were timed through testdata/tenths and testdata/halves, whose depths are 0.1 and 0.5 km
// apart, from 15 km below where the test lists them.
const tenths_picks: List<Text> = [
  "RIDG P 04.293", "RIDG S 07.359", "COSO P 08.287", "COSO S 14.207", "TRON P 08.935",
  "TRON S 15.317", "JAWB P 06.522", "JAWB S 11.181", "GARL P 08.217", "GARL S 14.086",
]

const halves_picks: List<Text> = [
  "RIDG P 03.005", "RIDG S 05.159", "COSO P 06.567", "COSO S 11.254", "TRON P 05.409",
  "TRON S 09.271", "JAWB P 09.881", "JAWB S 16.939", "GARL P 07.313", "GARL S 12.537",
]

test "an event just above the tables starts from their top" with scenarios {
  with_inputs(event_at(1, "-0.2", seven_picks + ["AFAR P 42.146"]), () => {
    expect run_command("{coarse_inputs} --out new")
      == CommandResult { stdout: "1 event: 1 relocated, 0 kept, 1 pick skipped\n" }
    expect verdicts_in("new") == [relocated_from_top]
    expect lines_of("new/skipped_picks.csv")[1]
      == "ev1,AFAR,P,start,254.535,0.000,it's outside the table's grid"
  })
}

test "an event is kept if it's over 5 km above the tables, or below them" with scenarios {
  given = event_at(1, "-5", seven_picks)
    + event_at(2, "-5.001", seven_picks)
    + event_at(3, "40.001", seven_picks)
  with_inputs(given, () => {
    expect run_command("{coarse_inputs} --out new")
      == CommandResult { stdout: "3 events: 1 relocated, 2 kept, 14 picks skipped\n" }
    expect verdicts_in("new") == [relocated_from_top, kept_outside, kept_outside]
  })
}

test "an event's top is that of its own picks' tables" with scenarios {
  // P begins at a depth of 0, and S at 2 km.
  p_picks = p_picks_of(seven_picks)
  picks = p_picks + ["RIDG S 04.203", "TRON S 05.297"]
  given = event_at(1, "-3", picks) + event_at(2, "-3.5", picks) + event_at(3, "-3.5", p_picks)
  with_inputs(given, () => {
    expect run_command("catalog stations testdata/staggered --out new")
      == CommandResult { stdout: "3 events: 2 relocated, 1 kept, 7 picks skipped\n" }
    expect verdicts_in("new") == [relocated_from_top, kept_outside, relocated_from_top]
  })
}

test "an event that's kept after starting at the top hasn't moved" with scenarios {
  with_inputs(event_at(1, "-1", three_picks), () => {
    expect run_command("{coarse_inputs} --out new")
      == CommandResult { stdout: "1 event: 0 relocated, 1 kept, 0 picks skipped\n" }
    expect verdicts_in("new") == [
      "kept: it needs travel times for 4 picks from 3 stations; it started at the top of the tables",
    ]
    expect lines_of("new/events.csv")[1].starts_with("ev1,kept,0,0.000,3,")
    expect read_file("new/catalog.txt") == read_file("catalog")
  })
}

test "at any depth, an event fares just as one that's listed at its start" with scenarios {
  phases: List<Str> = [each("P", "S", "Pg", "Sg"), each("P", "Sg", "Lg")]
  meters = each(-2000, 0, 1500, 2000, 8300, 40_000) + each(-5001, -5000, -1, 0, 1)
  picks = seven_picks.map(pick => {
    if pick.contains(" P ") {
      pick.replace(" P ", " {phases[0]} ")
    } else {
      pick.replace(" S ", " {phases[1]} ")
    }
  })

  with_inputs(event_at(1, in_km(meters), picks), () => {
    expect run_command("catalog stations testdata/staggered --out new").exit_code == 0
    var row = columns_of_first_event("new")
    if row[1] == "kept" {
      expect read_file("new/catalog.txt") == read_file("catalog") and row[3] == "0.000"
    }

    start = plain_start(meters, phases) else {
      expect verdicts_in("new") == [kept_outside]
      return
    }

    write_file("listed", event_at(1, in_km(start), picks))
    expect run_command("listed stations testdata/staggered --out twin").exit_code == 0
    expect read_file("new/stations.csv") == read_file("twin/stations.csv")
    expect read_file("new/skipped_picks.csv") == read_file("twin/skipped_picks.csv")

    var expected = columns_of_first_event("twin")
    expect not expected[8].contains("outside the tables") and not expected[8].contains("started")
    if start != meters {
      if not expected[8].is_empty() { expected[8].add("; ") }
      expected[8].add("it started at the top of the tables")
    }

    if expected[1] == "relocated" {
      expect read_file("new/catalog.txt") == read_file("twin/catalog.txt")
      from = first_hypocenter_in("catalog")
      to = first_hypocenter_in("new/catalog.txt")
      expected[3] = from.place.route_to(to.place).distance.hypot(to.depth - from.depth).to_fixed(3)
    }

    expect row == expected
  })
}

test "an event leaves a depth of 0 though the tables' depths are finely spaced" with scenarios {
  (folder, latitude, longitude, picks) =
    each(("tenths", 35.6, -117.9, tenths_picks), ("halves", 35.71, -117.68, halves_picks))
  (limit, ending) = each((" --max-residual 0.2", ", 0 rejected"), ("", ""))
  with_inputs(event_from(1, "00.000 {latitude} {longitude} 0", picks), () => {
    expect run_command("catalog stations testdata/{folder} --out new{limit}")
      == CommandResult { stdout: "1 event: 1 relocated, 0 kept, 0 picks skipped{ending}\n" }
    expect error_in("new", latitude, longitude, 15.0) < 0.2
    expect verdicts_in("new") == ["relocated: "]
  })
}
