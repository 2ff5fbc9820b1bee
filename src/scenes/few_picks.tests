// Which picks count toward those that an event needs.
import server/scenarios { CommandResult, read_file, run_command }
import ../main { with_inputs }
import ./inputs {
  coarse_inputs, event_at, event_from, example_stations, half_space_inputs, three_picks,
}
import ./outputs { columns_of_first_event, kept_with_too_few, lines_of, verdicts_in }

test "a repeated pick doesn't count toward the four that an event needs" with scenarios {
  (extra, skipped): (List<Text>, Str) = each(
    (["TRON P 03.099"], "0 picks"),
    (["TRON P 03.139", "RIDG P 02.434", "AFAR P 42.146"], "1 pick"),
  )
  with_inputs(event_at(1, "12", three_picks + extra), () => {
    expect run_command("{coarse_inputs} --out new")
      == CommandResult { stdout: "1 event: 0 relocated, 1 kept, {skipped} skipped\n" }
    expect verdicts_in("new") == [kept_with_too_few]
    expect read_file("new/catalog.txt") == read_file("catalog")
  })
}

test "a repeat of one of four different picks still counts in the reports" with scenarios {
  given = event_at(1, "12", three_picks + ["TRON S 05.313", "TRON P 03.099"])
  with_inputs(given, () => {
    expect run_command("{coarse_inputs} --out new")
      == CommandResult { stdout: "1 event: 1 relocated, 0 kept, 0 picks skipped\n" }
    expect columns_of_first_event("new")[4] == "5"
  })
}

test "two codes at one site count as one station, but each has its row" with scenarios {
  listed = "00.300 35.6 -117.93 10"
  two_sites: List<Text> = [
    "RIDG P 04.872", "RIDG S 08.352", "RID2 P 04.872", "RID2 S 08.352", "TRON P 09.366",
    "TRON S 16.055",
  ]
  given = event_from(1, listed, two_sites)
    + event_from(2, listed, ["RIDG P 04.872", "RID2 P 04.872", "TRON P 09.366", "COSO P 06.850"])
    + event_from(3, listed, ["RIDG P 04.872", "RID2 S 08.352", "TRON P 09.366", "COSO P 06.850"])
  with_inputs(given, "{example_stations}RID2 35.620 -117.670\n", () => {
    expect run_command("{half_space_inputs} --out new")
      == CommandResult { stdout: "3 events: 1 relocated, 2 kept, 0 picks skipped\n" }
    expect verdicts_in("new") == [kept_with_too_few, kept_with_too_few, "relocated: "]
    rows = lines_of("new/stations.csv")
    expect rows[1].starts_with("RIDG,4,0,") and rows[8].starts_with("RID2,4,0,")
  })
}

test "longitudes that are 360 degrees apart are two sites" with scenarios {
  picks: List<Text> = ["RIDG P 02.743", "RID2 P 02.743", "TRON P 03.323", "COSO P 07.239"]
  with_inputs(event_at(1, "12", picks), "{example_stations}RID2 35.62 242.33\n", () => {
    expect run_command("{coarse_inputs} --out new")
      == CommandResult { stdout: "1 event: 1 relocated, 0 kept, 0 picks skipped\n" }
  })
}
