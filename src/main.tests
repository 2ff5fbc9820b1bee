// These tests run the real main on a simulated machine, with the real C library. So do those in
// scenes/, which has a file for each topic.
import file_details
import server/scenarios { CommandResult, check_all_or_nothing, read_file, run_command, write_file }
import ./scenes/inputs { event_at, example_catalog, example_stations, half_space_inputs, ten_picks }
import ./scenes/outputs { files_in, lines_of, refused }

// Runs a scene on a machine that has the command, and files named catalog and stations.
pub fn with_inputs(catalog: Str = example_catalog, stations: Str = example_stations, scene: fn()) {
  scenarios.run(main, autostart: false, () => {
    write_file("catalog", catalog)
    write_file("stations", stations)
    scene()
  })
}

test "relocates the example" with scenarios {
  with_inputs(() => {
    expect run_command("{half_space_inputs} --out new")
      == CommandResult { stdout: "3 events: 2 relocated, 1 kept, 3 picks skipped\n" }

    // The picks were made from 35.70 -117.55 8 at 04:05:06, and 35.55 -117.60 14 at 17:30:00.
    var expected = lines_of("catalog")
    expected[1] = "event ev1 2026-03-01T04:05:05.999Z 35.70197 -117.55117 7.711 M3.1"
    expected[10] = "event ev2 2026-03-02T17:29:59.998Z 35.54916 -117.59817 13.875 M2.4"
    expect lines_of("new/catalog.txt") == expected
    expect read_file("new/events.csv") == """
      event,status,iterations,moved_km,picks,ssr_before,ssr_after,outside_queries,reason,rejected
      ev1,relocated,3,6.475,7,16.172633,0.001888,5,,0
      ev2,relocated,3,10.179,7,11.016350,0.000586,0,,0
      ev3,kept,0,0.000,2,0.438492,0.438492,0,it needs travel times for 4 picks from 3 stations,0

      """
  })
}

test "a second run on the revised catalog changes nothing" with scenarios {
  with_inputs(() => {
    expect run_command("{half_space_inputs} --out first").exit_code == 0
    expect run_command("first/catalog.txt stations testdata/half_space --out second")
      == CommandResult { stdout: "3 events: 0 relocated, 3 kept, 3 picks skipped\n" }
    expect read_file("second/catalog.txt") == read_file("first/catalog.txt")
    expect lines_of("second/events.csv")[1]
      .ends_with(",no move lowers the sum of squared residuals,0")
  })
}

test "an empty catalog is relocated too" with scenarios {
  with_inputs("", () => {
    expect run_command("{half_space_inputs} --out new")
      == CommandResult { stdout: "0 events: 0 relocated, 0 kept, 0 picks skipped\n" }
    expect read_file("new/catalog.txt") == ""
  })
}

test "bad input is refused, and nothing is written" with scenarios {
  with_inputs(() => {
    expect run_command("missing stations testdata/half_space --out new")
      == refused("missing: no such file or folder")
    expect run_command("stations stations testdata/half_space --out new")
      == refused("stations:2: expected a line that begins with event or pick")
    expect run_command("catalog catalog testdata/half_space --out new")
      == refused("catalog:2: expected a latitude from -90 to 90")
    expect run_command("catalog stations testdata/refused/missing_row --out new")
      == refused("testdata/refused/missing_row: P.tt: there are fewer rows than distances")
    expect read_file("new/catalog.txt") is none
  })
}

test "an ID that's repeated is refused" with scenarios {
  with_inputs(event_at(1, "12", ten_picks).repeat(2), () => {
    expect run_command("{half_space_inputs} --out new")
      == refused("catalog:12: an earlier event has the same ID")
    expect files_in("new").all(file => file is none)
  })
}

test "earlier results are never overwritten" with scenarios {
  with_inputs(() => {
    expect run_command("{half_space_inputs} --out new").exit_code == 0
    expect run_command("{half_space_inputs} --out new")
      == refused("new: the folder for the results isn't empty")
  })
}

test "a folder that has any other file is refused too" with scenarios {
  with_inputs(() => {
    write_file("new/notes.txt", "An earlier run.\n")
    expect run_command("{half_space_inputs} --out new")
      == refused("new: the folder for the results isn't empty")
    expect files_in("new").all(file => file is none)
  })
}

test "the results can go through a link to an empty folder" with scenarios {
  with_inputs(() => {
    scenarios.main_host()
      .run_function(
        () => {
          io.make_folders("scratch")
          file_details.make_symlink("scratch", "new")
        } catch _ {
          panic("the disk has room")
        }
      )

    expect run_command("{half_space_inputs} --out {each("new", "new/")}").exit_code == 0
    expect lines_of("scratch/events.csv").size == 4
  })
}

test "a failure to save has its own exit code" with scenarios {
  with_inputs(() => {
    expect run_command("{half_space_inputs} --out no/such") == CommandResult {
      exit_code: 3,
      stderr: "relocate: can't save the results: no/such: no such file or folder\n",
    }

    expect files_in("no/such").all(file => file is none)
  })
}

test "whatever fails, the results are all there or none are" with scenarios {
  with_inputs(() => check_all_or_nothing("{half_space_inputs} --out new"))
}
