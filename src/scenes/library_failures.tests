// Runs in which the library crashes or gives wrong answers.
import sim
import server/scenarios { read_file, run_command }
import ../fake_library { CallLog, Calls, CrashingLibrary, Lie, LyingLibrary }
import ../main { with_inputs }
import ../tables { Reply, Tables }
import ./inputs { event_at, example_catalog, half_space_inputs, ten_with_one_wrong }
import ./outputs { files_in, lines_of, refused }

// Runs the command, and returns what it printed and saved.
fn all_output(options: Str) -> List<Text?> {
  run = run_command("{half_space_inputs} --out new{options}")
  expect run.exit_code == 0
  [some(run.stdout)] + files_in("new")
}

test "an impossible time is reported, and the results are still written" with scenarios {
  sim.allow_panics(3)
  given = "event a 2026-03-01T00:00:00Z 35.72 -117.67 7\npick RIDG P 2026-03-01T00:00:03Z"
  with_inputs(given, () => {
    run = run_command("catalog stations testdata/damaged --out new")
    expect run.exit_code == 1 and run.stdout == """
      the library gives impossible times for P from 10 to 20 km, at depths of 5 to 10 km
      1 event: 0 relocated, 1 kept, 1 pick skipped

      """
    expect lines_of("new/skipped_picks.csv")[1]
      == "a,RIDG,P,start,11.119,7.000,the library gives an impossible time for this part of the table"
  })
}

test "an answer that doesn't match the grid is reported as damage too" with scenarios {
  with CallLog = Calls {}, Tables = LyingLibrary { lie: each(Lie.all), near: 60.0 } {
    given = "event a 2026-03-01T00:00:00Z 36.2 -117.67 7\npick RIDG P 2026-03-01T00:00:11Z"
    with_inputs(given, () => {
      run = run_command("{half_space_inputs} --out new")
      expect run.exit_code == 1 and run.stdout == """
        the library gives impossible times for P from 60 to 70 km, at depths of 5 to 10 km
        1 event: 0 relocated, 1 kept, 1 pick skipped

        """
    })
  }
}

test "whichever call crashes the library, the run gives the same results" with scenarios {
  sim.allow_panics(1)
  (given, options): (Text, Str) = each(
    (example_catalog, ""),
    (event_at(1, "12", ten_with_one_wrong()), " --max-residual 0.5"),
    (example_catalog, " --trial-depth 20"),
  )
  var calls = 0, expected = List<Text?>()
  with CallLog = Calls {}, Tables = CrashingLibrary {} {
    with_inputs(given, () => expected = all_output(options))
    calls = CallLog.count
  }

  with CallLog = Calls {}, Tables = CrashingLibrary { crashing_calls: [each(0..calls)] } {
    with_inputs(given, () => { expect all_output(options) == expected })
    expect CallLog.count > calls
  }
}

test "nothing is written if the library keeps crashing as it loads" with scenarios {
  sim.allow_panics(2)
  with CallLog = Calls {}, Tables = CrashingLibrary { crashing_calls: [0, 1] } {
    with_inputs(() => {
      run = run_command("{half_space_inputs} --out new")
      expect run
        == refused("testdata/half_space: the library keeps crashing as it loads the tables")
      expect read_file("new/catalog.txt") is none
    })
  }
}

test "nothing is written if the tables change during the run" with scenarios {
  with_inputs(() => {
    Tables.interpolate.answer_next(Reply { times: List.filled(7, none), checksum: 0 })
    expect run_command("{half_space_inputs} --out new")
      == refused("testdata/half_space: the tables changed during the run")
    expect read_file("new/catalog.txt") is none
  })
}
