// What the reports say of each station, pick and event.
import server/scenarios { CommandResult, read_file, run_command }
import ../main { with_inputs }
import ../synthetic { every_station, hypocenter, picks_from }
import ./inputs {
  coarse_inputs, event_at, half_space_inputs, synthetic_event, synthetic_stations, ten_picks,
}
import ./outputs { lines_of, verdicts_in }

test "summarizes each station, and lists each pick that was skipped" with scenarios {
  with_inputs(() => {
    expect run_command("{half_space_inputs} --out new").exit_code == 0
    expect read_file("new/stations.csv") == """
      station,picks,skipped,mean_before,rms_before,mean_after,rms_after,rejected
      RIDG,5,0,-0.3498,1.7608,-0.0907,0.1986,0
      COSO,2,1,-0.2355,0.7136,0.0080,0.0080,0
      TRON,4,0,-0.3120,0.4012,-0.1222,0.2463,0
      JAWB,2,0,-0.0675,1.6579,-0.0092,0.0152,0
      GARL,3,0,0.3789,1.2866,0.0029,0.0132,0
      AFAR,0,1,,,,,0
      IDLE,0,0,,,,,0

      """
    expect read_file("new/skipped_picks.csv") == """
      event,station,phase,location,distance_km,depth_km,reason
      ev1,AFAR,P,start,254.535,12.000,it's outside the table's grid
      ev1,AFAR,P,revised,253.118,7.711,it's outside the table's grid
      ev2,TEMP,P,start,,5.000,the station isn't in the list
      ev2,TEMP,P,revised,,13.875,the station isn't in the list
      ev3,COSO,Pn,start,29.490,7.000,there's no table for the phase

      """
  })
}

test "lists every pick, and leaves blank what can't be known" with scenarios {
  with_inputs(() => {
    expect run_command("{half_space_inputs} --out new").exit_code == 0
    expect read_file("new/picks.csv") == """
      event,station,phase,line,distance_km,residual_before,residual_after,status
      ev1,RIDG,P,3,14.083,-1.8638,-0.0123,used
      ev1,RIDG,S,4,14.083,-2.5899,0.0113,used
      ev1,COSO,P,5,42.363,-0.9091,0.0076,used
      ev1,TRON,P,6,18.017,-0.5093,0.0229,used
      ev1,TRON,S,7,18.017,-0.3602,-0.0203,used
      ev1,JAWB,P,8,64.739,-1.7240,-0.0213,used
      ev1,GARL,P,9,35.877,-1.3431,0.0126,used
      ev1,AFAR,P,10,253.118,,,skipped
      ev2,RIDG,P,12,10.210,1.2828,-0.0116,used
      ev2,RIDG,S,13,10.210,1.8652,0.0027,used
      ev2,COSO,P,14,55.733,0.4381,0.0085,used
      ev2,TRON,P,15,32.062,0.1132,0.0002,used
      ev2,JAWB,P,16,51.118,1.5890,0.0029,used
      ev2,GARL,P,17,22.209,1.0308,-0.0154,used
      ev2,GARL,S,18,22.209,1.4490,0.0113,used
      ev2,TEMP,P,19,,,,skipped
      ev3,RIDG,P,21,21.810,-0.4435,-0.4435,used
      ev3,TRON,P,22,22.100,-0.4917,-0.4917,used
      ev3,COSO,Pn,23,29.490,,,skipped

      """
  })
}

test "an event that's stopped early says so" with scenarios {
  with_inputs(() => {
    expect run_command("{half_space_inputs} --out new --max-iterations 1").exit_code == 0
    row = lines_of("new/events.csv")[1]
    expect row.starts_with("ev1,relocated,1,")
      and row.ends_with(",it reached the limit on iterations,0")
  })
}

test "picks with no station or no table are skipped, and add no warning" with scenarios {
  with_inputs(event_at(1, "12", ten_picks + ["TEMP P 03.000", "COSO Pn 07.000"]), () => {
    expect run_command("{coarse_inputs} --out new --max-iterations 1")
      == CommandResult { stdout: "1 event: 1 relocated, 0 kept, 2 picks skipped\n" }
    expect verdicts_in("new") == ["relocated: it reached the limit on iterations"]
  })
}

test "the count of iterations is the least limit that gives the same location" with scenarios {
  with_inputs(() => {
    var locations = Set<Text>()
    for limit in 1..=5 {
      expect run_command("{half_space_inputs} --out by{limit} --max-iterations {limit}").exit_code
        == 0
      locations.add(lines_of("by{limit}/catalog.txt")[1])
      expect lines_of("by{limit}/events.csv")[1].starts_with("ev1,relocated,{locations.size},")
    }

    expect locations.size == 3
  })
}

test "an event that would fit worse keeps its line, and is listed with the reason" with scenarios {
  // The better location for the other picks brings a wrong one into the grid.
  var picks = picks_from(hypocenter(0.0, 0.0, 12.0), every_station)
  picks[0].time += 5s
  with_inputs(synthetic_event(hypocenter(3.0, 0.0, 12.0), picks), synthetic_stations(), () => {
    expect run_command("{half_space_inputs} --out new")
      == CommandResult { stdout: "1 event: 0 relocated, 1 kept, 2 picks skipped\n" }
    expect read_file("new/catalog.txt") == read_file("catalog")
    row = lines_of("new/events.csv")[1]
    expect row.starts_with("a,kept,")
      and row.ends_with(",the new location would have a larger sum of squared residuals,0")
    expect lines_of("new/skipped_picks.csv")[1..].join(" ")
      == "a,FAR,P,start,201.000,12.000,it's outside the table's grid a,FAR,S,start,201.000,12.000,it's outside the table's grid"
  })
}

test "an event that ends at the edge of the tables says so" with scenarios {
  // These picks were made from a depth of 60 km.
  given = """
    event deep 2026-03-01T00:00:00Z 35.62 -117.67 30
    pick RIDG P 2026-03-01T00:00:10.000Z
    pick RIDG S 2026-03-01T00:00:17.143Z
    pick COSO P 2026-03-01T00:00:12.621Z
    pick TRON P 2026-03-01T00:00:11.319Z
    pick JAWB P 2026-03-01T00:00:13.089Z
    """
  with_inputs(given, () => {
    expect run_command("{half_space_inputs} --out new").exit_code == 0
    expect lines_of("new/catalog.txt")[0].ends_with(" 40")
    expect lines_of("new/events.csv")[1].ends_with(",its depth is at the edge of the tables,0")
  })
}

test "an event that stops short of its best location says so" with scenarios {
  // After 2 of its 20 km, it would lose FAR and have just two stations.
  picks = picks_from(hypocenter(20.0, 0.0, 12.0), ["FAR", "N", "E"])
  with_inputs(synthetic_event(hypocenter(0.0, 0.0, 12.0), picks), synthetic_stations(), () => {
    expect run_command("{half_space_inputs} --out new").exit_code == 0
    row = lines_of("new/events.csv")[1]
    expect row.starts_with("a,relocated,")
    expect row.ends_with(",it may have stopped short because its moves lose picks,0")
  })
}

test "an event that can't leave its place still has its origin time mended" with scenarios {
  // FAR is a meter inside the grid, and the origin is a minute late.
  picks = picks_from(hypocenter(20.0, 0.0, 12.0), ["FAR", "N", "E"])
  given = synthetic_event(hypocenter(1.999, 0.0, 12.0, 1m), picks)
  with_inputs(given, synthetic_stations(), () => {
    expect run_command("{half_space_inputs} --out new").exit_code == 0
    expect lines_of("new/events.csv")[1].starts_with("a,relocated,1,0.000,6,")
  })
}
