// A made-up network, and earthquakes whose true locations are known.
import grants
import ./catalog { Pick }
import ./earth { Hypocenter, Place }
import ./fit { Fit }
import ./stations { Stations }
import ./travel_times { TravelTimes }

pub fn tables_in(name: Str) -> TravelTimes { TravelTimes.load(grants.readable("testdata/{name}")) }

pub fn half_space() -> TravelTimes { tables_in("half_space") }

// So many kilometers from the middle of the network.
pub fn place(east: F64, north: F64) -> Place {
  Place { latitude: 35.0, longitude: -117.0 }.moved(east, north)
}

pub fn hypocenter(east: F64, north: F64, depth: F64, late_by: Duration = 0s) -> Hypocenter {
  Hypocenter {
    place: place(east, north),
    depth,
    origin: Moment.from_seconds(1_800_000_000) + late_by,
  }
}

pub fn network() -> Stations {
  Map.of_pairs([
    ("MID", place(3.0, 2.0)),
    ("N", place(0.0, 45.0)),
    ("E", place(66.0, 0.0)),
    ("S", place(10.0, -85.0)),
    ("W", place(-25.0, 0.0)),
    ("FAR", place(-198.0, 0.0)),
  ])
}

// FAR is first, so its picks are at positions 0 and 1.
pub const every_station: List<Text> = ["FAR", "MID", "N", "E", "S", "W"]

// How well a hypocenter explains picks on the network, in uniform rock.
pub fn fit_at(location: Hypocenter, picks: [Pick]) -> Fit {
  var times = half_space()
  Fit.at(location, picks, network(), edit times)
}

// A P and an S pick at each station, timed along straight rays and not by the tables.
pub fn picks_from(truth: Hypocenter, codes: [Text] = ["MID", "N", "E", "S", "W"]) -> List<Pick> {
  var picks = List<Pick>()
  for code in codes {
    station = network().get(code) else panic("it's in the network")
    length = truth.place.route_to(station).distance.hypot(truth.depth)
    for (phase, speed) in [("P", 6.0), ("S", 3.5)] {
      travel = Duration.from_float_seconds(length / speed) else panic("it's a few seconds")
      picks.push(Pick { station: code, phase, time: truth.origin + travel, line: picks.size + 1 })
    }
  }

  picks
}

// The same picks, timed by the tables. Those that are outside them are left out.
pub fn exact_picks(truth: Hypocenter, edit times: TravelTimes) -> List<Pick> {
  rough = picks_from(truth)
  fit = Fit.at(truth, rough, network(), edit times)
  var picks = List<Pick>()
  for at, pick in rough {
    residual = fit.residual(at) else continue
    error = Duration.from_float_seconds(residual) else panic("it's a few seconds")
    picks.push(Pick { ..pick, time: pick.time - error })
  }

  picks
}
