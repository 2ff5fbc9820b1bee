import ./earth { Place }
import ./synthetic { fit_at, hypocenter, network, picks_from }

test "rejecting leaves five different pairs, from three stations" {
  var picks = picks_from(hypocenter(0.0, 0.0, 12.0), ["N", "E", "W", "W"])
  start = fit_at(hypocenter(-4.0, 3.0, 7.0, 500ms), picks)
  expect leaves_enough([0], start, picks, network())
    and leaves_enough([0, 4, 5], start, picks, network())
  expect not leaves_enough([0, 2], start, picks, network())
    and not leaves_enough([0, 4, 6], start, picks, network())

  // There are still five pairs without N, but just two stations.
  picks[6].phase = "Pn"
  expect leaves_enough([0, 2], start, picks, network())
    and not leaves_enough([0, 1], start, picks, network())
}

test "two codes only count once toward what's left if their places are equal as numbers" {
  picks = picks_from(hypocenter(0.0, 0.0, 12.0), ["N", "E", "W", "S"])
  start = fit_at(hypocenter(-4.0, 3.0, 7.0, 500ms), picks)
  (latitude, is_apart) = each((0.0, false), (-0.0, false), (0.00001, true))
  var stations = network()
  stations["W"] = Place { latitude: 0.0, longitude: 10.0 }
  stations["S"] = Place { latitude, longitude: 10.0 }
  expect leaves_enough([0], start, picks, stations)
  expect leaves_enough([0, each(1, 2)], start, picks, stations) == is_apart
}
