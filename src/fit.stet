// How well one hypocenter explains an event's picks.
import ./catalog { Pick }
import ./earth { Hypocenter, Place, Route }
import ./grid { DepthRange, Grid }
import ./least_squares { Equation, Vector, mean }
import ./stations { Stations }
import ./tables { Query, TravelTime }
import ./travel_times { Lookup, TravelTimes }

// Why a pick has no travel time.
pub table Gap     | message: Str {
  unknown_station | "the station isn't in the list"
  no_table        | "there's no table for the phase"
  outside_grid    | "it's outside the table's grid"
  library_crash   | "the library crashes on this part of the table"
  impossible_time | "the library gives an impossible time for this part of the table"
  set_aside       | "the search isn't using it"
}

pub data Ray { table: Size, seconds: F64, gradient: Vector }
pub type Prediction = ray(Ray) | gap(Gap)

// When a pick was seen, and what the tables say about it.
pub data Reading { arrival: Moment, prediction: Prediction }

// There's a reading for each of the event's picks, in order.
pub data Fit { hypocenter: Hypocenter, readings: List<Reading> }

// Each reading has its own pick's arrival, and the answer to that pick's own query from this
// hypocenter.
pub spec fn Fit.is_true_to(self, picks: [Pick], stations: Stations, times: TravelTimes) -> Bool {
  @readings.size == picks.size and every at in 0..picks.size {
    is_reading_of(@readings[at], picks[at], @hypocenter.place, @hypocenter.depth, stations, times)
  }
}

// Finding more damage doesn't make an earlier fit untrue.
pub proof fn fit_stays_true(
  fit: Fit,
  picks: [Pick],
  stations: Stations,
  earlier: TravelTimes,
  times: TravelTimes,
) {
  require fit.is_true_to(picks, stations, earlier), times.follows(earlier)
  claim fit.is_true_to(picks, stations, times)
}

spec fn is_reading_of(
  reading: Reading,
  pick: Pick,
  place: Place,
  depth: F64,
  stations: Stations,
  times: TravelTimes,
) -> Bool {
  if reading.arrival != pick.time { return false }
  prediction = reading.prediction
  station = stations.get(pick.station) else return prediction is :gap(:unknown_station)
  table = times.grids.find_where(grid => grid.phase == pick.phase)
    else return prediction is :gap(:no_table)
  is_answer_to(
    prediction,
    Query { table, distance: place.route_to(station).distance, depth },
    times,
  )
}

spec fn is_answer_to(prediction: Prediction, query: Query, times: TravelTimes) -> Bool {
  match prediction {
    :ray(ray) => ray.table == query.table and any time: TravelTime {
      identical(time.seconds, ray.seconds) and times.may_answer(query, :found(time))
    }
    :gap(:outside_grid) => times.may_answer(query, :outside_grid)
    :gap(:library_crash) => times.may_answer(query, :failed(:crash))
    :gap(:impossible_time) => times.may_answer(query, :failed(:wrong_answer))
    :gap(:unknown_station | :no_table | :set_aside) => false
  }
}

// The pick has a station and a table, but its distance or the depth is beyond that table's nodes.
pub spec fn is_outside_grid(
  pick: Pick,
  from: Hypocenter,
  stations: Stations,
  grids: [Grid],
) -> Bool {
  station = stations.get(pick.station) else return false
  table = grids.find_where(grid => grid.phase == pick.phase) else return false
  Grid { distances, depths, .. } = grids[table]
  not (distances[0] <= from.place.route_to(station).distance <= distances[distances.size - 1]
    and depths[0] <= from.depth <= depths[depths.size - 1])
}

pub fn Fit.at(
  hypocenter: Hypocenter,
  picks: [Pick],
  stations: Stations,
  edit times: TravelTimes,
) -> Fit {
  claim times.follows(old times)
  claim if succeeds {
    identical(result.hypocenter, hypocenter) and result.is_true_to(picks, stations, times)
  }

  var readings = List<Reading>(), queries = List<Query>(), asked = List<(Size, Route)>()
  for at, pick in picks {
    invariant readings.size == at and asked.size == queries.size
    invariant every i in 0..at { readings[i].arrival == picks[i].time }
    invariant every n in 0..asked.size {
      asked[n].0 < at and is_query_of(queries[n], picks[asked[n].0], hypocenter, stations, times)
    }

    invariant every i in 0..at {
      is_reading_of(readings[i], picks[i], hypocenter.place, hypocenter.depth, stations, times)
        or any n in 0..asked.size { asked[n].0 == i }
    }

    var gap = Gap.unknown_station
    if stations.get(pick.station) is some(station) {
      gap = :no_table
      if times.table_for(pick.phase) is some(table) {
        route = hypocenter.place.route_to(station)
        queries.push(Query { table, distance: route.distance, depth: hypocenter.depth })
        asked.push((at, route))
      }
    }

    // If the pick has a query, its answer replaces this gap below.
    readings.push(Reading { arrival: pick.time, prediction: :gap(gap) })
  }

  for number, lookup in times.look_up(queries) {
    invariant readings.size == picks.size
    invariant every i in 0..picks.size { readings[i].arrival == picks[i].time }
    invariant every i in 0..picks.size {
      is_reading_of(readings[i], picks[i], hypocenter.place, hypocenter.depth, stations, times)
        or any n in number..asked.size { asked[n].0 == i }
    }

    (at, route) = asked[number]
    readings[at].prediction = predict(lookup, queries[number].table, route)
  }

  Fit { hypocenter, readings }
}

spec fn is_query_of(
  query: Query,
  pick: Pick,
  hypocenter: Hypocenter,
  stations: Stations,
  times: TravelTimes,
) -> Bool {
  stations.get(pick.station) is some(station)
    and times.grids.find_where(grid => grid.phase == pick.phase) == query.table
    and identical(query.distance, hypocenter.place.route_to(station).distance)
    and identical(query.depth, hypocenter.depth)
}

fn predict(lookup: Lookup, table: Size, route: Route) -> Prediction {
  match lookup {
    :found(time) => {
      // A move toward the station shortens the distance.
      slope = -time.distance_slope
      gradient = Vector {
        east: slope * route.east,
        north: slope * route.north,
        down: time.depth_slope,
      }

      :ray(Ray { table, seconds: time.seconds, gradient })
    }
    :outside_grid => :gap(:outside_grid)
    :failed(:crash) => :gap(:library_crash)
    :failed(:wrong_answer) => :gap(:impossible_time)
  }
}

// The same fit, as if the picks at some positions had no travel times.
pub fn Fit.without(self, is_set_aside: fn(Size) -> Bool) -> Fit {
  claim identical(result.hypocenter, @hypocenter) and result.readings.size == @readings.size
  claim every at in 0..@readings.size {
    if is_set_aside(at) {
      not result.has_time(at)
    } else {
      identical(result.readings[at], @readings[at])
    }
  }

  var rest = copy self
  for at in 0..@readings.size {
    if is_set_aside(at) { rest.readings[at].prediction = :gap(:set_aside) }
  }

  rest
}

pub spec fn Fit.has_time(self, at: Int) -> Bool {
  0 <= at < @readings.size and @readings[at].prediction is :ray(_)
}

pub spec fn Fit.has_library_fault(self) -> Bool {
  any reading in @readings {
    reading.prediction is :gap(:library_crash | :impossible_time)
  }
}

pub fn Fit.gap(self, at: Size) -> Gap? {
  if @readings[at].prediction is :gap(gap) { gap } else { none }
}

pub fn Fit.count_outside(self) -> Size {
  @readings.count(reading => reading.prediction is :gap(:outside_grid))
}

// How many seconds later the pick was seen than predicted.
pub fn Fit.residual(self, at: Size) -> F64? {
  reading = @readings[at]
  :ray(ray) = reading.prediction else return none
  (reading.arrival - @hypocenter.origin).float_seconds() - ray.seconds
}

// The residuals of the picks that have a travel time, in order.
pub fn Fit.residuals(self) -> List<F64> {
  var residuals = List<F64>()
  for at in 0..@readings.size {
    if @residual(at) is some(residual) { residuals.push(residual) }
  }

  residuals
}

// The squares are added in order of size. Otherwise rounding would break the tie between rejecting
// one copy of a pick and rejecting the other.
pub fn Fit.rms_residual(self) -> F64 {
  squares = @residuals().map(residual => residual * residual)
  mean(squares.sorted_by(square => square)).sqrt()
}

pub fn Fit.equations(self) -> List<Equation> {
  var equations = List<Equation>()
  for at, reading in @readings {
    if reading.prediction is :ray(ray) and @residual(at) is some(residual) {
      equations.push(Equation { residual, gradient: ray.gradient })
    }
  }

  equations
}

// The depths that are covered by every table that gives this fit a travel time.
pub fn Fit.depth_limits(self, grids: [Grid]) -> DepthRange {
  var limits = DepthRange { top: -F64.infinity(), bottom: F64.infinity() }
  for reading in @readings {
    :ray(ray) = reading.prediction else continue
    range = grids[ray.table].depth_range()
    limits.top = max(limits.top, range.top)
    limits.bottom = min(limits.bottom, range.bottom)
  }

  limits
}

// The positions of the picks that have a travel time.
pub fn Fit.timed_picks(self) -> List<Size> {
  claim result == range_list(0, @readings.size).filter(at => @has_time(at))

  var timed = List<Size>()
  for at in 0..@readings.size {
    if @gap(at) is none { timed.push(at) }
  }

  timed
}

// The positions of the picks that have a travel time in both fits.
pub fn Fit.shared_picks(self, other: Fit) -> List<Size> {
  claim result == range_list(0, @readings.size).filter(at => @has_time(at) and other.has_time(at))

  var shared = List<Size>()
  for at in 0..@readings.size {
    if @gap(at) is none and other.gap(at) is none { shared.push(at) }
  }

  shared
}

// Every pick that has a travel time in the other fit has one in this fit too.
pub fn Fit.has_times_of(self, other: Fit) -> Bool {
  require other.readings.size == @readings.size

  claim result == every at in 0..@readings.size {
    if other.has_time(at) { @has_time(at) }
  }

  for at in 0..@readings.size {
    if other.gap(at) is none and @gap(at) is not none { return false }
  }

  true
}

// What the claims mean by a sum of squared residuals: observed less predicted travel time, squared,
// for each of the first `count` picks that has a travel time in both fits.
pub spec fn sum_of_squares(fit: Fit, other: Fit, count: Int) -> F64 {
  if count <= 0 or count > fit.readings.size or count > other.readings.size { return 0.0 }
  earlier = sum_of_squares(fit, other, count - 1)
  reading = fit.readings[count - 1]
  :ray(ray) = reading.prediction else return earlier
  :ray(_) = other.readings[count - 1].prediction else return earlier
  residual = (reading.arrival - fit.hypocenter.origin).float_seconds() - ray.seconds
  earlier + residual * residual
}

// The sum of squared residuals, over the picks that have a travel time in the other fit too.
pub fn Fit.misfit_beside(self, other: Fit) -> F64 {
  require other.readings.size == @readings.size

  claim identical(result, sum_of_squares(self, other, @readings.size))

  var total = 0.0
  for at in 0..@readings.size {
    if @residual(at) is some(residual) and other.gap(at) is none { total += residual * residual }
  }

  total
}

// The sum of squared residuals, over every pick that has a travel time.
pub fn Fit.misfit(self) -> F64 { @misfit_beside(self) }
