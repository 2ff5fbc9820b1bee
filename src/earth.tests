fn at(latitude: F64, longitude: F64) -> Place { Place { latitude, longitude } }

fn shown(route: Route) -> Text {
  "{route.distance.round_to(2)} km, east {route.east.round_to(2)}, north {route.north.round_to(2)}"
}

test "routes have known lengths and directions" {
  expect shown(at(0.0, 179.5).route_to(at(0.0, -179.5))) == "111.19 km, east 1, north 0"
  expect shown(at(90.0, 0.0).route_to(at(0.0, 0.0))) == "10007.54 km, east 0, north -1"
  expect shown(at(0.0, 0.0).route_to(at(45.0, -90.0))) == "10007.54 km, east -0.71, north 0.71"
  expect shown(at(35.0, -117.0).route_to(at(35.0, -117.0))) == "0 km, east 0, north 0"
}

type Latitude = Int where -90 <= it <= 90
type Longitude = Int where -180 <= it <= 360

test "the route to a moved place is the move" (
  latitude: Latitude,
  longitude: Longitude,
  east: i8,
  north: i8,
) {
  start = at(F64(latitude), F64(longitude))
  end = start.moved(F64(east), F64(north))
  route = start.route_to(end)
  expect (route.distance * route.east - F64(east)).abs() < 1e-6
  expect (route.distance * route.north - F64(north)).abs() < 1e-6
  expect end.latitude.abs() <= 90.0 and end.longitude.abs() <= 180.0
}
