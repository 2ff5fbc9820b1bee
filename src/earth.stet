// Places on a spherical Earth.

const radius = 6371.0  // km

// Both are in degrees.
pub data Place { latitude: F64, longitude: F64 }

// Where and when an earthquake began. The depth is in kilometers.
pub data Hypocenter { place: Place, depth: F64, origin: Moment }

// The great circle from one place to another: its length in kilometers, and the unit vector along
// which it sets out. That's zero if the two are the same place.
pub data Route { distance: F64, east: F64, north: F64 }

pub fn Place.route_to(self, other: Place) -> Route {
  (here, there) = (@latitude.to_radians(), other.latitude.to_radians())
  turn = (other.longitude - @longitude).to_radians()
  east = there.cos() * turn.sin()
  north = here.cos() * there.sin() - here.sin() * there.cos() * turn.cos()
  up = here.sin() * there.sin() + here.cos() * there.cos() * turn.cos()

  level = east.hypot(north)
  distance = radius * level.atan2(up)
  if level == 0.0 { return Route { distance, east: 0.0, north: 0.0 } }
  Route { distance, east: east / level, north: north / level }
}

// Goes along a great circle by so many kilometers, even over a pole or the date line. The new
// longitude is from -180 to 180.
pub fn Place.moved(self, east: F64, north: F64) -> Place {
  here = @latitude.to_radians()
  angle = east.hypot(north) / radius
  bearing = east.atan2(north)
  northward = angle.sin() * bearing.cos()

  // The new place as a unit vector, with x on the old meridian and z through the North Pole.
  x = angle.cos() * here.cos() - northward * here.sin()
  y = angle.sin() * bearing.sin()
  z = angle.cos() * here.sin() + northward * here.cos()

  longitude = @longitude + y.atan2(x).to_degrees()
  Place {
    latitude: z.atan2(x.hypot(y)).to_degrees(),
    longitude: longitude - 360.0 * (longitude / 360.0).round(),
  }
}
