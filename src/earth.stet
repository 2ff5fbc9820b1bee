// Places on a spherical Earth.

// Both are in degrees.
pub data Place { latitude: F64, longitude: F64 }

// Where and when an earthquake began. The depth is in kilometers.
pub data Hypocenter { place: Place, depth: F64, origin: Moment }
