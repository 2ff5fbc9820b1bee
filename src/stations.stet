// The station list, which has a line for each station: CODE LATITUDE LONGITUDE.
import ./earth { Place }
import ./fields { BadLine, Problem }

// Codes whose sites are equal count as one station toward fixing a location. A NaN wouldn't even
// equal itself.
pub type Site = Place where not it.latitude.is_nan() and not it.longitude.is_nan()

pub type Stations = Map<Text, Site>

pub fn read(text: Str) -> Stations {
  var stations = Map<Text, Site>()
  for at, line in fields.lines(text) {
    add_line(edit stations, line) catch problem { fail BadLine { number: at + 1, problem } }
  }

  stations
}

fn add_line(edit stations: Stations, line: Str) {
  words = fields.words(line)
  if words.is_empty() { return }
  [code, latitude, longitude, ..] = words else fail Problem.not_a_station
  if stations.has(code) { fail Problem.repeated_station }
  stations[code] = fields.read_place(latitude, longitude)
}

test "reads stations in order, past comments and extra words" {
  stations =
    read("\u{feff}# code, latitude, longitude\r\nWOR 35.7 -118.2 837m\r\n\nCLC -35.8 242.4#\n")
  expect stations.keys().join(" ") == "WOR CLC"
  expect stations.get("CLC") == Place { latitude: -35.8, longitude: 242.4 }
}

expect read("A 1 2\nB 1") fails BadLine { number: 2, problem: :not_a_station }
expect read("A 1 2\nA 1 2") fails BadLine { number: 2, problem: :repeated_station }
expect read("A -117.5 35.1") fails BadLine { number: 1, problem: :bad_latitude }
expect read("A NaN 0") fails BadLine { number: 1, problem: :bad_latitude }
expect read("A 0 361") fails BadLine { number: 1, problem: :bad_longitude }
