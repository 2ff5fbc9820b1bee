// What the catalog and the station list have in common: lines of words, with comments after a #.
import ./earth { Place }

pub table Problem  | message: Str {
  not_utf8         | "expected UTF-8 text"
  lone_cr          | "expected each line to end with LF or CR LF, and not CR alone"
  not_a_station    | "expected CODE LATITUDE LONGITUDE"
  not_an_event     | "expected event ID TIME LATITUDE LONGITUDE DEPTH"
  not_a_pick       | "expected pick STATION PHASE TIME"
  unknown_line     | "expected a line that begins with event or pick"
  pick_first       | "a pick has to come after its event"
  repeated_station | "an earlier station has the same code"
  repeated_event   | "an earlier event has the same ID"
  bad_latitude     | "expected a latitude from -90 to 90"
  bad_longitude    | "expected a longitude from -180 to 360"
  bad_depth        | "expected a depth in kilometers"
  bad_time         | "expected a time such as 2026-03-01T04:05:06.789Z"
}

pub data BadLine { number: Int, problem: Problem }

// Returns a file's text, if each of its lines can be split into words.
pub fn decode(bytes: [u8]) -> Str {
  var number = 0
  for line in bytes.split('\n') {
    number += 1
    text = line.utf8() else fail BadLine { number, problem: :not_utf8 }

    // What follows a CR in the middle of a line would pass for a comment or extra words.
    if text.trim().has('\r') { fail BadLine { number, problem: :lone_cr } }
  }

  bytes.utf8() else panic("every line is UTF-8")
}

// The mark that a text begins with, or nothing.
pub fn byte_order_mark(text: Str) -> Str {
  if text.starts_with("\u{feff}") { "\u{feff}" } else { "" }
}

// Splits what follows the byte-order mark at each LF.
pub fn lines(text: Str) -> List<Text> {
  claim byte_order_mark(text) + result.join("\n") == text

  body = text.trim_prefix(byte_order_mark(text))
  found: List<Text> = body.split('\n').map(line => copy line)
  proof parts_rejoin(body, found, "\n")
  found
}

pub fn words(line: Str) -> List<Str> { line.cut('#').0.words().list() }

pub fn read_place(latitude_word: Str, longitude_word: Str) -> Place {
  latitude = latitude_word.to_float() else fail Problem.bad_latitude
  longitude = longitude_word.to_float() else fail Problem.bad_longitude
  if not (-90.0 <= latitude <= 90.0) { fail Problem.bad_latitude }
  if not (-180.0 <= longitude <= 360.0) { fail Problem.bad_longitude }
  Place { latitude, longitude }
}
