// Catalogs and station lists for the tests that run the whole command.
import time
import ../catalog { Pick }
import ../earth { Hypocenter }
import ../synthetic { network }

pub const example_catalog: Str = embed "../../example/catalog.txt"
pub const example_stations: Str = embed "../../example/stations.txt"

// The command's three operands, for each of the usual folders of tables.
pub const half_space_inputs = "catalog stations testdata/half_space"
pub const coarse_inputs = "catalog stations testdata/coarse"

// Each pick is a station, a phase and the seconds past the hour, and may end with "keep".
pub const three_picks: List<Text> = ["RIDG P 02.464", "COSO P 07.141", "TRON P 03.099"]

// These were timed from 35.70 -117.55 8, on the hour.
pub const ten_picks: List<Text> = [
  "RIDG P 02.743", "RIDG S 04.703", "COSO P 07.239", "COSO S 12.409", "TRON P 03.323",
  "TRON S 05.696", "JAWB P 10.869", "JAWB S 18.633", "GARL P 06.104", "GARL S 10.463",
]

// TRON P is three seconds late.
pub fn ten_with_one_wrong() -> List<Text> { retimed(ten_picks, ["TRON P 06.323"]) }

// Each of `changes` takes the place of the pick with its station and phase.
pub fn retimed(take picks: List<Text>, changes: [Text]) -> List<Text> {
  for change in changes {
    [station, phase, ..] = change.words().list() else panic("it's a pick")
    at = picks.find_where(pick => pick.starts_with("{station} {phase} "))
      else panic("there's such a pick")
    picks[at] = change
  }

  picks
}

pub fn p_picks_of(picks: [Text]) -> List<Text> { picks.filter(pick => pick.contains(" P ")) }

// An event among the example's stations, whose ID has its hour. `listed` is its seconds past the
// hour, latitude, longitude and depth, as in "00.800 35.73 -117.51 12".
pub fn event_from(hour: Int, listed: Str, picks: [Text]) -> Text {
  (seconds, some(location)) = listed.cut(' ') else panic("it has four words")
  "event ev{hour} {timestamp(hour, seconds)} {location} M2.1\n{pick_lines(hour, picks)}"
}

// The same, for an event that's listed about 5 km from where most of the picks were timed from.
pub fn event_at(hour: Int, depth: Str, picks: [Text]) -> Text {
  event_from(hour, "00.800 35.73 -117.51 {depth}", picks)
}

pub fn pick_lines(hour: Int, picks: [Text], indent: Str = "  ", blank: Str = " ") -> Text {
  var lines = ""
  for pick in picks {
    var words = pick.words().map(word => copy word)
    words[2] = timestamp(hour, words[2])
    lines.add("{indent}pick{blank}{words.join(blank)}\n")
  }

  lines
}

// It keeps the digits after the point as they're given.
fn timestamp(hour: Int, seconds: Str) -> Text {
  (digits, some(fraction)) = seconds.cut('.') else panic("it has a point")
  whole = digits.to_int() else panic("it's a number")
  "2026-01-01T{hour.zero_pad(2)}:{(whole / 60).zero_pad(2)}:{(whole % 60).zero_pad(2)}.{fraction}Z"
}

// An event on the made-up network, which `synthetic_stations` lists.
pub fn synthetic_event(listed: Hypocenter, picks: [Pick]) -> Text {
  location = "{listed.place.latitude} {listed.place.longitude} {listed.depth.to_fixed(1)}"
  var lines = "event a {time.format(listed.origin)} {location}\n"
  for pick in picks {
    mark = if pick.is_vouched_for { " keep" } else { "" }
    lines.add("pick {pick.station} {pick.phase} {time.format(pick.time)}{mark}\n")
  }

  lines
}

pub fn synthetic_stations() -> Text {
  network().map((code, at) => "{code} {at.latitude} {at.longitude}\n").join("")
}
