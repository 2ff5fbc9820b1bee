import sim
import tasks

const sample = """
  # Two events.
  event a 2026-03-01T04:05:06.5Z 35.10 -117.50 8.0  M3.1 # felt
    pick CLC P 2026-03-01T04:05:09.25Z
    pick CLC S 2026-03-01T04:05:11Z emergent

  event b 2026-03-02T00:00:00Z 36 -118 -0.5

  """

fn moment(text: Str) -> Moment { time.parse(text) else panic("that's a time") }

fn moved() -> Hypocenter {
  place = Place { latitude: 35.12345, longitude: -117.0 }
  Hypocenter { place, depth: 7.25, origin: moment("2026-03-01T04:05:05.999Z") }
}

test "reads each event with its picks" {
  [first, second] = Catalog.read(sample).events else panic("there are two events")
  expect first.hypocenter == Hypocenter {
    place: Place { latitude: 35.1, longitude: -117.5 },
    depth: 8.0,
    origin: moment("2026-03-01T04:05:06.5Z"),
  }

  expect first.picks.size == 2
  expect first.picks[1]
    == Pick { station: "CLC", phase: "S", time: moment("2026-03-01T04:05:11Z"), line: 3 }
  expect second.id == "b" and second.hypocenter.depth == -0.5 and second.picks.is_empty()
}

fn is_vouched_for_by(ending: Str) -> Bool {
  catalog = Catalog.read(
    "event a 2026-03-01T04:05:06Z 35 -117 8\npick CLC P 2026-03-01T04:05:09Z{ending}"
  ) catch _ {
    panic("it can be read")
  }

  catalog.events[0].picks[0].is_vouched_for
}

test is_vouched_for_by {
  " keep"          => true
  "\tkeep\r"       => true
  " keep emergent" => true
  " keep# checked" => true
  ""               => false
  " emergent keep" => false
  " # keep"        => false
  " KEEP"          => false
  " keeps"         => false
}

test "a revision changes nothing but the locations of the events that moved" {
  text = sample.replace("\n", each("\n", "\r\n"))
  catalog = Catalog.read(text)
  expect catalog.revised_lines([none, none]).join("\n") == text
  expect catalog.revised_lines([none, moved()]).join("\n") == text.replace(
    "2026-03-02T00:00:00Z 36 -118 -0.5",
    "2026-03-01T04:05:05.999Z 35.12345 -117 7.25",
  )
  expect catalog.revised_lines([moved(), none])[1].trim()
    == "event a 2026-03-01T04:05:05.999Z 35.12345 -117 7.25  M3.1 # felt"
}

type Degrees = F64 where -90.0 <= it <= 90.0

test "a revised location reads back exactly" (latitude: Degrees, longitude: Degrees, meters: i32) {
  hypocenter = Hypocenter {
    ..moved(),
    place: Place { latitude, longitude },
    depth: F64(meters) / 1000.0,
  }

  revised = Catalog.read(sample).revised_lines([hypocenter, none]).join("\n")
  expect Catalog.read(revised).events[0].hypocenter == hypocenter
}

test "a line only gives a hypocenter for its own event" {
  line = "event a 2026-03-01T04:05:05.999Z 35.12345 -117 7.25 M3"
  expect hypocenter_on(line, "a") == moved()
  expect hypocenter_on(line, "b") is none and hypocenter_on("# {line}", "a") is none
}

test "a location that wouldn't read back is never written" {
  sim.allow_panics(1)
  catalog = Catalog.read(sample)
  unreadable = each(
    Hypocenter { ..moved(), depth: F64.nan() },
    Hypocenter { ..moved(), place: Place { latitude: 90.1, longitude: 0.0 } },
    Hypocenter { ..moved(), origin: Moment.from_ms(time.max_millis) + 1s },
  )
  expect tasks.isolated(() => catalog.revised_lines([unreadable, none])) fails tasks.StopReport {
    reason: :panic,
    ..,
  }
}

fn problem_after_event(line: Str) -> Problem? {
  _ = Catalog.read("event a 2026-03-01T04:05:06Z 35 -117 8\n{line}") catch bad {
    expect bad.number == 2
    return bad.problem
  }

  none
}

test problem_after_event {
  "event a 2026-03-01T04:05:06Z 35 -117 8"   => :repeated_event
  "event b 2026-03-01T04:05:06Z 35 -117"     => :not_an_event
  "event b 2026-02-30T04:05:06Z 35 -117 8"   => :bad_time
  "event b 2026-03-01T04:05:06Z 95 -117 8"   => :bad_latitude
  "event b 2026-03-01T04:05:06Z 35 -117 inf" => :bad_depth
  "pick CLC P"                               => :not_a_pick
  "pick CLC P 3.25"                          => :bad_time
  "CLC P 2026-03-01T04:05:09Z"               => :unknown_line
}

expect Catalog.read("pick CLC P 2026-03-01T04:05:09Z") fails BadLine {
  number: 1,
  problem: :pick_first,
}

test "a damaged catalog is refused, or can be revised and read again" (position: u16, byte: u8) {
  var bytes = copy sample.bytes
  bytes[Int(position) % bytes.size] = byte
  catalog = Catalog.read(bytes.utf8_lossy()) catch _ { return }
  moves: List<Hypocenter?> = catalog.events.map(_ => some(moved()))
  revised = Catalog.read(catalog.revised_lines(moves).join("\n"))
  expect revised.events == catalog.events.map(event => Event { ..event, hypocenter: moved() })
}
