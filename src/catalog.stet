// The catalog, in which each event's line is followed by a line for each of its picks:
//
//     event ID TIME LATITUDE LONGITUDE DEPTH
//     pick STATION PHASE TIME [keep]
import time
import ./earth { Hypocenter, Place }
import ./fields { BadLine, Problem }

// The time at which a phase was seen to arrive at a station. `line` counts from 0, as an event's
// does.
pub data Pick { station: Text, phase: Text, time: Moment, line: Size, is_vouched_for: Bool = false }

// `line` is the position of the event's line in the file, from 0.
pub data Event { id: Text, line: Size, hypocenter: Hypocenter, picks: List<Pick> }

// The mark and the lines are kept so that the revised catalog can have every other byte of the
// file.
pub type Catalog {
  pub readonly byte_order_mark: Text,
  pub readonly lines: List<Text>,
  pub readonly events: List<Event>,
}
  // The events are in the file's order, and each knows the line that it was read from.
  claim every at in 0..@events.size {
    every later in at + 1..@events.size { @events[at].line < @events[later].line }
  }
  claim every event in @events { was_read_from(event, @lines) }

spec fn was_read_from(event: Event, lines: [Text]) -> Bool {
  event.line < lines.size
    and identical(hypocenter_on(lines[event.line], event.id), some(event.hypocenter))
}

pub fn Catalog.read(text: Str) -> Catalog {
  claim if succeeds { result.lines == fields.lines(text) }
  claim if succeeds { result.byte_order_mark + result.lines.join("\n") == text }
  claim if succeeds {
    every at, line in result.lines {
      if fields.words(line) is ["event", ..] {
        any event in result.events { event.line == at }
      }
    }
  }

  lines = fields.lines(text)
  var events = List<Event>(), ids = Set<Text>()
  for at, line in lines {
    // Every event so far has been found, on its own line and in the file's order.
    invariant every i in 0..at {
      if fields.words(lines[i]) is ["event", ..] {
        any event in events { event.line == i }
      }
    }

    invariant every event in events { event.line < at and was_read_from(event, lines) }
    invariant every i in 0..events.size {
      every later in i + 1..events.size { events[i].line < events[later].line }
    }

    add_line(edit events, edit ids, at, line) catch problem {
      fail BadLine { number: at + 1, problem }
    }
  }

  Catalog { byte_order_mark: fields.byte_order_mark(text), lines, events }
}

fn add_line(edit events: List<Event>, edit ids: Set<Text>, at: Size, line: Str) {
  words = fields.words(line)
  match words {
    [] => {}
    ["event", id, origin, latitude, longitude, depth, ..] => {
      if ids.has(id) { fail Problem.repeated_event }
      ids.add(id)
      hypocenter = read_hypocenter(origin, latitude, longitude, depth)
      events.push(Event { id, line: at, hypocenter, picks: [] })
    }
    ["pick", station, phase, arrival, ..] => {
      edit event = events.last() else fail Problem.pick_first
      event.picks.push(Pick {
        station,
        phase,
        time: time.parse(arrival) else fail Problem.bad_time,
        line: at,
        is_vouched_for: words is [_, _, _, _, "keep", ..],
      })
    }
    ["event", ..] => fail Problem.not_an_event
    ["pick", ..] => fail Problem.not_a_pick
    else => fail Problem.unknown_line
  }
}

fn read_hypocenter(origin: Str, latitude: Str, longitude: Str, depth: Str) -> Hypocenter {
  Hypocenter {
    origin: time.parse(origin) else fail Problem.bad_time,
    place: fields.read_place(latitude, longitude),
    depth: depth.to_float() else fail Problem.bad_depth,
  }
}

// What a reader would get from a line. Returns none unless it's that event's line.
pub fn hypocenter_on(line: Str, id: Str) -> Hypocenter? {
  ["event", name, origin, latitude, longitude, depth, ..] = fields.words(line) else return none
  if name != id { return none }
  read_hypocenter(origin, latitude, longitude, depth) catch _ { return none }
}

// The lines of the revised catalog. `moves` has each event's new hypocenter, if it has one.
pub fn Catalog.revised_lines(self, moves: [Hypocenter?]) -> List<Text> {
  require moves.size == @events.size

  // No line is added or lost, and the only ones that change are those of events that moved.
  claim result.size == @lines.size
  claim every line in 0..@lines.size {
    result[line] == @lines[line]
      or any at in 0..@events.size { @events[at].line == line and moves[at] is not none }
  }

  // A moved event's line reads back as that event, at its own new hypocenter.
  claim every at, event in @events {
    if moves[at] is some(moved) {
      hypocenter_on(result[event.line], event.id) == moved
    } else {
      result[event.line] == @lines[event.line]
    }
  }

  var revised = copy @lines
  for at, event in @events {
    if moves[at] is some(moved) {
      revised[event.line] = event_line(event.id, moved, @lines[event.line])
    }
  }

  revised
}

// Numbers are written with all of their digits, so the catalog has the very location that was
// tried. Nothing is proved about printing a float, so each line is read back.
fn event_line(id: Str, moved: Hypocenter, old_line: Str) -> Text {
  claim hypocenter_on(result, id) == moved

  Place { latitude, longitude } = moved.place
  line = with_first_words(old_line, [
    "event",
    id,
    time.format(moved.origin),
    "{latitude}",
    "{longitude}",
    "{moved.depth}",
  ])
  if hypocenter_on(line, id) != moved { panic("a revised line doesn't read back") }
  line
}

// Replaces a line's first words, and keeps the blanks before each and all that follows them.
fn with_first_words(old_line: Str, words: List<Text>) -> Text {
  var line = "", rest = old_line
  for at, old_word in fields.words(old_line)[..words.size] {
    blanks = rest.size - rest.trim_start().size
    line.add("{rest[..blanks]}{words[at]}")
    rest = rest[blanks + old_word.size..]
  }

  line + rest
}
