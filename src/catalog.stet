// The catalog, in which each event's line is followed by a line for each of its picks:
//
//     event ID TIME LATITUDE LONGITUDE DEPTH
//     pick STATION PHASE TIME
import time
import ./earth { Hypocenter }
import ./fields { BadLine, Problem }

// The time at which a phase was seen to arrive at a station.
pub data Pick { station: Text, phase: Text, time: Moment }

// `line` is the position of the event's line in the file, from 0.
pub data Event { id: Text, line: Size, hypocenter: Hypocenter, picks: List<Pick> }

// The lines are kept so that the revised catalog can have everything else that was in them.
pub type Catalog { pub readonly lines: List<Text>, pub readonly events: List<Event> }

pub fn Catalog.read(text: Str) -> Catalog {
  lines = fields.lines(text)
  var events = List<Event>(), ids = Set<Text>()
  for at, line in lines {
    add_line(edit events, edit ids, at, line) catch problem {
      fail BadLine { number: at + 1, problem }
    }
  }

  Catalog { lines, events }
}

fn add_line(edit events: List<Event>, edit ids: Set<Text>, at: Size, line: Str) {
  match fields.words(line) {
    [] => {}
    ["event", id, origin, latitude, longitude, depth, ..] => {
      if ids.has(id) { fail Problem.repeated_event }
      ids.add(id)
      hypocenter = Hypocenter {
        origin: time.parse(origin) else fail Problem.bad_time,
        place: fields.read_place(latitude, longitude),
        depth: depth.to_float() else fail Problem.bad_depth,
      }

      events.push(Event { id, line: at, hypocenter, picks: [] })
    }
    ["pick", station, phase, arrival, ..] => {
      edit event = events.last() else fail Problem.pick_first
      event.picks.push(Pick {
        station,
        phase,
        time: time.parse(arrival) else fail Problem.bad_time,
      })
    }
    ["event", ..] => fail Problem.not_an_event
    ["pick", ..] => fail Problem.not_a_pick
    else => fail Problem.unknown_line
  }
}

// The lines of the revised catalog. `moves` has each event's new hypocenter, if it has one.
pub fn Catalog.revised_lines(self, moves: [Hypocenter?]) -> List<Text> {
  require moves.size == @events.size

  // No line is added or lost, and the only ones that change are those of events that moved.
  claim result.size == @lines.size
  claim every line in 0..@lines.size {
    result[line] == @lines[line]
      or any at in 0..@events.size { @events[at].line == line and moves[at] is not none }
  }

  var revised = copy @lines
  for at, event in @events {
    if moves[at] is some(moved) {
      revised[event.line] = event_line(event.id, moved, @lines[event.line])
    }
  }

  revised
}

// Numbers are written with all of their digits, so the catalog has the very location that was
// tried.
fn event_line(id: Str, moved: Hypocenter, old_line: Str) -> Text {
  location = "{moved.place.latitude} {moved.place.longitude} {moved.depth}"
  "event {id} {time.format(moved.origin)} {location}{after_depth(old_line)}"
}

const words_through_depth = 6

// Whatever follows an event's depth, such as a magnitude, a comment or a CR.
fn after_depth(line: Str) -> Str {
  var rest = line
  for word in fields.words(line)[..words_through_depth] { rest = rest.trim_start()[word.size..] }
  rest
}
