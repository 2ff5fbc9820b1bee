// How the input files may be laid out, and what the revised catalog keeps of that.
import server/scenarios { CommandResult, read_file, run_command, write_file }
import ../main { with_inputs }
import ./inputs {
  coarse_inputs, event_at, example_stations, half_space_inputs, pick_lines, ten_picks, three_picks,
}
import ./outputs { lines_of, refused }

table Ending | text: Str {
  lf         | "\n"
  cr_lf      | "\r\n"
  cr_cr_lf   | "\r\r\n"
  lf_cr      | "\n\r"
  cr         | "\r"
}

table Blank | text: Str {
  space     | " "
  spaces    | "   "
  tab       | "\t"
  mixed     | " \t\u{c}\t"
}

table Tail  | text: Str {
  nothing   | ""
  blanks    | " \t"
  magnitude | "\t12  M2.1"
  comment   | "#12  35.73\tPe\u{f1}as"
}

type InputFile = catalog | stations

test "a relocated event keeps its tabs and blanks, and the file its byte-order mark"
    with scenarios {
  tabbed_picks = pick_lines(
    1,
    [
      "RIDG P 02.721", "RIDG S 04.664", "COSO P 07.237", "COSO S 12.407", "TRON P 03.311",
      "TRON S 05.677", "JAWB P 10.869", "JAWB S 18.632", "GARL P 06.104", "GARL S 10.463",
    ],
    indent: "",
    blank: "\t",
  )
  indented_picks = pick_lines(2, [
    "RIDG P 02.750", "RIDG S 04.713", "COSO P 09.525", "COSO S 16.329", "TRON P 05.789",
    "TRON S 09.924", "JAWB P 08.785", "JAWB S 15.061", "GARL P 04.342", "GARL S 07.443",
  ])
  given = "\u{feff}# Exported with tabs.\n"
    + "event\tev1\t2026-01-01T01:00:00.800Z\t35.73\t-117.51\t12\tM2.1\n{tabbed_picks}"
    + "  event   ev2 2026-01-01T01:59:59.500Z 35.52 -117.64    5  M2.1\n{indented_picks}"
  expected = "\u{feff}# Exported with tabs.\n"
    + "event\tev1\t2026-01-01T01:00:00.000Z\t35.7\t-117.55\t7.997\tM2.1\n{tabbed_picks}"
    + "  event   ev2 2026-01-01T02:00:00.000Z 35.55 -117.60001    12.999  M2.1\n{indented_picks}"
  with_inputs(given, () => {
    expect run_command("{half_space_inputs} --out new")
      == CommandResult { stdout: "2 events: 2 relocated, 0 kept, 0 picks skipped\n" }
    expect read_file("new/catalog.txt") == expected
  })
}

test "a line that isn't UTF-8 is refused by its number" with scenarios {
  with_inputs(() => {
    write_file("stations", concat([example_stations, "PENA 35.1 -117.2 Pe", [0xf1], "as\n"]))
    expect run_command("{half_space_inputs} --out new")
      == refused("stations:9: expected UTF-8 text")
  })
}

test "a catalog whose lines end in CR alone is refused" with scenarios {
  with_inputs(() => {
    write_file("catalog", lines_of("catalog").join("\r"))
    expect run_command("{half_space_inputs} --out new")
      == refused("catalog:1: expected each line to end with LF or CR LF, and not CR alone")
  })
}

test "however a catalog is laid out, only a relocated event's four words change" (
  has_mark: Bool,
  indent: Blank?,
  blanks: [Blank; 5],
  tail: Tail,
  is_cr_lf: Bool,
  is_id_a_number: Bool,
  has_last_ending: Bool,
) with scenarios {
  head = (if has_mark { "\u{feff}" } else { "" })
    + (indent?.text else "")
    + "event{blanks[0].text}{if is_id_a_number { "35.73" } else { "ev1" }}"

  // The second event is kept.
  later_lines = (pick_lines(1, ten_picks) + event_at(2, "12.0", three_picks)).trim_end()
    .lines()
    .map(line => line.split(' ').list().join(blanks[0].text))
  ending = if is_cr_lf { "\r\n" } else { "\n" }
  rest = tail.text + ending + later_lines.join(ending) + (if has_last_ending { ending } else { "" })

  var given = copy head, expected = copy head
  for at, (old_word, new_word) in [
    ("2026-01-01T01:00:00.800Z", "2026-01-01T01:00:00.000Z"),
    ("35.73", "35.69999"),
    ("-117.51", "-117.55001"),
    ("12", "8"),
  ] {
    given.add(blanks[at + 1].text + old_word)
    expected.add(blanks[at + 1].text + new_word)
  }

  with_inputs(given + rest, () => {
    expect run_command("{coarse_inputs} --out new").exit_code == 0
    expect read_file("new/catalog.txt") == expected + rest
  })
}

test "however a line ends, the next is never lost without a word" (
  file: InputFile,
  number: u8,
  ending: Ending,
) with scenarios {
  with_inputs(() => {
    expect run_command("{half_space_inputs} --out plain").exit_code == 0
    lines = lines_of("./{file.name}")
    before = 1 + Int(number) % (lines.size - 1)
    write_file(
      "./{file.name}",
      lines[..before].join("\n") + ending.text + lines[before..].join("\n"),
    )

    run = run_command("{half_space_inputs} --out new")
    if ending is :cr {
      expect run.exit_code == 2 and run.stderr.starts_with("relocate: {file.name}:{before}: ")
    } else {
      expect read_file("new/events.csv") == read_file("plain/events.csv")
      expect read_file("new/stations.csv") == read_file("plain/stations.csv")
    }
  })
}

test "whatever is added to a line, a refusal names that line" (
  file: InputFile,
  number: u8,
  added: List<u8>,
) with scenarios {
  with_inputs(() => {
    var lines = lines_of("./{file.name}").map(line => copy line.bytes)
    at = Int(number) % lines.size
    lines[at].extend(added.filter(byte => byte != '\n'))
    write_file("./{file.name}", lines.join("\n"))

    run = run_command("{half_space_inputs} --out new")
    if run.exit_code != 0 {
      expect run.exit_code == 2 and run.stderr.starts_with("relocate: {file.name}:{at + 1}: ")
    }
  })
}
