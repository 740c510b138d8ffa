const opening = "SENSORS 3 RANGE 500\nRUN 1 DIRECTION 22.5 Q 60\n"

fn parse(text: Str) -> List<Entry> {
  var parser = Parser.new(), entries = List<Entry>()
  rows = text.split('\n').list()
  for at, row in rows {
    if parser.add_row(row, is_cut_off: at == rows.size - 1) is some(entry) { entries.push(entry) }
  }

  if parser.end_record() is some(entry) { entries.push(entry) }
  entries
}

fn after_opening(text: Str) -> List<Entry> { copy parse("{opening}{text}")[2..] }

fn sample(time: Time, pressures: [F64]) -> Entry { :sample(Scan { time, pressures }) }

fn refusal(text: Str) -> Text {
  _ = parse("{text}\n") catch e { return "{e.line}: {e.message}" }
  "accepted"
}

test "a log has a scanner, headers, zeros and samples that wrap" {
  expect parse("# tower\n{opening}ZERO 0 0 0 1\n\n  SAMPLE 1.5 1\n# note\n-2\n  3\n") == [
    :scanner(Scanner { sensor_count: 3, range: 500.0 }),
    :header(Header { run: 1, direction: 22.5, q: 60.0 }),
    :zero(Scan { time: 0, pressures: [0.0, 0.0, 1.0] }),
    sample(1.5, [1.0, -2.0, 3.0]),
  ]
}

// Each item is one of a sample's rows, and gives how many values are on it.
type RowSize = Int where 0 <= it <= 3
type Wrapping = List<RowSize> where it.size <= 3

test "however samples wrap, just those with the right count are kept" (samples: List<Wrapping>) {
  var text = "", expected = List<Scan?>(), value = 0
  for at, wrapping in samples {
    var pressures = List<F64>()
    text += "SAMPLE {at}"
    for row_size in wrapping {
      for _ in 0..row_size {
        value = (value + 1) % 400
        pressures.push(F64(value))
        text += " {value}"
      }

      text += "\n"
    }

    text += "\n"
    expected.push(if pressures.size == 3 { Scan { time: Time(at), pressures } } else { none })
  }

  entries = after_opening(text)
  expect entries.size == expected.size
  for at, entry in entries {
    if expected[at] is some(scan) {
      expect entry == :sample(scan)
    } else {
      expect entry is :rejected(_)
    }
  }
}

test "a lost first row spoils the sample above it, and no other" {
  expect after_opening("  9\nSAMPLE 1 1 2\n 3\n 6\nSAMPLE 3 7 8\n 9\n") == [
    :rejected("line 3: record rejected: it doesn't begin with SAMPLE or ZERO"),
    :rejected("line 4: sample rejected: it has 4 values, not 3"),
    sample(3, [7.0, 8.0, 9.0]),
  ]
}

test "a bad sample says what's wrong with it, and its time doesn't hold up the next" {
  (bad, reason) = each(
    ("9 1", "it has 1 value, not 3"),
    ("9 1\n x 3", "value 2 isn't a number"),
    ("-9 1 2 3", "its time isn't a number of seconds from 0 up"),
  )

  expect after_opening("SAMPLE {bad}\nSAMPLE 2 7 8\n 9\n")
    == [:rejected("line 3: sample rejected: {reason}"), sample(2, [7.0, 8.0, 9.0])]
}

// Scraps that a message might be made of, with some of a header's letters among them.
table Scrap | text: Str {
  over      | "OVER"
  t         | "t"
  run       | "RUN"
  small     | "run"
  q         | "Q"
  digit     | "7"
  dash      | "-"
  point     | "."
}

test "a word that no header has costs only the sample that it's in" (rest: List<Scrap>) {
  word = each("OVER", "t", "[t", "1.#Q_") + rest.map(scrap => scrap.text).join("")
  values = each("{word} 2 3", "1 2\n{word}", "1 2 3 {word}")
  entries = after_opening("SAMPLE 1 {values}\nSAMPLE 2 7 8 9\n")
  expect entries.size == 2 and entries[0] is :rejected(_)
  expect entries[1] == sample(2, [7.0, 8.0, 9.0])
}

test "a SENSORS or RUN row needs each of its words, in order" {
  expect refusal(
    each("SENSORS 3", "SENSORS 3 RANGES 9", "SENSORS 3 RANGE 9 9", "SENSORS 3 RANGE 0")
  ).starts_with("1: expected SENSORS count")
  header = each("2 Q 9 DIRECTION 9", "2 DIRECTION 9", "2 DIRECTION 9 Q 9 9", "2 DIRECTION NaN Q 9")
  expect refusal("{opening}RUN {header}").starts_with("3: expected RUN number")
}

test "a last row with no line ending isn't trusted" {
  expect after_opening(each("ZERO 1 1 2 3", "ZERO 1 1 2\n3", "ZERO 1 1 2 3\nRU"))
    == [:rejected("line 3: zero rejected: the log ends in the middle of a row")]
  expect after_opening("SAMPLE 1 1 2 3\nRUN 2 DIRE") == [
    sample(1, [1.0, 2.0, 3.0]),
    :rejected("line 4: record rejected: the log ends in the middle of a row"),
  ]
}

test "a header that's cut off has no samples to misplace, so the log is kept" {
  expect after_opening("RUN 2 DIRECTION 9 Q 6")
    == [:rejected("line 3: record rejected: the log ends in the middle of a row")]
}

test "a header is kept as it was written" {
  expect after_opening("RUN 7 DIRECTION -382.25 Q 0.125\n")
    == [:header(Header { run: 7, direction: -382.25, q: 0.125 })]
}

test "a damaged header can't send samples to the wrong direction" {
  damaged = each(
    "RUN 2 DIRECTION 9 Q 6",
    "\nRUM 2 DIRECTION 9 Q 6",
    "\nrun 2 direction 9 q 6",
    "RUN 2 DIR",
    " NaNRUN 2 DIRECTION 9 Q 6",
  )

  expect refusal("{opening}SAMPLE 1 1 2 3{damaged}\nSAMPLE 2 1 2 3")
    == "3: this record seems to run into a damaged RUN header"
}

test "whatever stretch of the log is lost, a header with a keyword left is noticed" {
  text = "SAMPLE 1 1 2.5\n -3\nRUN 2 DIRECTION 90 Q 60\nSAMPLE 2 1 2 3\n"
  (from, upto) = (each(9..text.size), each(9..text.size))
  keywords = [(19, "RUN"), (25, "DIRECTION"), (37, " Q ")]
  if from > upto or keywords.all(((at, word)) => from < at + word.size and at < upto) { return }

  entries = parse("{opening}{text[..from]}{text[upto..]}SAMPLE 3 1 2 3\n") catch _ { return }
  expect entries.count(entry => entry is :header(_)) == 2
}

test refusal {
  "RUN 1 DIRECTION 0 Q 1"                 => "1: the log must begin with a SENSORS row"
  "SENSORS 0 RANGE 500"                   => "1: expected SENSORS count RANGE pascals, with both above 0"
  "{opening}SENSORS 3 RANGE 500"          => "3: the log has a second SENSORS row"
  "{opening}RUN 2 DIRECTION 0 Q 0"        => "3: expected RUN number DIRECTION degrees Q pascals, with number and Q above 0"
  "{opening}RUN 1 DIRECTION 0 Q 1"        => "3: run 1 comes after run 1"
  "SENSORS 1 RANGE 9\nSAMPLE 1 1"         => "2: a sample comes before the first RUN header"
  "{opening}ZERO 5 1 2 3\nSAMPLE 5 1 2 3" => "4: time 5.000000 isn't later than the scan before it, at 5.000000"
}
