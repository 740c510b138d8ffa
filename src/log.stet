// Splits the log's rows into records. A record begins at a keyword, and a scan's record takes in
// every row up to the next one. So the wrapping is never guessed from a count of values, and a
// short sample can't borrow from the one after it.
import ./scans { Scan, Scanner, SensorCount, Time }
import ./tubing { RunNumber }

// `direction` is in degrees. `q` is the wind's dynamic pressure during the run, in pascals.
pub data Header { run: RunNumber, direction: F64, q: F64 }

pub type Entry =
  | scanner(Scanner)
  | header(Header)
  | zero(Scan)
  | sample(Scan)
  | rejected(notice: Text)

// Damage that leaves the meaning of the rest of the log in doubt.
pub data LogError { line: Int, message: Text }

type Kind = scanner | header | zero | sample | stray

table kind_of(keyword: [u8]) -> Kind? {
  "SENSORS" => :scanner
  "RUN"     => :header
  "ZERO"    => :zero
  "SAMPLE"  => :sample
  else      => none
}

// `body` is the text after the keyword.
type Record { kind: Kind, line: Int, body: List<u8>, is_cut_off: Bool }

fn Record.error(self, message: Str) -> LogError { LogError { line: @line, message } }

fn Record.reject(self, reason: Str) -> Entry {
  // The samples after a header that was swallowed would count toward the wrong direction.
  shouted = @body.upper_ascii()
  if not @is_cut_off and (shouted.contains("RUN") or shouted.contains("DIRECTION")) {
    fail @error("this record seems to run into a damaged RUN header")
  }

  noun = if @kind is :sample | :zero { @kind.name } else { "record" }
  :rejected("line {@line}: {noun} rejected: {reason}")
}

fn read_positive(word: [u8]) -> F64? {
  number = try word.to_float()
  if number > 0.0 { number } else { none }
}

fn read_scanner(body: [u8]) -> Scanner? {
  [count, "RANGE", range] = body.words().list() else return none
  Scanner { sensor_count: try SensorCount.of(try count.to_int()), range: try read_positive(range) }
}

fn read_header(body: [u8]) -> Header? {
  [run, "DIRECTION", direction, "Q", q] = body.words().list() else return none
  Header {
    run: try RunNumber.of(try run.to_int()),
    direction: try direction.to_float(),
    q: try read_positive(q),
  }
}

pub type Parser {
  line: Int = 0,
  open: Record? = none,
  scanner: Scanner? = none,
  last_run: RunNumber? = none,
  last_time: Time? = none,
}

pub fn Parser.new() -> Parser { Parser {} }

// Takes the log's next row, and returns the record that it ends, if any. `is_cut_off` says that
// the row has no line ending, so that its last number may have lost some digits.
pub fn Parser.add_row(edit self, row: [u8], is_cut_off: Bool = false) -> Entry? {
  @line += 1
  first_word = row.words().first() else return none
  if first_word.starts_with("#") { return none }

  keyword_kind = kind_of(first_word)
  if keyword_kind is none
      and edit @open is some(record)
      and record.kind is :zero | :sample | :stray {
    record.body.push(' ')
    record.body.extend(row)
    record.is_cut_off = is_cut_off
    return none
  }

  ended = @end_record()
  body = if keyword_kind is none { row } else { row.trim_start()[first_word.size..] }
  @open = Record { kind: keyword_kind else :stray, line: @line, body, is_cut_off }
  ended
}

// Ends the record that's being read, as the end of the log does.
pub fn Parser.end_record(edit self) -> Entry? {
  record = try @open.take()
  if record.is_cut_off { return record.reject("the log ends in the middle of a row") }

  match (record.kind, @scanner) {
    (:scanner, none) => :scanner(@accept_scanner(record))
    (:scanner, some(_)) => fail record.error("the log has a second SENSORS row")
    (_, none) => fail record.error("the log must begin with a SENSORS row")
    (:header, _) => :header(@accept_header(record))
    (:zero | :sample, some(scanner)) => @accept_scan(record, scanner)
    (:stray, _) => record.reject("it doesn't begin with SAMPLE or ZERO")
  }
}

fn Parser.accept_scanner(edit self, record: Record) -> Scanner {
  scanner = read_scanner(record.body)
    else fail record.error("expected SENSORS count RANGE pascals, with both above 0")
  @scanner = scanner
  scanner
}

fn Parser.accept_header(edit self, record: Record) -> Header {
  header = read_header(record.body) else fail record.error(
    "expected RUN number DIRECTION degrees Q pascals, with number and Q above 0"
  )
  if @last_run is some(last) and header.run <= last {
    fail record.error("run {header.run} comes after run {last}")
  }

  @last_run = header.run
  header
}

fn Parser.accept_scan(edit self, record: Record, scanner: Scanner) -> Entry {
  if record.kind is :sample and @last_run is none {
    fail record.error("a sample comes before the first RUN header")
  }

  scan = scanner.read_scan(record.body) catch defect { return record.reject(defect.message()) }

  // Either of the two times could be the wrong one, so rejecting this scan wouldn't be safe.
  if @last_time is some(last) and scan.time <= last {
    fail record.error("time {scan.time} isn't later than the scan before it, at {last}")
  }

  @last_time = scan.time
  if record.kind is :zero { :zero(scan) } else { :sample(scan) }
}
