// Splits the log's rows into records. A record begins at a keyword, and a scan's record takes in
// every row up to the next one. So the wrapping is never guessed from a count of values, and a
// short sample can't borrow from the one after it.
import ./scans { Scan, Scanner, SensorCount, Time }
import ./tubing { RunNumber }

// `direction` is in degrees. `q` is the wind's dynamic pressure during the run, in pascals.
pub data Header { run: RunNumber, direction: F64, q: F64 }

pub type Entry =
  | scanner(Scanner)
  | header(Header)
  | zero(Scan)
  | sample(Scan)
  | rejected(notice: Text)

// Damage that leaves the meaning of the rest of the log in doubt.
pub data LogError { line: Int, message: Text }

type Kind = scanner | header | zero | sample | stray

table kind_of(keyword: [u8]) -> Kind? {
  "SENSORS" => :scanner
  "RUN"     => :header
  "ZERO"    => :zero
  "SAMPLE"  => :sample
  else      => none
}

// `body` is the text after the keyword.
type Record { kind: Kind, line: Int, body: List<u8>, is_cut_off: Bool }

fn Record.error(self, message: Str) -> LogError { LogError { line: @line, message } }

const non_letters = ascii_set_where(byte => not byte.is_letter())

// RUN may be stuck to the end of a number, but it doesn't count inside a word such as OVERRUN.
fn is_trace_of_header(word: [u8]) -> Bool {
  shouted = word.upper_ascii()
  shouted.trim_chars(non_letters).starts_with("RUN")
    or shouted.contains("DIRECTION")
    or shouted == "Q"
}

fn Record.reject(self, reason: Str) -> Entry {
  claim if succeeds { result is :rejected(_) }

  // The samples after a header that was swallowed would count toward the wrong direction.
  if not @is_cut_off and @body.words().any(word => is_trace_of_header(word)) {
    fail @error("this record seems to run into a damaged RUN header")
  }

  noun = if @kind is :sample | :zero { @kind.name } else { "record" }
  :rejected("line {@line}: {noun} rejected: {reason}")
}

fn read_positive(word: [u8]) -> F64? {
  number = try word.to_float()
  if number > 0.0 { number } else { none }
}

fn read_scanner(body: [u8]) -> Scanner? {
  [count, "RANGE", range] = body.words().list() else return none
  Scanner { sensor_count: try SensorCount.of(try count.to_int()), range: try read_positive(range) }
}

fn read_header(body: [u8]) -> Header? {
  [run, "DIRECTION", direction, "Q", q] = body.words().list() else return none
  Header {
    run: try RunNumber.of(try run.to_int()),
    direction: try direction.to_float(),
    q: try read_positive(q),
  }
}

// What the entries so far have settled, which later ones have to agree with.
pub data Progress { scanner: Scanner? = none, last_run: RunNumber? = none, last_time: Time? = none }

pub spec fn Progress.after(self, entry: Entry) -> Progress {
  match entry {
    :scanner(scanner) => Progress { ..self, scanner }
    :header(header) => Progress { ..self, last_run: header.run }
    :zero(scan) | :sample(scan) => Progress { ..self, last_time: scan.time }
    :rejected(_) => self
  }
}

spec fn Progress.allows_scan(self, scan: Scan) -> Bool {
  @scanner is some(scanner)
    and scan.pressures.size == scanner.sensor_count
    and not scans.is_blank(scan)
    and (@last_time is not some(last) or last < scan.time)
}

// Whether this entry may come next.
pub spec fn Progress.allows(self, entry: Entry) -> Bool {
  match entry {
    :scanner(_) => @scanner is none
    :header(header) => @scanner is not none and (@last_run else 0) < header.run
    :zero(scan) => @allows_scan(scan)
    :sample(scan) => @allows_scan(scan) and @last_run is not none
    :rejected(_) => true
  }
}

// A scan is made from its own record alone, and is rejected just if that record is bad.
spec fn is_entry_for(entry: Entry, record: Record, scanner: Scanner?) -> Bool {
  if record.is_cut_off { return entry is :rejected(_) }
  match (record.kind, entry) {
    (:scanner, :scanner(_)) | (:header, :header(_)) | (:stray, :rejected(_)) => true
    (:zero, :zero(scan)) | (:sample, :sample(scan)) =>
      scanner is some(known) and known.reads_as(record.body, scan)
    (:zero | :sample, :rejected(_)) => scanner is some(known) and not known.can_read(record.body)
    else => false
  }
}

pub type Parser {
  line: Int = 0,
  open: Record? = none,
  pub readonly progress: Progress = Progress {},
}

pub fn Parser.new() -> Parser { Parser {} }

spec fn is_blank_or_comment(row: [u8]) -> Bool {
  row.word_list().is_empty() or row.word_list()[0].first() == '#'
}

pub spec fn begins_with(row: [u8], keyword: [u8]) -> Bool {
  not row.word_list().is_empty() and row.word_list()[0] == keyword
}

spec fn kind_begun_by(row: [u8]) -> Kind? {
  if begins_with(row, "SENSORS") { return :scanner }
  if begins_with(row, "RUN") { return :header }
  if begins_with(row, "ZERO") { return :zero }
  if begins_with(row, "SAMPLE") { return :sample }
  none
}

// Whether a record of this kind has begun, and hasn't been handed over yet.
pub spec fn Parser.has_open_sample(self) -> Bool { @open?.kind == :sample }
pub spec fn Parser.has_open_header(self) -> Bool { @open?.kind == :header }

spec fn Parser.is_continued_by(self, row: [u8]) -> Bool {
  kind_begun_by(row) is none and @open is some(record) and record.kind is :zero | :sample | :stray
}

// Whether `entry` is what the record that was open in `earlier` has become.
spec fn Parser.has_ended(self, earlier: Parser, entry: Entry?) -> Bool {
  match (earlier.open, entry) {
    (some(record), some(ended)) => is_entry_for(ended, record, earlier.progress.scanner)
    (none, none) => true
    else => false
  }
}

// The entry, if there is one, was allowed next, and has been taken into account.
pub spec fn Parser.has_given(self, earlier: Parser, entry: Entry?) -> Bool {
  given = entry else return identical(@progress, earlier.progress)
  earlier.progress.allows(given) and identical(@progress, earlier.progress.after(given))
}

// Takes the log's next row, and returns the record that it ends, if any. `is_cut_off` says that
// the row has no line ending, so that its last number may have lost some digits.
pub fn Parser.add_row(edit self, row: [u8], is_cut_off: Bool = false) -> Entry? {
  claim if succeeds { @has_given(old self, result) }
  claim if is_blank_or_comment(row) {
    succeeds and result is none and identical(@open, old @open)
  } else if (old self).is_continued_by(row) {
    // A wrapped row's words all go to the record above it, however many that has already.
    succeeds
      and result is none
      and old @open is some(was)
      and @open is some(now)
      and (now.kind, now.line, now.is_cut_off) == (was.kind, was.line, is_cut_off)
      and now.body.word_list() == was.body.word_list() + row.word_list()
  } else if succeeds {
    // A keyword always starts afresh, so no record can shift the next, however bad it is.
    @has_ended(old self, result)
      and @open is some(now)
      and (now.kind, now.line, now.is_cut_off)
        == (kind_begun_by(row) else :stray, @line, is_cut_off)
      and (now.kind is :stray or now.body.word_list() == row.word_list()[1..])
  }

  @line += 1
  first_word = row.words().first() else return none
  if first_word.starts_with("#") { return none }

  keyword_kind = kind_of(first_word)
  if keyword_kind is none
      and edit @open is some(record)
      and record.kind is :zero | :sample | :stray {
    record.body.push(' ')
    record.body.extend(row)
    record.is_cut_off = is_cut_off
    return none
  }

  ended = @end_record()
  body = if keyword_kind is none { row } else { row.trim_start()[first_word.size..] }
  @open = Record { kind: keyword_kind else :stray, line: @line, body, is_cut_off }
  ended
}

// Ends the record that's being read, as the end of the log does.
pub fn Parser.end_record(edit self) -> Entry? {
  claim @open is none and @line == old @line
  claim if succeeds {
    @has_given(old self, result) and @has_ended(old self, result)
  }

  // A good sample, in its proper place, is never a reason to refuse the log.
  claim if old @open is some(ending)
      and ending.kind is :sample
      and old @progress.scanner is some(known) {
    every scan: Scan {
      if not ending.is_cut_off
          and known.reads_as(ending.body, scan)
          and (old @progress).allows(:sample(scan)) {
        succeeds
      }
    }
  }

  record = try @open.take()
  if record.is_cut_off { return record.reject("the log ends in the middle of a row") }

  match (record.kind, @progress.scanner) {
    (:scanner, none) => :scanner(@progress.accept_scanner(record))
    (:scanner, some(_)) => fail record.error("the log has a second SENSORS row")
    (_, none) => fail record.error("the log must begin with a SENSORS row")
    (:header, _) => :header(@progress.accept_header(record))
    (:zero | :sample, some(scanner)) => @progress.accept_scan(record, scanner)
    (:stray, _) => record.reject("it doesn't begin with SAMPLE or ZERO")
  }
}

fn Progress.accept_scanner(edit self, record: Record) -> Scanner {
  scanner = read_scanner(record.body)
    else fail record.error("expected SENSORS count RANGE pascals, with both above 0")
  @scanner = scanner
  scanner
}

fn Progress.accept_header(edit self, record: Record) -> Header {
  header = read_header(record.body) else fail record.error(
    "expected RUN number DIRECTION degrees Q pascals, with number and Q above 0"
  )
  if @last_run is some(last) and header.run <= last {
    fail record.error("run {header.run} comes after run {last}")
  }

  @last_run = header.run
  header
}

fn Progress.accept_scan(edit self, record: Record, scanner: Scanner) -> Entry {
  // A blank sample has nothing to misplace, so it's only rejected.
  if record.kind is :sample and @last_run is none and not scanner.finds_blank(record.body) {
    fail record.error("a sample comes before the first RUN header")
  }

  scan = scanner.read_scan(record.body) catch defect { return record.reject(defect.message()) }

  // Either of the two times could be the wrong one, so rejecting this scan wouldn't be safe.
  if @last_time is some(last) and scan.time <= last {
    fail record.error("time {scan.time} isn't later than the scan before it, at {last}")
  }

  @last_time = scan.time
  if record.kind is :zero { :zero(scan) } else { :sample(scan) }
}
