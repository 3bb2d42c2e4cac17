// Reads the source's records, one at a time, from a file or standard input. Input that can't be
// read at all is refused, by failing with its first read's error. Any later trouble is a fault,
// which just ends the source early.
import cli
import io
import system
import ./faults
import ./meaning { Flow }
import ./operator { Fault }
import ./value { BadRecord, Record }

pub type RecordReader {
  reader: io.Reader,
  name: Text,
  line_number: Int = 0,
  has_read: Bool,  // Whether any read has succeeded.
  pub readonly fault: Fault? = none,
  pub readonly given: ProofOnly<List<Record>> = proof_only([]),
  pub readonly has_ended: ProofOnly<Bool> = proof_only(false),
}

// Whether this could be the whole source, as far as it has been read.
pub spec fn RecordReader.may_hold(self, source: Flow) -> Bool {
  if @has_ended {
    source == Flow { records: @given, fault: @fault }
  } else {
    @given.is_prefix_of(source.records)
  }
}

// With `refuse_early`, the first read isn't left to `next`, so that a caller can have unreadable
// input refused before it changes anything.
pub fn RecordReader.new(file: cli.File?, refuse_early: Bool = false) -> RecordReader {
  var reader = io.reader_or_stdin(file?.path())
  reads_now = match kind_of(file) {
    // A folder opens like a file and only fails when it's read, which a run might never need to do.
    some(:folder) => true
    // A pipe can always be read, but may be silent for hours.
    some(:pipe) => false
    else => refuse_early
  }

  if reads_now { _ = reader.fill(1) }
  RecordReader { reader, name: file?.text() else "standard input", has_read: reads_now }
}

// Standard input is described by its name in /dev, where the system allows that.
fn kind_of(file: cli.File?) -> system.FileKind? {
  path: Path = file?.path() else "/dev/stdin"
  found = io.stat(path) catch io.Error { reason: :denied, .. } { none }
  found?.kind
}

// Returns none once the source ends, which a bad line or a failed read makes it do early. It only
// fails if the input can't be read at all.
pub fn RecordReader.next(edit self) -> Record? {
  proved require not @has_ended
  claim if succeeds {
    @has_ended == (result is none)
      and @given == if result is some(record) { old @given + [record] } else { old @given }
  }

  claim if succeeds and RecordReader.read_record failed _ {
    result is none and @fault is some(:source(_))
  }

  record = @read_record() catch failure {
    @fault = :source(match failure {
      BadRecord(bad) => "{@name}:{@line_number}: {bad.reason}"
      io.Error(error) => if @has_read { faults.message_for(error) } else { fail error }
    })

    none
  }

  @has_ended = proof_only(record is none)
  @given = proof_only(if record is some(found) { @given + [found] } else { @given })
  record
}

// Whether a whole line that isn't blank has already arrived, so that `next` won't have to read.
pub fn RecordReader.has_line_ready(self) -> Bool { @reader.buffered().trim_start().has('\n') }

fn RecordReader.read_record(edit self) -> Record? {
  while @reader.read_line() is some(line) {
    @line_number += 1
    @has_read = true
    if not line.trim().is_empty() { return Record.parse(line) }
  }

  none
}
