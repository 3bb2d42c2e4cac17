// Writes each output to its own file in a folder. A file is partial until the run has ended, and
// only a complete one then takes the place of the old.
import io
import json { Json }
import ./meaning { Flow }
import ./operator { Ending, Fault }
import ./pipeline { Output }
import ./sink { Emitted, Sink }
import ./value { Record }

// All the outputs share this, so that many of them take no more memory than one.
const max_pending_bytes = 1 << 20

// `pending` is the lines that come after the `written_bytes` in the partial file.
type OutputFile {
  output: Text,
  ending: Ending = Ending { count: 0, fault: none },
  written_bytes: Size = 0,
  pending: Text = "",
  given: ProofOnly<List<Record>> = proof_only([]),
}

fn OutputFile.whole_name(self) -> Text { "{@output}.jsonl" }
fn OutputFile.partial_name(self) -> Text { "{@output}.jsonl.partial" }
fn OutputFile.is_complete(self) -> Bool { @ending.fault is none }

// An old partial file is removed and not emptied, since it may be a link to some other file.
fn OutputFile.create(self, folder: io.Folder) {
  folder.remove(@partial_name(), durable: false)
  folder.create_new(@partial_name(), replacing: none).close()
}

// Opens the partial file, and adds the pending lines. Files aren't kept open, since there may be
// more outputs than a process can have open files.
fn OutputFile.write_pending(edit self, folder: io.Folder) -> io.File {
  file = folder.open_to_write(@partial_name(), create: false)
  if file.size() != @written_bytes { fail file.error(:changed) }
  lines = replace(edit @pending, "")
  file.write_at(@written_bytes, lines)
  @written_bytes += lines.size
  file
}

// What became of an output, as a line of the summary.
pub data Outcome is Json { output: Text, file: Text, records: Size, complete: Bool }

fn OutputFile.outcome(self) -> Outcome {
  Outcome {
    output: @output,
    file: if @is_complete() { @whole_name() } else { @partial_name() },
    records: @ending.count,
    complete: @is_complete(),
  }
}

pub unique type OutputFiles { folder: io.Folder, files: List<OutputFile>, pending_bytes: Size = 0 }

// Starts an empty partial file for each output.
pub fn OutputFiles.create(path: Path, outputs: [Output]) -> OutputFiles {
  files = outputs.map(output => OutputFile { output: output.name })
  folder = io.Folder.open_or_create(path)
  for file in files { file.create(folder) }
  OutputFiles { folder, files }
}

pub OutputFiles is Sink {
  spec fn emitted(self) -> Emitted {
    Emitted { flows: @files.map(file => Flow { records: file.given, fault: file.ending.fault }) }
  }

  fn emit(edit self, output: Size, record: Record) fails io.Error {
    json = record.json()
    edit file = @files[output]
    file.pending.add(json)
    file.pending.push('\n')
    file.given = proof_only(file.given + [record])
    file.ending.count += 1
    @pending_bytes += json.size + 1
    if @pending_bytes >= max_pending_bytes { @flush() }
  }

  fn end(edit self, output: Size, fault: Fault?) { @files[output].ending.fault = fault }
}

fn OutputFiles.flush(edit self) {
  for edit file in @files {
    if not file.pending.is_empty() { file.write_pending(@folder).close() }
  }

  @pending_bytes = 0
}

pub fn OutputFiles.endings(self) -> List<Ending> { @files.map(file => file.ending) }

// Gives each complete output its name, once every output has ended. All the files are on the disk
// first, so that a failed write replaces none of the old ones.
pub fn OutputFiles.finish(take self) -> List<Outcome> {
  for edit file in @files { file.write_pending(@folder).sync() }
  for file in @files {
    if file.is_complete() {
      @folder.rename(file.partial_name(), file.whole_name(), durable: false)
    }
  }

  @folder.sync()
  @files.map(file => file.outcome())
}
