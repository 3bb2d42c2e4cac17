// Writes each output to its own file in a folder. A file is partial until the run has ended, and
// only a complete one then takes the place of the old.
import cli
import file_details
import io
import json { Json }
import ./meaning { Flow }
import ./operator { Ending, Fault }
import ./pipeline { Output }
import ./sink { Emitted, Sink }
import ./value { Record }

// All the outputs share this, so that many of them take no more memory than one.
const max_pending_bytes = 1 << 20

const owner_read_write = 0o600

// `pending` is the lines that come after the `written_bytes` in the partial file. `final_mode` is
// for permissions that it can't have until it's written, such as those of a read-only file.
type OutputFile {
  output: Output,
  ending: Ending = Ending { count: 0, fault: none },
  written_bytes: Size = 0,
  pending: Text = "",
  final_mode: Int? = none,
  given: ProofOnly<List<Record>> = proof_only([]),
}
  claim @ending.count == @given.size

fn OutputFile.complete_name(self) -> Text { "{@output.name}.jsonl" }
fn OutputFile.partial_name(self) -> Text { "{@output.name}.jsonl.partial" }

// An output that `--first` stopped may have had more records to come.
fn OutputFile.is_complete(self) -> Bool {
  @ending.fault is none and @output.stops_at != @ending.count
}

// An old partial file is removed and not emptied, since it may be a link to some other file.
fn OutputFile.create(edit self, folder: io.Folder) {
  claim before io.Folder.remove(_, name, _) { name == (old self).partial_name() }
  claim before io.Folder.create_new(_, name, _, _, _) { name == (old self).partial_name() }

  folder.remove(@partial_name(), durable: false)
  complete_name = @complete_name()
  replacing: Str? = if folder.stat(complete_name)?.kind == :file { complete_name } else { none }
  file = folder.create_new(@partial_name(), replacing)
  mode = file_details.metadata_of(file).mode
  if (mode & owner_read_write) != owner_read_write {
    @final_mode = mode
    file_details.set_metadata(file, mode: mode | owner_read_write)
  }

  file.close()
}

// Opens the partial file, and adds the pending lines. Files aren't kept open, since there may be
// more outputs than a process can have open files.
fn OutputFile.write_pending(edit self, folder: io.Folder) -> io.File {
  // It writes the pending lines once, right after those that it wrote before, and to no other file.
  claim before io.Folder.open_to_write(_, name, _, _, _) { name == (old self).partial_name() }
  claim before io.File.write_at(_, at, lines) {
    at == old @written_bytes and lines == (old @pending).bytes
  }

  claim if succeeds {
    io.File.write_at.calls.size == 1
      and io.File.write_at returned _
      and @pending.is_empty()
      and @written_bytes == old @written_bytes + (old @pending).size
  }

  file = folder.open_to_write(@partial_name(), create: false)
  if file.size() != @written_bytes { fail file.error(:changed) }
  lines = replace(edit @pending, "")
  file.write_at(@written_bytes, lines)
  @written_bytes += lines.size
  file
}

fn OutputFile.save(edit self, folder: io.Folder) {
  claim before io.File.sync(_) { OutputFile.write_pending returned _ }
  claim if succeeds { io.File.sync returned _ }

  file = @write_pending(folder)
  if @final_mode is some(mode) { file_details.set_metadata(file, mode: mode) }
  file.sync()
}

// What became of an output, as a line of the summary.
pub data Outcome is Json { output: Text, file: Text, records: Size, complete: Bool }

fn OutputFile.outcome(self) -> Outcome {
  Outcome {
    output: @output.name,
    file: if @is_complete() { @complete_name() } else { @partial_name() },
    records: @ending.count,
    complete: @is_complete(),
  }
}

// A reason not to write into the folder.
pub type Clash =
  | same_but_for_case(first: Text, second: Text)
  | replaces_input(input: Text, file: Text)
  | other_run(folder: Text)

pub fn Clash.message(self) -> Text {
  match self {
    :same_but_for_case(first, second) =>
      "the outputs {first} and {second} differ only in case, so on some disks they'd be one file"
    :replaces_input(input, file) => "{input} is an input, and this run would replace it as {file}"
    :other_run(folder) => "another run is still writing into {folder}"
  }
}

fn check_names_differ(outputs: [Output]) {
  var seen = Map<Text, Text>()
  for output in outputs {
    key = output.name.lower_ascii()
    if seen.get(key) is some(first) { fail Clash.same_but_for_case(first, output.name) }
    seen[key] = output.name
  }
}

fn check_replaceable(folder: io.Folder, path: Path, name: Str, inputs: [cli.File]) {
  found = folder.stat(name) else return
  if found.kind is :folder { fail folder.error(name, :is_folder) }

  // A link is followed just to see where it leads, which may be nowhere.
  target = if found.kind is :link {
    link: Path = "{path}/{name}"
    io.stat(link.any_links()) catch io.Error { reason: :invalid | :denied, .. } { none }
  } else {
    found
  }

  for input in inputs {
    if target is some(replaced)
        and io.stat(input.path()) is some(named)
        and named.is_same_file(replaced) {
      fail Clash.replaces_input(input.text(), folder.name_of(name))
    }
  }
}

// The lock is on the folder itself, so it leaves no file behind, and a kill releases it.
pub unique type OutputFiles {
  folder: io.Folder,
  lock: io.Lock,
  files: List<OutputFile>,
  pending_bytes: Size = 0,
}

// Starts an empty partial file for each output, unless there's a reason to refuse any of them.
// `inputs` are the files that the run reads.
pub fn OutputFiles.create(path: Path, outputs: [Output], inputs: [cli.File]) -> OutputFiles {
  claim if succeeds {
    result.emitted().flows.size == outputs.size and result.emitted().is_nothing()
  }

  // No file changes until the folder is this run's alone, and nothing is refused after that.
  claim before OutputFile.create(_, _) { io.Folder.lock returned _ }
  claim before check_replaceable(_, _, _, _) { not OutputFile.create called }
  claim if fails Clash { OutputFile.create never called }

  check_names_differ(outputs)
  var files = outputs.map(output => OutputFile { output })
  folder = io.Folder.open_or_create(path)
  lock = folder.lock(0s) catch io.Error { reason: :busy, .. } { fail Clash.other_run(folder.name) }
  for file in files {
    check_replaceable(folder, path, file.complete_name(), inputs)
    check_replaceable(folder, path, file.partial_name(), inputs)
  }

  for edit file in files { file.create(folder) }
  OutputFiles { folder, lock, files }
}

pub OutputFiles is Sink {
  spec fn emitted(self) -> Emitted {
    Emitted { flows: @files.map(file => Flow { records: file.given, fault: file.ending.fault }) }
  }

  fn emit(edit self, output: Size, record: Record) fails io.Error {
    json = record.json()
    edit file = @files[output]
    file.pending.add(json)
    file.pending.push('\n')
    file.given = proof_only(file.given + [record])
    file.ending.count += 1
    @pending_bytes += json.size + 1
    if @pending_bytes >= max_pending_bytes { @catch_up() }
  }

  fn is_behind(self) -> Bool { @pending_bytes > 0 }

  fn catch_up(edit self) fails io.Error {
    for edit file in @files {
      if not file.pending.is_empty() { file.write_pending(@folder).close() }
    }

    @pending_bytes = 0
  }

  fn end(edit self, output: Size, fault: Fault?) { @files[output].ending.fault = fault }
}

pub spec fn OutputFiles.outputs(self) -> [Output] { @files.map(file => file.output) }

pub fn OutputFiles.endings(self) -> List<Ending> { @files.map(file => file.ending) }

pub spec fn counts_as_complete(output: Output, ending: Ending) -> Bool {
  ending.fault is none and if output.stops_at is some(count) { ending.count != count } else { true }
}

// Gives each complete output its name, once every output has ended. All the files are on the disk
// first, so that a failed write replaces none of the old ones.
pub fn OutputFiles.finish(take self) -> List<Outcome> {
  // A file is only replaced by its own output, and only if no fault or `--first` cut that short.
  claim before io.Folder.rename(_, from, to, _, _) {
    any file in old @files {
      counts_as_complete(file.output, file.ending)
        and from == file.partial_name()
        and to == file.complete_name()
    }
  }

  // By then every file has been saved, and no save has failed.
  claim before io.Folder.rename(_, _, _, _, _) {
    OutputFile.save.calls.size == (old @files).size
      and OutputFile.save never failed
      and every file in old @files {
        any OutputFile.save(saved, _) returned _ { saved.output == file.output }
      }
  }

  // No complete output is held back.
  claim if succeeds {
    io.Folder.rename never failed
      and io.Folder.rename.calls.size
        == (old @files).count(file => counts_as_complete(file.output, file.ending))
  }

  for edit file in @files { file.save(@folder) }
  for file in @files {
    if file.is_complete() {
      @folder.rename(file.partial_name(), file.complete_name(), durable: false)
    }
  }

  @folder.sync()
  @files.map(file => file.outcome())
}
