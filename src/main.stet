// The command line: reads the files, and prints what the other modules make of them.
import cli
import io
import json
import scan
import ./compare { Comparison }
import ./explain
import ./faults { bad_input, is_exit_code, versions_differ }
import ./fuse
import ./listing
import ./machine
import ./operator { Ending, Stream }
import ./output_files { Clash, OutputFiles }
import ./parser
import ./pipeline { Output, Pipeline }
import ./plain
import ./printer { Printer }
import ./reading_loop { run_while_reading }
import ./record_reader { RecordReader }
import ./sink { Lists }
import ./value { Record }

// Fuses the steps of a pipeline into a few loops. Records are JSON Lines, and come from standard
// input if no file is named.
type Command =
  | compile(pipeline: cli.File)  // print the loop program, and explain its buffers
  // run the plain and fused versions side by side
  | compare(pipeline: cli.File, records: cli.File?)
  // print the fused program's records or the --first few, or write them --into a folder
  | run(pipeline: cli.File, records: cli.File?, RunOptions)

data RunOptions {
  output: Text?,    // work out only this output
  into: cli.File?,  // write each output to NAME.jsonl in this folder, and print a summary
  first: Count?,    // give only the first N records of each output
}

// A number of records, which is written as it is in a `limit`.
data Count { records: Size }

Count is Shown {
  fn text(self) -> Text { "{@records}" }
}

Count is FromText {
  misfit = "has to be a whole number of records, from 0 to 2^56"

  fn read(text: Str) -> Count? { Count { records: try Size.of(try text.to_u64()) } }
}

Command is cli.Cli

RunOptions is cli.Cli {
  output as "-o --output NAME", into as "--into FOLDER", first as "--first N"
}

// A mistake in what the user gave, which ends the command.
data Refusal { message: Text }

pub fn main() -> u8 {
  command = cli.read<Command>("fuse", reject_repeats: true) catch e { return cli.report(e) }
  execute(command) catch failure {
    io.print_error(match failure {
      Refusal(refusal) => refusal.message
      Clash(clash) => "fuse: {clash.message()}"
      io.Error(error) => faults.message_for(error)
    })

    bad_input
  }
}

// A run gets the pipeline that was read, and it's cut down only as the options ask.
spec fn was_asked_for(given: Pipeline, command: Command) -> Bool {
  command is :run(_, _, options) and any read_pipeline(_) returned written {
    chosen: Pipeline? = if options.output is some(name) { written.with_only(name) } else { written }
    chosen is some(pipeline)
      and given
        == if options.first is some(count) { pipeline.with_first(count.records) } else { pipeline }
  }
}

fn execute(command: Command) -> u8 {
  claim before run(given, _) { was_asked_for(given, command) }
  claim before run_into(given, _, _, _) { was_asked_for(given, command) }

  match command {
    :compile(file) => compile(read_pipeline(file))
    :compare(file, records) => compare_versions(read_pipeline(file), records)
    :run(file, records, options) => {
      written = read_pipeline(file)
      chosen = if options.output is some(name) { only_output(written, name) } else { written }
      pipeline = if options.first is some(n) { chosen.with_first(n.records) } else { chosen }
      match options.into {
        some(folder) => run_into(pipeline, file, records, folder)
        none => run(pipeline, records)
      }
    }
  }
}

fn read_pipeline(file: cli.File) -> Pipeline {
  text = io.read_text(file.path())
  parser.parse(text.trim_prefix("\u{feff}")) catch scan.ParseError(e) {
    fail Refusal { message: "{file.text()}:{e.line}:{e.column}: {e.message}" }
  }
}

fn only_output(pipeline: Pipeline, name: Str) -> Pipeline {
  pipeline.with_only(name) else {
    names = pipeline.outputs.map(output => output.name).join(", ")
    fail Refusal { message: "fuse: there's no output \"{name}\", only {names}" }
  }
}

fn compile(pipeline: Pipeline) -> u8 {
  body = fuse.fuse(pipeline)
  io.with_stdout(add => {
    add(listing.loop_program(pipeline, body))
    add("\n")
    add(explain.explanation(pipeline, body))
  })

  0
}

fn compare_versions(pipeline: Pipeline, file: cli.File?) -> u8 {
  var source = RecordReader(file), records = List<Record>()
  while source.next() is some(record) { records.push(record) }
  if source.fault is some(:source(message)) { fail Refusal { message } }

  streams = plain.run(pipeline, records)
  fused = machine.run(pipeline, records)
  comparison = Comparison { pipeline, plain: streams, fused }
  io.with_stdout(add => add(comparison.report()))
  if not comparison.agrees() { return versions_differ }
  faults.report(pipeline.outputs, endings_of(fused.outputs))
}

fn run(pipeline: Pipeline, file: cli.File?) -> u8 {
  // It prints the outputs of one proved run, and its exit code is that of their faults.
  claim run_while_reading.calls.size <= 1 and print_outputs.calls.size <= 1
  claim if succeeds and pipeline.outputs.size == 1 {
    print_outputs never called and any run_while_reading<Printer>(given, _, printed) returned _ {
      given == pipeline and is_exit_code(result, [printed.ending])
    }
  }

  claim if succeeds and pipeline.outputs.size != 1 {
    any run_while_reading<Lists>(given, _, held) returned _ {
      given == pipeline
        and print_outputs(pipeline.outputs, held.streams) returned _
        and is_exit_code(result, endings_of(held.streams))
    }
  }

  claim never uses RecordReader.next except [run_while_reading]
  claim never uses Stdout except [Printer.emit, printer.flush, print_outputs]

  var source = RecordReader(file)
  if pipeline.outputs.size == 1 {
    var lone = Printer()
    _ = run_while_reading(pipeline, edit source, edit lone)
    printer.flush()
    return faults.report(pipeline.outputs, [lone.ending])
  }

  // Each output is printed whole under its name, so these have to be held.
  var lists = Lists(pipeline.outputs.size)
  _ = run_while_reading(pipeline, edit source, edit lists)
  print_outputs(pipeline.outputs, lists.streams)
  faults.report(pipeline.outputs, endings_of(lists.streams))
}

fn run_into(
  pipeline: Pipeline,
  pipeline_file: cli.File,
  records: cli.File?,
  folder: cli.File,
) -> u8 {
  // The files that get their names are those of one proved run, and so is the exit code.
  claim run_while_reading.calls.size <= 1
  claim before OutputFiles.finish(finished) {
    finished.outputs() == pipeline.outputs
      and any run_while_reading<OutputFiles>(given, _, written) returned _ {
        given == pipeline and written.emitted() == finished.emitted()
      }
  }

  claim if succeeds {
    OutputFiles.finish returned _ and any run_while_reading<OutputFiles>(_, _, written) returned _ {
      is_exit_code(result, written.endings())
    }
  }

  // There's no summary until the files have their names.
  claim before io.with_stdout(_) { OutputFiles.finish returned _ }
  claim never uses Stdout except [io.with_stdout]

  claim never uses RecordReader.next except [run_while_reading]
  claim never uses io.Folder.rename except [OutputFiles.finish]

  // Input that can't be read is refused before any file changes.
  var source = RecordReader(records, refuse_early: pipeline.needs_records())
  var inputs: List<cli.File> = [pipeline_file]
  if records is some(file) { inputs.push(file) }
  var files = OutputFiles.create(folder.path(), pipeline.outputs, inputs)
  _ = run_while_reading(pipeline, edit source, edit files)
  endings = files.endings()
  outcomes = files.finish()
  io.with_stdout(add => for outcome in outcomes { add("{json.encode(outcome)}\n") })
  faults.report(pipeline.outputs, endings)
}

fn print_outputs(outputs: [Output], streams: [Stream]) {
  io.with_stdout(
    add => for at, stream in streams {
      add("# {outputs[at].name}\n")
      for record in stream.records { add("{record.json()}\n") }
    }
  )
}

fn endings_of(streams: [Stream]) -> List<Ending> { streams.map(stream => stream.ending()) }
