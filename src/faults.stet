// Says what went wrong, on standard error and in the exit code.
import io
import ./operator { Ending, Fault }
import ./pipeline { Output }

pub const step_failed: u8 = 1
pub const bad_input: u8 = 2
pub const versions_differ: u8 = 3

pub fn message_for(error: io.Error) -> Text { "fuse: {error.unquoted()}" }

// The code is 0 just when no output was cut short, and a bad line outranks a failed step.
pub spec fn is_exit_code(code: u8, endings: [Ending]) -> Bool {
  if any ending in endings { ending.fault is some(:source(_)) } { return code == bad_input }
  code == if every ending in endings { ending.fault is none } { 0 } else { step_failed }
}

// Says which outputs were cut short, and returns the exit code.
pub fn report(outputs: [Output], endings: [Ending]) -> u8 {
  claim is_exit_code(result, endings)

  var code: u8 = 0
  for ending in endings {
    some(:source(message)) = ending.fault else continue
    io.print_error(message)
    code = bad_input
    break
  }

  for at, ending in endings {
    fault = ending.fault else continue
    count = ending.count.with_noun("record", "records")
    io.print_error("fuse: {outputs[at].name} stopped after {count}: {explanation_of(fault)}")
    code = max(code, step_failed)
  }

  code
}

fn explanation_of(fault: Fault) -> Text {
  match fault {
    :step(reason, record) => "{reason}\n  in the record {record.json()}"
    :source(_) => "the source was cut short"
  }
}
