// Prints a lone output's records as they're made, and keeps only their count.
import io
import ./meaning { Flow }
import ./operator { Ending, Fault }
import ./sink { Emitted, Sink }
import ./value { Record }

// Prints are buffered, and go out before any read. Only a flush says if one was lost, and without
// that an endless source would run forever on a full disk.
const records_per_flush = 1000

pub unique type Printer { pub readonly ending: Ending, printed: ProofOnly<List<Record>> }
  claim @ending.count == @printed.size

pub fn Printer.new() -> Printer {
  Printer { ending: Ending { count: 0, fault: none }, printed: proof_only([]) }
}

pub Printer is Sink {
  spec fn emitted(self) -> Emitted {
    Emitted { flows: [Flow { records: @printed, fault: @ending.fault }] }
  }

  fn emit(edit self, _output: Size, record: Record) fails io.Error {
    claim Console.print.calls.map(call => call.args.t) == [record.json()]
    claim never uses Stdout except [Console.print, flush]

    Console.print(record.json())
    @printed = proof_only(@printed + [record])
    @ending.count += 1
    if @ending.count % records_per_flush == 0 { flush() }
  }

  // The read itself sends what has been printed.
  fn is_behind(self) -> Bool { false }
  fn catch_up(edit self) fails io.Error {}

  fn end(edit self, _output: Size, fault: Fault?) { @ending.fault = fault }
}

// Fails if anything that was printed has been lost.
pub fn flush() {
  claim Stdout.write never called

  io.with_stdout(_ => {})
}
