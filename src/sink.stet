// Where a fused program puts its outputs' records, as it makes them.
import ./meaning { Flow, flow_of }
import ./operator { Fault, Stream }
import ./value { Record }

// What each output has been given so far, by its position in the pipeline's outputs.
pub spec data Emitted { flows: List<Flow> }

pub spec fn Emitted.records_of(self, output: Int) -> [Record] {
  if 0 <= output < @flows.size { @flows[output].records } else { [] }
}

pub spec fn Emitted.is_nothing(self) -> Bool {
  every flow in @flows { flow.records.size == 0 }
}

pub trait Sink {
  type Failure
  spec emitted(self) -> Emitted

  emit(edit self, output: Size, record: Record) fails Self.Failure
    proved require output < @emitted().flows.size
    claim if succeeds {
      before = (old self).emitted().flows
      @emitted().flows == before.with_item_at(output, Flow {
        ..before[output],
        records: before[output].records + [record],
      })
    }

  // Whether it has records to write before the run waits for input, which `catch_up` does.
  is_behind(self) -> Bool

  catch_up(edit self) fails Self.Failure
    claim @emitted() == (old self).emitted()

  // The output has had all of its records. `fault` is what cut it short, if anything did.
  end(edit self, output: Size, fault: Fault?)
    proved require output < @emitted().flows.size
    claim @emitted().flows == (old self).emitted().flows
      .with_item_at(output, Flow { records: (old self).emitted().records_of(output), fault })
}

// Holds every output's records.
pub data Lists { streams: List<Stream> }

pub fn Lists.new(output_count: Size) -> Lists {
  Lists { streams: List.filled(output_count, Stream { records: [] }) }
}

pub Lists is Sink {
  spec fn emitted(self) -> Emitted { Emitted { flows: @streams.map(stream => flow_of(stream)) } }

  fn emit(edit self, output: Size, record: Record) fails nothing {
    @streams[output].records.push(record)
  }

  fn is_behind(self) -> Bool { false }
  fn catch_up(edit self) fails nothing {}

  fn end(edit self, output: Size, fault: Fault?) { @streams[output].fault = fault }
}
