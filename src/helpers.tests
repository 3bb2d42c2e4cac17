import ./operator { Stream }
import ./value { Record }

// Reads records that have spaces between them, and none inside.
pub fn records(text: Str) -> List<Record> { text.words().map(word => Record.parse(word)) }

// The records {"n":1} to {"n":count}.
pub fn numbered(count: Size) -> List<Record> {
  List.filled_by(count, at => Record.parse("\{\"n\":{at + 1}}"))
}

// Writes a stream as `records` reads it, and then the reason for any fault.
pub fn show(stream: Stream) -> Text {
  var words = stream.records.map(record => record.json())
  if stream.fault is some(:step(reason, _) | :source(reason)) { words.push("! {reason}") }
  words.join(" ")
}
