// Helpers for the tests that run the real main on a simulated machine.
import server/scenarios { CommandResult, run_command }
import ./main

const shop: [u8] = embed "../examples/shop.pipe"
pub const orders: [u8] = embed "../examples/orders.jsonl"

pub const dated_orders: List<Str> = [
  `{"id":1,"paid":true,"order date":"2027-01-03","True":"x"}`,
  `{"id":2,"paid":false,"order date":"2027-01-01"}`,
  `{"id":3,"order date":"2027-01-02","True":"y"}`,
]

pub fn with_tool(scene: fn()) {
  scenarios.run(main.main, autostart: false, () => {
    scenarios.write_file("shop.pipe", shop)
    scenarios.write_file("orders.jsonl", orders)
    scenarios.write_file("first.pipe", "source s\noutput first = s | limit 1\n")
    scenarios.write_file("ratio.pipe", "source s\noutput ratio = s | map \{q: 1 / n}\noutput s\n")
    scene()
  })
}

// Runs a command on the pipeline p.pipe, whose source is s, with these lines as its input.
pub fn run_on(command: Str, statements: Str, lines: [Str]) -> CommandResult {
  scenarios.write_file("p.pipe", "source s\n{statements}")
  run_command(command, input: lines.join("\n") + "\n")
}

pub fn refused(message: Str) -> CommandResult {
  CommandResult { exit_code: 2, stderr: "{message}\n" }
}

// Expects a run to be refused, with every file and folder left as it was.
pub fn expect_refusal(command: Str, message: Str) {
  before = scenarios.main_host().edit_disk(disk => (disk.files, disk.folders))
  expect run_command(command, input: "\{}\n") == refused(message)
  expect scenarios.main_host().edit_disk(disk => (disk.files, disk.folders)) == before
}

// These two are lines of the summary that --into prints.
pub fn complete(name: Str, count: Int) -> Text {
  "\{\"output\":\"{name}\",\"file\":\"{name}.jsonl\",\"records\":{count},\"complete\":true}\n"
}

pub fn partial(name: Str, count: Int) -> Text {
  "\{\"output\":\"{name}\",\"file\":\"{name}.jsonl.partial\",\"records\":{count},\"complete\":false}\n"
}

// A file's text, with a space for each line break.
pub fn text_of(path: Str) -> Text? { scenarios.read_file(path)?.replace("\n", " ") }

pub fn names_in(folder: Str) -> List<Text> {
  paths = scenarios.main_host().edit_disk(disk => disk.files.keys())
  paths.filter_map(path => path.strip_prefix("{folder}/").map(name => "{name}")).sorted()
}
