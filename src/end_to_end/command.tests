// Runs the real main on a simulated machine, for the tests in this folder and in main.tests.

import server/scenarios { CommandResult, run_command, write_file }
import ../main

// The entry list of most of the short tests.
pub const three_boats = "142 Kestrel\n357 Tern\n8\n"

pub const example_entries: [u8] = embed "../../example/entries.txt"
pub const example_ann: [u8] = embed "../../example/ann.txt"
pub const example_bob: [u8] = embed "../../example/bob.txt"
pub const example_rulings: [u8] = embed "../../example/rulings.txt"

// The machine starts with these as entries.txt, ann.txt and bob.txt.
pub fn with_day(entries: [u8], ann: [u8], bob: [u8], scene: fn()) {
  files: [(Str, [u8])] = [("entries.txt", entries), ("ann.txt", ann), ("bob.txt", bob)]
  scenarios.run(main.main, autostart: false, files: files, scene)
}

pub fn run_day(options: Str = "") -> CommandResult {
  run_command("entries.txt ann.txt bob.txt {options}")
}

pub fn run_with_rulings(typed: [u8], options: Str = "") -> CommandResult {
  write_file("rulings.txt", typed)
  run_day("{options} --rulings rulings.txt")
}

pub fn refusal(exit_code: u8, message: Str) -> CommandResult {
  CommandResult { exit_code, stderr: "finish-sheets: {message}\n" }
}
