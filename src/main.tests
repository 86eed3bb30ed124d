// Runs the real main on a simulated machine, for the tests in end_to_end/.
import server/scenarios { CommandResult, run_command, write_file }

// Inputs that several files use

pub const size_source = ".each file\nload r1, [r0 + size]\nreturn r1\n"

pub const five_files = "1 a\n2 b\n3 c\n4 d\n5 e\n"

pub const nested_files =
  "1 a/x\n2 a/y\n3 a/b/x\n4 a/b/y\n5 a/b/z\n6 c/x\n7 c/y\n8 c/d/e/x\n9 c/d/e/y\n10 x\n"

// Striped over two nodes, the root and its second file are on node 0, and its first is on node 1.
pub const tiny_run = "--entries 3 --nodes 2 --layout striped"

// Running the command

pub fn with_tool(scene: fn()) {
  scenarios.run(main, autostart: false, files: [("size.asm", size_source)], scene)
}

// Runs a program over a listed catalog, striped.
pub fn expect_run(source: Str, list: Str, options: Str, expected: CommandResult) {
  with_tool(() => {
    write_file("p.asm", source)
    expect run_command("run p.asm --catalog - --layout striped {options}", input: list) == expected
  })
}

// The machine that a run with no options gets.
pub fn default_hardware() -> Hardware {
  Experiment {
    layouts: [],
    catalog: none,
    null: false,
    entries: none,
    slow_pairs: [],
    slow_latency: none,
    cache: none,
    line_words: none,
    max_cycles: none,
    max_stall: none,
  }.hardware()
}

// What it answers

pub fn printed(output: Str) -> CommandResult { CommandResult { stdout: output } }

pub fn stopped(message: Str) -> CommandResult {
  CommandResult { exit_code: 1, stderr: "roam: {message}\n" }
}

pub fn refused(message: Str) -> CommandResult {
  CommandResult { exit_code: 2, stderr: "roam: {message}\n" }
}

// Returns the first row that the report has for each strategy, as words.
pub fn traffic_rows(report: Str) -> List<Text> {
  report.lines()[5..7].map(line => line.words().list()[1..].join(" "))
}
