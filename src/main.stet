// The command line: reads the files that it names, and writes the answer.
import cli
import io
import system
import ./assembly
import ./cache { LineCount, LineWords, Shape }
import ./catalog { Catalog, EntryCount }
import ./comparison
import ./delay { Latency }
import ./find_list
import ./hardware { Count, Hardware, Start }
import ./layout { Layout, NodeCount }
import ./listing
import ./network { Bandwidth }
import ./outcome { Fault, OutOfTime }
import ./program { Program }
import ./report
import ./routes { Pair, SlowPairs }
import ./workload { Workload }

const default_entries = 100_000
const default_line_words = 6

// Emulates a machine whose threads move to the data that they read.
type Command =
  | run(program: cli.File, Experiment)   // compare migrating with fetching, under each layout
  | show(program: cli.File)              // list a program's bytes and live registers
  | assemble(program: cli.File, Output)  // save a program as bytes

data Experiment {
  layouts: List<Layout>,         // a layout to try, in place of all of them
  catalog: cli.FileOrDash?,      // lines of SIZE PATH, to use in place of a generated catalog
  null: Bool,                    // the catalog's lines end in NUL, so names may hold line feeds
  entries: EntryCount?,          // the size of the catalog to generate (100000 by default)
  seed: Int = 1,                 // chooses the catalog and the order of the threads
  start: Start = :spread,        // where each thread starts: anywhere, or local to its entry
  nodes: NodeCount = 16,         // how many nodes the machine has
  slots: Count = 16,             // how many threads a node can hold
  threads: Count = 128,          // how many threads run at a time
  latency: Latency = 100,        // cycles for a packet to cross the network
  slow_pairs: List<Pair>,        // two nodes that are far apart, numbered from 0
  slow_latency: Latency?,        // cycles for a packet to cross between such a pair
  memory_latency: Latency = 20,  // cycles for a node to read its own memory
  bandwidth: Bandwidth = 8,      // bytes that a node can send in a cycle
  header_bytes: u8 = 8,          // bytes that every packet has, beside its contents
  cache: LineCount?,             // also fetch with a cache of this many lines on each node
  line_words: LineWords?,        // the words in a line of that cache: 1, 2, 3 or 6 (the default)
  max_cycles: Count?,            // give up on a run that needs more cycles than this
  // give up after more instructions than this with no return (10000000 + 100 per entry by default)
  max_stall: Count?,
}
  where catalog is none or entries is none, "give either --catalog or --entries",
    catalog is not none or not null, "--null needs --catalog",
    cache is not none or line_words is none, "--line-words needs --cache",
    slow_latency is not none or slow_pairs.is_empty(), "--slow-pair needs --slow-latency",
    slow_latency is none or not slow_pairs.is_empty(), "--slow-latency needs --slow-pair",
    (slow_latency else latency) >= latency, "--slow-latency is below --latency",
    slow_pairs.all(pair => pair.one < nodes and pair.other < nodes),
    "--slow-pair names a node that the machine doesn't have",
    slow_pairs.all(pair => pair.one != pair.other), "--slow-pair pairs a node with itself"

data Output {
  out: cli.File,  // where to save it
}

Command is cli.Cli

Experiment is cli.Cli {
  layouts as "--layout", slow_pairs as "--slow-pair A,B", start as "--start"
}

Output is cli.Cli { out as "-o --out" }

// The ways that a command can fail. Each one holds the message for the user.
type Failure = run_failed(Text) | bad_input(Text) | write_failed(Text)

// Reads either assembly or a byte program.
fn read_program(file: cli.File) -> Program {
  bytes = io.read(file.path()) catch e { fail Failure.bad_input("{e.unquoted()}") }
  if program.is_byte_program(bytes) {
    return program.decode(bytes) catch e {
      place = e.at.map(at => "instruction {at}: ") else ""
      fail Failure.bad_input("{file}: {place}{e.flaw.message}")
    }
  }

  assembly.assemble(bytes.utf8_lossy()) catch e {
    place = e.line.map(line => ":{line}") else ""
    fail Failure.bad_input("{file}{place}: {e.message}")
  }
}

fn read_catalog(file: cli.FileOrDash, ends_in_null: Bool) -> Catalog {
  find_list.read_catalog(io.reader_or_stdin(file.path()), ends_in_null) catch e {
    fail Failure.bad_input(match e {
      find_list.ListError(error) => error.message()
      io.Error(error) => "{error.unquoted()}"
    })
  }
}

fn Experiment.make_catalog(self) -> Catalog {
  match @catalog {
    some(file) => read_catalog(file, ends_in_null: @null)
    none => catalog.generate(@entries else default_entries, @seed)
  }
}

fn print(text: Str) {
  io.with_stdout(add => add(text)) catch e {
    fail Failure.write_failed("the output is incomplete: {e.text()}")
  }
}

fn save_bytes(source: cli.File, out: cli.File) {
  bytes = read_program(source).encode()
  {
    if io.is_same_file(source.path(), out.path()) {
      fail Failure.bad_input("--out would overwrite the program")
    }

    io.save(out.path(), bytes)
  } catch io.Error(e) {
    fail Failure.write_failed("{e.unquoted()}")
  }
}

fn Experiment.hardware(self) -> Hardware {
  Hardware {
    nodes: @nodes,
    slots: @slots,
    threads: @threads,
    latency: @latency,
    memory_latency: @memory_latency,
    bandwidth: @bandwidth,
    header_bytes: @header_bytes,
    slow: @slow_latency.map(latency => SlowPairs { pairs: @slow_pairs, latency }),
    start: @start,
    max_cycles: @max_cycles,
    max_stall: @max_stall,
    cache: @cache.map(lines => Shape { lines, line_words: @line_words else default_line_words }),
  }
}

fn run_experiment(file: cli.File, experiment: Experiment) {
  workload = Workload(read_program(file), experiment.make_catalog(), experiment.seed)
  hardware = experiment.hardware()
  layouts =
    Layout.all.filter(layout => experiment.layouts.is_empty() or experiment.layouts.has(layout))
  comparisons = comparison.compare(workload, hardware, layouts) catch e {
    fail Failure.run_failed(match e {
      Fault(fault) => report.fault_text(workload, fault)
      OutOfTime(stop) => report.out_of_time_text(stop)
    })
  }

  print(report.report(workload, hardware, comparisons))
}

fn perform(command: Command) {
  match command {
    :run(file, experiment) => run_experiment(file, experiment)
    :show(file) => print(listing.listing(read_program(file)))
    :assemble(file, output) => save_bytes(file, output.out)
  }
}

// Prints the message on standard error, with any control characters escaped, and returns the code.
fn report_error(exit_code: u8, message: Str) -> u8 {
  io.report(exit_code, "roam: {system.unquoted_line(message)}")
}

fn main() -> u8 {
  command = cli.read<Command>("roam") catch e { return cli.report(e) }
  perform(command) catch failure {
    return match failure {
      :run_failed(message) => report_error(1, message)
      :bad_input(message) => report_error(2, message)
      :write_failed(message) => report_error(3, message)
    }
  }

  0
}
