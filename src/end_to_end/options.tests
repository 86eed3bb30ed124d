// The options of `run`.
import server/scenarios { CommandResult, run_command, write_file }
import ../assembly
import ../cache { Shape }
import ../catalog
import ../comparison
import ../hardware { Hardware }
import ../main { expect_run, printed, refused, size_source, tiny_run, traffic_rows, with_tool }
import ../report
import ../workload { Workload }

// What the options do

test "every option reaches the run that's reported" with scenarios {
  options = "--entries 60 --seed 9 --start local --nodes 3 --slots 2 --threads 11 --latency 13 "
    + "--memory-latency 7 --bandwidth 5 --header-bytes 4 --layout subtrees --layout scattered "
    + "--cache 12 --line-words 2"
  hardware = Hardware {
    nodes: 3,
    slots: 2,
    threads: 11,
    latency: 13,
    memory_latency: 7,
    bandwidth: 5,
    header_bytes: 4,
    start: :local,
    cache: Shape { lines: 12, line_words: 2 },
  }

  source = ".each file\nload r1, [r0 + parent]\nload r1, [r1 + child]\nreturn r1"
  workload = Workload(assembly.assemble(source), catalog.generate(60, seed: 9), seed: 9)
  comparisons = comparison.compare(workload, hardware, [:scattered, :subtrees])
  with_tool(() => {
    write_file("up.asm", source)
    result = run_command("run up.asm {options}")
    expect result == printed(report.report(workload, hardware, comparisons))
    expect result.stdout.contains("\n11 at a time, on 3 nodes with 2 slots each\n")
  })
}

test "the same command gives the same report, from assembly or from bytes" with scenarios {
  with_tool(() => {
    _ = run_command("assemble size.asm -o size.bin")
    first = run_command("run size.asm --entries 200")
    expect first.exit_code == 0 and run_command("run size.bin --entries 200") == first
    expect run_command("run size.asm --entries 200 --seed 2") != first
  })
}

test "threads that start at their entries read them without any traffic" with scenarios {
  with_tool(() => {
    report = run_command("run size.asm --entries 200 --layout scattered --start local").stdout
    row = report.lines().first_where(line => line.contains("fetch ")) else panic("no row")
    expect row.words().list()[..7] == ["scattered", "fetch", "0", "0", "0", "0", "0"]
  })
}

// The root's thread reads on its own node, then on the other, and then on its own again.
const hop_source = """
  .each folder
  load r1, [r0 + child]
  load r1, [r1 + next]
  store [r0 + total], r1
  load r1, [r1 + parent]
  return r1
  """

test "a run prints its report" with scenarios {
  expected = """
    1 thread, one for each folder in a catalog of 3 entries
    1 at a time, on 2 nodes with 16 slots each

    Traffic
    layout   strategy  migrations  bytes carried  fetches  writes  all bytes  cycles
    striped  migrate            2             44        0       1         68     269
    striped  fetch              0              0        1       0         32     264

    Migrating against fetching (below 1, migrating wins)
    layout   bytes  cycles
    striped   2.13    1.02

    No thread lost a cycle waiting for a slot.

    Loads that most often send a thread straight back where it came from
    layout   load                       migrations  bounces  share
    striped  3: load r1, [r1 + parent]           1        1   100%

    Every run gave the answer 6, and left the same memory.

    """
  with_tool(() => {
    write_file("hop.asm", hop_source)
    expect run_command("run hop.asm {tiny_run}") == printed(expected)
  })
}

// Migrating takes 3 loads, a return, packets of 18, 16 and 10 bytes beside their headers, and 2
// crossings. Fetching takes 3 loads, a store, a return, 2 packets of 8 bytes, and 2 crossings.
test "each timing option changes the run by what it should" with scenarios {
  with_tool(() => {
    write_file("hop.asm", hop_source)
    for (options, migrate, fetch) in [
      ("--latency 50", "2 44 0 1 68 169", "0 0 1 0 32 164"),
      ("--memory-latency 5", "2 44 0 1 68 224", "0 0 1 0 32 219"),
      ("--bandwidth 4", "2 44 0 1 68 277", "0 0 1 0 32 268"),
      ("--header-bytes 0", "2 28 0 1 44 266", "0 0 1 0 16 262"),
      (
        "--latency 7 --memory-latency 3 --bandwidth 2 --header-bytes 4",
        "2 36 0 1 56 50",
        "0 0 1 0 24 35",
      ),
    ] {
      expect traffic_rows(run_command("run hop.asm {tiny_run} {options}").stdout)
        == ["migrate {migrate}", "fetch {fetch}"]
    }
  })
}

test "the slowest pair's two crossings take a million cycles each" with scenarios {
  with_tool(() => {
    write_file("hop.asm", hop_source)
    result = run_command("run hop.asm {tiny_run} --slow-pair 1,0 --slow-latency 1000000")
    expect traffic_rows(result.stdout)
      == ["migrate 2 44 0 1 68 2,000,069", "fetch 0 0 1 0 32 2,000,064"]
  })
}

// What the options refuse

test "a machine that can't exist is refused" with scenarios {
  with_tool(() => {
    for option in [
      "nodes", "slots", "threads", "entries", "latency", "memory-latency", "bandwidth", "max-stall",
      "cache",
    ] {
      expect run_command("run size.asm --{option} 0").exit_code == 2
    }
  })
}

test "a catalog is either listed or generated, and only a list can have --null" with scenarios {
  with_tool(() => {
    expect run_command("run size.asm --catalog - --entries 5").exit_code == 2
    expect run_command("run size.asm --null") == refused("--null needs --catalog (see --help)")
  })
}

test "a line has to divide a record, and needs a cache" with scenarios {
  with_tool(() => {
    for words in [-1, 0, 4, 5, 7, 12] {
      expect run_command("run size.asm --cache 4 --line-words {words}")
        == refused("--line-words: must be 1, 2, 3 or 6 (see --help)")
    }

    expect run_command("run size.asm --line-words 6")
      == refused("--line-words needs --cache (see --help)")
  })
}

test "a slow pair is two of the machine's nodes" with scenarios {
  misfit = "--slow-pair must be two nodes' numbers with a comma between them, as in 0,2"
  missing = "--slow-pair names a node that the machine doesn't have"
  for (pair, message) in [
    ("0", misfit),
    ("0,", misfit),
    (",1", misfit),
    ("0,1,2", misfit),
    ("0-1", misfit),
    ("a,b", misfit),
    ("-1,0", misfit),
    ("0,+1", misfit),
    ("1,65536", misfit),
    ("0,3", missing),
    ("3,0", missing),
    ("2,2", "--slow-pair pairs a node with itself"),
  ] {
    options = "--nodes 3 --slow-pair 0,2 --slow-pair {pair} --slow-latency 1000"
    expect_run(size_source, "1 a\n", options, refused("{message} (see --help)"))
  }
}

test "the slow latency is from --latency to a million, and each option needs the other"
    with scenarios {
  for (options, message) in [
    ("--slow-pair 0,1 --slow-latency 99", "--slow-latency is below --latency"),
    ("--slow-pair 0,1 --slow-latency 200 --latency 201", "--slow-latency is below --latency"),
    ("--slow-pair 0,1 --slow-latency 1000001", "--slow-latency must be 1 to 1000000"),
    ("--slow-pair 0,1", "--slow-pair needs --slow-latency"),
    ("--slow-latency 200", "--slow-latency needs --slow-pair"),
  ] {
    expect_run(size_source, "1 a\n", "--nodes 3 {options}", refused("{message} (see --help)"))
  }
}

// The ranges that errors and the help give

test "the errors and the help for --bandwidth and --entries give their ranges" with scenarios {
  (option, highest) = each(("--bandwidth", 65_535), ("--entries", 4_294_967_295))
  with_tool(() => {
    for number in [highest + 1, 0, -1] {
      expect run_command("run size.asm {option} {number}")
        == refused("{option} must be 1 to {highest} (see --help)")
    }

    help = run_command("run --help").stdout
    expect help.lines().any(line => line.contains(option) and line.contains("(1 to {highest})"))
  })
}

const parentheses = ascii_set("()")

// Finds "1 to 9" or "at least 1" in a message or a line of the help.
fn stated_range(text: Str) -> (Int, Int)? {
  words = text.words().map(word => word.trim_chars(parentheses))
  for at in 0..words.size {
    match words[at..] {
      [low, "to", high, ..] if low.to_int() is some(lowest) and high.to_int() is some(highest) =>
        return (lowest, highest)
      ["at", "least", low, ..] => return (try low.to_int(), Int.max_value())
      else => {}
    }
  }

  none
}

// An option is accepted if the command gets as far as looking for the program.
fn try_option(option: Str, number: Int) -> CommandResult? {
  partners = if option == "--slow-latency" { " --slow-pair 0,1 --latency 1" } else { "" }
  result = run_command("run x {option} {number}{partners}")
  if result == refused("x: no such file or folder") { none } else { result }
}

fn expect_true_range(option: Str, range: (Int, Int)) {
  (low, high) = range
  expect try_option(option, low) is none and try_option(option, high) is none
  expect try_option(option, low - 1) is not none
  if high < Int.max_value() { expect try_option(option, high + 1) is not none }
}

test "any number that an option refuses gets its true range, and the help gives no other" (
  number: Int,
) with scenarios {
  with_tool(() => {
    for line in run_command("run --help").stdout.lines() {
      [option, "N", ..] = line.words().list() else continue
      if option == "--line-words" { continue }  // It takes a few values, and not a range.
      if stated_range(line) is some(range) { expect_true_range(option, range) }
      refusal = try_option(option, number) else continue
      range = stated_range(refusal.stderr) else panic("no range in {refusal.stderr}")
      expect_true_range(option, range)
      expect number < range.0 or number > range.1
    }
  })
}
