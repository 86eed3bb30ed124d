// These tests run the real main on a simulated machine.
import server/scenarios { CommandResult, run_command, start_command, write_file }

pub const size_source = ".each file\nload r1, [r0 + size]\nreturn r1\n"

pub fn with_tool(scene: fn()) {
  scenarios.run(main, autostart: false, files: [("size.asm", size_source)], scene)
}

pub fn printed(output: Str) -> CommandResult { CommandResult { stdout: output } }

pub fn refused(message: Str) -> CommandResult {
  CommandResult { exit_code: 2, stderr: "roam: {message}\n" }
}

fn stopped(message: Str) -> CommandResult {
  CommandResult { exit_code: 1, stderr: "roam: {message}\n" }
}

// Runs a program over a listed catalog, striped.
pub fn expect_run(source: Str, list: Str, options: Str, expected: CommandResult) {
  with_tool(() => {
    write_file("p.asm", source)
    expect run_command("run p.asm --catalog - --layout striped {options}", input: list) == expected
  })
}

// The machine that a run with no options gets.
pub fn default_hardware() -> Hardware {
  Experiment {
    layouts: [],
    catalog: none,
    null: false,
    entries: none,
    slow_pairs: [],
    slow_latency: none,
    cache: none,
    line_words: none,
    max_cycles: none,
    max_stall: none,
  }.hardware()
}

test "assembly and its bytes have the same listing" with scenarios {
  expected = """
    .each file
    at  bytes             instruction           live registers
     0  3010010000000000  load r1, [r0 + size]  r0
     1  f000000001000000  return r1             r1

    """
  with_tool(() => {
    expect run_command("show size.asm") == printed(expected)
    expect run_command("assemble size.asm -o size.bin") == CommandResult {}
    expect run_command("show size.bin") == printed(expected)
  })
}

test "a program that can't be read is refused with the reason" with scenarios {
  with_tool(() => {
    write_file("typo.asm", ".each file\nretrun 0\n")
    write_file("zero.bin", concat([[u8(0xff)], "roam", [u8(0), 1], [u8(0); 9]]))
    expect run_command("show x") == refused("x: no such file or folder")
    expect run_command("show typo.asm")
      == refused("typo.asm:2: expected an instruction, but found 'retrun'")
    expect run_command("show zero.bin")
      == refused("zero.bin: instruction 0: these bytes aren't an instruction")
  })
}

test "a target with a sign is refused in every kind of jump" with scenarios {
  jump = each("jump", "jeq r1, 1,", "jne r1, 1,", "jlt r1, 1,", "jge r1, -1,")
  with_tool(() => {
    for target in ["+3", "+0", "-0", "-1", "+ 3", "+end"] {
      source = ".each entry\nset r1, 1\n{jump} {target}\nset r1, 2\nreturn r1\nend: return 9\n"
      write_file("p.asm", source)
      for command in ["run p.asm --entries 2", "show p.asm", "assemble p.asm -o p.bin"] {
        expect run_command(command)
          == refused("p.asm:3: expected a label or an index with no sign, but found '{target}'")
      }
    }
  })
}

test "assembling never overwrites the source, and says if it can't save" with scenarios {
  with_tool(() => {
    expect run_command("assemble size.asm -o ./size.asm")
      == refused("--out would overwrite the program")
    expect run_command("assemble size.asm -o no/folder").exit_code == 3
  })
}

test "a reader that goes away ends the tool with 141" with scenarios {
  with_tool(() => {
    process = start_command("show size.asm")
    process.close_output()
    expect process.wait_for_exit(1m) == 141
  })
}

// Striped over two nodes, the root and its second file are on node 0, and its first is on node 1.
pub const tiny_run = "--entries 3 --nodes 2 --layout striped"

// Returns the first row that the report has for each strategy, as words.
pub fn traffic_rows(report: Str) -> List<Text> {
  report.lines()[5..7].map(line => line.words().list()[1..].join(" "))
}

test "a crowded node is reported" with scenarios {
  expected = """
    layout   strategy  node  visits  had to wait  longest queue  mean wait
    striped  migrate      0       4            3              3         42
    striped  fetch        0       4            3              3         42
    """
  with_tool(() => {
    result = run_command("run size.asm --entries 5 --nodes 1 --slots 1 --layout striped")
    expect result.stdout.contains(expected)
  })
}

test "a race between threads is pointed out" with scenarios {
  with_tool(() => {
    write_file("race.asm", ".each file\nload r1, [r2 + 10]\nstore [r2 + 10], r0\nreturn r1")
    expect run_command("run race.asm --entries 200").stdout.contains("The runs disagree")
  })
}

test "a race that only shows in memory is pointed out too" with scenarios {
  with_tool(() => {
    write_file("race.asm", ".each file\nload r1, [r0]\nstore [r2 + 10], r0\nreturn 0")
    expect run_command("run race.asm --entries 200").stdout.contains("The runs disagree")
  })
}

test "threads that run one at a time don't race" with scenarios {
  source = """
    .each file
    load r1, [r0 + parent]
    load r2, [r1 + total]
    add r2, r2, 1
    store [r1 + total], r2
    return r2
    """
  expected = """
    5 threads, one for each file in a catalog of 6 entries
    1 at a time, on 2 nodes with 16 slots each

    Traffic
    layout   strategy  migrations  bytes carried  fetches  writes  all bytes  cycles
    striped  migrate            6            108        0       0        140   1,027
    striped  fetch              0              0        5       2        208   1,425

    Migrating against fetching (below 1, migrating wins)
    layout   bytes  cycles
    striped   0.67    0.72

    No thread lost a cycle waiting for a slot.

    Loads that most often send a thread straight back where it came from
    layout   load                      migrations  bounces  share
    striped  1: load r2, [r1 + total]           3        2    67%

    Every run gave the answer 15, and left the same memory.

    """
  list = "1 a\n1 b\n1 c\n1 d\n1 e\n"
  expect_run(source, list, "--nodes 2 --threads 1", printed(expected))
}

test "a thread whose write is still on its way is one of the threads left" with scenarios {
  source = ".each folder\nset r1, 12\nstore [r1 + total], r1\nreturn 0\n"
  message = "the striped layout's migrate run reached --max-cycles with 1 thread left"
  expect_run(source, "1 a\n", "--nodes 2 --max-cycles 50", stopped(message))
}

test "a fault names its instruction and its thread" with scenarios {
  message = "instruction 1 (load r1, [r1 + next]), in the thread for entry 0: "
    + "the access at address 1 isn't inside one record"
  with_tool(() => {
    write_file("null.asm", ".each folder\nload r1, [r0 + parent]\nload r1, [r1 + next]\nreturn 0")
    expect run_command("run null.asm {tiny_run}") == stopped(message)
  })
}

test "an endless program stops at --max-cycles" with scenarios {
  message = "the striped layout's migrate run reached --max-cycles with 2 threads left"
  with_tool(() => {
    write_file("spin.asm", ".each file\nagain: jump again")
    expect run_command("run spin.asm {tiny_run} --max-cycles 500") == stopped(message)
  })
}

test "the nodes together may run --max-stall instructions with no return, and no more"
    with scenarios {
  expected = """
    2 threads, one for each file in a catalog of 3 entries
    2 at a time, on 2 nodes with 16 slots each

    Traffic
    layout   strategy  migrations  bytes carried  fetches  writes  all bytes  cycles
    striped  migrate            0              0        0       0          0       4
    striped  fetch              0              0        0       0          0       4

    Migrating against fetching (below 1, migrating wins)
    layout   bytes  cycles
    striped      -    1.00

    No thread lost a cycle waiting for a slot.

    No load bounced.

    Every run gave the answer 24, and left the same memory.

    """
  source = ".each file\nset r1, 3\nadd r1, r1, 4\nadd r1, r1, 5\nreturn r1\n"
  message = "the striped layout's migrate run reached --max-stall with 2 threads left"
  expect_run(source, "1 a\n2 b\n", "--nodes 2 --max-stall 6", printed(expected))
  expect_run(source, "1 a\n2 b\n", "--nodes 2 --max-stall 5", stopped(message))
}

test "if several runs fail, the message is that of the first in the report's order" with scenarios {
  with_tool(() => {
    // A migrating thread runs its first load twice, so it stalls before it gets to the fault.
    write_file("stray.asm", ".each folder\nload r1, [r0 + 6]\nload r1, [r2]\nreturn 0")
    expect run_command("run stray.asm {tiny_run} --layout blocked --max-stall 1")
      == stopped("the striped layout's migrate run reached --max-stall with 1 thread left")

    // A fetching thread takes longer to get to the fault, so it reaches --max-cycles.
    expect run_command("run stray.asm {tiny_run} --max-cycles 150").stderr.contains("address 0")

    write_file("spin.asm", ".each file\nagain: jump again")
    expect run_command("run spin.asm --entries 2 --layout subtrees --layout blocked --max-stall 9")
      == stopped("the blocked layout's migrate run reached --max-stall with 1 thread left")
  })
}

const depth_source = """
  .each file
  again: load r0, [r0 + parent]
  jeq r0, 0, done
  add r1, r1, 1
  jump again
  done: return r1
  """
const five_files = "1 a\n2 b\n3 c\n4 d\n5 e\n"

const nested_files =
  "1 a/x\n2 a/y\n3 a/b/x\n4 a/b/y\n5 a/b/z\n6 c/x\n7 c/y\n8 c/d/e/x\n9 c/d/e/y\n10 x\n"

const barrier_source = """
  .each file
  load r1, [r0 + parent]
  set r2, 1
  tally [r1 + total], r2
  wait: load r3, [r1 + total]
  jlt r3, 4, wait
  return r3
  """

test "a thread whose slot is freed in the cycle that it comes has waited for one" with scenarios {
  expected = """
    3 threads, one for each file in a catalog of 4 entries
    2 at a time, on 8 nodes with 1 slot each

    Traffic
    layout   strategy  migrations  bytes carried  fetches  writes  all bytes  cycles
    folders  migrate            2             52        0       0         84     295
    folders  fetch              0              0        4       0        128     494

    Migrating against fetching (below 1, migrating wins)
    layout   bytes  cycles
    folders   0.66    0.60

    Crowded nodes, where threads spent the most cycles waiting for a slot
    layout   strategy  node  visits  had to wait  longest queue  mean wait
    folders  migrate      0       3            1              1          1

    No load bounced.

    Every run gave the answer 3, and left the same memory.

    """
  command = "run p.asm --catalog - --layout folders --nodes 8 --threads 2"
  with_tool(() => {
    write_file("p.asm", depth_source)
    expect run_command("{command} --slots 1", input: "1 a\n2 b\n3 c\n") == printed(expected)

    roomy = run_command("{command} --slots 2", input: "1 a\n2 b\n3 c\n").stdout
    expect traffic_rows(roomy)[0] == "migrate 2 52 0 0 84 294"
    expect roomy.contains("No thread lost a cycle waiting for a slot.")
  })
}

test "a cache adds a run to each layout, and a verdict" with scenarios {
  expected = """
    5 threads, one for each file in a catalog of 6 entries
    1 at a time, on 2 nodes with 16 slots each

    Traffic
    layout   strategy  migrations  bytes carried  fetches  writes  all bytes  cycles
    striped  migrate            6            156        0       0        188   1,043
    striped  fetch              0              0        5       0        160   1,235
    striped  cached             0              0        4       0        288   1,053

    Migrating against fetching (below 1, migrating wins)
    layout   bytes  cycles
    striped   1.18    0.84

    Migrating against a cache of 4 lines of 6 words
    layout   bytes  cycles  hits  hit rate  invalidations
    striped   0.65    0.99     1       20%              0

    No thread lost a cycle waiting for a slot.

    Loads that most often send a thread straight back where it came from
    layout   load                       migrations  bounces  share
    striped  0: load r0, [r0 + parent]           6        2    33%

    Every run gave the answer 5, and left the same memory.

    """
  options = "--nodes 2 --threads 1 --cache 4"
  expect_run(depth_source, five_files, options, printed(expected))
}

test "a node's threads share its cache, whose lines may be single words" with scenarios {
  expected = """
    10 threads, one for each file in a catalog of 16 entries
    2 at a time, on 2 nodes with 16 slots each

    Traffic
    layout   strategy  migrations  bytes carried  fetches  writes  all bytes  cycles
    striped  migrate           25            650        0       0        730   2,066
    striped  fetch              0              0       22       0        704   3,260
    striped  cached             0              0       16       0        512   2,452

    Migrating against fetching (below 1, migrating wins)
    layout   bytes  cycles
    striped   1.04    0.63

    Migrating against a cache of 3 lines of 1 word
    layout   bytes  cycles  hits  hit rate  invalidations
    striped   1.43    0.84     6       27%              0

    No thread lost a cycle waiting for a slot.

    Loads that most often send a thread straight back where it came from
    layout   load                       migrations  bounces  share
    striped  0: load r0, [r0 + parent]          25       15    60%

    Every run gave the answer 26, and left the same memory.

    """
  options = "--nodes 2 --threads 2 --cache 3 --line-words 1"
  expect_run(depth_source, nested_files, options, printed(expected))
}

test "loads may span lines, and cached runs are among the crowded nodes" with scenarios {
  source = """
    .each file
    load r1, [r0 + size]
    load r0, [r0 + parent]
    again: load r2, [r0 + parent]
    load r3-r5, [r0 + next]
    tally [r0 + total], r1
    load r6-r7, [r0 + parent]
    set r0, r2
    jne r0, 0, again
    return r1
    """
  expected = """
    10 threads, one for each file in a catalog of 16 entries
    10 at a time, on 4 nodes with 2 slots each

    Traffic
    layout    strategy  migrations  bytes carried  fetches  writes  all bytes  cycles
    striped   migrate           29            698        0       0        810     963
    striped   fetch              0              0       65      17      2,896   2,842
    striped   cached             0              0       57      17      3,344   2,606
    subtrees  migrate           16            368        0       0        480     635
    subtrees  fetch              0              0       66      18      2,976   2,905
    subtrees  cached             0              0       62      18      3,664   2,809

    Migrating against fetching (below 1, migrating wins)
    layout    bytes  cycles
    striped    0.28    0.34
    subtrees   0.16    0.22

    Migrating against a cache of 4 lines of 2 words
    layout    bytes  cycles  hits  hit rate  invalidations
    striped    0.24    0.37     8       12%              9
    subtrees   0.13    0.23     4        6%             11

    Crowded nodes, where threads spent the most cycles waiting for a slot
    layout    strategy  node  visits  had to wait  longest queue  mean wait
    striped   migrate      0      18           10              5         87
    striped   migrate      2       5            1              1         41
    striped   migrate      3       7            1              1         41
    striped   fetch        1       3            1              1      1,390
    striped   fetch        0       3            1              1      1,182
    striped   cached       1       3            1              1      1,397
    striped   cached       0       3            1              1      1,188
    subtrees  migrate      0      12            7              4         75
    subtrees  migrate      1       4            2              1          4
    subtrees  migrate      3       4            1              1          3
    subtrees  fetch        1       3            1              1      1,453
    subtrees  fetch        0       3            1              1        167
    subtrees  cached       1       3            1              1      1,462
    subtrees  cached       0       3            1              1        167

    Loads that most often send a thread straight back where it came from
    layout    load                       migrations  bounces  share
    striped   2: load r2, [r0 + parent]          22        8    36%
    subtrees  2: load r2, [r0 + parent]          10        1    10%

    Every run gave the answer 55, and left the same memory.

    """
  options = "--layout subtrees --nodes 4 --slots 2 --cache 4 --line-words 2"
  expect_run(source, nested_files, options, printed(expected))
}

test "threads that run one at a time never read a stale copy" with scenarios {
  source = """
    .each file
    load r1, [r0 + parent]
    load r2, [r1 + total]
    load r3, [r0 + size]
    and r3, r3, 1
    jeq r3, 0, done
    add r2, r2, 1
    store [r1 + total], r2
    done: return r2
    """
  expected = """
    9 threads, one for each file in a catalog of 10 entries
    1 at a time, on 2 nodes with 16 slots each

    Traffic
    layout   strategy  migrations  bytes carried  fetches  writes  all bytes  cycles
    striped  migrate           15            390        0       5        590   2,829
    striped  fetch              0              0       14       2        496   3,605
    striped  cached             0              0        8       2        640   2,552

    Migrating against fetching (below 1, migrating wins)
    layout   bytes  cycles
    striped   1.19    0.78

    Migrating against a cache of 4 lines of 6 words
    layout   bytes  cycles  hits  hit rate  invalidations
    striped   0.92    1.11     6       43%              1

    No thread lost a cycle waiting for a slot.

    Loads that most often send a thread straight back where it came from
    layout   load                      migrations  bounces  share
    striped  2: load r3, [r0 + size]            5        5   100%
    striped  1: load r2, [r1 + total]           5        3    60%

    Every run gave the answer 21, and left the same memory.

    """
  options = "--nodes 2 --threads 1 --cache 4"
  expect_run(source, "1 a\n2 b\n3 c\n4 d\n5 e\n6 f\n7 g\n8 h\n9 i\n", options, printed(expected))
}

test "a reply that was asked for before its node's write doesn't hide that write" with scenarios {
  source = """
    .each file
    load r1-r4, [r0 + size]
    jeq r1, 7, writer
    load r2, [r4 + size]
    return 0
    writer: tally [r4 + total], r1
    set r5, 200
    pause: sub r5, r5, 1
    jne r5, 0, pause
    load r2, [r4 + total]
    return r2
    """
  expected = """
    3 threads, one for each file in a catalog of 4 entries
    3 at a time, on 2 nodes with 16 slots each

    Traffic
    layout   strategy  migrations  bytes carried  fetches  writes  all bytes  cycles
    striped  migrate            2             36        0       1         92     652
    striped  fetch              0              0        2       1         88     651
    striped  cached             0              0        2       1        168     656

    Migrating against fetching (below 1, migrating wins)
    layout   bytes  cycles
    striped   1.05    1.00

    Migrating against a cache of 4 lines of 6 words
    layout   bytes  cycles  hits  hit rate  invalidations
    striped   0.55    0.99     0        0%              0

    No thread lost a cycle waiting for a slot.

    No load bounced.

    Every run gave the answer 7, and left the same memory.

    """
  options = "--nodes 2 --start local --cache 4"
  expect_run(source, "7 a\n2 b\n3 c\n", options, printed(expected))
}

test "threads that wait on a cached word get to see it change" with scenarios {
  expected = """
    4 threads, one for each file in a catalog of 5 entries
    4 at a time, on 3 nodes with 16 slots each

    Traffic
    layout   strategy  migrations  bytes carried  fetches  writes  all bytes  cycles
    striped  migrate            6            108        0       3        212      90
    striped  fetch              0              0        6       2        240     111
    striped  cached             0              0        6       2        496     142

    Migrating against fetching (below 1, migrating wins)
    layout   bytes  cycles
    striped   0.88    0.81

    Migrating against a cache of 1,000,000,000 lines of 6 words
    layout   bytes  cycles  hits  hit rate  invalidations
    striped   0.43    0.63     1       14%              1

    No thread lost a cycle waiting for a slot.

    Loads that most often send a thread straight back where it came from
    layout   load                      migrations  bounces  share
    striped  3: load r3, [r1 + total]           3        2    67%

    Every run gave the answer 16, and left the same memory.

    """
  options = "--nodes 3 --latency 10 --cache 1000000000"
  expect_run(barrier_source, "1 a\n2 b\n3 c\n4 d\n", options, printed(expected))
}

test "a cached run that's stopped is named" with scenarios {
  options = "--nodes 3 --latency 10 --cache 1000000000 --max-cycles 120"
  message = "the striped layout's cached run reached --max-cycles with 1 thread left"
  expect_run(barrier_source, "1 a\n2 b\n3 c\n4 d\n", options, stopped(message))
}

test "a slow pair's packets take the slow latency, in both directions" with scenarios {
  expected = """
    1 thread, one for each file in a catalog of 2 entries
    1 at a time, on 3 nodes with 16 slots each

    Traffic
    layout   strategy  migrations  bytes carried  fetches  writes  all bytes  cycles
    striped  migrate            2             52        0       0         52   2,051
    striped  fetch              0              0        1       0         32   2,047

    Migrating against fetching (below 1, migrating wins)
    layout   bytes  cycles
    striped   1.63    1.00

    No thread lost a cycle waiting for a slot.

    Loads that most often send a thread straight back where it came from
    layout   load                       migrations  bounces  share
    striped  0: load r0, [r0 + parent]           2        1    50%

    Every run gave the answer 1, and left the same memory.

    """
  options = "--nodes 3 --slow-pair 0,1 --slow-latency 1000"
  expect_run(depth_source, "1 a\n", options, printed(expected))
}

test "several pairs may be slow, named in either order or twice" with scenarios {
  expected = """
    10 threads, one for each file in a catalog of 16 entries
    10 at a time, on 4 nodes with 1 slot each

    Traffic
    layout    strategy  migrations  bytes carried  fetches  writes  all bytes  cycles
    striped   migrate           29            754        0       0        866     500
    striped   fetch              0              0       24       0        768     406
    subtrees  migrate           16            416        0       0        528     396
    subtrees  fetch              0              0       24       0        768     489

    Migrating against fetching (below 1, migrating wins)
    layout    bytes  cycles
    striped    1.13    1.23
    subtrees   0.69    0.81

    Crowded nodes, where threads spent the most cycles waiting for a slot
    layout    strategy  node  visits  had to wait  longest queue  mean wait
    striped   migrate      0      18           16              7         91
    striped   migrate      1       9            6              3         34
    striped   migrate      2       5            4              2         27
    striped   fetch        1       3            2              2        193
    striped   fetch        0       3            2              2        180
    striped   fetch        3       2            1              1        134
    subtrees  migrate      0      12           11              5        107
    subtrees  migrate      2       6            4              1         31
    subtrees  migrate      1       4            3              2         27
    subtrees  fetch        1       3            2              2        202
    subtrees  fetch        0       3            2              2        136
    subtrees  fetch        3       2            1              1        136

    Loads that most often send a thread straight back where it came from
    layout    load                       migrations  bounces  share
    striped   0: load r0, [r0 + parent]          29        8    28%
    subtrees  0: load r0, [r0 + parent]          16        1     6%

    Every run gave the answer 26, and left the same memory.

    """
  options = "--layout subtrees --nodes 4 --slots 1 --latency 10 "
    + "--slow-pair 2,0 --slow-pair 1,3 --slow-pair 0,2 --slow-latency 31"
  expect_run(depth_source, nested_files, options, printed(expected))
}

test "a thread is finished only when its slow write has landed" with scenarios {
  source = """
    .each file
    load r1-r4, [r0 + size]
    tally [r4 + total], r1
    return r1
    """
  expected = """
    5 threads, one for each file in a catalog of 6 entries
    1 at a time, on 3 nodes with 16 slots each

    Traffic
    layout   strategy  migrations  bytes carried  fetches  writes  all bytes  cycles
    striped  migrate            0              0        0       4         96   1,311
    striped  fetch              0              0        0       4         96   1,311

    Migrating against fetching (below 1, migrating wins)
    layout   bytes  cycles
    striped   1.00    1.00

    No thread lost a cycle waiting for a slot.

    No load bounced.

    Every run gave the answer 15, and left the same memory.

    """
  options = "--nodes 3 --threads 1 --start local --slow-pair 0,2 --slow-latency 500"
  expect_run(source, five_files, options, printed(expected))
}

test "a thread doesn't wait for a slow write before it migrates elsewhere" with scenarios {
  source = """
    .each file
    load r1-r4, [r0 + size]
    tally [r4 + total], r1
    jeq r2, 0, done
    load r1, [r2 + size]
    done: return r1
    """
  expected = """
    2 threads, one for each file in a catalog of 3 entries
    1 at a time, on 3 nodes with 16 slots each

    Traffic
    layout   strategy  migrations  bytes carried  fetches  writes  all bytes  cycles
    striped  migrate            1             18        0       2         82   1,145
    striped  fetch              0              0        1       2         80   1,145

    Migrating against fetching (below 1, migrating wins)
    layout   bytes  cycles
    striped   1.02    1.00

    No thread lost a cycle waiting for a slot.

    No load bounced.

    Every run gave the answer 4, and left the same memory.

    """
  options = "--nodes 3 --threads 1 --start local --slow-pair 0,1 --slow-latency 1000"
  expect_run(source, "1 a\n2 b\n", options, printed(expected))
}

test "a cached run's packets are slow between a slow pair too" with scenarios {
  expected = """
    4 threads, one for each file in a catalog of 5 entries
    4 at a time, on 3 nodes with 16 slots each

    Traffic
    layout   strategy  migrations  bytes carried  fetches  writes  all bytes  cycles
    striped  migrate            6            108        0       3        212     141
    striped  fetch              0              0        7       2        272     171
    striped  cached             0              0        7       2        584     202

    Migrating against fetching (below 1, migrating wins)
    layout   bytes  cycles
    striped   0.78    0.82

    Migrating against a cache of 8 lines of 6 words
    layout   bytes  cycles  hits  hit rate  invalidations
    striped   0.36    0.70     2       22%              2

    No thread lost a cycle waiting for a slot.

    Loads that most often send a thread straight back where it came from
    layout   load                      migrations  bounces  share
    striped  3: load r3, [r1 + total]           3        2    67%

    Every run gave the answer 16, and left the same memory.

    """
  options = "--nodes 3 --latency 10 --cache 8 --slow-pair 0,1 --slow-latency 25"
  expect_run(barrier_source, "1 a\n2 b\n3 c\n4 d\n", options, printed(expected))
}

test "a slow pair at the usual latency gives the report of no slow pair" with scenarios {
  expected = """
    10 threads, one for each file in a catalog of 16 entries
    10 at a time, on 4 nodes with 1 slot each

    Traffic
    layout   strategy  migrations  bytes carried  fetches  writes  all bytes  cycles
    striped  migrate           29            754        0       0        866     500
    striped  fetch              0              0       24       0        768     405

    Migrating against fetching (below 1, migrating wins)
    layout   bytes  cycles
    striped   1.13    1.23

    Crowded nodes, where threads spent the most cycles waiting for a slot
    layout   strategy  node  visits  had to wait  longest queue  mean wait
    striped  migrate      0      18           16              7         98
    striped  migrate      1       9            6              3         37
    striped  migrate      2       5            4              2         27
    striped  fetch        1       3            2              2        191
    striped  fetch        0       3            2              2        180
    striped  fetch        3       2            1              1        134

    Loads that most often send a thread straight back where it came from
    layout   load                       migrations  bounces  share
    striped  0: load r0, [r0 + parent]          29        8    28%

    Every run gave the answer 26, and left the same memory.

    """
  options = "--nodes 4 --slots 1 --latency 10 --slow-pair 0,3 --slow-latency 10"
  expect_run(depth_source, nested_files, options, printed(expected))
  expect_run(depth_source, nested_files, "--nodes 4 --slots 1 --latency 10", printed(expected))
}
