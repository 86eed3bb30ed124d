// What the command says of a run's answer, its crowding, its races and its failures.
import server/scenarios { run_command, write_file }
import ../main {
  expect_run, five_files, printed, size_source, stopped, tiny_run, traffic_rows, with_tool,
}
import ../samples

// Answers

test "the sum that makes the answer wraps" with scenarios {
  expected = """
    3 threads, one for each file in a catalog of 4 entries
    3 at a time, on 2 nodes with 16 slots each

    Traffic
    layout   strategy  migrations  bytes carried  fetches  writes  all bytes  cycles
    striped  migrate            3             30        0       0         54     217
    striped  fetch              0              0        3       0         48     215

    Migrating against fetching (below 1, migrating wins)
    layout   bytes  cycles
    striped   1.13    1.01

    No thread lost a cycle waiting for a slot.

    No load bounced.

    Every run gave the answer -9,223,372,036,854,775,808, and left the same memory.

    """
  options = "--nodes 2 --bandwidth 3 --header-bytes 0 --memory-latency 7"
  expect_run(size_source, "9223372036854775807 a\n1 b\n0 c\n", options, printed(expected))
}

// Crowding

test "a crowded node is reported" with scenarios {
  expected = """
    layout   strategy  node  visits  had to wait  longest queue  mean wait
    striped  migrate      0       4            3              3         42
    striped  fetch        0       4            3              3         42
    """
  with_tool(() => {
    result = run_command("run size.asm --entries 5 --nodes 1 --slots 1 --layout striped")
    expect result.stdout.contains(expected)
  })
}

test "a thread whose slot is freed in the cycle that it comes has waited for one" with scenarios {
  expected = """
    3 threads, one for each file in a catalog of 4 entries
    2 at a time, on 8 nodes with 1 slot each

    Traffic
    layout   strategy  migrations  bytes carried  fetches  writes  all bytes  cycles
    folders  migrate            2             52        0       0         84     295
    folders  fetch              0              0        4       0        128     494

    Migrating against fetching (below 1, migrating wins)
    layout   bytes  cycles
    folders   0.66    0.60

    Crowded nodes, where threads spent the most cycles waiting for a slot
    layout   strategy  node  visits  had to wait  longest queue  mean wait
    folders  migrate      0       3            1              1          1

    No load bounced.

    Every run gave the answer 3, and left the same memory.

    """
  command = "run p.asm --catalog - --layout folders --nodes 8 --threads 2"
  with_tool(() => {
    write_file("p.asm", samples.depth)
    expect run_command("{command} --slots 1", input: "1 a\n2 b\n3 c\n") == printed(expected)

    roomy = run_command("{command} --slots 2", input: "1 a\n2 b\n3 c\n").stdout
    expect traffic_rows(roomy)[0] == "migrate 2 52 0 0 84 294"
    expect roomy.contains("No thread lost a cycle waiting for a slot.")
  })
}

// Races

test "a race between threads is pointed out" with scenarios {
  with_tool(() => {
    write_file("race.asm", ".each file\nload r1, [r2 + 10]\nstore [r2 + 10], r0\nreturn r1")
    expect run_command("run race.asm --entries 200").stdout.contains("The runs disagree")
  })
}

test "a race that only shows in memory is pointed out too" with scenarios {
  with_tool(() => {
    write_file("race.asm", ".each file\nload r1, [r0]\nstore [r2 + 10], r0\nreturn 0")
    expect run_command("run race.asm --entries 200").stdout.contains("The runs disagree")
  })
}

// Each file's thread adds 1 to its folder's total, by a load and a store, and returns the new
// total.
const count_source = """
  .each file
  load r1, [r0 + parent]
  load r2, [r1 + total]
  add r2, r2, 1
  store [r1 + total], r2
  return r2
  """

test "runs that disagree are listed with their answers, and the exit code is 0" with scenarios {
  expected = """
    5 threads, one for each file in a catalog of 6 entries
    5 at a time, on 2 nodes with 16 slots each

    Traffic
    layout   strategy  migrations  bytes carried  fetches  writes  all bytes  cycles
    striped  migrate            6            108        0       0        140     250
    striped  fetch              0              0        5       2        208     549

    Migrating against fetching (below 1, migrating wins)
    layout   bytes  cycles
    striped   0.67    0.46

    No thread lost a cycle waiting for a slot.

    Loads that most often send a thread straight back where it came from
    layout   load                      migrations  bounces  share
    striped  1: load r2, [r1 + total]           3        2    67%

    The runs disagree, so this program's threads race
    layout   strategy  answer   memory checksum
    striped  migrate       11  6645a9c6b08488ca
    striped  fetch         10  6645a9c6b08488ca

    """
  options = "--nodes 2"
  expect_run(count_source, five_files, options, printed(expected))
}

test "runs that agree may still have raced" with scenarios {
  with_tool(() => {
    write_file("p.asm", count_source)
    expect run_command("run p.asm --catalog - --nodes 1", input: five_files).stdout
      .contains("Every run gave the answer 5,")
  })
}

test "threads that run one at a time don't race" with scenarios {
  expected = """
    5 threads, one for each file in a catalog of 6 entries
    1 at a time, on 2 nodes with 16 slots each

    Traffic
    layout   strategy  migrations  bytes carried  fetches  writes  all bytes  cycles
    striped  migrate            6            108        0       0        140   1,027
    striped  fetch              0              0        5       2        208   1,425

    Migrating against fetching (below 1, migrating wins)
    layout   bytes  cycles
    striped   0.67    0.72

    No thread lost a cycle waiting for a slot.

    Loads that most often send a thread straight back where it came from
    layout   load                      migrations  bounces  share
    striped  1: load r2, [r1 + total]           3        2    67%

    Every run gave the answer 15, and left the same memory.

    """
  list = "1 a\n1 b\n1 c\n1 d\n1 e\n"
  expect_run(count_source, list, "--nodes 2 --threads 1", printed(expected))
}

// Faults and limits

test "a fault names its instruction and its thread" with scenarios {
  message = "instruction 1 (load r1, [r1 + next]), in the thread for entry 0: "
    + "the access at address 1 isn't inside one record"
  with_tool(() => {
    write_file("null.asm", ".each folder\nload r1, [r0 + parent]\nload r1, [r1 + next]\nreturn 0")
    expect run_command("run null.asm {tiny_run}") == stopped(message)
  })
}

test "a load that runs past the end of its record is a fault" with scenarios {
  source = ".each file\nload r1-r2, [r0 + spare]\nreturn r1\n"
  message = "instruction 0 (load r1-r2, [r0 + spare]), in the thread for entry 1: "
    + "the access at address 17 isn't inside one record"
  expect_run(source, "1 a\n", "--nodes 2", stopped(message))
}

test "an endless program stops at --max-cycles" with scenarios {
  message = "the striped layout's migrate run reached --max-cycles with 2 threads left"
  with_tool(() => {
    write_file("spin.asm", ".each file\nagain: jump again")
    expect run_command("run spin.asm {tiny_run} --max-cycles 500") == stopped(message)
  })
}

test "a thread whose write is still on its way is one of the threads left" with scenarios {
  source = ".each folder\nset r1, 12\nstore [r1 + total], r1\nreturn 0\n"
  message = "the striped layout's migrate run reached --max-cycles with 1 thread left"
  expect_run(source, "1 a\n", "--nodes 2 --max-cycles 50", stopped(message))
}

test "the nodes together may run --max-stall instructions with no return, and no more"
    with scenarios {
  expected = """
    2 threads, one for each file in a catalog of 3 entries
    2 at a time, on 2 nodes with 16 slots each

    Traffic
    layout   strategy  migrations  bytes carried  fetches  writes  all bytes  cycles
    striped  migrate            0              0        0       0          0       4
    striped  fetch              0              0        0       0          0       4

    Migrating against fetching (below 1, migrating wins)
    layout   bytes  cycles
    striped      -    1.00

    No thread lost a cycle waiting for a slot.

    No load bounced.

    Every run gave the answer 24, and left the same memory.

    """
  source = ".each file\nset r1, 3\nadd r1, r1, 4\nadd r1, r1, 5\nreturn r1\n"
  message = "the striped layout's migrate run reached --max-stall with 2 threads left"
  expect_run(source, "1 a\n2 b\n", "--nodes 2 --max-stall 6", printed(expected))
  expect_run(source, "1 a\n2 b\n", "--nodes 2 --max-stall 5", stopped(message))
}

test "if several runs fail, the message is that of the first in the report's order" with scenarios {
  with_tool(() => {
    // A migrating thread runs its first load twice, so it stalls before it gets to the fault.
    write_file("stray.asm", ".each folder\nload r1, [r0 + 6]\nload r1, [r2]\nreturn 0")
    expect run_command("run stray.asm {tiny_run} --layout blocked --max-stall 1")
      == stopped("the striped layout's migrate run reached --max-stall with 1 thread left")

    // A fetching thread takes longer to get to the fault, so it reaches --max-cycles.
    expect run_command("run stray.asm {tiny_run} --max-cycles 150").stderr.contains("address 0")

    write_file("spin.asm", ".each file\nagain: jump again")
    expect run_command("run spin.asm --entries 2 --layout subtrees --layout blocked --max-stall 9")
      == stopped("the blocked layout's migrate run reached --max-stall with 1 thread left")
  })
}
