// Whole reports of runs with slow pairs.
import server/scenarios
import ../main { expect_run, five_files, nested_files, printed }
import ../samples

test "a slow pair's packets take the slow latency, in both directions" with scenarios {
  expected = """
    1 thread, one for each file in a catalog of 2 entries
    1 at a time, on 3 nodes with 16 slots each

    Traffic
    layout   strategy  migrations  bytes carried  fetches  writes  all bytes  cycles
    striped  migrate            2             52        0       0         52   2,051
    striped  fetch              0              0        1       0         32   2,047

    Migrating against fetching (below 1, migrating wins)
    layout   bytes  cycles
    striped   1.63    1.00

    No thread lost a cycle waiting for a slot.

    Loads that most often send a thread straight back where it came from
    layout   load                       migrations  bounces  share
    striped  0: load r0, [r0 + parent]           2        1    50%

    Every run gave the answer 1, and left the same memory.

    """
  options = "--nodes 3 --slow-pair 0,1 --slow-latency 1000"
  expect_run(samples.depth, "1 a\n", options, printed(expected))
}

test "several pairs may be slow, named in either order or twice" with scenarios {
  expected = """
    10 threads, one for each file in a catalog of 16 entries
    10 at a time, on 4 nodes with 1 slot each

    Traffic
    layout    strategy  migrations  bytes carried  fetches  writes  all bytes  cycles
    striped   migrate           29            754        0       0        866     500
    striped   fetch              0              0       24       0        768     406
    subtrees  migrate           16            416        0       0        528     396
    subtrees  fetch              0              0       24       0        768     489

    Migrating against fetching (below 1, migrating wins)
    layout    bytes  cycles
    striped    1.13    1.23
    subtrees   0.69    0.81

    Crowded nodes, where threads spent the most cycles waiting for a slot
    layout    strategy  node  visits  had to wait  longest queue  mean wait
    striped   migrate      0      18           16              7         91
    striped   migrate      1       9            6              3         34
    striped   migrate      2       5            4              2         27
    striped   fetch        1       3            2              2        193
    striped   fetch        0       3            2              2        180
    striped   fetch        3       2            1              1        134
    subtrees  migrate      0      12           11              5        107
    subtrees  migrate      2       6            4              1         31
    subtrees  migrate      1       4            3              2         27
    subtrees  fetch        1       3            2              2        202
    subtrees  fetch        0       3            2              2        136
    subtrees  fetch        3       2            1              1        136

    Loads that most often send a thread straight back where it came from
    layout    load                       migrations  bounces  share
    striped   0: load r0, [r0 + parent]          29        8    28%
    subtrees  0: load r0, [r0 + parent]          16        1     6%

    Every run gave the answer 26, and left the same memory.

    """
  options = "--layout subtrees --nodes 4 --slots 1 --latency 10 "
    + "--slow-pair 2,0 --slow-pair 1,3 --slow-pair 0,2 --slow-latency 31"
  expect_run(samples.depth, nested_files, options, printed(expected))
}

test "a slow pair at the usual latency gives the report of no slow pair" with scenarios {
  expected = """
    10 threads, one for each file in a catalog of 16 entries
    10 at a time, on 4 nodes with 1 slot each

    Traffic
    layout   strategy  migrations  bytes carried  fetches  writes  all bytes  cycles
    striped  migrate           29            754        0       0        866     500
    striped  fetch              0              0       24       0        768     405

    Migrating against fetching (below 1, migrating wins)
    layout   bytes  cycles
    striped   1.13    1.23

    Crowded nodes, where threads spent the most cycles waiting for a slot
    layout   strategy  node  visits  had to wait  longest queue  mean wait
    striped  migrate      0      18           16              7         98
    striped  migrate      1       9            6              3         37
    striped  migrate      2       5            4              2         27
    striped  fetch        1       3            2              2        191
    striped  fetch        0       3            2              2        180
    striped  fetch        3       2            1              1        134

    Loads that most often send a thread straight back where it came from
    layout   load                       migrations  bounces  share
    striped  0: load r0, [r0 + parent]          29        8    28%

    Every run gave the answer 26, and left the same memory.

    """
  options = "--nodes 4 --slots 1 --latency 10 --slow-pair 0,3 --slow-latency 10"
  expect_run(samples.depth, nested_files, options, printed(expected))
  expect_run(samples.depth, nested_files, "--nodes 4 --slots 1 --latency 10", printed(expected))
}

test "a thread is finished only when its slow write has landed" with scenarios {
  source = """
    .each file
    load r1-r4, [r0 + size]
    tally [r4 + total], r1
    return r1
    """
  expected = """
    5 threads, one for each file in a catalog of 6 entries
    1 at a time, on 3 nodes with 16 slots each

    Traffic
    layout   strategy  migrations  bytes carried  fetches  writes  all bytes  cycles
    striped  migrate            0              0        0       4         96   1,311
    striped  fetch              0              0        0       4         96   1,311

    Migrating against fetching (below 1, migrating wins)
    layout   bytes  cycles
    striped   1.00    1.00

    No thread lost a cycle waiting for a slot.

    No load bounced.

    Every run gave the answer 15, and left the same memory.

    """
  options = "--nodes 3 --threads 1 --start local --slow-pair 0,2 --slow-latency 500"
  expect_run(source, five_files, options, printed(expected))
}

test "a thread doesn't wait for a slow write before it migrates elsewhere" with scenarios {
  source = """
    .each file
    load r1-r4, [r0 + size]
    tally [r4 + total], r1
    jeq r2, 0, done
    load r1, [r2 + size]
    done: return r1
    """
  expected = """
    2 threads, one for each file in a catalog of 3 entries
    1 at a time, on 3 nodes with 16 slots each

    Traffic
    layout   strategy  migrations  bytes carried  fetches  writes  all bytes  cycles
    striped  migrate            1             18        0       2         82   1,145
    striped  fetch              0              0        1       2         80   1,145

    Migrating against fetching (below 1, migrating wins)
    layout   bytes  cycles
    striped   1.02    1.00

    No thread lost a cycle waiting for a slot.

    No load bounced.

    Every run gave the answer 4, and left the same memory.

    """
  options = "--nodes 3 --threads 1 --start local --slow-pair 0,1 --slow-latency 1000"
  expect_run(source, "1 a\n2 b\n", options, printed(expected))
}

test "a thread that outruns its store still adds to it, and reads back the sum" with scenarios {
  source = """
    .each folder
    set r1, 40
    store [r0 + 10], r1
    load r2, [r0 + 12]
    tally [r0 + 10], r2
    load r3, [r0 + 10]
    return r3
    """
  expected = """
    1 thread, one for each folder in a catalog of 3 entries
    1 at a time, on 3 nodes with 16 slots each

    Traffic
    layout   strategy  migrations  bytes carried  fetches  writes  all bytes  cycles
    striped  migrate            2             36        0       2        100   2,025
    striped  fetch              0              0        2       2        112   2,252

    Migrating against fetching (below 1, migrating wins)
    layout   bytes  cycles
    striped   0.89    0.90

    No thread lost a cycle waiting for a slot.

    No load bounced.

    Every run gave the answer 47, and left the same memory.

    """
  options = "--nodes 3 --slow-pair 0,1 --slow-latency 1000"
  expect_run(source, "5 a\n7 b\n", options, printed(expected))
}
