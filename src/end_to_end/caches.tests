// Whole reports of runs with a cache.
import server/scenarios
import ../main { expect_run, five_files, nested_files, printed, stopped }
import ../samples

test "a cache adds a run to each layout, and a verdict" with scenarios {
  expected = """
    5 threads, one for each file in a catalog of 6 entries
    1 at a time, on 2 nodes with 16 slots each

    Traffic
    layout   strategy  migrations  bytes carried  fetches  writes  all bytes  cycles
    striped  migrate            6            156        0       0        188   1,043
    striped  fetch              0              0        5       0        160   1,235
    striped  cached             0              0        4       0        288   1,053

    Migrating against fetching (below 1, migrating wins)
    layout   bytes  cycles
    striped   1.18    0.84

    Migrating against a cache of 4 lines of 6 words
    layout   bytes  cycles  hits  hit rate  invalidations
    striped   0.65    0.99     1       20%              0

    No thread lost a cycle waiting for a slot.

    Loads that most often send a thread straight back where it came from
    layout   load                       migrations  bounces  share
    striped  0: load r0, [r0 + parent]           6        2    33%

    Every run gave the answer 5, and left the same memory.

    """
  options = "--nodes 2 --threads 1 --cache 4"
  expect_run(samples.depth, five_files, options, printed(expected))
}

test "a node's threads share its cache, whose lines may be single words" with scenarios {
  expected = """
    10 threads, one for each file in a catalog of 16 entries
    2 at a time, on 2 nodes with 16 slots each

    Traffic
    layout   strategy  migrations  bytes carried  fetches  writes  all bytes  cycles
    striped  migrate           25            650        0       0        730   2,066
    striped  fetch              0              0       22       0        704   3,260
    striped  cached             0              0       16       0        512   2,452

    Migrating against fetching (below 1, migrating wins)
    layout   bytes  cycles
    striped   1.04    0.63

    Migrating against a cache of 3 lines of 1 word
    layout   bytes  cycles  hits  hit rate  invalidations
    striped   1.43    0.84     6       27%              0

    No thread lost a cycle waiting for a slot.

    Loads that most often send a thread straight back where it came from
    layout   load                       migrations  bounces  share
    striped  0: load r0, [r0 + parent]          25       15    60%

    Every run gave the answer 26, and left the same memory.

    """
  options = "--nodes 2 --threads 2 --cache 3 --line-words 1"
  expect_run(samples.depth, nested_files, options, printed(expected))
}

test "loads may span lines, and cached runs are among the crowded nodes" with scenarios {
  source = """
    .each file
    load r1, [r0 + size]
    load r0, [r0 + parent]
    again: load r2, [r0 + parent]
    load r3-r5, [r0 + next]
    tally [r0 + total], r1
    load r6-r7, [r0 + parent]
    set r0, r2
    jne r0, 0, again
    return r1
    """
  expected = """
    10 threads, one for each file in a catalog of 16 entries
    10 at a time, on 4 nodes with 2 slots each

    Traffic
    layout    strategy  migrations  bytes carried  fetches  writes  all bytes  cycles
    striped   migrate           29            698        0       0        810     963
    striped   fetch              0              0       65      17      2,896   2,842
    striped   cached             0              0       57      17      3,344   2,606
    subtrees  migrate           16            368        0       0        480     635
    subtrees  fetch              0              0       66      18      2,976   2,905
    subtrees  cached             0              0       62      18      3,664   2,809

    Migrating against fetching (below 1, migrating wins)
    layout    bytes  cycles
    striped    0.28    0.34
    subtrees   0.16    0.22

    Migrating against a cache of 4 lines of 2 words
    layout    bytes  cycles  hits  hit rate  invalidations
    striped    0.24    0.37     8       12%              9
    subtrees   0.13    0.23     4        6%             11

    Crowded nodes, where threads spent the most cycles waiting for a slot
    layout    strategy  node  visits  had to wait  longest queue  mean wait
    striped   migrate      0      18           10              5         87
    striped   migrate      2       5            1              1         41
    striped   migrate      3       7            1              1         41
    striped   fetch        1       3            1              1      1,390
    striped   fetch        0       3            1              1      1,182
    striped   cached       1       3            1              1      1,397
    striped   cached       0       3            1              1      1,188
    subtrees  migrate      0      12            7              4         75
    subtrees  migrate      1       4            2              1          4
    subtrees  migrate      3       4            1              1          3
    subtrees  fetch        1       3            1              1      1,453
    subtrees  fetch        0       3            1              1        167
    subtrees  cached       1       3            1              1      1,462
    subtrees  cached       0       3            1              1        167

    Loads that most often send a thread straight back where it came from
    layout    load                       migrations  bounces  share
    striped   2: load r2, [r0 + parent]          22        8    36%
    subtrees  2: load r2, [r0 + parent]          10        1    10%

    Every run gave the answer 55, and left the same memory.

    """
  options = "--layout subtrees --nodes 4 --slots 2 --cache 4 --line-words 2"
  expect_run(source, nested_files, options, printed(expected))
}

test "threads that run one at a time never read a stale copy" with scenarios {
  source = """
    .each file
    load r1, [r0 + parent]
    load r2, [r1 + total]
    load r3, [r0 + size]
    and r3, r3, 1
    jeq r3, 0, done
    add r2, r2, 1
    store [r1 + total], r2
    done: return r2
    """
  expected = """
    9 threads, one for each file in a catalog of 10 entries
    1 at a time, on 2 nodes with 16 slots each

    Traffic
    layout   strategy  migrations  bytes carried  fetches  writes  all bytes  cycles
    striped  migrate           15            390        0       5        590   2,829
    striped  fetch              0              0       14       2        496   3,605
    striped  cached             0              0        8       2        640   2,552

    Migrating against fetching (below 1, migrating wins)
    layout   bytes  cycles
    striped   1.19    0.78

    Migrating against a cache of 4 lines of 6 words
    layout   bytes  cycles  hits  hit rate  invalidations
    striped   0.92    1.11     6       43%              1

    No thread lost a cycle waiting for a slot.

    Loads that most often send a thread straight back where it came from
    layout   load                      migrations  bounces  share
    striped  2: load r3, [r0 + size]            5        5   100%
    striped  1: load r2, [r1 + total]           5        3    60%

    Every run gave the answer 21, and left the same memory.

    """
  options = "--nodes 2 --threads 1 --cache 4"
  expect_run(source, "1 a\n2 b\n3 c\n4 d\n5 e\n6 f\n7 g\n8 h\n9 i\n", options, printed(expected))
}

test "a reply that was asked for before its node's write doesn't hide that write" with scenarios {
  source = """
    .each file
    load r1-r4, [r0 + size]
    jeq r1, 7, writer
    load r2, [r4 + size]
    return 0
    writer: tally [r4 + total], r1
    set r5, 200
    pause: sub r5, r5, 1
    jne r5, 0, pause
    load r2, [r4 + total]
    return r2
    """
  expected = """
    3 threads, one for each file in a catalog of 4 entries
    3 at a time, on 2 nodes with 16 slots each

    Traffic
    layout   strategy  migrations  bytes carried  fetches  writes  all bytes  cycles
    striped  migrate            2             36        0       1         92     652
    striped  fetch              0              0        2       1         88     651
    striped  cached             0              0        2       1        168     656

    Migrating against fetching (below 1, migrating wins)
    layout   bytes  cycles
    striped   1.05    1.00

    Migrating against a cache of 4 lines of 6 words
    layout   bytes  cycles  hits  hit rate  invalidations
    striped   0.55    0.99     0        0%              0

    No thread lost a cycle waiting for a slot.

    No load bounced.

    Every run gave the answer 7, and left the same memory.

    """
  options = "--nodes 2 --start local --cache 4"
  expect_run(source, "7 a\n2 b\n3 c\n", options, printed(expected))
}

const barrier_source = """
  .each file
  load r1, [r0 + parent]
  set r2, 1
  tally [r1 + total], r2
  wait: load r3, [r1 + total]
  jlt r3, 4, wait
  return r3
  """

test "threads that wait on a cached word get to see it change" with scenarios {
  expected = """
    4 threads, one for each file in a catalog of 5 entries
    4 at a time, on 3 nodes with 16 slots each

    Traffic
    layout   strategy  migrations  bytes carried  fetches  writes  all bytes  cycles
    striped  migrate            6            108        0       3        212      90
    striped  fetch              0              0        6       2        240     111
    striped  cached             0              0        6       2        496     142

    Migrating against fetching (below 1, migrating wins)
    layout   bytes  cycles
    striped   0.88    0.81

    Migrating against a cache of 1,000,000,000 lines of 6 words
    layout   bytes  cycles  hits  hit rate  invalidations
    striped   0.43    0.63     1       14%              1

    No thread lost a cycle waiting for a slot.

    Loads that most often send a thread straight back where it came from
    layout   load                      migrations  bounces  share
    striped  3: load r3, [r1 + total]           3        2    67%

    Every run gave the answer 16, and left the same memory.

    """
  options = "--nodes 3 --latency 10 --cache 1000000000"
  expect_run(barrier_source, "1 a\n2 b\n3 c\n4 d\n", options, printed(expected))
}

test "a cached run that's stopped is named" with scenarios {
  options = "--nodes 3 --latency 10 --cache 1000000000 --max-cycles 120"
  message = "the striped layout's cached run reached --max-cycles with 1 thread left"
  expect_run(barrier_source, "1 a\n2 b\n3 c\n4 d\n", options, stopped(message))
}

test "a cached run's packets are slow between a slow pair too" with scenarios {
  expected = """
    4 threads, one for each file in a catalog of 5 entries
    4 at a time, on 3 nodes with 16 slots each

    Traffic
    layout   strategy  migrations  bytes carried  fetches  writes  all bytes  cycles
    striped  migrate            6            108        0       3        212     141
    striped  fetch              0              0        7       2        272     171
    striped  cached             0              0        7       2        584     202

    Migrating against fetching (below 1, migrating wins)
    layout   bytes  cycles
    striped   0.78    0.82

    Migrating against a cache of 8 lines of 6 words
    layout   bytes  cycles  hits  hit rate  invalidations
    striped   0.36    0.70     2       22%              2

    No thread lost a cycle waiting for a slot.

    Loads that most often send a thread straight back where it came from
    layout   load                      migrations  bounces  share
    striped  3: load r3, [r1 + total]           3        2    67%

    Every run gave the answer 16, and left the same memory.

    """
  options = "--nodes 3 --latency 10 --cache 8 --slow-pair 0,1 --slow-latency 25"
  expect_run(barrier_source, "1 a\n2 b\n3 c\n4 d\n", options, printed(expected))
}
