// The report, mostly on made-up outcomes in which every figure would give a different ranking.
import ./catalog
import ./comparison
import ./generators { Part, SmallHardware, racing, workload_of }
import ./hardware { Strategy }
import ./layout { Layout }
import ./network { Flow, Traffic }
import ./outcome { LoadStats, NodeStats, Outcome }

fn quiet_run() -> Outcome {
  Outcome { answer: 1234, checksum: 0xab, cycles: 10, traffic: Traffic {}, loads: [], nodes: [] }
}

// Each layout takes two of the outcomes, first migrating and then fetching.
fn comparisons_of(outcomes: [Outcome]) -> List<Comparison> {
  List.filled_by(outcomes.size / 2, at => Comparison {
    layout: Layout.all[at],
    migrate: outcomes[2 * at],
    fetch: outcomes[2 * at + 1],
  })
}

test "runs agree if their answers and memory do, whatever they cost" {
  expect answers(comparisons_of([quiet_run(), Outcome { ..quiet_run(), cycles: 99 }]))
    == "Every run gave the answer 1,234, and left the same memory.\n"
}

test "runs disagree if any one of them has another answer, or left other memory" {
  var outcomes = List.filled(2 * Layout.all.size, quiet_run())
  outcomes[each(0..outcomes.size)] =
    each(Outcome { ..quiet_run(), answer: 1235 }, Outcome { ..quiet_run(), checksum: 0xac })
  expect answers(comparisons_of(outcomes)).starts_with("The runs disagree")
}

test "runs that disagree are listed with their answers and checksums" {
  expect answers(comparisons_of([quiet_run(), Outcome { ..quiet_run(), checksum: 0xcd }])) == """
    The runs disagree, so this program's threads race
    layout   strategy  answer   memory checksum
    striped  migrate    1,234  00000000000000ab
    striped  fetch      1,234  00000000000000cd

    """
}

test "nodes are ranked by the cycles waited, and not by visits, waits, queues or the mean wait" {
  migrating: List<NodeStats> = [
    NodeStats { visits: 9000, waits: 50, longest_queue: 9, cycles_waited: 100 },
    NodeStats { visits: 30, waits: 1, longest_queue: 1, cycles_waited: 2000 },
    NodeStats { visits: 20, waits: 4, longest_queue: 2, cycles_waited: 4800 },
    NodeStats { visits: 1000, waits: 9, longest_queue: 3, cycles_waited: 3003 },
  ]
  fetching: List<NodeStats> = [
    NodeStats { visits: 7 },
    NodeStats { visits: 6, waits: 3, longest_queue: 2, cycles_waited: 5 },
  ]
  runs = [Outcome { ..quiet_run(), nodes: migrating }, Outcome { ..quiet_run(), nodes: fetching }]
  expect crowded_nodes(comparisons_of(runs)) == """
    Crowded nodes, where threads spent the most cycles waiting for a slot
    layout   strategy  node  visits  had to wait  longest queue  mean wait
    striped  migrate      2      20            4              2      1,200
    striped  migrate      3   1,000            9              3        334
    striped  migrate      1      30            1              1      2,000
    striped  fetch        1       6            3              2          2

    """
}

// Slots are added one at a time, since the last wait to go is the likeliest to be very short.
test "the report says that no thread waited just if none did, and then more slots change nothing" (
  parts: List<Part>,
  small: SmallHardware,
  layout: Layout,
  seed: Int,
) {
  workload = racing(workload_of(parts.first_items(4), [], seed), seed)
  roomy = Hardware { ..small.hardware(), slots: Int.max_value() }
  for slots in 1..=roomy.threads {
    hardware = Hardware { ..roomy, slots }
    runs = comparison.compare(workload, hardware, [layout])
    is_denied = report(workload, hardware, runs).contains("No thread lost a cycle")
    if is_denied { expect runs == comparison.compare(workload, roomy, [layout]) }

    nodes = Strategy.all.flat_map(strategy => runs[0].outcome(strategy).nodes)
    expect is_denied == nodes.all(node => node.waits == 0)
    expect nodes.all(node => node.cycles_waited >= node.waits)
    if is_denied { return }
  }

  panic("a thread waited though every one had a slot")
}

test "loads are ranked by their bounces, and not by their migrations or their share" {
  source = ".each file\nload r1, [r0]\nload r2, [r0]\nload r3, [r0]\nload r4, [r0]\nreturn 0"
  workload = Workload(assembly.assemble(source), catalog.Catalog(), seed: 1)
  loads: List<LoadStats> = [
    LoadStats { migrations: 9000, bounces: 1 },
    LoadStats { migrations: 2, bounces: 2 },
    LoadStats { migrations: 40, bounces: 30 },
    LoadStats { migrations: 1200, bounces: 8 },
    LoadStats {},
  ]
  runs = [Outcome { ..quiet_run(), loads }, quiet_run()]
  expect bouncing_loads(workload, comparisons_of(runs)) == """
    Loads that most often send a thread straight back where it came from
    layout   load                     migrations  bounces  share
    striped  2: load r3, [r0 + size]          40       30    75%
    striped  3: load r4, [r0 + size]       1,200        8     1%
    striped  1: load r2, [r0 + size]           2        2   100%

    """
}

test "each column of traffic has its own figure, and all bytes has every kind of packet" {
  sent = Traffic {
    threads: Flow { packets: 1, bytes: 10 },
    requests: Flow { packets: 2, bytes: 200 },
    replies: Flow { packets: 3, bytes: 3000 },
    writes: Flow { packets: 4, bytes: 40_000 },
    results: Flow { packets: 5, bytes: 500_000 },
  }

  comparisons = comparisons_of([Outcome { ..quiet_run(), traffic: sent, cycles: 25 }, quiet_run()])
  expect traffic(comparisons) == """
    Traffic
    layout   strategy  migrations  bytes carried  fetches  writes  all bytes  cycles
    striped  migrate            1             10        2       4    543,210      25
    striped  fetch              0              0        0       0          0      10

    """

  // There's no ratio to a run that sent nothing.
  expect verdicts(comparisons).lines()[2].words().list() == ["striped", "-", "2.50"]
}

test "a cached run that disagrees is listed after its layout's others" {
  cached = Outcome { ..quiet_run(), answer: 9 }
  comparison = Comparison { layout: :blocked, migrate: quiet_run(), fetch: quiet_run(), cached }
  expect answers([comparison]) == """
    The runs disagree, so this program's threads race
    layout   strategy  answer   memory checksum
    blocked  migrate    1,234  00000000000000ab
    blocked  fetch      1,234  00000000000000ab
    blocked  cached         9  00000000000000ab

    """
}

test "the verdict on a cache has its own figures, and no hit rate if no load was remote" {
  sent = Traffic {
    requests: Flow { packets: 7000, bytes: 100 },
    invalidations: Flow { packets: 2000, bytes: 300 },
  }

  migrate = Outcome { ..quiet_run(), traffic: Traffic { threads: Flow { packets: 1, bytes: 100 } } }
  busy = Outcome { ..quiet_run(), traffic: sent, hits: 1000, cycles: 4 }
  comparisons = [
    Comparison { layout: :striped, migrate, fetch: quiet_run(), cached: busy },
    Comparison { layout: :blocked, migrate, fetch: busy, cached: quiet_run() },
  ]
  expect cache_verdicts(Shape { lines: 1, line_words: 1 }, comparisons) == """
    Migrating against a cache of 1 line of 1 word
    layout   bytes  cycles   hits  hit rate  invalidations
    striped   0.25    2.50  1,000       13%          2,000
    blocked      -    1.00      0         -              0

    """
}
