import ./assembly
import ./cache { Shape }
import ./catalog { Catalog }
import ./generators { Loop, Part, SmallHardware, Touch, hopping, looping, racing, workload_of }
import ./network { Flow, Traffic }
import ./routes { Pair, SlowPairs }

const three_nodes = Hardware {
  nodes: 3,
  slots: 4,
  threads: 8,
  latency: 100,
  memory_latency: 10,
  bandwidth: 8,
  header_bytes: 8,
  cache: Shape { lines: 4, line_words: 6 },
}

// A root whose files have these sizes. Striped, the root is on node 0, at address 6, and the first
// two files are on nodes 1 and 2, at addresses 12 and 18.
fn flat_workload(source: Str, sizes: [Int] = [5, 7]) -> Workload {
  var catalog = Catalog()
  for size in sizes { catalog.add(0, size) }
  Workload(assembly.assemble(source), catalog, seed: 1)
}

// Runs one thread, for the root, from node 0.
fn run_for_root(lines: Str, strategy: Strategy = :migrate) -> Outcome {
  run(flat_workload(".each folder\n{lines}"), three_nodes, :striped, strategy)
}

test "local work sends nothing" {
  outcome = run_for_root("load r1, [r0 + child]\nstore [r0 + total], r1\nreturn r1")
  expect outcome.answer == 12 and outcome.traffic == Traffic {}
  expect outcome.cycles == 10 + 1 + 1
}

test "a remote read moves the thread with its live registers, and its result comes home" {
  outcome = run_for_root("set r2, 1000\nset r3, 9\nload r1, [r0 + 6]\nadd r1, r1, r2\nreturn r1")
  expect outcome.answer == 1005
  expect outcome.traffic == Traffic {
    threads: Flow { packets: 1, bytes: 8 + 2 + 2 * 8 },
    results: Flow { packets: 1, bytes: 16 },
  }

  // Two sets, 4 cycles on the link, the wire, the load, the add, 2 on the link, the wire again, and
  // the cycle in which the result arrives. A packet's last cycle on the link is its first of 100.
  expect outcome.cycles == 2 + 4 + 99 + 10 + 1 + 2 + 99 + 1
}

test "a fetch brings just the words that the load names, and the thread stays put" {
  outcome = run_for_root("load r1-r2, [r0 + 6]\nadd r1, r1, r2\nreturn r1", :fetch)
  expect outcome.answer == 5 + 18
  expect outcome.traffic
    == Traffic { requests: Flow { packets: 1, bytes: 16 }, replies: Flow { packets: 1, bytes: 24 } }

  // 2 cycles on the link, the wire, the memory, 3 on the link, the wire, the add and the return.
  expect outcome.cycles == 2 + 99 + 10 + 3 + 99 + 2
}

test "a remote write is a message, and the thread stays put" {
  outcome = run_for_root("store [r0 + 6], r0\ntally [r0 + 12], r0\nreturn 0")
  expect outcome.traffic == Traffic { writes: Flow { packets: 2, bytes: 48 } }
}

test "a thread sees the writes that it sent, even if it goes by way of another node" {
  source = """
    set r1, 40
    store [r0 + 6], r1
    tally [r0 + 6], r1
    load r2, [r0 + {each(0, 6, 12)}]
    load r2, [r0 + 6]
    return r2
    """
  expect run_for_root(source, each(Strategy.all)).answer == 80
}

const far_apart = Hardware {
  ..three_nodes,
  slow: SlowPairs { pairs: [Pair { one: 0, other: 1 }], latency: 1000 },
}

// The root's thread sends 40 to a word on node 1, which lands in cycle 1003. It then goes to node
// 2, which is near both.
fn outrun(first: Str, rest: Str, hardware: Hardware = far_apart) -> Outcome {
  source = ".each folder\nset r1, 40\n{first} [r0 + 10], r1\nload r2, [r0 + 12]\n{rest}"
  run(flat_workload(source), hardware, :striped, :migrate)
}

test "a load that gets to a word before its thread's write waits for just that long" {
  outcome = outrun(
    each("store", "tally"),
    each("load r3, [r0 + 10]", "load r2-r4, [r0 + 9]") + "\nreturn r3",
  )
  expect outcome.answer == 40
  expect outcome.cycles == 1003 + 10 + 2 + 999 + 1
  expect outcome.traffic.threads.packets == 2 and outcome.traffic.writes.packets == 1
}

test "a load of the words beside that one doesn't wait" {
  outcome = outrun("store", "load r1-r4, [r0 + 6]\nreturn r1")

  // The set, the write's 3 cycles on the link, and two migrations with their loads.
  expect outcome.cycles == 1 + 3 + 2 * (3 + 99 + 10) + 2 + 999 + 1
}

test "a load that has waited counts again toward a stall" {
  rest = "load r3, [r0 + 10]\nreturn r3"
  expect outrun("store", rest, Hardware { ..far_apart, max_stall: 7 }).answer == 40
  expect outrun("store", rest, Hardware { ..far_apart, max_stall: 6 }) fails OutOfTime { .. }
}

test "a newer write isn't undone by the one that it overtook, and doesn't hold up its thread" {
  // The second write is a message from node 2, or else is made on node 1 itself.
  way = each("", "load r3, [r0 + 6]\n")
  for (first, second, word) in [
    ("store", "store", 7),
    ("store", "tally", 47),
    ("tally", "store", 7),
    ("tally", "tally", 47),
  ] {
    outcome = outrun(first, "{way}{second} [r0 + 10], r2\nreturn 0")
    var expected = Memory(flat_workload(".each folder\nreturn 0").catalog)
    expected.write(:replace, 16, word)
    expect outcome.checksum == expected.checksum()
    expect outcome.cycles == outrun(first, "{way}{second} [r0 + 11], r2\nreturn 0").cycles
    expect outrun(first, "{way}{second} [r0 + 10], r2\nload r3, [r0 + 10]\nreturn r3").answer
      == word
  }
}

test "a miss brings a whole line, and a hit sends nothing and lasts as long as a local load" {
  outcome = run_for_root("load r1, [r0 + 6]\nload r2, [r0 + 7]\nadd r1, r1, r2\nreturn r1", :cached)
  expect outcome.answer == 5 + 18 and outcome.hits == 1
  expect outcome.traffic
    == Traffic { requests: Flow { packets: 1, bytes: 16 }, replies: Flow { packets: 1, bytes: 56 } }

  // 2 cycles on the link, the wire, the memory, 7 on the link, the wire, the hit and the last two.
  expect outcome.cycles == 2 + 99 + 10 + 7 + 99 + 10 + 2
}

test "a thread's write drops its node's copy, so it reads back what it wrote" {
  source = "load r1, [r0 + 6]\ntally [r0 + 6], r1\nload r2, [r0 + 6]\nreturn r2"
  outcome = run_for_root(source, :cached)
  expect outcome.answer == 10 and outcome.hits == 0 and outcome.traffic.invalidations == Flow {}
}

test "no thread misses its own tally, whoever else on its node is reading the same line" (
  small: SmallHardware,
  strategy: Strategy,
  pause: u8,
) {
  // The word only grows. Each thread returns how often it failed to, across its own tally.
  source = """
    .each entry
            set r5, 1
            and r6, r0, {pause % 32}
    pause:  sub r6, r6, 1
            jge r6, 0, pause
    again:  load r2-r3, [r1 + 9]
            tally [r1 + 10], r5
            load r4, [r1 + 10]
            jlt r3, r4, grew
            add r7, r7, 1
    grew:   add r8, r8, 1
            jlt r8, 3, again
            return r7
    """
  expect run(flat_workload(source, List.filled(29, 0)), small.hardware(), :striped, strategy).answer
    == 0
}

test "a thread is finished only when the invalidations that it caused have arrived" {
  // The threads run on nodes 0, 1 and 2, and all use a word on node 0. Only the last one's write
  // has another node to tell.
  source = """
    .each entry
    load r2, [r1 + 10]
    jne r0, {record.address_of(flat_workload(".each entry\nreturn 0").jobs[2])}, done
    store [r1 + 11], r1
    done: return 0
    """
  outcome = run(flat_workload(source), Hardware { ..three_nodes, threads: 1 }, :striped, :cached)
  expect outcome.traffic.invalidations == Flow { packets: 1, bytes: 16 }

  // After the write's 3 cycles on the link and the wire come the memory, 2 on the link, the wire,
  // and the cycle in which the invalidation arrives.
  miss = 2 + 99 + 10 + 7 + 99
  expect outcome.cycles == (10 + 2) + (miss + 2) + (miss + 1) + 3 + 99 + 10 + 2 + 99 + 1
}

test "going straight back is a bounce, and going round in a circle isn't" {
  route = [6, 12, 0, 12, 0].map(offset => "load r1, [r0 + {offset}]\n").join("")
  loads = run_for_root("{route}return 0").loads
  expect loads.map(load => load.migrations) == [1, 1, 1, 1, 1, 0]
  expect loads.map(load => load.bounces) == [0, 0, 0, 1, 1, 0]
}

test "threads that share a slot all finish, and none of their tallies is lost" {
  source = """
    .each file
    load r1, [r0 + size]
    load r2, [r0 + parent]
    tally [r2 + total], r1
    load r3, [r2 + child]
    return r1
    """
  workload = flat_workload(source, List.filled_by(100, size => size))
  crowded = run(workload, Hardware { ..three_nodes, slots: 1, threads: 100 }, :striped, :migrate)
  var expected = Memory(workload.catalog)
  expected.write(:replace, 6 + 4, 4950)
  expect crowded.answer == 4950 and crowded.checksum == expected.checksum()
  expect crowded.cycles
    > run(workload, Hardware { ..three_nodes, threads: 100 }, :striped, :migrate).cycles
}

test "threads wait for a slot in turn, and their waits are counted" {
  workload = flat_workload(".each entry\nload r1, [r0]\nreturn r1")
  hardware = Hardware { ..three_nodes, nodes: 1, slots: 1 }
  outcome = run(workload, hardware, :striped, :migrate)
  expect outcome.cycles == 3 * 11
  expect outcome.nodes
    == [NodeStats { visits: 3, waits: 2, longest_queue: 2, cycles_waited: 11 + 22 }]

  // With a slot each, they overlap their loads.
  roomy = run(workload, Hardware { ..hardware, slots: 3 }, :striped, :migrate)
  expect roomy.cycles == 13 and roomy.nodes == [NodeStats { visits: 3 }]
}

test "a freed slot goes to the thread that has waited longest" {
  // Each thread appends its entry's address to the root's total, as two more digits.
  source = """
    .each entry
    load r1, [r2 + 10]
    mul r1, r1, 100
    add r1, r1, r0
    store [r2 + 10], r1
    return 0
    """
  workload = flat_workload(source, [0, 0, 0])
  var expected = Memory(workload.catalog)
  digits = workload.jobs.map(entry => record.address_of(entry).zero_pad(2)).join("")
  expected.write(:replace, 10, digits.to_int() else panic("those are digits"))
  hardware = Hardware { ..three_nodes, nodes: 1, slots: 1 }
  expect run(workload, hardware, :striped, :migrate).checksum == expected.checksum()
}

test "ready threads take turns after every instruction that doesn't stall" {
  step = each("set r1, 1", "add r1, r1, 1", "jump 1", "jeq r0, 0, 0", "store [r0 + total], r0")
  workload = flat_workload(".each entry\n{step}\nreturn 0")
  outcome = run(workload, Hardware { ..three_nodes, nodes: 1, slots: 2 }, :striped, :migrate)

  // The second thread gets cycle 1, so the first only returns and frees its slot in cycle 2.
  expect outcome.nodes == [NodeStats { visits: 3, waits: 1, longest_queue: 1, cycles_waited: 3 }]
}

test "the longest queue is the most threads that waited at once" {
  workload = flat_workload(".each entry\nload r1, [r0]\nreturn r1", List.filled(5, 0))
  hardware = Hardware { ..three_nodes, nodes: 1, slots: 1, threads: 3 }

  // Each takes 11 cycles. The second waits for one other thread, and the last four for two.
  expect run(workload, hardware, :striped, :migrate).nodes
    == [NodeStats { visits: 6, waits: 5, longest_queue: 2, cycles_waited: 11 + 4 * 22 }]
}

test "a client's next thread doesn't start in the cycle that its last one ended, on any node" {
  workload = flat_workload(".each entry\nreturn 1", List.filled(29, 0))
  hardware = Hardware { ..three_nodes, threads: 1, start: :local }
  expect run(workload, hardware, :striped, :migrate).cycles == 30
}

test "a client's next thread starts in the cycle in which the last one's last write lands" {
  // Both threads write to the third entry, on node 2. They start on nodes 0 and 1.
  workload = flat_workload(".each file\ntally [r1 + 22], r0\ntally [r1 + 23], r0\nreturn 0")
  outcome = run(workload, Hardware { ..three_nodes, threads: 1 }, :striped, each(Strategy.all))

  // Each takes 3 cycles on the link for each write, and then the wire. The wait sends nothing.
  expect outcome.cycles == 2 * (3 + 3 + 99) + 1
  expect outcome.traffic == Traffic { writes: Flow { packets: 4, bytes: 96 } }
}

test "a thread that waits for its writes to land holds no slot" {
  // The first and the last of four threads start on node 0, and write to node 1.
  workload = flat_workload(".each entry\ntally [r1 + 16], r0\nreturn 0", [0, 0, 0])
  outcome = run(workload, Hardware { ..three_nodes, slots: 1 }, :striped, each(Strategy.all))
  expect outcome.nodes[0] == NodeStats { visits: 2, waits: 1, longest_queue: 1, cycles_waited: 4 }
}

test "threads that run one at a time don't all start on the root's node" {
  workload = flat_workload(".each entry\nreturn 1", List.filled(29, 0))
  outcome = run(workload, Hardware { ..three_nodes, threads: 1 }, :striped, :migrate)
  expect outcome.nodes.map(node => node.visits) == [10, 10, 10]
}

test "a bad address is a fault" {
  expect run_for_root("load r1, [r0 + parent]\nload r1, [r1 + next]\nreturn 0") fails Fault {
    entry: 0,
    position: 1,
    address: 1,
  }

  expect run_for_root("store [r0 + 18], r0\nreturn 0") fails Fault { position: 0, address: 24, .. }
  expect run_for_root("load r1-r2, [r0 + spare]\nreturn 0") fails Fault { address: 11, .. }
}

test "a fault names the entry whose thread made it" {
  // Each file's size is used as an address, and only the second file's is a bad one.
  workload = flat_workload(".each file\nload r1, [r0 + size]\nload r1, [r1]\nreturn 0", [6, 99, 6])
  expect run(workload, three_nodes, :striped, each(Strategy.all)) fails Fault {
    entry: 2,
    position: 1,
    address: 99,
  }
}

test "a run that's out of time says which it was, and counts only the unfinished threads" {
  workload = flat_workload(".each entry\nload r1, [r0]\nreturn r1")
  hardware = Hardware { ..three_nodes, nodes: 1, slots: 1, max_cycles: 11 }
  expect run(workload, hardware, :blocked, :fetch) fails OutOfTime {
    layout: :blocked,
    strategy: :fetch,
    limit: :cycles,
    unfinished: 2,
  }
}

test "a run may use all of its cycles, and no more" {
  workload = flat_workload(".each folder\nload r1, [r0]\nreturn r1")
  expect run(workload, Hardware { ..three_nodes, max_cycles: 11 }, :striped, :fetch).cycles == 11
  expect run(
    workload,
    Hardware { ..three_nodes, max_cycles: 10 },
    :striped,
    :fetch,
  ) fails OutOfTime { unfinished: 1, .. }
}

test "a load that's run again after a migration counts again toward a stall" {
  workload = flat_workload(".each folder\nload r1, [r0 + 6]\nreturn r1")
  impatient = Hardware { ..three_nodes, max_stall: 1 }
  expect run(workload, impatient, :striped, :fetch).answer == 5
  expect run(workload, impatient, :striped, :migrate) fails OutOfTime { limit: :stall, .. }
  expect run(workload, Hardware { ..three_nodes, max_stall: 2 }, :striped, :migrate).answer == 5
}

test "each return ends a stall, so a run may be longer than the limit" {
  workload = flat_workload(".each entry\nset r1, 1\nreturn r1", List.filled(19, 0))
  hardware = Hardware { ..three_nodes, threads: 1, max_stall: 1 }
  expect run(workload, hardware, :striped, :migrate).answer == 20
}

test "an instruction that faults is reported as a fault, even if it's one too many" {
  workload = flat_workload(".each folder\nset r1, 0\nload r1, [r1]\nreturn r1")
  expect run(workload, Hardware { ..three_nodes, max_stall: 1 }, :striped, :fetch) fails Fault {
    ..,
  }
}

test "a run with no jobs takes no time" {
  expect run(flat_workload(".each folder\nreturn 1", []), three_nodes, :striped, :migrate).cycles
    == 0
}

// Rules of any program and machine. No plain machine is used, since one could share a mistake about
// how threads start or end.

test "threads start evenly over the nodes, however many run at a time" (
  small: SmallHardware,
  layout: Layout,
  seed: Int,
) {
  // A thread that fetches only visits the node where it starts.
  hardware = Hardware { ..small.hardware(), start: :spread }
  outcome = run(workload_of([], [], seed), hardware, layout, :fetch)
  starts = outcome.nodes.map(node => node.visits)
  expect starts.all(one => starts.all(other => one - other <= 1))
}

test "with no cache, speed and room never change the traffic of threads that don't race" (
  parts: List<Part>,
  one: SmallHardware,
  other: SmallHardware,
  layout: Layout,
  migrates: Bool,
) {
  strategy: Strategy = if migrates { :migrate } else { :fetch }
  workload = workload_of(parts, [], seed: 1)
  alike = SmallHardware {
    ..other,
    nodes: one.nodes,
    header_bytes: one.header_bytes,
    start: one.start,
  }

  expect run(workload, one.hardware(), layout, strategy).traffic
    == run(workload, alike.hardware(), layout, strategy).traffic
}

test "slow pairs at the usual latency change nothing" (
  touches: List<Touch>,
  small: SmallHardware,
  strategy: Strategy,
) {
  hardware = SmallHardware { ..small, slowness: 1 }.hardware()
  expect run(hopping(touches), hardware, :striped, strategy)
    == run(hopping(touches), Hardware { ..hardware, slow: none }, :striped, strategy)
}

test "a run that's stopped a cycle early has a thread left" (
  parts: List<Part>,
  small: SmallHardware,
  layout: Layout,
  strategy: Strategy,
) {
  workload = workload_of(parts + [:follow(:parent), :tally_other(2)], [], seed: 1)
  cycles = run(workload, small.hardware(), layout, strategy).cycles
  hurried = Hardware { ..small.hardware(), max_cycles: cycles - 1 }
  expect run(workload, hurried, layout, strategy) fails OutOfTime { unfinished: 1..=24, .. }
}

test "no run goes on forever, whatever its threads loop on" (
  parts: List<Part>,
  back: Loop,
  small: SmallHardware,
  layout: Layout,
  strategy: Strategy,
  patience: u8,
) {
  workload = looping(racing(workload_of(parts, [], seed: 1), seed: 1), back, seed: 1)
  max_stall = 1 + Int(patience)

  // Each thread returns once, and no instruction keeps these small machines busy for 300 cycles,
  // beside what a slow pair adds to its two crossings.
  extra = small.hardware().slow.map(slow => slow.latency - small.hardware().latency) else 0
  forever = (300 + 2 * extra) * (workload.jobs.size + 1) * (max_stall + 1)
  hardware = Hardware { ..small.hardware(), max_stall, max_cycles: forever }
  _ = run(workload, hardware, layout, strategy) catch OutOfTime(stop) {
    expect stop.limit == :stall and stop.unfinished > 0
  }
}

// A census of the threads, between cycles

// A trace of a thread in one of the machine's queues. `node` is none for a thread that's crossing.
type Sighting { client: Client, node: Node?, has_slot: Bool }

fn Machine.sighting_of(self, packet: Packet, leaving: Node?) -> Sighting? {
  client = packet.client
  match packet.cargo {
    :thread(_) => Sighting { client, node: leaving, has_slot: leaving is not none }
    :request(_, _) | :reply(_) => Sighting { client, node: @clients[client].home, has_slot: true }

    // Once one of these has left, it no longer holds its thread up.
    :write(_, _, _) | :result(_) => Sighting { client, node: try leaving, has_slot: true }
    :invalidation => none
  }
}

fn Machine.sightings(self) -> List<Sighting> {
  var found = List<Sighting?>()
  for index, state in @nodes {
    node = Node(index)
    for client in state.ready { found.push(Sighting { client, node, has_slot: true }) }
    for Waiter { client, .. } in state.waiting {
      found.push(Sighting { client, node, has_slot: false })
    }

    for packet in @network.outbox(node) { found.push(@sighting_of(packet, node)) }
  }

  for (_, packet) in @network.wire.items { found.push(@sighting_of(packet, none)) }
  for (_, packet) in @network.cable.items { found.push(@sighting_of(packet, none)) }
  for client, state in @clients {
    if state.held_load is some(load) {
      found.push(Sighting { client: Client(client), node: load.node, has_slot: true })
    }
  }

  for (_, access) in @accesses.items {
    found.push(match access {
      :local(node, client) => Sighting { client, node, has_slot: true }
      :fetched(_, client, node, _) => Sighting { client, node, has_slot: true }
      :invalidated(_, _, _) => none
    })
  }

  found.filter_map(sighting => sighting)
}

fn Machine.take_census(self, slots: Int) {
  sightings = @sightings()
  for client, state in @clients {
    places = sightings.filter(sighting => sighting.client == client).map(sighting => sighting.node)
    match state.thread.place {
      :at(node) => expect places == [some(node)]
      :in_transit(_) => expect places == [none]
      :ended => expect places.is_empty()
    }
  }

  for index, state in @nodes {
    occupied = sightings.count(sighting => sighting.node == Node(index) and sighting.has_slot)
    expect occupied <= slots
    expect state.waiting.is_empty() or occupied == slots
  }
}

fn run_with_census(workload: Workload, hardware: Hardware, layout: Layout, strategy: Strategy) {
  var machine = Machine(workload, hardware, layout, strategy)
  while machine.next_cycle() is some(cycle) {
    machine.take_census(hardware.slots)
    machine.run_cycle(cycle)
  }

  expect machine.jobs_done == workload.jobs.size
}

test "in every cycle, each thread is in exactly one place, and no node has too many" (
  parts: List<Part>,
  small: SmallHardware,
  layout: Layout,
  strategy: Strategy,
) {
  workload = workload_of(parts.first_items(6), [], seed: 1)
  run_with_census(workload, small.hardware(), layout, strategy)
}

test "in every cycle, a thread that waits for a write that it outran is in exactly one place" (
  touches: List<Touch>,
  small: SmallHardware,
) {
  run_with_census(hopping(touches), small.lopsided(), :striped, :migrate)
}
