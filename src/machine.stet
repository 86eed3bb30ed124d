// The machine, a cycle at a time.
//
// In each cycle, packets arrive, memory accesses finish and new threads start. Then every node runs
// one instruction of its next ready thread, and sends a little more on its link. This file has the
// state and that loop, and the parts have the steps. machine/rules.stet says what they keep true.
part machine/threads
part machine/slots
part machine/loads
part machine/writes
part machine/invalidations
part machine/packets
part machine/rules
part machine/lemmas

import bitset { BitSet }
import ./cache { Caches, Header, LineWords }
import ./delay { Cycle, Delay }
import ./hardware { Count, Hardware, Strategy }
import ./instruction { Position, Register, Span, Update }
import ./late_writes { LateWrites, Write }
import ./layout { Layout, Node, node_holding }
import ./liveness { has }
import ./memory { Memory }
import ./network { Cargo, Client, Link, Network, Packet }
import ./outcome { Fault, Limit, LoadStats, NodeStats, OutOfTime, Outcome }
import ./record { record_words }
import ./registers
import ./routes { Lane, Routes, lanes_per_node }
import ./thread { Place, Thread }
import ./workload { Workload }

// A thread holds a slot from when it's admitted until it has ended or left, even while it waits for
// memory or for the link.
type NodeState {
  free_slots: Size,
  ready: Deque<Client> = Deque(),
  waiting: Deque<Waiter> = Deque(),
  stats: NodeStats = NodeStats {},
}

// A thread that's at a node, but has no slot yet.
type Waiter { client: Client, since: Cycle }

// Client c of n runs jobs c, c + n and so on, each when the last one's thread has finished.
type ClientState {
  home: Node,
  job: Size,
  thread: Thread,
  writes_in_flight: Size = 0,
  held_load: HeldLoad? = none,
  invalidations_in_flight: Size = 0,  // Those that its writes caused.
  is_settling: Bool = false,  // The thread's result is home, but some of those are in flight.
  migrant: ProofOnly<Thread?> = proof_only(none),  // The thread as it was at its last remote load.
  timely: ProofOnly<TimelyWrites> = proof_only(TimelyWrites {}),
}

fn ClientState.has_any_in_flight(self) -> Bool {
  @writes_in_flight > 0 or @invalidations_in_flight > 0
}

// A load that waits for its thread's late writes to these words.
type HeldLoad { node: Node, count: u8, address: Int }

// What a node's memory is working on.
type Access =
  | local(node: Node, client: Client)                         // a read for a thread of its own
  | fetched(node: Node, client: Client, to: Node, words: u8)  // a read for another node's
  | invalidated(node: Node, client: Client, reader: Node)     // telling a reader of a write

type Machine {
  workload: read Workload,
  hardware: Hardware,
  layout: Layout,
  strategy: Strategy,
  holders: List<Node>,  // For each entry.
  memory: Memory,
  late_writes: LateWrites = LateWrites(),
  caches: Caches?,  // Only in a cached run.
  accesses: Delay<Access>,
  network: Network,
  nodes: List<NodeState>,
  clients: List<ClientState> = [],
  starting: Deque<Client> = Deque(),  // These clients are about to start their next threads.
  busy: BitSet = BitSet(),            // The nodes that have a ready thread or a packet to send.
  busy_count: Size = 0,
  now: Cycle = 0,
  answer: Int = 0,
  hits: Int = 0,
  jobs_done: Size = 0,
  stall: Int = 0,  // The instructions that all nodes have run since the last return.
  stall_limit: Count,
  loads: List<LoadStats>,
}

pub fn run(workload: Workload, hardware: Hardware, layout: Layout, strategy: Strategy) -> Outcome {
  var machine = Machine(workload, hardware, layout, strategy)
  while machine.next_cycle() is some(cycle) {
    if hardware.max_cycles is some(limit) and cycle >= limit { fail machine.out_of_time(:cycles) }
    machine.run_cycle(cycle)
  }

  machine.outcome()
}

fn Machine.new(
  workload: read Workload,
  hardware: Hardware,
  layout: Layout,
  strategy: Strategy,
) -> Machine {
  claim result.is_sound() and result.respects_slots()

  holders = layout.place(workload.catalog, hardware.nodes)
  memory = Memory(workload.catalog)
  routes = Routes(hardware.latency, hardware.slow)
  caches: Caches? = if strategy == :cached {
    shape = hardware.cache else panic("a cached run needs a cache")
    Caches(shape, hardware.nodes, routes, memory, holders)
  } else {
    none
  }

  var machine = Machine {
    workload,
    hardware,
    layout,
    strategy,
    stall_limit: hardware.stall_limit(workload.catalog.count()),
    loads: List.filled(workload.program.instructions.size, LoadStats {}),
    holders,
    memory,
    caches,
    accesses: delay.new(hardware.memory_latency),
    network: Network(
      hardware.nodes, hardware.header_bytes, hardware.bandwidth, hardware.latency, routes,
    ),
    nodes: List.filled(hardware.nodes, NodeState {
      free_slots: min(hardware.slots, workload.jobs.size),
    }),
  }

  for job, entry in workload.jobs.first_items(hardware.threads) {
    invariant machine.clients.size == job and machine.is_sound() and machine.respects_slots()

    proof strangers_are_in_no_queue(machine, job)
    home = machine.home_for(job)
    machine.clients.push(ClientState { home, job, thread: Thread(entry, home) })
    machine.admit(home, Client(job))
  }

  machine
}

// Returns the next cycle in which anything happens, or none if the run is over.
fn Machine.next_cycle(self) -> Cycle? {
  if @busy_count > 0 or not @starting.is_empty() { return @now }
  delay.earlier(@network.next_due(), @accesses.next_due())
}

fn Machine.run_cycle(edit self, cycle: Cycle) {
  proved require @is_sound() and @respects_slots()
  claim if succeeds { @is_sound() and @respects_slots() }

  @now = cycle
  loop {
    invariant @is_sound() and @respects_slots()

    spec before = self
    match @network.receive(@now) else break {
      :arrived(packet) => {
        proof receiving_is_sound(before, self, packet)
        @deliver(packet)
      }
      :became_late(packet) => {
        @note_late(packet)
        proof becoming_late_is_sound(before, self, packet)
      }
    }
  }

  loop {
    invariant @is_sound() and @respects_slots()

    spec before = self
    access = @accesses.pop_due(@now) else break
    proof serving_is_sound(before, self, access)
    @after_access(access)
  }

  while @starting.pop_front() is some(client) {
    invariant @is_sound() and @respects_slots()

    proof late_writes_are_in_flight(self, client)
    @start_thread(client)
  }

  // Nothing that a node does reaches another in the same cycle, so no other becomes busy.
  var from = 0
  for _ in 0..@busy_count {
    invariant @is_sound() and @respects_slots()

    index = @busy.first_from(from) else panic("the busy nodes were counted")
    node = Node(index)
    if @nodes[node].ready.pop_front() is some(client) {
      @issue(node, client)
      if @stall > @stall_limit { fail @out_of_time(:stall) }
    }

    @run_link(node)
    if @nodes[node].ready.is_empty() and @network.outbox(node).is_empty() {
      @busy.remove(node)
      @busy_count -= 1
    }

    from = index + 1
  }

  @now += 1
}

fn Machine.out_of_time(self, limit: Limit) -> OutOfTime {
  unfinished = @workload.jobs.size - @jobs_done
  OutOfTime { layout: @layout, strategy: @strategy, limit, unfinished }
}

fn Machine.outcome(self) -> Outcome {
  if @jobs_done != @workload.jobs.size { panic("the machine stopped with a thread unfinished") }
  Outcome {
    answer: @answer,
    checksum: @memory.checksum(),
    cycles: @now,
    traffic: @network.traffic,
    hits: @hits,
    loads: @loads,
    nodes: @nodes.map(state => state.stats),
  }
}

// Runs a thread's next instruction.
fn Machine.issue(edit self, node: Node, client: Client) {
  proved require @is_sound_holding(client) and is_at(@clients, client, node)
  claim if succeeds { @is_sound() }
  claim if (old self).respects_slots() { @respects_slots() }

  edit thread = @clients[client].thread
  if not thread.is_at(node) { panic("a thread ran on a node that it isn't at") }
  step = @workload.program.instructions[thread.position]
  @stall += 1
  match registers.execute(edit thread.registers, step, thread.position) {
    :go_to(position) => {
      thread.position = position
      @line_up(node, client)
    }
    :read(to, address) => @read(node, client, to, address)
    :write(update, address, value) => @write(node, client, update, address, value)
    :finish(value) => @finish(node, client, value)
  }
}

fn Machine.holder_of(self, client: Client, address: Int, count: u8) -> Node {
  thread = @clients[client].thread
  entry = @memory.entry_at(address, count)
    else fail Fault { entry: thread.entry, position: thread.position, address }
  @holders[entry]
}

fn Machine.after_access(edit self, access: Access) {
  proved require @is_sound_serving(access)
  claim @is_sound()
  claim if (old self).respects_slots() { @respects_slots() }

  match access {
    :local(node, client) => @make_ready(node, client)
    :fetched(node, client, to, words) => @send(node, client, to, :reply(words))
    :invalidated(node, client, reader) => @send(node, client, reader, :invalidation)
  }
}
