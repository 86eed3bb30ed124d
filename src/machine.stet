// The machine, a cycle at a time.
//
// In each cycle, packets arrive, memory accesses finish and new threads start. Then every node runs
// one instruction of its next ready thread, and sends a little more on its link.
part machine/threads, machine/slots, machine/packets
part machine/rules, machine/lemmas

import bitset { BitSet }
import ./cache { Caches, Header, LineWords }
import ./delay { Cycle, Delay }
import ./hardware { Count, Hardware, Strategy }
import ./instruction { Position, Register, Span, Update }
import ./late_writes { LateWrites, Write }
import ./layout { Layout, Node, node_holding }
import ./liveness { has }
import ./memory { Memory }
import ./network { Cargo, Client, Link, Network, Packet }
import ./outcome { Fault, Limit, LoadStats, NodeStats, OutOfTime, Outcome }
import ./record { record_words }
import ./registers
import ./routes { Lane, Routes, lanes_per_node }
import ./thread { Place, Thread }
import ./workload { Workload }

// A thread holds a slot from when it's admitted until it has ended or left, even while it waits for
// memory or for the link.
type NodeState {
  free_slots: Size,
  ready: Deque<Client> = Deque(),
  waiting: Deque<Waiter> = Deque(),
  stats: NodeStats = NodeStats {},
}

// A thread that's at a node, but has no slot yet.
type Waiter { client: Client, since: Cycle }

// Client c of n runs jobs c, c + n and so on, each when the last one's thread has finished.
type ClientState {
  home: Node,
  job: Size,
  thread: Thread,
  writes_in_flight: Size = 0,
  held_load: HeldLoad? = none,
  invalidations_in_flight: Size = 0,  // Those that its writes caused.
  is_settling: Bool = false,  // The thread's result is home, but some of those are in flight.
  migrant: ProofOnly<Thread?> = proof_only(none),  // The thread as it was at its last remote load.
  timely: ProofOnly<TimelyWrites> = proof_only(TimelyWrites {}),
}

fn ClientState.has_any_in_flight(self) -> Bool {
  @writes_in_flight > 0 or @invalidations_in_flight > 0
}

// A load that waits for its thread's late writes to these words.
type HeldLoad { node: Node, count: u8, address: Int }

// What a node's memory is working on.
type Access =
  | local(node: Node, client: Client)                         // a read for a thread of its own
  | fetched(node: Node, client: Client, to: Node, words: u8)  // a read for another node's
  | invalidated(node: Node, client: Client, reader: Node)     // telling a reader of a write

type Machine {
  workload: read Workload,
  hardware: Hardware,
  layout: Layout,
  strategy: Strategy,
  holders: List<Node>,  // For each entry.
  memory: Memory,
  late_writes: LateWrites = LateWrites(),
  caches: Caches?,  // Only in a cached run.
  accesses: Delay<Access>,
  network: Network,
  nodes: List<NodeState>,
  clients: List<ClientState> = [],
  starting: Deque<Client> = Deque(),  // These clients are about to start their next threads.
  busy: BitSet = BitSet(),            // The nodes that have a ready thread or a packet to send.
  busy_count: Size = 0,
  now: Cycle = 0,
  answer: Int = 0,
  hits: Int = 0,
  jobs_done: Size = 0,
  stall: Int = 0,  // The instructions that all nodes have run since the last return.
  stall_limit: Count,
  loads: List<LoadStats>,
}

pub fn run(workload: Workload, hardware: Hardware, layout: Layout, strategy: Strategy) -> Outcome {
  var machine = Machine(workload, hardware, layout, strategy)
  while machine.next_cycle() is some(cycle) {
    if hardware.max_cycles is some(limit) and cycle >= limit { fail machine.out_of_time(:cycles) }
    machine.run_cycle(cycle)
  }

  machine.outcome()
}

fn Machine.new(
  workload: read Workload,
  hardware: Hardware,
  layout: Layout,
  strategy: Strategy,
) -> Machine {
  claim result.is_sound() and result.respects_slots()

  holders = layout.place(workload.catalog, hardware.nodes)
  memory = Memory(workload.catalog)
  routes = Routes(hardware.latency, hardware.slow)
  caches: Caches? = if strategy == :cached {
    shape = hardware.cache else panic("a cached run needs a cache")
    Caches(shape, hardware.nodes, routes, memory, holders)
  } else {
    none
  }

  var machine = Machine {
    workload,
    hardware,
    layout,
    strategy,
    stall_limit: hardware.stall_limit(workload.catalog.count()),
    loads: List.filled(workload.program.instructions.size, LoadStats {}),
    holders,
    memory,
    caches,
    accesses: delay.new(hardware.memory_latency),
    network: Network(
      hardware.nodes, hardware.header_bytes, hardware.bandwidth, hardware.latency, routes,
    ),
    nodes: List.filled(hardware.nodes, NodeState {
      free_slots: min(hardware.slots, workload.jobs.size),
    }),
  }

  for job, entry in workload.jobs.first_items(hardware.threads) {
    invariant machine.clients.size == job and machine.is_sound() and machine.respects_slots()

    proof strangers_are_in_no_queue(machine, job)
    home = machine.home_for(job)
    machine.clients.push(ClientState { home, job, thread: Thread(entry, home) })
    machine.admit(home, Client(job))
  }

  machine
}

// Returns the next cycle in which anything happens, or none if the run is over.
fn Machine.next_cycle(self) -> Cycle? {
  if @busy_count > 0 or not @starting.is_empty() { return @now }
  delay.earlier(@network.next_due(), @accesses.next_due())
}

fn Machine.run_cycle(edit self, cycle: Cycle) {
  proved require @is_sound() and @respects_slots()
  claim if succeeds { @is_sound() and @respects_slots() }

  @now = cycle
  loop {
    invariant @is_sound() and @respects_slots()

    spec before = self
    match @network.receive(@now) else break {
      :arrived(packet) => {
        proof receiving_is_sound(before, self, packet)
        @deliver(packet)
      }
      :became_late(packet) => {
        @note_late(packet)
        proof becoming_late_is_sound(before, self, packet)
      }
    }
  }

  loop {
    invariant @is_sound() and @respects_slots()

    spec before = self
    access = @accesses.pop_due(@now) else break
    proof serving_is_sound(before, self, access)
    @after_access(access)
  }

  while @starting.pop_front() is some(client) {
    invariant @is_sound() and @respects_slots()

    proof late_writes_are_in_flight(self, client)
    @start_thread(client)
  }

  // Nothing that a node does reaches another in the same cycle, so no other becomes busy.
  var from = 0
  for _ in 0..@busy_count {
    invariant @is_sound() and @respects_slots()

    index = @busy.first_from(from) else panic("the busy nodes were counted")
    node = Node(index)
    if @nodes[node].ready.pop_front() is some(client) {
      @issue(node, client)
      if @stall > @stall_limit { fail @out_of_time(:stall) }
    }

    @run_link(node)
    if @nodes[node].ready.is_empty() and @network.outbox(node).is_empty() {
      @busy.remove(node)
      @busy_count -= 1
    }

    from = index + 1
  }

  @now += 1
}

fn Machine.out_of_time(self, limit: Limit) -> OutOfTime {
  unfinished = @workload.jobs.size - @jobs_done
  OutOfTime { layout: @layout, strategy: @strategy, limit, unfinished }
}

fn Machine.outcome(self) -> Outcome {
  if @jobs_done != @workload.jobs.size { panic("the machine stopped with a thread unfinished") }
  Outcome {
    answer: @answer,
    checksum: @memory.checksum(),
    cycles: @now,
    traffic: @network.traffic,
    hits: @hits,
    loads: @loads,
    nodes: @nodes.map(state => state.stats),
  }
}

// Runs a thread's next instruction.
fn Machine.issue(edit self, node: Node, client: Client) {
  proved require @is_sound_holding(client) and is_at(@clients, client, node)
  claim if succeeds { @is_sound() }
  claim if (old self).respects_slots() { @respects_slots() }

  edit thread = @clients[client].thread
  if not thread.is_at(node) { panic("a thread ran on a node that it isn't at") }
  step = @workload.program.instructions[thread.position]
  @stall += 1
  match registers.execute(edit thread.registers, step, thread.position) {
    :go_to(position) => {
      thread.position = position
      @line_up(node, client)
    }
    :read(to, address) => @read(node, client, to, address)
    :write(update, address, value) => @write(node, client, update, address, value)
    :finish(value) => @finish(node, client, value)
  }
}

fn Machine.holder_of(self, client: Client, address: Int, count: u8) -> Node {
  thread = @clients[client].thread
  entry = @memory.entry_at(address, count)
    else fail Fault { entry: thread.entry, position: thread.position, address }
  @holders[entry]
}

fn Machine.read(edit self, node: Node, client: Client, to: Span, address: Int) {
  proved require @is_sound_holding(client) and is_at(@clients, client, node)
  proved require address_to_read(@workload, @clients[client].thread) == address
  claim if succeeds { @is_sound() }

  holder = @holder_of(client, address, to.count)
  if holder == node {
    // A migrating thread can get here first, by way of a third node.
    if @late_writes.touch(client, address, to.count) {
      proof late_writes_are_in_flight(self, client)
      @clients[client].held_load = HeldLoad { node, count: to.count, address }
      return
    }

    @complete_load(client, to, address)
    @accesses.push(@now, :local(node, client))
    return
  }

  match @strategy {
    :migrate => @migrate(node, client, holder)
    :fetch => @send(node, client, holder, :request(to, address))
    :cached => @read_cached(node, client, holder, to, address)
  }
}

fn Machine.read_cached(
  edit self,
  node: Node,
  client: Client,
  holder: Node,
  to: Span,
  address: Int,
) {
  proved require @is_sound_holding(client)
    and is_at(@clients, client, node)
    and @strategy == :cached
  proved require is_in_one_record(address, to.count) and address + to.count <= @memory.words.size
  proved require node_holding(@holders, address) == holder
  claim @is_sound()

  proof is_in_no_queue_unless_crossing(self, client)
  edit caches = @caches else panic("a cached run has caches")
  words = caches.load(node, address, to.count)
    else return @send(node, client, holder, :request(to, address))
  proof hits_follow_own_writes(self, node, client, address, to.count)
  @complete_hit(node, client, to, address, words[..to.count])
  prove @is_sound_holding(client)
  @accesses.push(@now, :local(node, client))
  prove @has_each_thread_once(none)
  prove @network_has_invalidations([])
  prove @caches_keep_up([], [])
}

fn Machine.complete_hit(
  edit self,
  node: Node,
  client: Client,
  to: Span,
  address: Int,
  words: [Int],
) {
  // A thread always sees its own earlier writes, and a cached word differs from memory only while
  // an invalidation of its line has yet to reach the node.
  proved require @own_writes_have_landed(client, address, to.count)
  proved require @caches is some(caches)
    and every index, word in words { caches.may_read(node, address + index, word) }
  claim every index, word in words { @clients[client].thread.registers[to.first + index] == word }

  @hits += 1
  @clients[client].thread.finish_load(to, words)
}

// The thread stays at its load, and runs it again when it gets there.
fn Machine.migrate(edit self, node: Node, client: Client, to: Node) {
  proved require @is_sound_holding(client) and is_at(@clients, client, node)
  proved require @strategy == :migrate and to != node
  proved require has_to_read_at(@workload, @holders, @clients[client].thread, to)
  claim @is_sound()

  thread = @clients[client].thread
  edit stats = @loads[thread.position]
  stats.migrations += 1
  if thread.came_from == to { stats.bounces += 1 }
  live = @workload.live[thread.position]
  proof is_in_no_queue_unless_crossing(self, client)
  @clients[client].migrant = proof_only(some(thread))
  @send(node, client, to, :thread(u8(live.count_ones())))
}

fn Machine.after_access(edit self, access: Access) {
  proved require @is_sound_serving(access)
  claim @is_sound()
  claim if (old self).respects_slots() { @respects_slots() }

  match access {
    :local(node, client) => @make_ready(node, client)
    :fetched(node, client, to, words) => @send(node, client, to, :reply(words))
    :invalidated(node, client, reader) => @send(node, client, reader, :invalidation)
  }
}

fn Machine.complete_load(edit self, client: Client, to: Span, address: Int) {
  // A thread always sees its own earlier writes. Every load but a hit reads memory here.
  proved require @own_writes_have_landed(client, address, to.count)
  proved require @is_sound_holding(client)
  claim @is_sound_holding(client)
    and @clients[client].thread.place == old @clients[client].thread.place
  claim every index in 0..Int(to.count) {
    @clients[client].thread.registers[to.first + index] == @memory.words[address + index]
  }

  proof is_in_no_queue_unless_crossing(self, client)
  words = @memory.read(address, to.count)
  @clients[client].thread.finish_load(to, words)

  // Any word may be a link that the thread will follow. On a large catalog that would miss the
  // host's cache, so start bringing it in while the other threads run.
  for word in words {
    @holders.prefetch(word / record_words - 1)
    @memory.prefetch(word)
  }
}

fn Machine.write(edit self, node: Node, client: Client, update: Update, address: Int, value: Int) {
  proved require @is_sound_holding(client) and is_at(@clients, client, node)
  claim if succeeds { @is_sound() }

  // A write is either sent, or else made or held here, and never both.
  claim if succeeds {
    if node_holding(@holders, address) is some(to) and to != node {
      @memory == old @memory
        and identical(@late_writes, old @late_writes)
        and @has_sent(old self, Packet {
          client,
          from: node,
          to,
          cargo: :write(update, address, value),
        })
    } else {
      @late_writes.has_made(old @late_writes, @memory, old @memory, client, update, address, value)
    }
  }

  proof is_in_no_queue_unless_crossing(self, client)
  holder = @holder_of(client, address, 1)
  @clients[client].thread.position += 1
  if holder == node {
    @write_here(client, update, address, value)
    @invalidate(node, client, address)
    prove @has_each_thread_once(client)
    prove @network_has_invalidations([])
    prove @caches_keep_up([], [])
    @line_up(node, client)
  } else {
    @memory.prefetch(address)
    @send(node, client, holder, :write(update, address, value))
  }
}

fn Machine.write_here(edit self, client: Client, update: Update, address: Int, value: Int) {
  // An older write can't land on top of this one, since any that's on its way is known to be late.
  proved require @own_writes_are_late_or_landed(client, address, 1)
  claim @late_writes.has_made(
    old @late_writes,
    @memory,
    old @memory,
    client,
    update,
    address,
    value,
  )

  @late_writes.write(edit @memory, client, update, address, value)
}

fn Machine.land_write(edit self, packet: Packet, update: Update, address: Int, value: Int) {
  // A thread's messages arrive or become late once each, as it made them and in that order.
  proved require @is_sound_receiving(packet) and packet.cargo == :write(update, address, value)
  proved require not @network.has_slow_route(packet)
  proved require packet.client < @clients.size
    and @clients[packet.client].timely.writes.first() == packet
  claim @late_writes.has_made(
    old @late_writes,
    @memory,
    old @memory,
    packet.client,
    update,
    address,
    value,
  )
  claim @is_sound()
  claim if (old self).respects_slots() { @respects_slots() }

  edit state = @clients[packet.client]
  state.writes_in_flight -= 1
  state.timely = proof_only(state.timely.without_oldest())
  prove every each in @clients {
    own_writes_are_bound_elsewhere(@holders, each.timely.writes, each.thread.place)
  }

  prove if @strategy != :migrate {
    every each in @clients { are_all_from(each.timely.writes, each.home) }
  }

  @late_writes.write(edit @memory, packet.client, update, address, value)
  @invalidate(packet.to, packet.client, address)
  prove @queues_agree_with_threads()
  prove @cable_agrees_with_threads()
  prove @network_has_timely_writes([])
  prove cable_has_late_writes(@late_writes, @late_packets([]))
  prove @network_has_invalidations([])
  prove if @caches is some(caches) {
    knows_of_writes_in_flight(caches, @clients, @late_packets([]))
  }

  prove if @caches is some(caches) { @network_has_notices(caches, [], []) }
  prove @caches_keep_up([], [])
  prove @wire_agrees_with_threads()
  @retire_if_settled(packet.client)
}

// The packet has gone from the wire to the cable, so a write is late from now on.
fn Machine.note_late(edit self, packet: Packet) {
  proved require if is_write(packet) {
    packet.client < @clients.size and @clients[packet.client].timely.writes.first() == packet
  }

  claim @has_noted_late(old self, packet)

  :write(update, address, value) = packet.cargo else return
  edit state = @clients[packet.client]
  state.timely = proof_only(state.timely.without_oldest())
  @late_writes.add(packet.client, update, address, value)
}

fn Machine.land_late_write(edit self, packet: Packet, address: Int) {
  proved require @is_sound_receiving(packet) and @network.has_slow_route(packet)
  proved require packet.cargo is :write(_, to, _) and to == address
  claim @late_writes.has_landed(old @late_writes, @memory, old @memory, packet.client, address)
  claim @is_sound()
  claim if (old self).respects_slots() { @respects_slots() }

  prove @network_has_invalidations([])
  prove @has_each_thread_once(none)
  prove @late_packets([packet]) == [packet] + @late_packets([])
  prove every client, state in @clients {
    state.writes_in_flight
      == state.timely.writes.size
        + count_writes(@late_packets([]), client)
        + Int(client == packet.client)
  }

  @late_writes.land(edit @memory, packet.client, address)
  proof landing_late_uses_its_packet(
    old @late_writes,
    @late_writes,
    @memory,
    old @memory,
    packet,
    @late_packets([]),
  )
  @invalidate(packet.to, packet.client, address)
  proof if (old @caches) is some(before) and @caches is some(after) {
    landing_late_tells_the_caches(before, after, old @clients, packet, @late_packets([]))
  }

  prove @network_has_invalidations([])
  prove @has_each_thread_once(none)
  edit state = @clients[packet.client]
  state.writes_in_flight -= 1
  prove @network_has_timely_writes([])
  prove @network_has_invalidations([])
  prove @caches_keep_up([], [])
  prove @queues_agree_with_threads()
    and @wire_agrees_with_threads()
    and @cable_agrees_with_threads()
  prove cable_has_late_writes(@late_writes, @late_packets([]))
  proof late_writes_are_in_flight(self, packet.client)
  if state.held_load is some(load)
      and not @late_writes.touch(packet.client, load.address, load.count) {
    state.held_load = none
    @make_ready(load.node, packet.client)
  } else {
    prove if state.held_load is not none { count_writes(@late_packets([]), packet.client) > 0 }
    @retire_if_settled(packet.client)
  }
}

// A write has reached the holder's memory. The threads of a cached run never leave home.
inline fn Machine.invalidate(edit self, holder: Node, client: Client, address: Int) {
  proved require if @caches is some(caches) {
    caches.is_sound()
      and caches.holder_of(address) == holder
      and cache.differ_only_at(caches.memory(), @memory.words, address)
  }

  edit caches = @caches else return
  readers = caches.invalidate(@memory, holder, writer: @clients[client].home, address)
  @clients[client].invalidations_in_flight += readers.size
  spec before = @accesses.items.items()
  for at, reader in readers {
    invariant @accesses.items.items()
      == before + readers[..at].map(
        each => (@now + @accesses.latency, Access.invalidated(holder, client, each))
      )

    @accesses.push(@now, :invalidated(holder, client, reader))
  }

  proof adding_invalidations(
    before,
    @accesses.items.items(),
    @network.routes,
    holder,
    client,
    readers,
  )
}

fn Machine.take_invalidation(edit self, packet: Packet) {
  proved require @is_sound_receiving(packet) and is_invalidation(packet)
  claim @is_sound()
  claim if (old self).respects_slots() { @respects_slots() }

  @take_notice(packet)
  @clients[packet.client].invalidations_in_flight -= 1
  prove @late_packets([packet])
    == (if @network.has_slow_route(packet) { [packet] } else { [] }) + @late_packets([])
  prove @queues_agree_with_threads()
    and @wire_agrees_with_threads()
    and @cable_agrees_with_threads()
  prove cable_has_late_writes(@late_writes, @late_packets([]))
  prove @network_has_timely_writes([])
  prove @network_has_invalidations([])
  prove @caches_keep_up([], [])
  @retire_if_settled(packet.client)
}

fn Machine.take_notice(edit self, packet: Packet) {
  // The notice that the caches act on is the one that this packet brings.
  proved require @caches_keep_up([packet], [])
  proved require if @caches is some(caches) {
    caches.headers(@network.routes.lane(packet.from, packet.to)).first()
      == Header { to: packet.to, is_reply: packet.cargo is :reply(_) }
  }

  proved require is_notice(packet)
  claim @caches_keep_up([], [])

  if edit @caches is some(caches) { caches.receive(@network.routes.lane(packet.from, packet.to)) }
}

fn Machine.take_in_thread(edit self, packet: Packet) {
  proved require @is_sound_receiving(packet) and packet.cargo is :thread(_)
  claim @is_sound() and @has_arrived_intact(packet.client, packet.to)
  claim if (old self).respects_slots() { @respects_slots() }

  proof is_in_no_queue_unless_crossing(self, packet.client)
  proof load_needs_its_base(@workload, @clients[packet.client].thread.position)
  edit state = @clients[packet.client]
  state.thread.arrive(packet.to, @workload.live[state.thread.position])
  @admit(packet.to, packet.client)
}

fn Machine.serve_request(edit self, packet: Packet, to: Span, address: Int) {
  proved require @is_sound_receiving(packet) and packet.cargo == :request(to, address)
  claim @is_sound()
  claim if (old self).respects_slots() { @respects_slots() }

  proof is_in_no_queue_unless_crossing(self, packet.client)
  proof requests_follow_own_writes(self, packet)
  prove every word in address..address + to.count { word / record_words == address / record_words }

  // The thread is stalled until the reply comes, so the words can go straight into its registers.
  // The reply only has to take the right time and bytes, and bring any cache its lines.
  @complete_load(packet.client, to, address)
  home = @clients[packet.client].home
  words = if edit @caches is some(caches) {
    caches.serve(@memory, holder: packet.to, home, address, to.count)
  } else {
    to.count
  }

  @accesses.push(@now, :fetched(packet.to, packet.client, home, words))
  prove every lane: Lane {
    headers_to_come(@accesses.items.items(), @network.routes, lane)
      == headers_to_come((old @accesses).items.items(), @network.routes, lane)
        + if lane == @network.routes.lane(packet.to, home) {
          [Header { to: home, is_reply: true }]
        } else {
          []
        }
  }

  prove if @caches is some(caches) {
    knows_of_writes_in_flight(caches, @clients, @late_packets([]))
  }

  prove if @caches is some(caches) { @network_has_notices(caches, [], []) }
}
