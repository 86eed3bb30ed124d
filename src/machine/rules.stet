// What's proved to hold between any two steps of the machine. None of this runs.
//
// A step takes one item off a queue and deals with it. Until the item's thread is put in another
// queue, it's "in hand". A write, a reply or an invalidation that has arrived and hasn't had its
// effect yet is "landing". One that memory has finished with, and that isn't on its link yet, is
// "leaving". A packet is "late" from when it goes onto the cable. A write that was sent is "timely"
// until it arrives or becomes late, and late_writes.stet keeps the late ones in order.
part of machine

spec fn Machine.is_sound(self) -> Bool {
  @keeps_rules(none, [], []) and @wire_agrees_with_threads()
}

spec fn Machine.keeps_rules(self, in_hand: Client?, landing: [Packet], leaving: [Packet]) -> Bool {
  @queues_agree_with_threads()
    and @has_each_thread_once(in_hand)
    and @fetchers_stay_home()
    and @cable_agrees_with_threads()
    and @network_has_timely_writes(landing)
    and cable_has_late_writes(@late_writes, @late_packets(landing))
    and @network_has_invalidations(landing + leaving)
    and @caches_keep_up(landing, leaving)
    and threads_follow_their_writes(@network.cable.items.items(), @network.wire.items.items())
    and every state in @clients {
      own_writes_are_bound_elsewhere(@holders, state.timely.writes, state.thread.place)
        and if @strategy != :migrate { are_all_from(state.timely.writes, state.home) }
    }
}

// The packets that are late, and have yet to have their effect.
spec fn Machine.late_packets(self, landing: [Packet]) -> [Packet] {
  landing.filter(packet => @network.has_slow_route(packet))
    + packets_on(@network.cable.items.items())
}

spec fn packets_on(items: [(Cycle, Packet)]) -> [Packet] { items.map(item => item.1) }

// Partway through a step

spec fn Machine.is_sound_holding(self, client: Client) -> Bool {
  @keeps_rules(client, [], []) and @wire_agrees_with_threads()
}

spec fn Machine.is_sound_landing(self, packet: Packet) -> Bool {
  @keeps_rules(if holds_up(packet, packet.client) { packet.client } else { none }, [packet], [])
    and @wire_agrees_with_threads()
}

spec fn Machine.is_sound_leaving(self, packet: Packet) -> Bool {
  @keeps_rules(if is_invalidation(packet) { none } else { packet.client }, [], [packet])
    and @wire_agrees_with_threads()
}

// The node's memory has just finished this access.
spec fn Machine.is_sound_serving(self, access: Access) -> Bool {
  @may_be_served(access) and match access {
    :local(_, client) => @is_sound_holding(client)
    :fetched(node, client, to, words) =>
      @is_sound_leaving(Packet { client, from: node, to, cargo: :reply(words) })
    :invalidated(node, client, to) =>
      @is_sound_leaving(Packet { client, from: node, to, cargo: :invalidation })
  }
}

// The packet has just arrived.
spec fn Machine.is_sound_receiving(self, packet: Packet) -> Bool {
  @may_cross(packet)
    and (if @network.has_slow_route(packet) { @may_be_late(packet) })
    and if is_write(packet) or is_notice(packet) {
      @is_sound_landing(packet)
    } else {
      @is_sound_holding(packet.client)
        and writes_on(@network.wire.items.items(), packet.client).size == 0
        and if @network.has_slow_route(packet) {
          count_writes(packets_on(@network.cable.items.items()), packet.client) == 0
        }
    }
}

// The packet has just gone onto the wire, and its thread has yet to act on that.
spec fn Machine.is_sound_sending(self, node: Node, packet: Packet) -> Bool {
  if is_invalidation(packet) { return @is_sound() }
  wire = @network.wire.items.items()
  @keeps_rules(if is_write(packet) { packet.client } else { none }, [], [])
    and @may_leave(packet, node)
    and @times_not_crossing(packet.client) == 0
    and unsent_writes(@network.links, :at(node), packet.client).size == 0
    and every item in @network.cable.items.items() { not holds_up(item.1, packet.client) }
    and wire.size > 0
    and wire[wire.size - 1].1 == packet
    and every at in 0..wire.size - 1 {
      @may_cross(wire[at].1) and not holds_up(wire[at].1, packet.client)
    }
}

// Where the threads are

// A thread is always at exactly one node or in transit. A client with work left is in exactly one
// queue of the whole machine, or else awaits a write or an invalidation that's on its way. So its
// thread can't be lost or copied.
spec fn Machine.has_each_thread_once(self, in_hand: Client?) -> Bool {
  every client, state in @clients {
    has_work = state.job < @workload.jobs.size
    is_in_hand = in_hand is some(held) and held == client
    @times_queued(client)
          + Int(is_in_hand)
          + Int(state.is_settling)
          + Int(state.held_load is not none)
        == Int(has_work)
      and (has_work or state.thread.place is :ended)
      and (if state.is_settling { state.thread.place is :ended and state.has_any_in_flight() })
      and if state.held_load is some(load) {
        state.thread.is_at(load.node) and state.writes_in_flight > state.timely.writes.size
      }
  }
}

spec fn Machine.times_queued(self, client: Int) -> Int {
  @times_not_crossing(client) + @times_crossing(client)
}

// A packet is crossing while it's on the wire or the cable.
spec fn Machine.times_crossing(self, client: Int) -> Int {
  claim result >= 0

  @network.wire.items.items().count(item => holds_up(item.1, client))
    + @network.cable.items.items().count(item => holds_up(item.1, client))
}

// A write that's crossing doesn't count, since its thread has gone on without it. An
// invalidation doesn't count anywhere.
spec fn holds_up(packet: Packet, client: Int) -> Bool {
  packet.client == client and not is_write(packet) and not is_invalidation(packet)
}

spec fn Machine.times_not_crossing(self, client: Int) -> Int {
  claim result >= 0

  @nodes.sum(state => state.ready.items().count(each => each == client))
    + @nodes.sum(state => state.waiting.items().count(waiter => waiter.client == client))
    + @network.links.sum(
      link => link.queue.items()
        .count(packet => packet.client == client and not is_invalidation(packet))
    )
    + threads_in(@accesses.items.items(), client)
    + @starting.items().count(each => each == client)
}

spec fn threads_in(accesses: [(Cycle, Access)], client: Int) -> Int {
  accesses.count(item => item.1.client() == client and item.1 is not :invalidated(_, _, _))
}

// The queue that a thread is in matches where the thread itself says that it is.
spec fn Machine.queues_agree_with_threads(self) -> Bool {
  every node, state in @nodes {
    every client in state.ready.items() { is_at(@clients, client, node) }
      and every waiter in state.waiting.items() { is_at(@clients, waiter.client, node) }
  }
    and every node, link in @network.links {
      every packet in link.queue.items() { @may_leave(packet, node) }
    }
    and every item in @accesses.items.items() { @may_be_served(item.1) }
    and every client in @starting.items() { has_finished(@clients, client) }
}

spec fn Machine.wire_agrees_with_threads(self) -> Bool {
  every item in @network.wire.items.items() { @may_cross(item.1) }
}

spec fn Machine.cable_agrees_with_threads(self) -> Bool {
  every item in @network.cable.items.items() { @may_cross(item.1) and @may_be_late(item.1) }
}

spec fn Machine.may_be_late(self, packet: Packet) -> Bool {
  @network.has_slow_route(packet)
    and if packet.cargo is :write(_, address, _) {
      packet.client < @clients.size
        and node_holding(@holders, address) == packet.to
        and packet.from != packet.to
        and (@strategy == :migrate or packet.from == @clients[packet.client].home)
    }
}

spec fn Machine.may_leave(self, packet: Packet, node: Int) -> Bool {
  packet.from == node and match packet.cargo {
    :thread(count) => is_at(@clients, packet.client, node)
      and @strategy == :migrate
      and packet.to != node
      and @clients[packet.client].migrant is some(before)
      and has_to_read_at(@workload, @holders, before, packet.to)
      and is_about_to_migrate(@workload, @clients[packet.client].thread, before, count)
    :write(_, address, _) => is_at(@clients, packet.client, node)
      and packet.to != node
      and node_holding(@holders, address) == packet.to
    :result(_) => is_at(@clients, packet.client, node)
    :request(_, _) | :reply(_) | :invalidation => @may_cross(packet)
  }
}

spec fn Machine.may_cross(self, packet: Packet) -> Bool {
  client = packet.client
  client < @clients.size and match packet.cargo {
    :thread(count) => @clients[client].thread.place is :in_transit(_)
      and @clients[client].migrant is some(before)
      and has_to_read_at(@workload, @holders, before, packet.to)
      and is_migrating(@workload, @clients[client].thread, before, count)
    :result(_) => has_ended(@clients, client)
    :write(_, _, _) | :invalidation => true
    :request(to, address) => @strategy != :migrate
      and is_in_one_record(address, to.count)
      and is_at_home(@clients, client)
      and packet.from == @clients[client].home
      and node_holding(@holders, address) == packet.to
    :reply(_) => is_at(@clients, client, packet.to)
  }
}

spec fn Machine.may_be_served(self, access: Access) -> Bool {
  match access {
    :local(node, client) => is_at(@clients, client, node)
    :fetched(_, client, to, _) => is_at(@clients, client, to)
    :invalidated(_, client, _) => client < @clients.size
  }
}

// This is why the node where a thread started is the one that its requests and writes come from.
spec fn Machine.fetchers_stay_home(self) -> Bool {
  if @strategy != :migrate {
    every state in @clients {
      state.thread.place is :ended or state.thread.is_at(state.home)
    }
  }
}

spec fn is_in_one_record(address: Int, count: Int) -> Bool {
  address >= 0 and address % record_words + count <= record_words
}

spec fn is_at(clients: [ClientState], client: Client, node: Int) -> Bool {
  client < clients.size and clients[client].thread.place is :at(here) and here == node
}

spec fn is_at_home(clients: [ClientState], client: Client) -> Bool {
  client < clients.size and is_at(clients, client, clients[client].home)
}

spec fn has_ended(clients: [ClientState], client: Client) -> Bool {
  client < clients.size and clients[client].thread.place is :ended
}

spec fn has_finished(clients: [ClientState], client: Client) -> Bool {
  has_ended(clients, client)
    and clients[client].timely.writes.size == 0
    and clients[client].writes_in_flight == 0
    and clients[client].invalidations_in_flight == 0
}

spec fn is_write(packet: Packet) -> Bool { packet.cargo is :write(_, _, _) }

spec fn is_invalidation(packet: Packet) -> Bool { packet.cargo is :invalidation }

spec fn is_notice(packet: Packet) -> Bool { packet.cargo is :reply(_) | :invalidation }

spec fn Access.client(self) -> Client {
  match self {
    :local(_, client) | :fetched(_, client, _, _) | :invalidated(_, client, _) => client
  }
}

// Slots

// A node never holds more threads than it has slots, and none waits while a slot is free.
spec fn Machine.respects_slots(self) -> Bool {
  every node, state in @nodes {
    @slots_known(node) == min(@hardware.slots, @workload.jobs.size)
      and (state.free_slots == 0 or state.waiting.size == 0)
  }
}

// The node's free slots, and one for each thread that's at the node and isn't waiting.
spec fn Machine.slots_known(self, node: Int) -> Int {
  require 0 <= node < @nodes.size

  @nodes[node].free_slots
    + @clients.count(state => state.thread.place is :at(here) and here == node)
    - @nodes[node].waiting.size
}

// Migrations

// A thread's live registers arrive unchanged. It's at the load that sent it, on the node that has
// the memory for that load, with every live register as it was then.
spec fn Machine.has_arrived_intact(self, client: Client, node: Node) -> Bool {
  is_at(@clients, client, node) and {
    thread = @clients[client].thread
    @clients[client].migrant is some(before)
      and thread.position == before.position
      and has_to_read_at(@workload, @holders, thread, node)
      and @workload.live.get(before.position) is some(live)
      and every register: Register {
        if has(live, register) { thread.registers[register] == before.registers[register] }
      }
  }
}

// Nothing touches a thread while it waits for the link, and its packet is charged for each live
// register.
spec fn is_about_to_migrate(workload: Workload, thread: Thread, before: Thread, count: u8) -> Bool {
  opaque

  thread.position == before.position
    and thread.registers == before.registers
    and workload.live.get(before.position) is some(live)
    and count == live.count_ones()
}

// The packet holds exactly the live registers, and is charged for just as many.
spec fn is_migrating(workload: Workload, thread: Thread, before: Thread, count: u8) -> Bool {
  opaque

  thread.position == before.position
    and workload.live.get(before.position) is some(live)
    and thread.place is :in_transit(packed)
    and registers.carries(packed, before.registers, live)
    and count == packed.count
}

// The thread's next instruction is a load from a record on this node.
spec fn has_to_read_at(workload: Workload, holders: [Node], thread: Thread, node: Node) -> Bool {
  opaque

  address_to_read(workload, thread) is some(address) and node_holding(holders, address) == node
}

spec fn address_to_read(workload: Workload, thread: Thread) -> Int? {
  :load(_, from) = try workload.program.instructions.get(thread.position) else return none
  thread.registers[from.base] +% Int(from.offset)
}

// Writes

// The writes that a client's threads have sent as messages, and that have yet to arrive or to
// become late, oldest first.
spec data TimelyWrites { writes: List<Packet> = [] }

spec fn TimelyWrites.with_newest(self, write: Packet) -> TimelyWrites {
  TimelyWrites { writes: @writes + [write] }
}

spec fn TimelyWrites.without_oldest(self) -> TimelyWrites {
  if @writes.size > 0 { TimelyWrites { writes: @writes[1..] } } else { self }
}

spec fn Machine.has_sent(self, before: Machine, write: Packet) -> Bool {
  write.client < min(@clients.size, before.clients.size)
    and @clients[write.client].timely.writes == before.clients[write.client].timely.writes + [write]
}

// The write has reached its word, and is either in memory or held there.
spec fn Machine.has_made(
  self,
  before: Machine,
  client: Client,
  update: Update,
  address: Int,
  value: Int,
) -> Bool {
  @late_writes.has_made(before.late_writes, @memory, before.memory, client, update, address, value)
}

// A write has gone, unchanged, from the front of its client's timely ones to the late ones.
spec fn Machine.has_noted_late(self, before: Machine, packet: Packet) -> Bool {
  :write(update, address, value) = packet.cargo else return identical(self, before)
  packet.client < before.clients.size and {
    state = before.clients[packet.client]
    identical(self, Machine { ..before, clients: @clients, late_writes: @late_writes })
      and identical(@clients, before.clients.with_item_at(packet.client, ClientState {
        ..state,
        timely: proof_only(state.timely.without_oldest()),
      }))
      and @late_writes.has_added(before.late_writes, packet.client, address, Write {
        update,
        value,
        is_held: false,
      })
  }
}

// No write to these words is still on its way, from the thread or from its client's earlier ones.
spec fn Machine.own_writes_have_landed(self, client: Client, first: Int, count: Int) -> Bool {
  @own_writes_are_late_or_landed(client, first, count)
    and every address in first..first + count { @late_writes.writes(client, address).size == 0 }
}

spec fn Machine.own_writes_are_late_or_landed(
  self,
  client: Client,
  first: Int,
  count: Int,
) -> Bool {
  client < @clients.size and every packet in @clients[client].timely.writes {
    packet.cargo is :write(_, address, _) and not (first <= address < first + count)
  }
}

// No write is lost, copied, changed or reordered on its way.
spec fn Machine.network_has_timely_writes(self, landing: [Packet]) -> Bool {
  every client, state in @clients {
    state.writes_in_flight
        == state.timely.writes.size + count_writes(@late_packets(landing), client)
      and state.timely.writes
        == writes_in(landing.filter(packet => not @network.has_slow_route(packet)), client)
          + writes_on(@network.wire.items.items(), client)
          + unsent_writes(@network.links, state.thread.place, client)
  }
}

// Each late write that isn't held has its packet, so it lands once.
spec fn cable_has_late_writes(late: LateWrites, late_packets: [Packet]) -> Bool {
  opaque

  every client: Client {
    every address: Int {
      late.crossing(client, address) == count_writes_to(late_packets, client, address)
    }
  }
}

spec fn count_writes(packets: [Packet], client: Int) -> Int {
  packets.count(packet => packet.client == client and is_write(packet))
}

spec fn count_writes_to(packets: [Packet], client: Int, address: Int) -> Int {
  packets.count(
    packet => packet.client == client and packet.cargo is :write(_, to, _) and to == address
  )
}

spec fn unsent_writes(links: [Link], place: Place, client: Int) -> [Packet] {
  if place is :at(node) and node < links.size {
    writes_in(links[node].queue.items(), client)
  } else {
    []
  }
}

spec fn writes_in(packets: [Packet], client: Int) -> [Packet] {
  packets.filter(packet => packet.client == client and is_write(packet))
}

spec fn writes_on(wire: [(Cycle, Packet)], client: Int) -> [Packet] {
  writes_in(packets_on(wire), client)
}

// A thread, its request or its result left after all of its writes that are crossing.
spec fn threads_follow_their_writes(cable: [(Cycle, Packet)], wire: [(Cycle, Packet)]) -> Bool {
  opaque

  is_in_order(cable) and is_in_order(wire) and every earlier in cable {
    every later in wire { may_precede(earlier.1, later.1) }
  }
}

spec fn is_in_order(items: [(Cycle, Packet)]) -> Bool {
  every later in 0..items.size {
    every earlier in 0..later { may_precede(items[earlier].1, items[later].1) }
  }
}

spec fn may_precede(earlier: Packet, later: Packet) -> Bool {
  is_invalidation(later) or not holds_up(earlier, later.client)
}

spec fn are_all_from(packets: [Packet], node: Node) -> Bool {
  opaque

  every packet in packets { packet.from == node }
}

// So a thread can use its own node's memory without waiting for any but its late writes.
spec fn own_writes_are_bound_elsewhere(holders: [Node], own: [Packet], place: Place) -> Bool {
  opaque

  every packet in own {
    packet.cargo is :write(_, address, _)
      and node_holding(holders, address) == packet.to
      and packet.from != packet.to
      and place != :at(packet.to)
  }
}

// Invalidations

// No invalidation is lost or copied, so a client knows how many of its own have yet to arrive.
spec fn Machine.network_has_invalidations(self, landing: [Packet]) -> Bool {
  every client, state in @clients {
    state.invalidations_in_flight
      == landing.count(packet => packet.client == client and is_invalidation(packet))
        + @invalidations_queued(client)
  }
}

spec fn Machine.invalidations_queued(self, client: Int) -> Int {
  claim result >= 0

  invalidations_in(@accesses.items.items(), client)
    + @network.links.sum(
      link => link.queue.items()
        .count(packet => packet.client == client and is_invalidation(packet))
    )
    + @network.wire.items.items().count(item => item.1.client == client and is_invalidation(item.1))
    + @network.cable.items.items()
      .count(item => item.1.client == client and is_invalidation(item.1))
}

spec fn invalidations_in(accesses: [(Cycle, Access)], client: Int) -> Int {
  accesses.count(item => item.1 is :invalidated(_, writer, _) and writer == client)
}

// Caches

// The caches keep the rules of cache_rules.stet, and what they go by is true of this machine.
spec fn Machine.caches_keep_up(self, landing: [Packet], leaving: [Packet]) -> Bool {
  if @caches is some(caches) {
    @strategy == :cached
      and caches.is_sound_for(@memory, @holders)
      and identical(caches.routes, @network.routes)
      and knows_of_writes_in_flight(caches, @clients, @late_packets(landing))
      and @network_has_notices(caches, landing, leaving)
  }
}

// So a line that the caches take to have no write in flight has none.
spec fn knows_of_writes_in_flight(
  caches: Caches,
  clients: [ClientState],
  late_packets: [Packet],
) -> Bool {
  opaque

  every node: Node {
    every line: Int {
      caches.writes_in_flight(node, line)
        >= clients.sum(state => state.timely_writes_to(node, caches.line_words, line))
          + count_writes_from(late_packets, node, caches.line_words, line)
    }
  }
}

spec fn count_writes_from(packets: [Packet], node: Node, line_words: LineWords, line: Int) -> Int {
  packets.count(
    packet => packet.from == node
      and packet.cargo is :write(_, address, _)
      and address / line_words == line
  )
}

spec fn ClientState.timely_writes_to(self, node: Node, line_words: LineWords, line: Int) -> Int {
  claim result >= 0

  if @home != node { return 0 }
  @timely.writes.count(
    packet => packet.cargo is :write(_, address, _) and address / line_words == line
  )
}

// Each reply and invalidation that the caches await is on its way to its node, and a lane's come
// in the order that the caches have them in.
spec fn Machine.network_has_notices(
  self,
  caches: Caches,
  landing: [Packet],
  leaving: [Packet],
) -> Bool {
  every lane: Lane {
    caches.headers(lane)
      == headers_in(landing, @network.routes, lane)
        + headers_sent(@network, lane)
        + headers_in(leaving, @network.routes, lane)
        + headers_to_come(@accesses.items.items(), @network.routes, lane)
  }
}

spec fn headers_sent(network: Network, lane: Lane) -> [Header] {
  opaque

  holder = lane / lanes_per_node
  headers_in(packets_on(network.cable.items.items()), network.routes, lane)
    + headers_in(packets_on(network.wire.items.items()), network.routes, lane)
    + (if holder < network.links.size {
      headers_in(network.links[holder].queue.items(), network.routes, lane)
    } else {
      []
    })
}

spec fn headers_in(packets: [Packet], routes: Routes, lane: Lane) -> [Header] {
  packets
    .filter(packet => is_notice(packet) and routes.lane(packet.from, packet.to) == lane)
    .map(packet => Header { to: packet.to, is_reply: not is_invalidation(packet) })
}

spec fn headers_to_come(accesses: [(Cycle, Access)], routes: Routes, lane: Lane) -> [Header] {
  opaque

  accesses
    .filter(
      item => item.1 is :fetched(from, _, to, _) | :invalidated(from, _, to)
        and routes.lane(from, to) == lane
    )
    .map(item => item.1.header())
}

spec fn Access.header(self) -> Header {
  match self {
    :local(to, _) | :fetched(_, _, to, _) => Header { to, is_reply: true }
    :invalidated(_, _, to) => Header { to, is_reply: false }
  }
}
