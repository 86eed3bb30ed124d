// Lemmas for the proof of rules.stet. You don't need them to see what's proved.
part of machine

// A step that moves a packet changes what most of the rules count, and the prover gets lost if it's
// asked for them all at once. So the step calls this, which has it prove them one at a time, each
// with the help of those before it. It leaves out where the threads are, since the step may still
// have one to place.
proof fn packets_are_accounted_for(machine: Machine) {
  late_packets = machine.late_packets([])

  require machine.queues_agree_with_threads()
  require machine.wire_agrees_with_threads()
  require machine.cable_agrees_with_threads()
  require machine.network_has_timely_writes([])
  require cable_has_late_writes(machine.late_writes, late_packets)
  require machine.network_has_invalidations([])
  require if machine.caches is some(caches) {
    knows_of_writes_in_flight(caches, machine.clients, late_packets)
  }

  require if machine.caches is some(caches) { machine.network_has_notices(caches, [], []) }
  require machine.caches_keep_up([], [])
}

proof fn strangers_are_in_no_queue(machine: Machine, client: Int) {
  require machine.is_sound(), client >= machine.clients.size
  claim machine.times_queued(client) == 0 and machine.invalidations_queued(client) == 0
  claim count_writes(machine.late_packets([]), client) == 0
}

proof fn is_in_no_queue_unless_crossing(machine: Machine, client: Int) {
  require machine.times_not_crossing(client) == 0
  claim every state in machine.nodes {
    every each in state.ready.items() { each != client }
      and every waiter in state.waiting.items() { waiter.client != client }
  }

  claim every link in machine.network.links {
    every packet in link.queue.items() { packet.client != client or is_invalidation(packet) }
  }

  claim every item in machine.accesses.items.items() {
    item.1.client() != client or item.1 is :invalidated(_, _, _)
  }

  claim every each in machine.starting.items() { each != client }
}

proof fn load_needs_its_base(workload: Workload, at: Position) {
  claim if workload.program.instructions.get(at) is some(:load(_, from)) {
    workload.live.get(at) is some(live) and has(live, from.base)
  }
}

proof fn transmitting_is_sound(before: Machine, after: Machine, node: Node, packet: Packet) {
  require before.is_sound(), identical(after, Machine { ..before, network: after.network })
  require after.network.has_transmitted(before.network, node, packet)
  claim after.is_sound_sending(node, packet)

  prove every client in 0..after.clients.size {
    after.invalidations_queued(client) == before.invalidations_queued(client)
  }

  prove after.may_leave(packet, node)
  prove every client in 0..after.clients.size {
    after.times_not_crossing(client) + Int(client == packet.client and not is_invalidation(packet))
      == before.times_not_crossing(client)
  }

  prove every client in 0..after.clients.size {
    after.times_crossing(client) == before.times_crossing(client) + Int(holds_up(packet, client))
  }

  prove after.caches_keep_up([], [])

  if is_invalidation(packet) {
    prove threads_follow_their_writes(
      after.network.cable.items.items(),
      after.network.wire.items.items(),
    )
    prove after.network_has_timely_writes([])
    return
  }

  prove before.times_crossing(packet.client) == 0
  prove every item in before.network.wire.items.items() { not holds_up(item.1, packet.client) }

  is_in_no_queue_unless_crossing(after, packet.client)
  prove threads_follow_their_writes(
    after.network.cable.items.items(),
    after.network.wire.items.items(),
  )

  prove unsent_writes(
    after.network.links,
    after.clients[packet.client].thread.place,
    packet.client,
  ).size == 0
  prove after.network_has_timely_writes([])
}

proof fn receiving_is_sound(before: Machine, after: Machine, packet: Packet) {
  require before.is_sound(), identical(after, Machine { ..before, network: after.network })
  require after.network.has_received(before.network, packet)
  claim after.is_sound_receiving(packet)

  wire = after.network.wire.items.items()
  cable = after.network.cable.items.items()
  if identical(after.network.wire, before.network.wire) {
    prove every at, item in cable { before.network.cable.items.items()[at + 1] == item }
    prove after.network.has_slow_route(packet)
  } else {
    prove every at, item in wire { before.network.wire.items.items()[at + 1] == item }
    prove not after.network.has_slow_route(packet)
  }

  prove after.late_packets([packet]) == before.late_packets([])
  prove after.cable_agrees_with_threads()
  prove after.may_cross(packet)
  prove after.wire_agrees_with_threads()
  prove threads_follow_their_writes(cable, wire)
  prove every client in 0..after.clients.size {
    after.times_crossing(client) + Int(holds_up(packet, client)) == before.times_crossing(client)
  }

  prove after.network_has_invalidations([packet])
  prove after.network_has_timely_writes([packet])
  prove every lane: Lane {
    headers_sent(before.network, lane)
      == headers_in([packet], after.network.routes, lane) + headers_sent(after.network, lane)
  } by {
    receiving_takes_its_header(before.network, after.network, packet, lane)
  }

  prove after.caches_keep_up([packet], [])
  if not is_write(packet) and not is_notice(packet) {
    counting_writes_in_parts(
      if after.network.has_slow_route(packet) { [packet] } else { [] },
      after.late_packets([]),
    )
    prove cable_has_late_writes(after.late_writes, after.late_packets([]))
    prove if after.caches is some(caches) {
      knows_of_writes_in_flight(caches, after.clients, after.late_packets([]))
    }

    prove after.caches_keep_up([], [])
    prove every item in wire { item.1.client != packet.client or is_invalidation(item.1) }
    prove writes_on(wire, packet.client).size == 0
    if after.network.has_slow_route(packet) {
      prove every item in cable { item.1.client != packet.client or is_invalidation(item.1) }
      prove count_writes(packets_on(cable), packet.client) == 0
    }

    prove after.network_has_invalidations([])
    prove after.network_has_timely_writes([])
  }
}

proof fn becoming_late_is_sound(before: Machine, after: Machine, packet: Packet) {
  require before.is_sound() and after.network.has_made_late(before.network, packet)
  require after.has_noted_late(Machine { ..before, network: after.network }, packet)
  claim after.is_sound()
  claim if before.respects_slots() { after.respects_slots() }

  wire = after.network.wire.items.items()
  prove every at, item in wire { before.network.wire.items.items()[at + 1] == item }
  prove after.late_packets([]) == before.late_packets([]) + [packet]
  prove if is_write(packet) {
    before.clients[packet.client].timely.writes.first() == packet
  }

  prove after.may_cross(packet) and after.may_be_late(packet)
  prove after.wire_agrees_with_threads()
  prove after.cable_agrees_with_threads()
  prove after.queues_agree_with_threads()
  prove threads_follow_their_writes(after.network.cable.items.items(), wire)
  prove every client in 0..after.clients.size {
    after.times_crossing(client) == before.times_crossing(client)
  }

  prove after.has_each_thread_once(none)
  prove after.network_has_invalidations([])
  prove every client in 0..after.clients.size {
    writes_on(before.network.wire.items.items(), client)
        == writes_in([packet], client) + writes_on(wire, client)
      and before.clients[client].timely.writes
        == writes_in([packet], client) + after.clients[client].timely.writes
  }

  prove every client in 0..after.clients.size {
    after.clients[client].timely.writes
      == writes_on(wire, client)
        + unsent_writes(after.network.links, after.clients[client].thread.place, client)
  }

  prove after.network_has_timely_writes([])
  counting_writes_in_parts(before.late_packets([]), [packet])
  prove every client: Client {
    every address: Int {
      after.late_writes.crossing(client, address)
        == count_writes_to(after.late_packets([]), client, address)
    }
  } by {
    prove after.late_writes.crossing(client, address)
      == before.late_writes.crossing(client, address) + count_writes_to([packet], client, address)
    prove before.late_writes.crossing(client, address)
      == count_writes_to(before.late_packets([]), client, address)
  }

  prove cable_has_late_writes(after.late_writes, after.late_packets([]))
  prove every lane: Lane {
    headers_sent(after.network, lane) == headers_sent(before.network, lane)
  } by {
    becoming_late_keeps_headers(before.network, after.network, packet, lane)
  }

  if after.caches is some(caches) {
    prove every node: Node {
      every line: Int {
        after.clients.sum(state => state.timely_writes_to(node, caches.line_words, line))
            + count_writes_from([packet], node, caches.line_words, line)
          == before.clients.sum(state => state.timely_writes_to(node, caches.line_words, line))
      }
    } by {
      prove after.clients[packet.client].timely_writes_to(node, caches.line_words, line)
          + count_writes_from([packet], node, caches.line_words, line)
        == before.clients[packet.client].timely_writes_to(node, caches.line_words, line)
    }

    prove every node: Node {
      every line: Int {
        caches.writes_in_flight(node, line)
          >= after.clients.sum(state => state.timely_writes_to(node, caches.line_words, line))
            + count_writes_from(after.late_packets([]), node, caches.line_words, line)
      }
    } by {
      prove count_writes_from(after.late_packets([]), node, caches.line_words, line)
        == count_writes_from(before.late_packets([]), node, caches.line_words, line)
          + count_writes_from([packet], node, caches.line_words, line)
      prove caches.writes_in_flight(node, line)
        >= before.clients.sum(state => state.timely_writes_to(node, caches.line_words, line))
          + count_writes_from(before.late_packets([]), node, caches.line_words, line)
    }

    prove knows_of_writes_in_flight(caches, after.clients, after.late_packets([]))
  }

  prove after.caches_keep_up([], [])
}

// The packet no longer counts as late, for the late writes, the caches or its client.
proof fn landing_late_uses_its_packet(
  before: Machine,
  after: Machine,
  packet: Packet,
  address: Int,
) {
  cable = after.late_packets([])

  require before.is_sound_receiving(packet) and before.network.has_slow_route(packet)
  require packet.cargo is :write(_, to, _) and to == address
  require identical(after.network, before.network)
  require after.late_writes.has_landed(
    before.late_writes, after.memory, before.memory, packet.client, address,
  )
  require if after.caches is some(caches) {
    before.caches is some(earlier)
      and caches.line_words == earlier.line_words
      and caches.has_more_in_flight(earlier, packet.from, address, -1)
  }

  claim cable_has_late_writes(after.late_writes, cable)
  claim if after.caches is some(caches) { knows_of_writes_in_flight(caches, before.clients, cable) }
  claim every client, state in before.clients {
    state.writes_in_flight
      == state.timely.writes.size + count_writes(cable, client) + Int(client == packet.client)
  }

  prove before.late_packets([packet]) == [packet] + cable
  prove every client: Client {
    every word: Int {
      after.late_writes.crossing(client, word) == count_writes_to(cable, client, word)
    }
  } by {
    prove before.late_writes.crossing(client, word)
      == count_writes_to([packet] + cable, client, word)
  }

  if before.caches is some(earlier) and after.caches is some(caches) {
    landing_late_tells_the_caches(earlier, caches, before.clients, packet, cable)
  }
}

proof fn landing_late_tells_the_caches(
  before: Caches,
  after: Caches,
  clients: [ClientState],
  packet: Packet,
  cable: [Packet],
) {
  require knows_of_writes_in_flight(before, clients, [packet] + cable)
  require after.line_words == before.line_words
  require packet.cargo is :write(_, address, _)
    and after.has_more_in_flight(before, packet.from, address, -1)
  claim knows_of_writes_in_flight(after, clients, cable)
}

// No thread has moved, and what the rules say of each timely write is still true of the rest.
proof fn landing_leaves_the_rest(before: Machine, after: Machine, packet: Packet, address: Int) {
  require packet.cargo is :write(_, to, _) and to == address
  require not before.network.has_slow_route(packet)
  require before.is_sound_landing(packet) and packet.client < before.clients.size
  require before.clients[packet.client].timely.writes.first() == packet
  require identical(after, Machine {
    ..before,
    memory: after.memory,
    late_writes: after.late_writes,
    caches: after.caches,
    accesses: after.accesses,
    clients: after.clients,
  })

  require after.clients.size == before.clients.size
    and identical(
      after.clients,
      before.clients.with_item_at(packet.client, after.clients[packet.client]),
    )
  require identical(after.clients[packet.client], ClientState {
    ..before.clients[packet.client],
    writes_in_flight: after.clients[packet.client].writes_in_flight,
    invalidations_in_flight: after.clients[packet.client].invalidations_in_flight,
    timely: proof_only(before.clients[packet.client].timely.without_oldest()),
  })

  require every item in after.accesses.items.items() { before.may_be_served(item.1) }
  require if after.caches is some(caches) {
    before.caches is some(earlier)
      and caches.line_words == earlier.line_words
      and caches.has_more_in_flight(earlier, before.clients[packet.client].home, address, -1)
  }

  claim after.queues_agree_with_threads()
  claim every state in after.clients {
    own_writes_are_bound_elsewhere(after.holders, state.timely.writes, state.thread.place)
  }

  claim if after.strategy != :migrate {
    every state in after.clients { are_all_from(state.timely.writes, state.home) }
  }

  claim if after.caches is some(caches) {
    knows_of_writes_in_flight(caches, after.clients, after.late_packets([]))
  }

  prove before.late_packets([packet]) == after.late_packets([])

  if before.caches is some(earlier) and after.caches is some(caches) {
    width = caches.line_words
    prove every node: Node {
      every line: Int {
        caches.writes_in_flight(node, line)
          >= after.clients.sum(state => state.timely_writes_to(node, width, line))
            + count_writes_from(after.late_packets([]), node, width, line)
      }
    } by {
      prove earlier.writes_in_flight(node, line)
        >= before.clients.sum(state => state.timely_writes_to(node, width, line))
          + count_writes_from(after.late_packets([]), node, width, line)
    }
  }
}

proof fn late_writes_are_in_flight(machine: Machine, client: Client) {
  require cable_has_late_writes(machine.late_writes, machine.late_packets([]))
  claim every address: Int {
    if machine.late_writes.writes(client, address).size > 0 {
      count_writes(machine.late_packets([]), client) > 0
    }
  }
}

// A fetching thread's requests and writes to one node all take the same route.
proof fn requests_follow_own_writes(machine: Machine, packet: Packet) {
  require machine.is_sound_receiving(packet) and packet.cargo is :request(_, _)
  claim every address: Int {
    if node_holding(machine.holders, address) == packet.to {
      machine.late_writes.writes(packet.client, address).size == 0
    }
  } by {
    prove machine.late_writes.crossing(packet.client, address)
      == count_writes_to(machine.late_packets([]), packet.client, address)
  }
}

proof fn serving_is_sound(before: Machine, after: Machine, access: Access) {
  require before.is_sound(), identical(after, Machine { ..before, accesses: after.accesses })
  require before.accesses.items.items().first() is some((due, _))
    and before.accesses.items.items() == [(due, access)] + after.accesses.items.items()
  claim after.is_sound_serving(access)

  prove every at, item in after.accesses.items.items() {
    before.accesses.items.items()[at + 1] == item
  }

  prove after.may_be_served(access)
  prove after.queues_agree_with_threads()

  match access {
    :local(_, client) => {
      prove after.has_each_thread_once(client)
      prove after.network_has_invalidations([])
      prove after.caches_keep_up([], [])
    }
    :fetched(node, client, to, words) => {
      prove after.has_each_thread_once(client)
      prove after.network_has_invalidations([
        Packet { client, from: node, to, cargo: :reply(words) },
      ])
      prove after.caches_keep_up([], [Packet { client, from: node, to, cargo: :reply(words) }])
    }
    :invalidated(node, client, to) => {
      prove after.has_each_thread_once(none)
      prove after.network_has_invalidations([
        Packet { client, from: node, to, cargo: :invalidation },
      ])
      prove after.caches_keep_up([], [Packet { client, from: node, to, cargo: :invalidation }])
    }
  }
}

proof fn hits_follow_own_writes(
  machine: Machine,
  node: Node,
  client: Client,
  address: Int,
  count: Int,
) {
  require client < machine.clients.size and machine.clients[client].home == node
  require machine.caches is some(caches)
    and knows_of_writes_in_flight(caches, machine.clients, machine.late_packets([]))
    and every word in address..address + count {
      caches.writes_in_flight(node, word / caches.line_words) == 0
    }

  require machine.strategy == :cached and machine.cable_agrees_with_threads()
  require cable_has_late_writes(machine.late_writes, machine.late_packets([]))
  require own_writes_are_bound_elsewhere(
    machine.holders,
    machine.clients[client].timely.writes,
    machine.clients[client].thread.place,
  )
  claim machine.own_writes_have_landed(client, address, count)

  if machine.caches is some(caches) {
    prove every word in address..address + count {
      machine.clients[client].timely_writes_to(node, caches.line_words, word / caches.line_words)
        == 0
    }

    prove every word in address..address + count {
      machine.late_writes.crossing(client, word) == 0
    } by {
      prove count_writes_from(
        machine.late_packets([]),
        node,
        caches.line_words,
        word / caches.line_words,
      ) == 0
      prove count_writes_to(machine.late_packets([]), client, word) == 0
    }
  }
}

proof fn sending_adds_its_header(before: Network, after: Network, packet: Packet) {
  node = packet.from

  require node < before.links.size
    and identical(after.wire, before.wire)
    and identical(after.cable, before.cable)
    and identical(after.routes, before.routes)
    and identical(after.links, before.links.with_item_at(node, after.links.get(node) else Link {}))
  require after.links[node].queue.items() == before.links[node].queue.items() + [packet]

  claim every lane: Lane {
    headers_sent(after, lane)
      == headers_sent(before, lane) + headers_in([packet], after.routes, lane)
  }
}

proof fn serving_adds_its_header(before: Machine, after: Machine, holder: Node, to: Node) {
  earlier = before.accesses.items.items()
  accesses = after.accesses.items.items()
  routes = after.network.routes

  require accesses.last() is some(item)
    and accesses == earlier + [item]
    and item.1 is :fetched(from, _, home, _)
    and from == holder
    and home == to

  claim every lane: Lane {
    headers_to_come(accesses, routes, lane)
      == headers_to_come(earlier, routes, lane)
        + if lane == routes.lane(holder, to) { [Header { to, is_reply: true }] } else { [] }
  }
}

// A packet on a route that isn't slow has none of its own lane ahead of it on the cable.
proof fn receiving_takes_its_header(before: Network, after: Network, packet: Packet, lane: Lane) {
  require after.has_received(before, packet)
  require every item in before.cable.items.items() { before.has_slow_route(item.1) }
  claim headers_sent(before, lane)
    == headers_in([packet], after.routes, lane) + headers_sent(after, lane)

  cable = packets_on(after.cable.items.items())
  wire = packets_on(after.wire.items.items())
  if identical(after.wire, before.wire) {
    prove packets_on(before.cable.items.items()) == [packet] + cable
  } else {
    prove packets_on(before.wire.items.items()) == [packet] + wire
    if lane == after.routes.lane(packet.from, packet.to) {
      prove every each in cable { after.routes.lane(each.from, each.to) != lane }
      prove headers_in(cable, after.routes, lane) == []
    } else {
      prove headers_in([packet], after.routes, lane) == []
    }
  }
}

proof fn becoming_late_keeps_headers(before: Network, after: Network, packet: Packet, lane: Lane) {
  require after.has_made_late(before, packet)
  claim headers_sent(after, lane) == headers_sent(before, lane)

  prove packets_on(before.wire.items.items()) == [packet] + packets_on(after.wire.items.items())
  prove packets_on(after.cable.items.items()) == packets_on(before.cable.items.items()) + [packet]
}

proof fn counting_writes_in_parts(front: [Packet], back: [Packet]) {
  claim every client: Client {
    every address: Int {
      count_writes_to(front + back, client, address)
        == count_writes_to(front, client, address) + count_writes_to(back, client, address)
    }
  }
}

proof fn adding_invalidations(
  before: [(Cycle, Access)],
  after: [(Cycle, Access)],
  routes: Routes,
  holder: Node,
  client: Client,
  readers: [Node],
) {
  require after.size == before.size + readers.size and after[..before.size] == before
  require every at, reader in readers {
    after[before.size + at].1 == :invalidated(holder, client, reader)
  }

  claim every other: Client { threads_in(after, other) == threads_in(before, other) }
  claim every other: Client {
    invalidations_in(after, other)
      == invalidations_in(before, other) + if other == client { readers.size } else { 0 }
  }

  claim every lane: Lane {
    headers_to_come(after, routes, lane)
      == headers_to_come(before, routes, lane)
        + cache.in_lane(readers.map(to => Header { to, is_reply: false }), routes, holder, lane)
  }

  if readers.size > 0 {
    adding_invalidations(
      before,
      after[..after.size - 1],
      routes,
      holder,
      client,
      readers[..readers.size - 1],
    )
  }
}
