// Lemmas for the proof of machine_rules.stet. You don't need them to see what's proved.
part of machine

proof fn strangers_are_in_no_queue(machine: Machine, client: Int) {
  require machine.is_sound(), client >= machine.clients.size
  claim machine.times_queued(client) == 0 and machine.invalidations_queued(client) == 0
}

proof fn is_in_no_queue_off_wire(machine: Machine, client: Int) {
  require machine.times_off_wire(client) == 0
  claim every state in machine.nodes {
    every each in state.ready.items() { each != client }
      and every waiter in state.waiting.items() { waiter.client != client }
  }

  claim every link in machine.network.links {
    every packet in link.queue.items() { packet.client != client or is_invalidation(packet) }
  }

  claim every item in machine.accesses.items.items() {
    item.1.client() != client or item.1 is :invalidated(_, _, _)
  }

  claim every each in machine.starting.items() { each != client }
}

proof fn load_needs_its_base(workload: Workload, at: Position) {
  claim if workload.program.instructions.get(at) is some(:load(_, from)) {
    workload.live.get(at) is some(live) and has(live, from.base)
  }
}

proof fn transmitting_is_sound(before: Machine, after: Machine, node: Node, packet: Packet) {
  require before.is_sound(), identical(after, Machine { ..before, network: after.network })
  require after.network.has_transmitted(before.network, node, packet)
  claim after.is_sound_sending(node, packet)

  prove every client in 0..after.clients.size {
    after.invalidations_queued(client) == before.invalidations_queued(client)
  }

  prove after.may_leave(packet, node)
  prove every client in 0..after.clients.size {
    after.times_off_wire(client) + Int(client == packet.client and not is_invalidation(packet))
      == before.times_off_wire(client)
  }

  prove every client in 0..after.clients.size {
    after.times_on_wire(client) == before.times_on_wire(client) + Int(holds_up(packet, client))
  }

  prove after.caches_keep_up([], [])

  if is_invalidation(packet) {
    prove threads_follow_their_writes(after.network.wire.items.items())
    prove after.network_has_unlanded_writes([])
    return
  }

  prove before.times_on_wire(packet.client) == 0
  prove every item in before.network.wire.items.items() { not holds_up(item.1, packet.client) }

  is_in_no_queue_off_wire(after, packet.client)
  prove threads_follow_their_writes(after.network.wire.items.items())

  prove unsent_writes(
    after.network.links,
    after.clients[packet.client].thread.place,
    packet.client,
  ).size == 0
  prove after.network_has_unlanded_writes([])
}

proof fn receiving_is_sound(before: Machine, after: Machine, packet: Packet) {
  require before.is_sound(), identical(after, Machine { ..before, network: after.network })
  require after.network.has_received(before.network, packet)
  claim after.is_sound_receiving(packet)

  wire = after.network.wire.items.items()
  prove every at, item in wire { before.network.wire.items.items()[at + 1] == item }
  prove after.may_cross(packet)
  prove after.wire_agrees_with_threads()
  prove threads_follow_their_writes(wire)
  prove every client in 0..after.clients.size {
    after.times_on_wire(client) + Int(holds_up(packet, client)) == before.times_on_wire(client)
  }

  prove after.network_has_invalidations([packet])
  prove after.network_has_unlanded_writes([packet])
  prove after.caches_keep_up([packet], [])
  if not is_write(packet) and not is_notice(packet) {
    prove after.caches_keep_up([], [])
    prove every item in wire { item.1.client != packet.client or is_invalidation(item.1) }
    prove writes_on(wire, packet.client).size == 0
    prove after.network_has_invalidations([])
    prove after.network_has_unlanded_writes([])
  }
}

proof fn serving_is_sound(before: Machine, after: Machine, access: Access) {
  require before.is_sound(), identical(after, Machine { ..before, accesses: after.accesses })
  require before.accesses.items.items().first() is some((due, _))
    and before.accesses.items.items() == [(due, access)] + after.accesses.items.items()
  claim after.is_sound_serving(access)

  prove every at, item in after.accesses.items.items() {
    before.accesses.items.items()[at + 1] == item
  }

  prove after.may_be_served(access)
  prove after.queues_agree_with_threads()

  match access {
    :local(_, client) => {
      prove after.has_each_thread_once(client)
      prove after.network_has_invalidations([])
      prove after.caches_keep_up([], [])
    }
    :fetched(node, client, to, words) => {
      prove after.has_each_thread_once(client)
      prove after.network_has_invalidations([
        Packet { client, from: node, to, cargo: :reply(words) },
      ])
      prove after.caches_keep_up([], [Packet { client, from: node, to, cargo: :reply(words) }])
    }
    :invalidated(node, client, to) => {
      prove after.has_each_thread_once(none)
      prove after.network_has_invalidations([
        Packet { client, from: node, to, cargo: :invalidation },
      ])
      prove after.caches_keep_up([], [Packet { client, from: node, to, cargo: :invalidation }])
    }
  }
}

proof fn hits_follow_own_writes(
  machine: Machine,
  node: Node,
  client: Client,
  address: Int,
  count: Int,
) {
  require client < machine.clients.size and machine.clients[client].home == node
  require machine.caches is some(caches)
    and knows_of_unlanded_writes(caches, machine.clients)
    and every word in address..address + count {
      caches.writes_in_flight(node, word / caches.line_words) == 0
    }

  require own_writes_are_bound_elsewhere(
    machine.holders,
    machine.clients[client].unlanded.writes,
    machine.clients[client].thread.place,
  )
  claim machine.own_writes_have_landed(client, address, count)

  if machine.caches is some(caches) {
    prove every word in address..address + count {
      machine.clients[client].unlanded_to(node, caches.line_words, word / caches.line_words) == 0
    }
  }
}

proof fn sending_adds_its_header(before: Network, after: Network, packet: Packet) {
  node = packet.from

  require node < before.links.size
    and identical(after.wire, before.wire)
    and identical(after.links, before.links.with_item_at(node, after.links.get(node) else Link {}))
  require after.links[node].queue.items() == before.links[node].queue.items() + [packet]

  claim every holder: Node {
    headers_sent(after, holder) == headers_sent(before, holder) + headers_in([packet], holder)
  }
}

proof fn adding_invalidations(
  before: [(Cycle, Access)],
  after: [(Cycle, Access)],
  holder: Node,
  client: Client,
  readers: [Node],
) {
  require after.size == before.size + readers.size and after[..before.size] == before
  require every at, reader in readers {
    after[before.size + at].1 == :invalidated(holder, client, reader)
  }

  claim every other: Client { threads_in(after, other) == threads_in(before, other) }
  claim every other: Client {
    invalidations_in(after, other)
      == invalidations_in(before, other) + if other == client { readers.size } else { 0 }
  }

  claim every other: Node {
    headers_to_come(after, other)
      == headers_to_come(before, other)
        + if other == holder { readers.map(to => Header { to, is_reply: false }) } else { [] }
  }

  if readers.size > 0 {
    adding_invalidations(
      before,
      after[..after.size - 1],
      holder,
      client,
      readers[..readers.size - 1],
    )
  }
}
