// Lemmas for the proof of machine_rules.stet. You don't need them to see what's proved.
part of machine

proof fn strangers_are_in_no_queue(machine: Machine, client: Int) {
  require machine.is_sound(), client >= machine.clients.size
  claim machine.times_queued(client) == 0 and machine.invalidations_queued(client) == 0
}

proof fn is_in_no_queue_off_wire(machine: Machine, client: Int) {
  require machine.times_off_wire(client) == 0
  claim every state in machine.nodes {
    every each in state.ready.items() { each != client }
      and every waiter in state.waiting.items() { waiter.client != client }
  }

  claim every link in machine.network.links {
    every packet in link.queue.items() { packet.client != client or is_invalidation(packet) }
  }

  claim every item in machine.accesses.items.items() {
    item.1.client() != client or item.1 is :invalidated(_, _, _)
  }

  claim every each in machine.starting.items() { each != client }
}

proof fn load_needs_its_base(workload: Workload, at: Position) {
  claim if workload.program.instructions.get(at) is some(:load(_, from)) {
    workload.live.get(at) is some(live) and has(live, from.base)
  }
}

proof fn transmitting_is_sound(before: Machine, after: Machine, node: Node, packet: Packet) {
  require before.is_sound(), identical(after, Machine { ..before, network: after.network })
  require after.network.has_transmitted(before.network, node, packet)
  claim after.is_sound_sending(node, packet)

  prove every client in 0..after.clients.size {
    after.invalidations_queued(client) == before.invalidations_queued(client)
  }

  prove after.may_leave(packet, node)
  prove every client in 0..after.clients.size {
    after.times_off_wire(client) + Int(client == packet.client and not is_invalidation(packet))
      == before.times_off_wire(client)
  }

  prove every client in 0..after.clients.size {
    after.times_on_wire(client) == before.times_on_wire(client) + Int(holds_up(packet, client))
  }

  if is_invalidation(packet) {
    prove threads_follow_their_writes(after.network.wire.items.items())
    prove after.network_has_unlanded_writes([])
    return
  }

  prove before.times_on_wire(packet.client) == 0
  prove every item in before.network.wire.items.items() { not holds_up(item.1, packet.client) }

  is_in_no_queue_off_wire(after, packet.client)
  prove threads_follow_their_writes(after.network.wire.items.items())

  prove unsent_writes(
    after.network.links,
    after.clients[packet.client].thread.place,
    packet.client,
  ).size == 0
  prove after.network_has_unlanded_writes([])
}

proof fn receiving_is_sound(before: Machine, after: Machine, packet: Packet) {
  require before.is_sound(), identical(after, Machine { ..before, network: after.network })
  require after.network.has_received(before.network, packet)
  claim after.is_sound_receiving(packet)

  wire = after.network.wire.items.items()
  prove every at, item in wire { before.network.wire.items.items()[at + 1] == item }
  prove after.may_cross(packet)
  prove after.wire_agrees_with_threads()
  prove threads_follow_their_writes(wire)
  prove every client in 0..after.clients.size {
    after.times_on_wire(client) + Int(holds_up(packet, client)) == before.times_on_wire(client)
  }

  prove after.network_has_invalidations([packet])
  prove after.network_has_unlanded_writes([packet])
  if not is_write(packet) and not is_invalidation(packet) {
    prove every item in wire { item.1.client != packet.client or is_invalidation(item.1) }
    prove writes_on(wire, packet.client).size == 0
    prove after.network_has_invalidations([])
    prove after.network_has_unlanded_writes([])
  }
}

proof fn serving_is_sound(before: Machine, after: Machine, access: Access) {
  require before.is_sound(), identical(after, Machine { ..before, accesses: after.accesses })
  require before.accesses.items.items().first() is some((due, _))
    and before.accesses.items.items() == [(due, access)] + after.accesses.items.items()
  claim after.is_sound_serving(access)

  prove every at, item in after.accesses.items.items() {
    before.accesses.items.items()[at + 1] == item
  }

  prove after.may_be_served(access)
  prove after.queues_agree_with_threads()

  match access {
    :local(_, client) | :fetched(_, client, _) => {
      prove after.has_each_thread_once(client)
      prove after.network_has_invalidations([])
    }
    :invalidated(node, client, to) => {
      prove after.has_each_thread_once(none)
      prove after.network_has_invalidations([Packet { client, to, cargo: :invalidation(node) }])
      prove after.network_has_unlanded_writes([Packet { client, to, cargo: :invalidation(node) }])
    }
  }
}
