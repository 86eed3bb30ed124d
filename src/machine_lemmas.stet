// Lemmas for the proof of machine_rules.stet. You don't need them to see what's proved.
part of machine

proof fn strangers_are_in_no_queue(machine: Machine, client: Int) {
  require machine.is_sound(), client >= machine.clients.size
  claim machine.times_queued(client) == 0
}

proof fn is_in_no_queue_off_wire(machine: Machine, client: Int) {
  require machine.times_off_wire(client) == 0
  claim every state in machine.nodes {
    every each in state.ready.items() { each != client }
      and every waiter in state.waiting.items() { waiter.client != client }
  }

  claim every link in machine.network.links {
    every packet in link.queue.items() { packet.client != client }
  }

  claim every item in machine.accesses.items.items() { item.1.client() != client }
  claim every each in machine.starting.items() { each != client }
}

proof fn load_needs_its_base(workload: Workload, at: Position) {
  claim if workload.program.instructions.get(at) is some(:load(_, from)) {
    workload.live.get(at) is some(live) and has(live, from.base)
  }
}

proof fn transmitting_is_sound(before: Machine, after: Machine, node: Node, packet: Packet) {
  require before.is_sound(), identical(after, Machine { ..before, network: after.network })
  require after.network.has_transmitted(before.network, node, packet)
  claim after.is_sound_sending(node, packet)

  prove after.may_leave(packet, node)
  prove every client in 0..after.clients.size {
    after.times_off_wire(client) + Int(client == packet.client) == before.times_off_wire(client)
  }

  prove every client in 0..after.clients.size {
    after.times_on_wire(client)
      == before.times_on_wire(client) + Int(client == packet.client and not is_write(packet))
  }

  prove before.times_on_wire(packet.client) == 0
  prove every item in before.network.wire.items.items() {
    item.1.client != packet.client or is_write(item.1)
  }

  is_in_no_queue_off_wire(after, packet.client)
  prove threads_follow_their_writes(after.network.wire.items.items())

  prove unsent_writes(
    after.network.links,
    after.clients[packet.client].thread.place,
    packet.client,
  ).size == 0
  prove after.network_has_unlanded_writes([])
}
