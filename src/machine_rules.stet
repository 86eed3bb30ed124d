// What's proved to hold between any two steps of the machine. None of this runs.
//
// A step takes one item off a queue and deals with it. Until the item's thread is put in another
// queue, it's "in hand".
part of machine

spec fn Machine.is_sound(self) -> Bool { @is_sound_holding(none) }

spec fn Machine.is_sound_holding(self, in_hand: Client?) -> Bool {
  @queues_agree_with_threads() and @has_each_thread_once(in_hand) and @fetchers_stay_home()
}

// This is why a reply can be sent to the node where its thread started.
spec fn Machine.fetchers_stay_home(self) -> Bool {
  if @strategy == :fetch {
    every state in @clients {
      state.thread.place is :ended or state.thread.is_at(state.home)
    }
  }
}

// A thread is always at exactly one node or in transit. A client with work left is in exactly one
// queue of the whole machine, so its thread can't be lost or copied.
spec fn Machine.has_each_thread_once(self, in_hand: Client?) -> Bool {
  every client, state in @clients {
    has_work = state.job < @workload.jobs.size
    @times_queued(client) + Int(in_hand is some(held) and held == client) == Int(has_work)
      and (has_work or state.thread.place is :ended)
  }
}

spec fn Machine.times_queued(self, client: Int) -> Int {
  @times_off_wire(client) + @times_on_wire(client)
}

// A write that's on the wire doesn't count, since its thread has gone on without it.
spec fn Machine.times_on_wire(self, client: Int) -> Int {
  claim result >= 0

  @network.wire.items.items().count(item => item.1.client == client and not is_write(item.1))
}

spec fn Machine.times_off_wire(self, client: Int) -> Int {
  claim result >= 0

  @nodes.sum(state => state.ready.items().count(each => each == client))
    + @nodes.sum(state => state.waiting.items().count(waiter => waiter.client == client))
    + @network.links.sum(link => link.queue.items().count(packet => packet.client == client))
    + @accesses.items.items().count(item => item.1.client() == client)
    + @starting.items().count(each => each == client)
}

// The queue that a thread is in matches where the thread itself says that it is.
spec fn Machine.queues_agree_with_threads(self) -> Bool {
  every node, state in @nodes {
    every client in state.ready.items() { is_at(@clients, client, node) }
      and every waiter in state.waiting.items() { is_at(@clients, waiter.client, node) }
  }
    and every node, link in @network.links {
      every packet in link.queue.items() { @may_leave(packet, node) }
    }
    and every item in @network.wire.items.items() { @may_cross(item.1) }
    and every item in @accesses.items.items() { @may_be_served(item.1) }
    and every client in @starting.items() { has_ended(@clients, client) }
}

spec fn Machine.may_leave(self, packet: Packet, node: Int) -> Bool {
  match packet.cargo {
    :thread(count) => is_at(@clients, packet.client, node)
      and @strategy == :migrate
      and packet.to != node
      and @clients[packet.client].migrant is some(before)
      and has_to_read_at(@workload, @holders, before, packet.to)
      and is_about_to_migrate(@workload, @clients[packet.client].thread, before, count)
    :write(_, _, _) | :result(_) => is_at(@clients, packet.client, node)
    :request(_, _) | :reply(_) => @may_cross(packet)
  }
}

spec fn Machine.may_cross(self, packet: Packet) -> Bool {
  client = packet.client
  client < @clients.size and match packet.cargo {
    :thread(count) => @clients[client].thread.place is :in_transit(_)
      and @clients[client].migrant is some(before)
      and has_to_read_at(@workload, @holders, before, packet.to)
      and is_migrating(@workload, @clients[client].thread, before, count)
    :result(_) => has_ended(@clients, client)
    :write(_, _, _) => true
    :request(_, _) => is_at_home(@clients, client)
    :reply(_) => is_at(@clients, client, packet.to)
  }
}

spec fn Machine.may_be_served(self, access: Access) -> Bool {
  match access {
    :local(node, client) => is_at(@clients, client, node)
    :fetched(_, client, _) => is_at_home(@clients, client)
  }
}

// A thread's live registers arrive unchanged. It's at the load that sent it, on the node that has
// the memory for that load, with every live register as it was then.
spec fn Machine.has_arrived_intact(self, client: Client, node: Node) -> Bool {
  is_at(@clients, client, node) and {
    thread = @clients[client].thread
    @clients[client].migrant is some(before)
      and thread.position == before.position
      and has_to_read_at(@workload, @holders, thread, node)
      and @workload.live.get(before.position) is some(live)
      and every register: Register {
        if has(live, register) { thread.registers[register] == before.registers[register] }
      }
  }
}

// Nothing touches a thread while it waits for the link, and its packet is charged for each live
// register.
spec fn is_about_to_migrate(workload: Workload, thread: Thread, before: Thread, count: u8) -> Bool {
  opaque

  thread.position == before.position
    and thread.registers == before.registers
    and workload.live.get(before.position) is some(live)
    and count == live.count_ones()
}

// The packet holds exactly the live registers, and is charged for just as many.
spec fn is_migrating(workload: Workload, thread: Thread, before: Thread, count: u8) -> Bool {
  opaque

  thread.position == before.position
    and workload.live.get(before.position) is some(live)
    and thread.place is :in_transit(packed)
    and registers.carries(packed, before.registers, live)
    and count == packed.count
}

// The thread's next instruction is a load from a record on this node.
spec fn has_to_read_at(workload: Workload, holders: [Node], thread: Thread, node: Node) -> Bool {
  opaque

  address_to_read(workload, thread) is some(address)
    and holders.get(address / record_words - 1) == node
}

spec fn address_to_read(workload: Workload, thread: Thread) -> Int? {
  :load(_, from) = try workload.program.instructions.get(thread.position) else return none
  thread.registers[from.base] +% Int(from.offset)
}

spec fn is_at(clients: [ClientState], client: Client, node: Int) -> Bool {
  client < clients.size and clients[client].thread.place is :at(here) and here == node
}

spec fn is_at_home(clients: [ClientState], client: Client) -> Bool {
  client < clients.size and is_at(clients, client, clients[client].home)
}

spec fn has_ended(clients: [ClientState], client: Client) -> Bool {
  client < clients.size and clients[client].thread.place is :ended
}

spec fn is_write(packet: Packet) -> Bool { packet.cargo is :write(_, _, _) }

spec fn Access.client(self) -> Client {
  match self {
    :local(_, client) | :fetched(_, client, _) => client
  }
}

proof fn strangers_are_in_no_queue(machine: Machine, client: Int) {
  require machine.queues_agree_with_threads(), client >= machine.clients.size
  claim machine.times_queued(client) == 0
}

proof fn is_in_no_queue_off_wire(machine: Machine, client: Int) {
  require machine.times_off_wire(client) == 0
  claim every state in machine.nodes {
    every each in state.ready.items() { each != client }
      and every waiter in state.waiting.items() { waiter.client != client }
  }

  claim every link in machine.network.links {
    every packet in link.queue.items() { packet.client != client }
  }

  claim every item in machine.accesses.items.items() { item.1.client() != client }
  claim every each in machine.starting.items() { each != client }
}
