// A write is made at its own node, or else is sent and lands at another, on time or late.
part of machine

fn Machine.write(edit self, node: Node, client: Client, update: Update, address: Int, value: Int) {
  proved require @is_sound_holding(client) and is_at(@clients, client, node)
  claim if succeeds { @is_sound() }

  // A write is either sent, or else made or held here, and never both.
  claim if succeeds {
    if node_holding(@holders, address) is some(to) and to != node {
      @memory == old @memory
        and identical(@late_writes, old @late_writes)
        and @has_sent(old self, Packet {
          client,
          from: node,
          to,
          cargo: :write(update, address, value),
        })
    } else {
      @has_made(old self, client, update, address, value)
    }
  }

  proof is_in_no_queue_unless_crossing(self, client)
  holder = @holder_of(client, address, 1)
  @clients[client].thread.position += 1
  if holder == node {
    @write_here(client, update, address, value)
    @invalidate(node, client, address)
    proof packets_are_accounted_for(self)
    @line_up(node, client)
  } else {
    @memory.prefetch(address)
    @send(node, client, holder, :write(update, address, value))
  }
}

fn Machine.write_here(edit self, client: Client, update: Update, address: Int, value: Int) {
  // An older write can't land on top of this one, since any that's on its way is known to be late.
  proved require @own_writes_are_late_or_landed(client, address, 1)
  claim @has_made(old self, client, update, address, value)

  @late_writes.write(edit @memory, client, update, address, value)
}

// A write has come off the wire.
fn Machine.land_write(edit self, packet: Packet, update: Update, address: Int, value: Int) {
  // A thread's messages arrive or become late once each, as it made them and in that order.
  proved require @is_sound_receiving(packet) and packet.cargo == :write(update, address, value)
  proved require not @network.has_slow_route(packet)
  proved require packet.client < @clients.size
    and @clients[packet.client].timely.writes.first() == packet
  claim @has_made(old self, packet.client, update, address, value)
  claim @is_sound()
  claim if (old self).respects_slots() { @respects_slots() }

  edit state = @clients[packet.client]
  state.writes_in_flight -= 1
  state.timely = proof_only(state.timely.without_oldest())
  @late_writes.write(edit @memory, packet.client, update, address, value)
  @invalidate(packet.to, packet.client, address)
  proof landing_leaves_the_rest(old self, self, packet, address)
  proof packets_are_accounted_for(self)
  @retire_if_settled(packet.client)
}

// The packet has gone from the wire to the cable, so a write is late from now on.
fn Machine.note_late(edit self, packet: Packet) {
  proved require if is_write(packet) {
    packet.client < @clients.size and @clients[packet.client].timely.writes.first() == packet
  }

  claim @has_noted_late(old self, packet)

  :write(update, address, value) = packet.cargo else return
  edit state = @clients[packet.client]
  state.timely = proof_only(state.timely.without_oldest())
  @late_writes.add(packet.client, update, address, value)
}

// A write has come off the cable. It may free writes and a load that were held for it.
fn Machine.land_late_write(edit self, packet: Packet, address: Int) {
  proved require @is_sound_receiving(packet) and @network.has_slow_route(packet)
  proved require packet.cargo is :write(_, to, _) and to == address
  claim @late_writes.has_landed(old @late_writes, @memory, old @memory, packet.client, address)
  claim @is_sound()
  claim if (old self).respects_slots() { @respects_slots() }

  @late_writes.land(edit @memory, packet.client, address)
  @invalidate(packet.to, packet.client, address)
  proof landing_late_uses_its_packet(old self, self, packet, address)
  prove @has_each_thread_once(none)  // No thread has moved yet, even if one is about to be freed.
  edit state = @clients[packet.client]
  state.writes_in_flight -= 1
  proof packets_are_accounted_for(self)
  proof late_writes_are_in_flight(self, packet.client)
  if state.held_load is some(load)
      and not @late_writes.touch(packet.client, load.address, load.count) {
    state.held_load = none
    @make_ready(load.node, packet.client)
  } else {
    @retire_if_settled(packet.client)
  }
}
