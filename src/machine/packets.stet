// A packet joins its node's link, leaves the node, and arrives at another.
part of machine

// Every packet goes through here.
fn Machine.send(edit self, node: Node, client: Client, to: Node, cargo: Cargo) {
  // A thread migrates only when a read needs memory held elsewhere, and goes to that memory.
  proved require if cargo is :thread(_) {
    client < @clients.size
      and @strategy == :migrate
      and to != node
      and @clients[client].thread.is_at(node)
      and has_to_read_at(@workload, @holders, @clients[client].thread, to)
  }

  proved require @may_leave(Packet { client, from: node, to, cargo }, node)
  proved require if cargo is :reply(_) | :invalidation {
    @is_sound_leaving(Packet { client, from: node, to, cargo })
  } else {
    @is_sound_holding(client)
  }

  claim @is_sound()
  claim if (old self).respects_slots() { @respects_slots() }
  claim if cargo is :write(_, _, _) {
    @has_sent(old self, Packet { client, from: node, to, cargo })
  }

  packet = Packet { client, from: node, to, cargo }
  if cargo is :write(_, address, _) {
    if edit @caches is some(caches) { caches.send_write(node, address) }
    edit state = @clients[client]
    state.writes_in_flight += 1
    state.timely = proof_only(state.timely.with_newest(packet))
  }

  spec before = @network
  @network.send(packet)
  proof sending_adds_its_header(before, @network, packet)
  proof packets_are_accounted_for(self)
  @mark_busy(node)
}

fn Machine.run_link(edit self, node: Node) {
  proved require @is_sound()
  claim @is_sound()
  claim if (old self).respects_slots() { @respects_slots() }

  packet = @network.transmit(node, @now) else return
  proof transmitting_is_sound(old self, self, node, packet)
  @after_sending(node, packet)
}

// A thread waits until its packet has left the node, but not for it to arrive.
fn Machine.after_sending(edit self, node: Node, packet: Packet) {
  proved require @is_sound_sending(node, packet)
  claim @is_sound()
  claim if (old self).respects_slots() { @respects_slots() }

  proof if not is_invalidation(packet) { is_in_no_queue_unless_crossing(self, packet.client) }
  edit thread = @clients[packet.client].thread
  match packet.cargo {
    :thread(_) => {
      thread.depart(node, @workload.live[thread.position])
      @release_slot(node)
    }
    :result(_) => {
      thread.end(node)
      @release_slot(node)
    }
    :write(_, _, _) => @make_ready(node, packet.client)
    :request(_, _) | :reply(_) | :invalidation => {}
  }
}

fn Machine.deliver(edit self, packet: Packet) {
  proved require @is_sound_receiving(packet)
  claim @is_sound()
  claim if (old self).respects_slots() { @respects_slots() }

  match packet.cargo {
    :thread(_) => @take_in_thread(packet)
    :write(_, address, _) if @network.routes.is_slow(packet.from, packet.to) =>
      @land_late_write(packet, address)
    :write(update, address, value) => @land_write(packet, update, address, value)
    :result(value) => @take_result(packet.client, value)
    :request(to, address) => @serve_request(packet, to, address)
    :reply(_) => {
      @take_notice(packet)
      @make_ready(packet.to, packet.client)
    }
    :invalidation => @take_invalidation(packet)
  }
}
