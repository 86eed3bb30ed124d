// How the caches hear of writes. A notice is a reply or an invalidation.
part of machine

// A write has reached the holder's memory. The threads of a cached run never leave home.
inline fn Machine.invalidate(edit self, holder: Node, client: Client, address: Int) {
  proved require if @caches is some(caches) {
    caches.is_sound()
      and caches.holder_of(address) == holder
      and cache.differ_only_at(caches.memory(), @memory.words, address)
  }

  edit caches = @caches else return
  readers = caches.invalidate(@memory, holder, writer: @clients[client].home, address)
  @clients[client].invalidations_in_flight += readers.size
  spec before = @accesses.items.items()
  for at, reader in readers {
    invariant @accesses.items.items()
      == before + readers[..at].map(
        each => (@now + @accesses.latency, Access.invalidated(holder, client, each))
      )

    @accesses.push(@now, :invalidated(holder, client, reader))
  }

  proof adding_invalidations(
    before,
    @accesses.items.items(),
    @network.routes,
    holder,
    client,
    readers,
  )
}

fn Machine.take_invalidation(edit self, packet: Packet) {
  proved require @is_sound_receiving(packet) and is_invalidation(packet)
  claim @is_sound()
  claim if (old self).respects_slots() { @respects_slots() }

  @take_notice(packet)
  @clients[packet.client].invalidations_in_flight -= 1
  proof packets_are_accounted_for(self)
  @retire_if_settled(packet.client)
}

fn Machine.take_notice(edit self, packet: Packet) {
  // The notice that the caches act on is the one that this packet brings.
  proved require @caches_keep_up([packet], [])
  proved require if @caches is some(caches) {
    caches.headers(@network.routes.lane(packet.from, packet.to)).first()
      == Header { to: packet.to, is_reply: packet.cargo is :reply(_) }
  }

  proved require is_notice(packet)
  claim @caches_keep_up([], [])

  if edit @caches is some(caches) { caches.receive(@network.routes.lane(packet.from, packet.to)) }
}
