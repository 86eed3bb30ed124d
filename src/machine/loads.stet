// A load reads its own node's memory, or else migrates, fetches or uses the cache.
part of machine

fn Machine.read(edit self, node: Node, client: Client, to: Span, address: Int) {
  proved require @is_sound_holding(client) and is_at(@clients, client, node)
  proved require address_to_read(@workload, @clients[client].thread) == address
  claim if succeeds { @is_sound() }

  holder = @holder_of(client, address, to.count)
  if holder == node {
    // A migrating thread can get here first, by way of a third node.
    if @late_writes.touch(client, address, to.count) {
      proof late_writes_are_in_flight(self, client)
      @clients[client].held_load = HeldLoad { node, count: to.count, address }
      return
    }

    @complete_load(client, to, address)
    @accesses.push(@now, :local(node, client))
    return
  }

  match @strategy {
    :migrate => @migrate(node, client, holder)
    :fetch => @send(node, client, holder, :request(to, address))
    :cached => @read_cached(node, client, holder, to, address)
  }
}

fn Machine.complete_load(edit self, client: Client, to: Span, address: Int) {
  // A thread always sees its own earlier writes. Every load but a hit reads memory here.
  proved require @own_writes_have_landed(client, address, to.count)
  proved require @is_sound_holding(client)
  claim @is_sound_holding(client)
    and @clients[client].thread.place == old @clients[client].thread.place
  claim every index in 0..Int(to.count) {
    @clients[client].thread.registers[to.first + index] == @memory.words[address + index]
  }

  proof is_in_no_queue_unless_crossing(self, client)
  words = @memory.read(address, to.count)
  @clients[client].thread.finish_load(to, words)

  // Any word may be a link that the thread will follow. On a large catalog that would miss the
  // host's cache, so start bringing it in while the other threads run.
  for word in words {
    @holders.prefetch(word / record_words - 1)
    @memory.prefetch(word)
  }
}

// The thread stays at its load, and runs it again when it gets there.
fn Machine.migrate(edit self, node: Node, client: Client, to: Node) {
  proved require @is_sound_holding(client) and is_at(@clients, client, node)
  proved require @strategy == :migrate and to != node
  proved require has_to_read_at(@workload, @holders, @clients[client].thread, to)
  claim @is_sound()

  thread = @clients[client].thread
  edit stats = @loads[thread.position]
  stats.migrations += 1
  if thread.came_from == to { stats.bounces += 1 }
  live = @workload.live[thread.position]
  proof is_in_no_queue_unless_crossing(self, client)
  @clients[client].migrant = proof_only(some(thread))
  @send(node, client, to, :thread(u8(live.count_ones())))
}

fn Machine.take_in_thread(edit self, packet: Packet) {
  proved require @is_sound_receiving(packet) and packet.cargo is :thread(_)
  claim @is_sound() and @has_arrived_intact(packet.client, packet.to)
  claim if (old self).respects_slots() { @respects_slots() }

  proof is_in_no_queue_unless_crossing(self, packet.client)
  proof load_needs_its_base(@workload, @clients[packet.client].thread.position)
  edit state = @clients[packet.client]
  state.thread.arrive(packet.to, @workload.live[state.thread.position])
  @admit(packet.to, packet.client)
}

fn Machine.serve_request(edit self, packet: Packet, to: Span, address: Int) {
  proved require @is_sound_receiving(packet) and packet.cargo == :request(to, address)
  claim @is_sound()
  claim if (old self).respects_slots() { @respects_slots() }

  proof is_in_no_queue_unless_crossing(self, packet.client)
  proof requests_follow_own_writes(self, packet)

  // The thread is stalled until the reply comes, so the words can go straight into its registers.
  // The reply only has to take the right time and bytes, and bring any cache its lines.
  @complete_load(packet.client, to, address)
  home = @clients[packet.client].home
  words = if edit @caches is some(caches) {
    caches.serve(@memory, holder: packet.to, home, address, to.count)
  } else {
    to.count
  }

  @accesses.push(@now, :fetched(packet.to, packet.client, home, words))
  proof serving_adds_its_header(old self, self, packet.to, home)
  proof packets_are_accounted_for(self)
}

fn Machine.read_cached(
  edit self,
  node: Node,
  client: Client,
  holder: Node,
  to: Span,
  address: Int,
) {
  proved require @is_sound_holding(client)
    and is_at(@clients, client, node)
    and @strategy == :cached
  proved require is_in_one_record(address, to.count) and address + to.count <= @memory.words.size
  proved require node_holding(@holders, address) == holder
  claim @is_sound()

  proof is_in_no_queue_unless_crossing(self, client)
  edit caches = @caches else panic("a cached run has caches")
  words = caches.load(node, address, to.count)
    else return @send(node, client, holder, :request(to, address))
  proof hits_follow_own_writes(self, node, client, address, to.count)
  @complete_hit(node, client, to, address, words[..to.count])
  @accesses.push(@now, :local(node, client))
  proof packets_are_accounted_for(self)
}

fn Machine.complete_hit(
  edit self,
  node: Node,
  client: Client,
  to: Span,
  address: Int,
  words: [Int],
) {
  // A thread always sees its own earlier writes, and a cached word differs from memory only while
  // an invalidation of its line has yet to reach the node.
  proved require @own_writes_have_landed(client, address, to.count)
  proved require @caches is some(caches)
    and every index, word in words { caches.may_read(node, address + index, word) }
  claim every index, word in words { @clients[client].thread.registers[to.first + index] == word }

  @hits += 1
  @clients[client].thread.finish_load(to, words)
}
