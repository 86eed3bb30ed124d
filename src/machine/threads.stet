// How a thread starts and finishes.
part of machine

fn Machine.home_for(self, job: Size) -> Node {
  match @hardware.start {
    :spread => Node(job % @hardware.nodes)
    :local => @holders[@workload.jobs[job]]
  }
}

fn Machine.start_thread(edit self, client: Client) {
  // A thread starts only when every write of the one before it is in memory, and every invalidation
  // that they caused has arrived.
  proved require @is_sound_holding(client) and has_finished(@clients, client)
  proved require every address: Int { @late_writes.writes(client, address).size == 0 }
  claim @is_sound()
  claim if (old self).respects_slots() { @respects_slots() }

  job = @clients[client].job
  entry = @workload.jobs[job]
  home = @home_for(job)
  @clients[client].home = home
  @clients[client].thread = Thread(entry, home)
  @memory.prefetch(record.address_of(entry))
  @admit(home, client)
}

fn Machine.finish(edit self, node: Node, client: Client, value: Int) {
  proved require @is_sound_holding(client) and is_at(@clients, client, node)
  claim @is_sound()
  claim if (old self).respects_slots() { @respects_slots() }

  @stall = 0
  home = @clients[client].home
  if home == node {
    proof is_in_no_queue_unless_crossing(self, client)
    @clients[client].thread.end(node)
    @take_result(client, value)
    @release_slot(node)
  } else {
    @send(node, client, home, :result(value))
  }
}

fn Machine.take_result(edit self, client: Client, value: Int) {
  proved require @is_sound_holding(client) and has_ended(@clients, client)
  claim @is_sound()
  claim if (old self).respects_slots() { @respects_slots() }

  @answer = @answer +% value
  edit state = @clients[client]
  if state.thread.place is not :ended { panic("a thread's result came before it ended") }
  if state.has_any_in_flight() { state.is_settling = true } else { @retire(client) }
}

inline fn Machine.retire_if_settled(edit self, client: Client) {
  edit state = @clients[client]
  if state.is_settling and not state.has_any_in_flight() {
    state.is_settling = false
    @retire(client)
  }
}

// A thread has finished when its result is home, all of its writes have landed, and the
// invalidations that they caused have arrived.
fn Machine.retire(edit self, client: Client) {
  proved require @is_sound_holding(client) and has_finished(@clients, client)
  claim @is_sound()

  @jobs_done += 1
  job = @clients[client].job + @clients.size
  @clients[client].job = job
  if job < @workload.jobs.size { @starting.push_back(client) }
}
