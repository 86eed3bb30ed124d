// A node's slots, and the turns that the threads in them take.
part of machine

fn Machine.admit(edit self, node: Node, client: Client) {
  proved require @is_sound_holding(client) and is_at(@clients, client, node)
  claim @is_sound()

  edit state = @nodes[node]
  state.stats.visits += 1
  if state.free_slots > 0 {
    state.free_slots -= 1
    return @make_ready(node, client)
  }

  state.waiting.push_back(Waiter { client, since: @now })
  state.stats.waits += 1
  state.stats.longest_queue = max(state.stats.longest_queue, state.waiting.size)
}

// The slot goes to the thread that has waited longest.
fn Machine.release_slot(edit self, node: Node) {
  proved require @is_sound()
  claim @is_sound()

  edit state = @nodes[node]
  match state.waiting.pop_front() {
    some(waiter) => {
      // This cycle counts too, since the node has already run its instruction.
      state.stats.cycles_waited += @now - waiter.since + 1
      @make_ready(node, waiter.client)
    }
    none => state.free_slots += 1
  }
}

fn Machine.make_ready(edit self, node: Node, client: Client) {
  proved require @is_sound_holding(client) and is_at(@clients, client, node)
  claim @is_sound()

  @line_up(node, client)
  @mark_busy(node)
}

// Puts a thread behind the node's other ready ones. The node has to be marked as busy too.
fn Machine.line_up(edit self, node: Node, client: Client) {
  proved require @is_sound_holding(client) and is_at(@clients, client, node)
  claim @is_sound()

  @nodes[node].ready.push_back(client)
}

inline fn Machine.mark_busy(edit self, node: Node) {
  if @busy.add(node) { @busy_count += 1 }
}
