// A plain machine with many threads at once, and tests that the real one agrees.
//
// It goes through every cycle, and keeps all that's going on in one list, oldest first. A queue is
// just the items of one kind in that list, and slots are counted afresh each time. It shares the
// memory, the layouts and the arithmetic with the machine.
import ../cache { Shape }
import ../generators {
  Data, Loop, Part, SmallHardware, Touch, fighting, hopping, looping, racing, workload_of,
}
import ../hardware { Hardware, Strategy }
import ../instruction { Instruction, Span, Update }
import ../layout { Layout }
import ../machine
import ../memory { Memory }
import ../network { Traffic }
import ../outcome { Limit, LoadStats, NodeStats, OutOfTime, Outcome }
import ../workload { Workload }
import ./definitions { crossing_time, is_live, value }

// `made` orders the writes by when they were run.
data Write { made: Int, update: Update, address: Int, word: Int }

type Message =
  | thread
  | request(Span, Int)
  | reply
  | write(Write)
  | result(Int)
  | invalidation(line: Int)

type Activity =
  | starting
  | waiting
  | ready
  | reading(until: Int)
  | serving(until: Int, words: Int)
  | invalidating(until: Int, line: Int, to: Int)
  | sending(Message, to: Int, bytes_left: Int)
  | crossing(Message, until: Int)
  | held(Write)
  | held_load(address: Int, count: Int)

// `node` is where it's going on, or for a message that's crossing, where it's bound.
data Item { job: Int, node: Int, activity: Activity }

// A line is known by its first address.
data Held { line: Int, words: List<Int> }

// Every job has its own thread, which keeps all of its registers.
data Thread {
  registers: [Int; 16],
  at: Int = 0,
  route: List<Int>,
  slot: Int? = none,
  is_finished: Bool = false,
  reply: List<Held> = [],         // The lines that were read for its last request.
  written_since: List<Int> = [],  // The lines that its node has written since it made that.
}

type CycleMachine {
  steps: List<Instruction>,
  hardware: Hardware,
  layout: Layout,
  strategy: Strategy,
  holders: List<u16>,
  memory: Memory,
  shape: Shape?,
  caches: List<List<Held>>,      // For each node, oldest first.
  asked: List<(Int, Int)> = [],  // Each request's node and line, until the line is written.
  threads: List<Thread> = [],
  items: List<Item> = [],
  outcome: Outcome,
  now: Int = 0,
  history: List<Instruction> = [],  // Every instruction that any node has run, in order.
}

fn CycleMachine.add(edit self, job: Int, node: Int, activity: Activity) {
  @items.push(Item { job, node, activity })
}

fn CycleMachine.take_oldest(edit self, is_wanted: fn(Item) -> Bool) -> Item? {
  @items.remove(try @items.find_where(is_wanted))
}

fn CycleMachine.admit(edit self, job: Int, node: Int) {
  @outcome.nodes[node].visits += 1
  if @threads.count(thread => thread.slot == node) < @hardware.slots {
    @threads[job].slot = node
    return @add(job, node, :ready)
  }

  @add(job, node, :waiting)
  queue = @items.count(item => item.node == node and item.activity is :waiting)
  edit stats = @outcome.nodes[node]
  stats.waits += 1
  stats.cycles_waited += 1
  if queue > stats.longest_queue { stats.longest_queue = queue }
}

fn CycleMachine.leave(edit self, job: Int, node: Int) {
  @threads[job].slot = none
  waiter = @take_oldest(item => item.node == node and item.activity is :waiting) else return
  @threads[waiter.job].slot = node
  @add(waiter.job, node, :ready)
}

fn CycleMachine.send(edit self, job: Int, node: Int, to: Int, message: Message, payload: Int) {
  edit flow = match message {
    :thread => @outcome.traffic.threads
    :request(_, _) => @outcome.traffic.requests
    :reply => @outcome.traffic.replies
    :write(_) => @outcome.traffic.writes
    :result(_) => @outcome.traffic.results
    :invalidation(_) => @outcome.traffic.invalidations
  }

  flow.packets += 1
  flow.bytes += @hardware.header_bytes + payload
  @add(job, node, :sending(message, to, @hardware.header_bytes + payload))
}

fn CycleMachine.load(edit self, job: Int, to: Span, address: Int) {
  for index in 0..to.count {
    @threads[job].registers[to.first + index] = @memory.read(address + index, 1)[0]
  }

  @threads[job].at += 1
}

// With no cache, there are no lines.
fn CycleMachine.lines_touched(self, address: Int, count: Int) -> List<Int> {
  shape = @shape else return []
  var lines = List<Int>()
  for word in address..address + count { lines.push_unique(word - word % shape.line_words) }
  lines
}

fn CycleMachine.drop_line(edit self, node: Int, line: Int) {
  @caches[node].retain(held => held.line != line)
}

fn CycleMachine.make_newest(edit self, node: Int, copies: [Held]) {
  shape = @shape else return
  for newest in copies {
    @drop_line(node, newest.line)
    @caches[node].push(newest)
  }

  while @caches[node].size > shape.lines { _ = @caches[node].remove(0) }
}

// Completes a remote load from the node's cache, if it can.
fn CycleMachine.hits(edit self, job: Int, node: Int, to: Span, address: Int) -> Bool {
  lines = @lines_touched(address, to.count)
  var copies = List<Held>()
  for line in lines {
    copies.extend(@caches[node].filter(held => held.line == line))
  }

  if @shape is none or copies.size < lines.size { return false }

  words = copies.flat_map(held => held.words)
  for index in 0..to.count {
    @threads[job].registers[to.first + index] = words[address - lines[0] + index]
  }

  @threads[job].at += 1
  @make_newest(node, copies)
  @outcome.hits += 1
  true
}

// Returns how many words the reply carries.
fn CycleMachine.read_lines(edit self, job: Int, address: Int, count: Int) -> Int {
  width = (@shape else return count).line_words
  lines = @lines_touched(address, count)
  @threads[job].reply = lines.map(line => Held { line, words: copy @memory.read(line, u8(width)) })
  for line in lines { @asked.push((@threads[job].route[0], line)) }
  lines.size * width
}

fn CycleMachine.write_memory(
  edit self,
  job: Int,
  holder: Int,
  update: Update,
  address: Int,
  word: Int,
) {
  @memory.write(update, address, word)
  for line in @lines_touched(address, 1) {
    for node in 0..@hardware.nodes {
      if @asked.has((node, line)) and node != @threads[job].route[0] {
        @add(job, holder, :invalidating(@now + @hardware.memory_latency, line, node))
      }
    }

    @asked.retain(request => request.1 != line)
  }
}

// The thread's writes to these words that memory doesn't have yet.
fn CycleMachine.unlanded(self, job: Int, address: Int, count: Int) -> List<Write> {
  @items.filter_map(item => match item.activity {
    :sending(:write(write), _, _) | :crossing(:write(write), _) | :held(write)
      if item.job == job and address <= write.address < address + count => some(write)
    else => none
  })
}

fn CycleMachine.ahead_of(self, job: Int, write: Write) -> List<Write> {
  @unlanded(job, write.address, 1).filter(other => other.made < write.made)
}

fn CycleMachine.reach_memory(edit self, job: Int, node: Int, write: Write) {
  if @ahead_of(job, write).any(other => other.update == :replace or write.update == :replace) {
    return @add(job, node, :held(write))
  }

  @write_memory(job, node, write.update, write.address, write.word)
  while @items.find_where(item => item.job == job and @is_free_to_go(item)) is some(at) {
    match @items.remove(at).activity {
      :held(next) => @write_memory(job, node, next.update, next.address, next.word)
      else => @add(job, node, :ready)
    }
  }
}

fn CycleMachine.is_free_to_go(self, item: Item) -> Bool {
  match item.activity {
    :held(write) => @ahead_of(item.job, write).is_empty()
    :held_load(address, count) => @unlanded(item.job, address, count).is_empty()
    else => false
  }
}

fn CycleMachine.take_result(edit self, job: Int, result: Int) {
  @outcome.answer = @outcome.answer +% result
  @finish_if_idle(job)
}

// A thread has finished when nothing of it is left in the list, not even a result, a write or an
// invalidation.
fn CycleMachine.finish_if_idle(edit self, job: Int) {
  if @items.any(item => item.job == job) { return }
  @threads[job].is_finished = true
  next = job + @hardware.threads
  if next < @threads.size { @add(next, @threads[next].route[0], :starting) }
}

fn CycleMachine.migrate(edit self, job: Int, node: Int, to: Int) {
  edit thread = @threads[job]
  thread.route.push(to)
  at = thread.at
  @outcome.loads[at].migrations += 1
  if thread.route.get(thread.route.size - 3) == to { @outcome.loads[at].bounces += 1 }
  var payload = 2
  for register in 0..16 {
    if is_live(@steps, at, register) { payload += 8 }
  }

  @send(job, node, to, :thread, payload)
}

fn CycleMachine.execute(edit self, job: Int, node: Int) {
  Thread { registers, at, route, .. } = @threads[job]
  var next = at + 1
  match @steps[at] {
    :set(to, from) => @threads[job].registers[to] = value(registers, from)
    :compute(operator, to, left, right) =>
      @threads[job].registers[to] = operator.apply(registers[left], value(registers, right))
    :jump(target) => next = target
    :branch(condition, left, right, target) => if condition.holds(
      registers[left],
      value(registers, right),
    ) {
      next = target
    }
    :load(to, from) => {
      address = registers[from.base] + from.offset
      holder = Int(@holders[address / 6 - 1])
      if holder == node {
        if not @unlanded(job, address, to.count).is_empty() {
          return @add(job, node, :held_load(address, to.count))
        }

        @load(job, to, address)
        return @add(job, node, :reading(@now + @hardware.memory_latency))
      }

      if @strategy == :migrate { return @migrate(job, node, holder) }
      if @hits(job, node, to, address) {
        return @add(job, node, :reading(@now + @hardware.memory_latency))
      }

      @threads[job].written_since = []
      return @send(job, node, holder, :request(to, address), 8)
    }
    :write(update, to, from) => {
      address = registers[to.base] + to.offset
      holder = Int(@holders[address / 6 - 1])
      write = Write { made: @history.size, update, address, word: registers[from] }
      if holder != node {
        @threads[job].at = next
        for line in @lines_touched(address, 1) {
          @drop_line(node, line)
          for edit thread in @threads {
            if thread.route[0] == node { thread.written_since.push(line) }
          }
        }

        return @send(job, node, holder, :write(write), 16)
      }

      @reach_memory(job, node, write)
    }
    :finish(result) => {
      if node != route[0] {
        return @send(job, node, route[0], :result(value(registers, result)), 8)
      }

      @leave(job, node)
      return @take_result(job, value(registers, result))
    }
  }

  @threads[job].at = next
  @add(job, node, :ready)
}

fn CycleMachine.run_link(edit self, node: Int) {
  at = @items.find_where(item => item.node == node and item.activity is :sending(_, _, _))
    else return
  :sending(message, to, bytes_left) = @items[at].activity else panic("it was found to be sending")
  if bytes_left > @hardware.bandwidth {
    @items[at].activity = :sending(message, to, bytes_left - @hardware.bandwidth)
    return
  }

  job = @items.remove(at).job
  @add(job, to, :crossing(message, @now + crossing_time(@hardware, node, to)))
  if message is :thread | :result(_) { @leave(job, node) }
  if message is :write(_) { @add(job, node, :ready) }
}

fn CycleMachine.complete(edit self, item: Item) {
  Item { job, node, activity } = item
  match activity {
    :crossing(:thread, _) | :starting => @admit(job, node)
    :reading(_) => @add(job, node, :ready)
    :crossing(:reply, _) => {
      Thread { reply, written_since, .. } = @threads[job]
      @make_newest(node, reply.filter(held => not written_since.has(held.line)))
      @add(job, node, :ready)
    }
    :crossing(:invalidation(line), _) => {
      @drop_line(node, line)
      @finish_if_idle(job)
    }
    :crossing(:write(write), _) => {
      @reach_memory(job, node, write)
      @finish_if_idle(job)
    }
    :crossing(:result(result), _) => @take_result(job, result)
    :crossing(:request(to, address), _) => {
      @load(job, to, address)
      words = @read_lines(job, address, to.count)
      @add(job, node, :serving(@now + @hardware.memory_latency, words))
    }
    :serving(_, words) => @send(job, node, @threads[job].route[0], :reply, 8 * words)
    :invalidating(_, line, to) => @send(job, node, to, :invalidation(line), 8)
    :waiting | :ready | :sending(_, _, _) | :held(_) | :held_load(_, _) =>
      panic("time alone doesn't complete this")
  }
}

// No run here is long enough to reach the default limit.
fn CycleMachine.has_stalled(self) -> Bool {
  @hardware.max_stall is some(limit)
    and @history.size > limit
    and not @history.last_items(limit + 1).any(step => step is :finish(_))
}

fn CycleMachine.stopped_at(self, limit: Limit) -> OutOfTime {
  unfinished = @threads.count(thread => not thread.is_finished)
  OutOfTime { layout: @layout, strategy: @strategy, limit, unfinished }
}

fn CycleMachine.run_cycle(edit self) {
  if @now == @hardware.max_cycles { fail @stopped_at(:cycles) }

  // A wait counts the cycle in which its thread came, and each one that begins with it waiting.
  for item in @items {
    if item.activity is :waiting { @outcome.nodes[item.node].cycles_waited += 1 }
  }

  now = @now
  while @take_oldest(item => item.activity is :crossing(_, until) and until == now) is some(item) {
    @complete(item)
  }

  while @take_oldest(
    item => item.activity is :reading(until) | :serving(until, _) | :invalidating(until, _, _)
      and until == now
  ) is some(item) {
    @complete(item)
  }

  while @take_oldest(item => item.activity is :starting) is some(item) { @complete(item) }
  for node in 0..@hardware.nodes {
    if @take_oldest(item => item.node == node and item.activity is :ready) is some(item) {
      @history.push(@steps[@threads[item.job].at])
      @execute(item.job, node)
      if @has_stalled() { fail @stopped_at(:stall) }
    }

    @run_link(node)
  }

  @now += 1
}

// A cached word differs from memory only while an invalidation of its line is on its way there.
fn CycleMachine.check_caches(self) {
  for node, cache in @caches {
    for Held { line, words } in cache {
      expect words == @memory.read(line, u8(words.size)) or @items.any(item => match item.activity {
        :invalidating(_, stale, to) | :sending(:invalidation(stale), to, _) =>
          (stale, to) == (line, node)
        :crossing(:invalidation(stale), _) => (stale, item.node) == (line, node)
        else => false
      })
    }
  }
}

fn plain_run(
  workload: Workload,
  hardware: Hardware,
  layout: Layout,
  strategy: Strategy,
) -> Outcome {
  var plain = CycleMachine {
    steps: workload.program.instructions,
    hardware,
    layout,
    strategy,
    holders: layout.place(workload.catalog, hardware.nodes),
    memory: Memory(workload.catalog),
    shape: if strategy == :cached { hardware.cache } else { none },
    caches: List.filled(hardware.nodes, []),
    outcome: Outcome {
      answer: 0,
      checksum: 0,
      cycles: 0,
      traffic: Traffic {},
      loads: workload.program.instructions.map(_ => LoadStats {}),
      nodes: List.filled(hardware.nodes, NodeStats {}),
    },
  }

  for job, entry in workload.jobs {
    home = match hardware.start {
      :spread => job % hardware.nodes
      :local => Int(plain.holders[entry])
    }

    var registers = [0; 16]
    registers[0] = 6 * entry + 6
    plain.threads.push(Thread { registers, route: [home] })
    if job < hardware.threads { plain.add(job, home, :starting) }
  }

  while not plain.items.is_empty() {
    plain.run_cycle()
    plain.check_caches()
  }

  Outcome { ..plain.outcome, checksum: plain.memory.checksum(), cycles: plain.now }
}

type Ending = completed(Outcome) | stopped(OutOfTime)

fn ending_of<E>(run: fn() -> Outcome fails OutOfTime | E) -> Ending {
  outcome = run() catch OutOfTime(stop) { return :stopped(stop) }
  :completed(outcome)
}

fn check(workload: Workload, hardware: Hardware, layout: Layout) {
  for strategy in Strategy.all {
    expect ending_of(() => machine.run(workload, hardware, layout, strategy))
      == ending_of(() => plain_run(workload, hardware, layout, strategy))
  }
}

test "cycles, crowding and races come out as in the cycle machine" (
  parts: List<Part>,
  kept: List<Data>,
  small: SmallHardware,
  layout: Layout,
  seed: Int,
) {
  check(racing(workload_of(parts, kept, seed), seed), small.hardware(), layout)
}

test "threads that all crowd to the root and race there get the cycle machine's figures" (
  small: SmallHardware,
  layout: Layout,
) {
  parts: List<Part> = [
    :follow(:parent),
    :write_own(:replace, 2),
    :follow(:parent),
    :read_own(8),
    :compute(:add, 8, 8, 3),
    :write_own(:replace, 8),
    :follow(:child),
    :tally_other(8),
    :read_record(9),
  ]
  check(racing(workload_of(parts, [8, 9], seed: 1), seed: 1), small.hardware(), layout)
}

test "threads that return ahead of their writes match the cycle machine, wherever they're stopped" (
  small: SmallHardware,
  layout: Layout,
  cycles: u8,
) {
  parts: List<Part> = [:follow(:parent), :read_own(8), :write_own(:replace, 2), :tally_other(8)]
  workload = racing(workload_of(parts, [8], seed: 1), seed: 1)
  check(workload, small.hardware(), layout)
  check(workload, Hardware { ..small.hardware(), max_cycles: 1 + 4 * Int(cycles) }, layout)
}

test "a run that may never end stops where the cycle machine's does, at either limit" (
  parts: List<Part>,
  back: Loop,
  small: SmallHardware,
  layout: Layout,
  patience: u8,
  cycles: u8,
) {
  workload = looping(racing(workload_of(parts, [], seed: 1), seed: 1), back, seed: 1)
  max_stall = 1 + 2 * Int(patience)
  check(
    workload,
    Hardware { ..small.hardware(), max_stall, max_cycles: 2048 - 8 * Int(cycles) },
    layout,
  )
}

test "threads that fight over a few lines read just what they do in the cycle machine" (
  touches: List<(Touch, u8)>,
  small: SmallHardware,
) {
  check(fighting(touches), small.hardware(), :striped)
}

test "threads that outrun their writes wait just where they do in the cycle machine" (
  touches: List<Touch>,
  small: SmallHardware,
) {
  check(hopping(touches), small.lopsided(), :striped)
}
