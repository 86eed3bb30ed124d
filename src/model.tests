// A plain version of the machine, and tests that the real one agrees.
//
// It runs one thread at a time to its end, applies each write at once and never drops a register.
// So agreeing with it shows that threads see their own writes and lose nothing on the way.
// It shares the memory, the layouts and the arithmetic with the machine. Those have their own
// tests.
import ./cache { Shape }
import ./generators { Data, Hop, Link, Part, SmallHardware, hopping, racing, workload_of }
import ./instruction { Instruction, Operand, Register }
import ./layout { Layout }
import ./machine { Hardware, LoadStats, Strategy }
import ./memory { Memory }
import ./network { Flow, Traffic }
import ./workload { Workload }

// Searches for a path from `start` that reads the register before it overwrites it.
pub fn is_live(steps: [Instruction], start: Int, register: Int) -> Bool {
  var seen = Set<Int>(), pending: List<Int> = [start]
  while pending.pop() is some(at) {
    if not seen.add(at) { continue }
    named: Operand = :register(Register(register))
    match steps[at] {
      :set(to, value) => {
        if value == named { return true }
        if to != register { pending.push(at + 1) }
      }
      :compute(_, to, left, right) => {
        if left == register or right == named { return true }
        if to != register { pending.push(at + 1) }
      }
      :load(to, from) => {
        if from.base == register { return true }
        if register < to.first or register >= to.first + to.count { pending.push(at + 1) }
      }
      :write(_, to, value) => {
        if to.base == register or value == register { return true }
        pending.push(at + 1)
      }
      :jump(target) => pending.push(target)
      :branch(_, left, right, target) => {
        if left == register or right == named { return true }
        pending.extend([Int(target), at + 1])
      }
      :finish(value) => if value == named { return true }
    }
  }

  false
}

type Model {
  hardware: Hardware,
  strategy: Strategy,
  holders: List<u16>,
  memory: Memory,
  loads: List<LoadStats>,
  visits: List<Int>,
  cached: List<(Int, Int)> = [],  // Each node and line that's in a cache, oldest first.
  asked: List<(Int, Int)> = [],   // Those that have been asked for since the line was written.
  hits: Int = 0,
  answer: Int = 0,
  traffic: Traffic = Traffic {},
  now: Int = 0,     // The time, if the threads run one after another with no cache.
  cycles: Int = 0,  // The last cycle in which anything happened, plus 1.
}

// Counts a packet, and returns how many cycles it spends on the link.
fn send(edit flow: Flow, hardware: Hardware, payload: Int) -> Int {
  flow.packets += 1
  flow.bytes += hardware.header_bytes + payload
  (hardware.header_bytes + payload).ceil_div(hardware.bandwidth)
}

// How many cycles a packet takes to cross from one node to another.
pub fn crossing_time(hardware: Hardware, from: Int, to: Int) -> Int {
  slow = hardware.slow else return hardware.latency
  is_named = slow.pairs.any(
    pair => (pair.one == from and pair.other == to) or (pair.one == to and pair.other == from)
  )
  if is_named { slow.latency } else { hardware.latency }
}

// A packet's last cycle on the link is also its first of the crossing.
fn Model.wire(self, from: Int, to: Int) -> Int { crossing_time(@hardware, from, to) - 1 }

pub fn value(registers: [Int], operand: Operand) -> Int {
  match operand {
    :register(register) => registers[register]
    :number(number) => number
  }
}

// A cache here holds no words, since every load reads memory. It only decides what's sent.
fn Model.load_cached(edit self, shape: Shape, node: Int, address: Int, count: Int) {
  var lines = List<(Int, Int)>()
  for word in address..address + count { lines.push_unique((node, word / shape.line_words)) }
  if lines.all(line => @cached.has(line)) {
    @hits += 1
  } else {
    _ = send(edit @traffic.requests, @hardware, 8)
    _ = send(edit @traffic.replies, @hardware, 8 * shape.line_words * lines.size)
    for line in lines { @asked.push_unique(line) }
  }

  @cached.retain(line => not lines.has(line))
  @cached.extend(lines)
  while @cached.count(line => line.0 == node) > shape.lines {
    _ = @cached.remove(@cached.find_where(line => line.0 == node) else panic("it was counted"))
  }
}

fn Model.invalidate(edit self, shape: Shape, writer: Int, address: Int) {
  written = address / shape.line_words
  for (node, line) in @asked {
    if line == written and node != writer { _ = send(edit @traffic.invalidations, @hardware, 8) }
  }

  @asked.retain(line => line.1 != written)
  @cached.retain(line => line.1 != written)
}

fn Model.run_thread(edit self, steps: [Instruction], entry: Int, home: Int) {
  var registers = [0; 16], at = 0, node = home, visited: List<Int> = [home], last_landing = 0
  var landings = List<(Int, Int)>()  // Each remote write's address, and when it gets there.
  registers[0] = 6 * entry + 6
  loop {
    var next = at + 1
    match steps[at] {
      :set(to, from) => {
        registers[to] = value(registers, from)
        @now += 1
      }
      :compute(operator, to, left, right) => {
        registers[to] = operator.apply(registers[left], value(registers, right))
        @now += 1
      }
      :jump(target) => {
        next = target
        @now += 1
      }
      :branch(condition, left, right, target) => {
        if condition.holds(registers[left], value(registers, right)) { next = target }
        @now += 1
      }
      :load(to, from) => {
        address = registers[from.base] + from.offset
        holder = Int(@holders[address / 6 - 1])
        if holder != node and @strategy == :cached and @hardware.cache is some(shape) {
          @load_cached(shape, node, address, to.count)
        } else if holder != node and @strategy == :fetch {
          @now += send(edit @traffic.requests, @hardware, 8) + @wire(node, holder)
          @now += send(edit @traffic.replies, @hardware, 8 * Int(to.count)) + @wire(holder, node)
        } else if holder != node {
          var payload = 2
          for register in 0..16 {
            if is_live(steps, at, register) { payload += 8 }
          }

          @now += send(edit @traffic.threads, @hardware, payload) + @wire(node, holder)
          node = holder
          visited.push(node)
          @loads[at].migrations += 1
          if visited.get(visited.size - 3) == node { @loads[at].bounces += 1 }
        }

        for (written, landing) in landings {
          if holder == node and address <= written < address + to.count {
            @now = max(@now, landing)
          }
        }

        for index in 0..to.count {
          registers[to.first + index] = @memory.read(address + index, 1)[0]
        }

        @now += @hardware.memory_latency
      }
      :write(update, to, from) => {
        address = registers[to.base] + to.offset
        @memory.write(update, address, registers[from])
        if @hardware.cache is some(shape) { @invalidate(shape, node, address) }
        holder = Int(@holders[address / 6 - 1])
        if holder == node {
          @now += 1
        } else {
          @now += send(edit @traffic.writes, @hardware, 16)
          landing = @now + @wire(node, holder)
          landings.push((address, landing))
          last_landing = max(last_landing, landing)
          @cycles = last_landing + 1
        }
      }
      :finish(result) => {
        @answer = @answer +% value(registers, result)
        @now += if node == home {
          1
        } else {
          send(edit @traffic.results, @hardware, 8) + @wire(node, home)
        }

        @cycles = max(@cycles, if node == home { @now } else { @now + 1 })
        @now = max(@now, last_landing)
        for place in visited { @visits[place] += 1 }
        return
      }
    }

    at = next
  }
}

fn check(workload: Workload, hardware: Hardware, layout: Layout, strategy: Strategy) {
  holders = layout.place(workload.catalog, hardware.nodes)
  loads = workload.program.instructions.map(_ => LoadStats {})
  var model = Model {
    hardware,
    strategy,
    holders,
    loads,
    visits: List.filled(hardware.nodes, 0),
    memory: Memory(workload.catalog),
  }

  for job, entry in workload.jobs {
    home = match hardware.start {
      :spread => job % hardware.nodes
      :local => Int(holders[entry])
    }

    model.run_thread(workload.program.instructions, entry, home)
  }

  outcome = machine.run(workload, hardware, layout, strategy)
  expect outcome.answer == model.answer
  expect outcome.checksum == model.memory.checksum()
  expect outcome.loads == model.loads
  expect outcome.nodes.map(node => node.visits) == model.visits
  if strategy != :cached or hardware.threads == 1 {
    expect outcome.traffic == model.traffic and outcome.hits == model.hits
  } else {
    // Which loads hit depends on how the threads interleave.
    expect outcome.hits + outcome.traffic.requests.packets
      == model.hits + model.traffic.requests.packets
    expect outcome.traffic.writes == model.traffic.writes
  }

  // An invalidation can hold up other packets, which only timing.tests follows.
  if hardware.threads == 1 and strategy != :cached { expect outcome.cycles == model.cycles }
}

test "the machine agrees with the plain version" (
  parts: List<Part>,
  kept: List<Data>,
  small: SmallHardware,
  layout: Layout,
  seed: Int,
) {
  workload = workload_of(parts, kept, seed)
  for strategy in Strategy.all { check(workload, small.hardware(), layout, strategy) }
}

test "a thread reads back each write, however slow the links and wherever it has gone since" (
  small: SmallHardware,
  layout: Layout,
  detour: Link,
) {
  parts: List<Part> = [
    :follow(:parent),
    :read_record(4),
    :write_own(:replace, 2),
    :write_own(:increase, 3),
    :read_own(8),
    :read_record(4),
    :write_own(:increase, 8),
    :walk_to_end(detour, 9),
    :read_own(10),
  ]
  workload = workload_of(parts, [8, 10], seed: 1)
  for strategy in Strategy.all { check(workload, small.hardware(), layout, strategy) }
}

test "one at a time, even threads that share words run as if one after another" (
  parts: List<Part>,
  kept: List<Data>,
  small: SmallHardware,
  layout: Layout,
  seed: Int,
) {
  // Each thread ends by changing a word that the others read, and may return before that lands.
  ending: List<Part> = [
    :follow(:parent),
    :read_own(8),
    :compute(:add, 8, 8, 3),
    :write_own(:replace, 8),
  ]
  workload = racing(workload_of(parts + ending, kept, seed), seed)

  // The wire has to be slow for a write to outlast the instructions that set a thread's registers.
  latency = 50 * small.latency
  hardware = Hardware { ..small.hardware(), threads: 1, latency, slow: small.slow(latency) }
  for strategy in Strategy.all { check(workload, hardware, layout, strategy) }
}

test "one at a time, threads that outrun their writes run as if each had landed at once" (
  hops: List<Hop>,
  small: SmallHardware,
) {
  hardware = Hardware { ..small.lopsided(), threads: 1 }
  for strategy in Strategy.all { check(hopping(hops), hardware, :striped, strategy) }
}
