// A plain machine whose threads never overlap, and tests that the real one agrees.
//
// It runs one thread at a time to its end, applies each write at once and never drops a register.
// So agreeing with it shows that threads see their own writes and lose nothing on the way.
// It shares the memory, the layouts and the arithmetic with the machine. Those have their own
// tests.
import ../cache { Shape }
import ../generators { Data, Link, Part, SmallHardware, Touch, hopping, racing, workload_of }
import ../hardware { Hardware, Strategy }
import ../instruction { Instruction }
import ../layout { Layout }
import ../machine
import ../memory { Memory }
import ../network { Flow, Traffic }
import ../outcome { LoadStats }
import ../workload { Workload }
import ./definitions { crossing_time, is_live, value }

type SerialMachine {
  hardware: Hardware,
  strategy: Strategy,
  holders: List<u16>,
  memory: Memory,
  loads: List<LoadStats>,
  visits: List<Int>,
  cached: List<(Int, Int)> = [],  // Each node and line that's in a cache, oldest first.
  asked: List<(Int, Int)> = [],   // Those that have been asked for since the line was written.
  hits: Int = 0,
  answer: Int = 0,
  traffic: Traffic = Traffic {},
  now: Int = 0,     // The time, if the threads run one after another with no cache.
  cycles: Int = 0,  // The last cycle in which anything happened, plus 1.
}

// Counts a packet, and returns how many cycles it spends on the link.
fn send(edit flow: Flow, hardware: Hardware, payload: Int) -> Int {
  flow.packets += 1
  flow.bytes += hardware.header_bytes + payload
  (hardware.header_bytes + payload).ceil_div(hardware.bandwidth)
}

// A packet's last cycle on the link is also its first of the crossing.
fn SerialMachine.wire(self, from: Int, to: Int) -> Int { crossing_time(@hardware, from, to) - 1 }

// A cache here holds no words, since every load reads memory. It only decides what's sent.
fn SerialMachine.load_cached(edit self, shape: Shape, node: Int, address: Int, count: Int) {
  var lines = List<(Int, Int)>()
  for word in address..address + count { lines.push_unique((node, word / shape.line_words)) }
  if lines.all(line => @cached.has(line)) {
    @hits += 1
  } else {
    _ = send(edit @traffic.requests, @hardware, 8)
    _ = send(edit @traffic.replies, @hardware, 8 * shape.line_words * lines.size)
    for line in lines { @asked.push_unique(line) }
  }

  @cached.retain(line => not lines.has(line))
  @cached.extend(lines)
  while @cached.count(line => line.0 == node) > shape.lines {
    _ = @cached.remove(@cached.find_where(line => line.0 == node) else panic("it was counted"))
  }
}

fn SerialMachine.invalidate(edit self, shape: Shape, writer: Int, address: Int) {
  written = address / shape.line_words
  for (node, line) in @asked {
    if line == written and node != writer { _ = send(edit @traffic.invalidations, @hardware, 8) }
  }

  @asked.retain(line => line.1 != written)
  @cached.retain(line => line.1 != written)
}

fn SerialMachine.run_thread(edit self, steps: [Instruction], entry: Int, home: Int) {
  var registers = [0; 16], at = 0, node = home, visited: List<Int> = [home], last_landing = 0
  var landings = List<(Int, Int)>()  // Each remote write's address, and when it gets there.
  registers[0] = 6 * entry + 6
  loop {
    var next = at + 1
    match steps[at] {
      :set(to, from) => {
        registers[to] = value(registers, from)
        @now += 1
      }
      :compute(operator, to, left, right) => {
        registers[to] = operator.apply(registers[left], value(registers, right))
        @now += 1
      }
      :jump(target) => {
        next = target
        @now += 1
      }
      :branch(condition, left, right, target) => {
        if condition.holds(registers[left], value(registers, right)) { next = target }
        @now += 1
      }
      :load(to, from) => {
        address = registers[from.base] + from.offset
        holder = Int(@holders[address / 6 - 1])
        if holder != node and @strategy == :cached and @hardware.cache is some(shape) {
          @load_cached(shape, node, address, to.count)
        } else if holder != node and @strategy == :fetch {
          @now += send(edit @traffic.requests, @hardware, 8) + @wire(node, holder)
          @now += send(edit @traffic.replies, @hardware, 8 * Int(to.count)) + @wire(holder, node)
        } else if holder != node {
          var payload = 2
          for register in 0..16 {
            if is_live(steps, at, register) { payload += 8 }
          }

          @now += send(edit @traffic.threads, @hardware, payload) + @wire(node, holder)
          node = holder
          visited.push(node)
          @loads[at].migrations += 1
          if visited.get(visited.size - 3) == node { @loads[at].bounces += 1 }
        }

        for (written, landing) in landings {
          if holder == node and address <= written < address + to.count {
            @now = max(@now, landing)
          }
        }

        for index in 0..to.count {
          registers[to.first + index] = @memory.read(address + index, 1)[0]
        }

        @now += @hardware.memory_latency
      }
      :write(update, to, from) => {
        address = registers[to.base] + to.offset
        @memory.write(update, address, registers[from])
        if @hardware.cache is some(shape) { @invalidate(shape, node, address) }
        holder = Int(@holders[address / 6 - 1])
        if holder == node {
          @now += 1
        } else {
          @now += send(edit @traffic.writes, @hardware, 16)
          landing = @now + @wire(node, holder)
          landings.push((address, landing))
          last_landing = max(last_landing, landing)
          @cycles = last_landing + 1
        }
      }
      :finish(result) => {
        @answer = @answer +% value(registers, result)
        @now += if node == home {
          1
        } else {
          send(edit @traffic.results, @hardware, 8) + @wire(node, home)
        }

        @cycles = max(@cycles, if node == home { @now } else { @now + 1 })
        @now = max(@now, last_landing)
        for place in visited { @visits[place] += 1 }
        return
      }
    }

    at = next
  }
}

fn check(workload: Workload, hardware: Hardware, layout: Layout, strategy: Strategy) {
  holders = layout.place(workload.catalog, hardware.nodes)
  loads = workload.program.instructions.map(_ => LoadStats {})
  var plain = SerialMachine {
    hardware,
    strategy,
    holders,
    loads,
    visits: List.filled(hardware.nodes, 0),
    memory: Memory(workload.catalog),
  }

  for job, entry in workload.jobs {
    home = match hardware.start {
      :spread => job % hardware.nodes
      :local => Int(holders[entry])
    }

    plain.run_thread(workload.program.instructions, entry, home)
  }

  outcome = machine.run(workload, hardware, layout, strategy)
  expect outcome.answer == plain.answer
  expect outcome.checksum == plain.memory.checksum()
  expect outcome.loads == plain.loads
  expect outcome.nodes.map(node => node.visits) == plain.visits
  if strategy != :cached or hardware.threads == 1 {
    expect outcome.traffic == plain.traffic and outcome.hits == plain.hits
  } else {
    // Which loads hit depends on how the threads interleave.
    expect outcome.hits + outcome.traffic.requests.packets
      == plain.hits + plain.traffic.requests.packets
    expect outcome.traffic.writes == plain.traffic.writes
  }

  // An invalidation can hold up other packets, which only the cycle machine follows.
  if hardware.threads == 1 and strategy != :cached { expect outcome.cycles == plain.cycles }
}

test "threads that don't race get the serial machine's answer, memory and traffic" (
  parts: List<Part>,
  kept: List<Data>,
  small: SmallHardware,
  layout: Layout,
  seed: Int,
) {
  workload = workload_of(parts, kept, seed)
  for strategy in Strategy.all { check(workload, small.hardware(), layout, strategy) }
}

test "a thread reads back each write, however slow the links and wherever it has gone since" (
  small: SmallHardware,
  layout: Layout,
  detour: Link,
) {
  parts: List<Part> = [
    :follow(:parent),
    :read_record(4),
    :write_own(:replace, 2),
    :write_own(:increase, 3),
    :read_own(8),
    :read_record(4),
    :write_own(:increase, 8),
    :walk_to_end(detour, 9),
    :read_own(10),
  ]
  workload = workload_of(parts, [8, 10], seed: 1)
  for strategy in Strategy.all { check(workload, small.hardware(), layout, strategy) }
}

test "one at a time, even threads that share words run as if one after another" (
  parts: List<Part>,
  kept: List<Data>,
  small: SmallHardware,
  layout: Layout,
  seed: Int,
) {
  // Each thread ends by changing a word that the others read, and may return before that lands.
  ending: List<Part> = [
    :follow(:parent),
    :read_own(8),
    :compute(:add, 8, 8, 3),
    :write_own(:replace, 8),
  ]
  workload = racing(workload_of(parts + ending, kept, seed), seed)

  // The wire has to be slow for a write to outlast the instructions that set a thread's registers.
  latency = 50 * small.latency
  hardware = Hardware { ..small.hardware(), threads: 1, latency, slow: small.slow(latency) }
  for strategy in Strategy.all { check(workload, hardware, layout, strategy) }
}

test "one at a time, threads that outrun their writes run as if each had landed at once" (
  touches: List<Touch>,
  small: SmallHardware,
) {
  hardware = Hardware { ..small.lopsided(), threads: 1 }
  for strategy in Strategy.all { check(hopping(touches), hardware, :striped, strategy) }
}
