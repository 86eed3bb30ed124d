// A plain version of the machine, and tests that the real one agrees.
//
// It runs one thread at a time to its end, applies each write at once and never drops a register.
// So agreeing with it shows that threads see their own writes and lose nothing on the way.
// It shares the memory, the layouts and the arithmetic with the machine. Those have their own
// tests.
import ./assembly
import ./cache { LineWords, Shape }
import ./catalog
import ./instruction { Condition, Instruction, Location, Operand, Operator, Register, Span, Update }
import ./layout { Layout }
import ./machine { Hardware, LoadStats, Start, Strategy }
import ./memory { Memory }
import ./network { Flow, Traffic }
import ./program { Program }
import ./routes { Pair, SlowPairs }
import ./workload { Workload }

// Searches for a path from `start` that reads the register before it overwrites it.
pub fn is_live(steps: [Instruction], start: Int, register: Int) -> Bool {
  var seen = Set<Int>(), pending: List<Int> = [start]
  while pending.pop() is some(at) {
    if not seen.add(at) { continue }
    named: Operand = :register(Register(register))
    match steps[at] {
      :set(to, value) => {
        if value == named { return true }
        if to != register { pending.push(at + 1) }
      }
      :compute(_, to, left, right) => {
        if left == register or right == named { return true }
        if to != register { pending.push(at + 1) }
      }
      :load(to, from) => {
        if from.base == register { return true }
        if register < to.first or register >= to.first + to.count { pending.push(at + 1) }
      }
      :write(_, to, value) => {
        if to.base == register or value == register { return true }
        pending.push(at + 1)
      }
      :jump(target) => pending.push(target)
      :branch(_, left, right, target) => {
        if left == register or right == named { return true }
        pending.extend([Int(target), at + 1])
      }
      :finish(value) => if value == named { return true }
    }
  }

  false
}

type Model {
  hardware: Hardware,
  strategy: Strategy,
  holders: List<u16>,
  memory: Memory,
  loads: List<LoadStats>,
  visits: List<Int>,
  cached: List<(Int, Int)> = [],  // Each node and line that's in a cache, oldest first.
  asked: List<(Int, Int)> = [],   // Those that have been asked for since the line was written.
  hits: Int = 0,
  answer: Int = 0,
  traffic: Traffic = Traffic {},
  now: Int = 0,     // The time, if the threads run one after another with no cache.
  cycles: Int = 0,  // The last cycle in which anything happened, plus 1.
}

// Counts a packet, and returns how many cycles it spends on the link.
fn send(edit flow: Flow, hardware: Hardware, payload: Int) -> Int {
  flow.packets += 1
  flow.bytes += hardware.header_bytes + payload
  (hardware.header_bytes + payload).ceil_div(hardware.bandwidth)
}

// How many cycles a packet takes to cross from one node to another.
pub fn crossing_time(hardware: Hardware, from: Int, to: Int) -> Int {
  slow = hardware.slow else return hardware.latency
  is_named = slow.pairs.any(
    pair => (pair.one == from and pair.other == to) or (pair.one == to and pair.other == from)
  )
  if is_named { slow.latency } else { hardware.latency }
}

// A packet's last cycle on the link is also its first of the crossing.
fn Model.wire(self, from: Int, to: Int) -> Int { crossing_time(@hardware, from, to) - 1 }

pub fn value(registers: [Int], operand: Operand) -> Int {
  match operand {
    :register(register) => registers[register]
    :number(number) => number
  }
}

// A cache here holds no words, since every load reads memory. It only decides what's sent.
fn Model.load_cached(edit self, shape: Shape, node: Int, address: Int, count: Int) {
  var lines = List<(Int, Int)>()
  for word in address..address + count { lines.push_unique((node, word / shape.line_words)) }
  if lines.all(line => @cached.has(line)) {
    @hits += 1
  } else {
    _ = send(edit @traffic.requests, @hardware, 8)
    _ = send(edit @traffic.replies, @hardware, 8 * shape.line_words * lines.size)
    for line in lines { @asked.push_unique(line) }
  }

  @cached.retain(line => not lines.has(line))
  @cached.extend(lines)
  while @cached.count(line => line.0 == node) > shape.lines {
    _ = @cached.remove(@cached.find_where(line => line.0 == node) else panic("it was counted"))
  }
}

fn Model.invalidate(edit self, shape: Shape, writer: Int, address: Int) {
  written = address / shape.line_words
  for (node, line) in @asked {
    if line == written and node != writer { _ = send(edit @traffic.invalidations, @hardware, 8) }
  }

  @asked.retain(line => line.1 != written)
  @cached.retain(line => line.1 != written)
}

fn Model.run_thread(edit self, steps: [Instruction], entry: Int, home: Int) {
  var registers = [0; 16], at = 0, node = home, visited: List<Int> = [home], last_landing = 0
  var landings = List<(Int, Int)>()  // Each remote write's address, and when it gets there.
  registers[0] = 6 * entry + 6
  loop {
    var next = at + 1
    match steps[at] {
      :set(to, from) => {
        registers[to] = value(registers, from)
        @now += 1
      }
      :compute(operator, to, left, right) => {
        registers[to] = operator.apply(registers[left], value(registers, right))
        @now += 1
      }
      :jump(target) => {
        next = target
        @now += 1
      }
      :branch(condition, left, right, target) => {
        if condition.holds(registers[left], value(registers, right)) { next = target }
        @now += 1
      }
      :load(to, from) => {
        address = registers[from.base] + from.offset
        holder = Int(@holders[address / 6 - 1])
        if holder != node and @strategy == :cached and @hardware.cache is some(shape) {
          @load_cached(shape, node, address, to.count)
        } else if holder != node and @strategy == :fetch {
          @now += send(edit @traffic.requests, @hardware, 8) + @wire(node, holder)
          @now += send(edit @traffic.replies, @hardware, 8 * Int(to.count)) + @wire(holder, node)
        } else if holder != node {
          var payload = 2
          for register in 0..16 {
            if is_live(steps, at, register) { payload += 8 }
          }

          @now += send(edit @traffic.threads, @hardware, payload) + @wire(node, holder)
          node = holder
          visited.push(node)
          @loads[at].migrations += 1
          if visited.get(visited.size - 3) == node { @loads[at].bounces += 1 }
        }

        for (written, landing) in landings {
          if holder == node and address <= written < address + to.count {
            @now = max(@now, landing)
          }
        }

        for index in 0..to.count {
          registers[to.first + index] = @memory.read(address + index, 1)[0]
        }

        @now += @hardware.memory_latency
      }
      :write(update, to, from) => {
        address = registers[to.base] + to.offset
        @memory.write(update, address, registers[from])
        if @hardware.cache is some(shape) { @invalidate(shape, node, address) }
        holder = Int(@holders[address / 6 - 1])
        if holder == node {
          @now += 1
        } else {
          @now += send(edit @traffic.writes, @hardware, 16)
          landing = @now + @wire(node, holder)
          landings.push((address, landing))
          last_landing = max(last_landing, landing)
          @cycles = last_landing + 1
        }
      }
      :finish(result) => {
        @answer = @answer +% value(registers, result)
        @now += if node == home {
          1
        } else {
          send(edit @traffic.results, @hardware, 8) + @wire(node, home)
        }

        @cycles = max(@cycles, if node == home { @now } else { @now + 1 })
        @now = max(@now, last_landing)
        for place in visited { @visits[place] += 1 }
        return
      }
    }

    at = next
  }
}

// Parts of a program in which no thread reads what another writes, so that the order they run in
// can't matter. r0 keeps the thread's own entry, r1 roams the catalog, and r2 to r15 hold data.
pub type Data = u8 where 2 <= it <= 15
pub type Link = next | child | parent

pub type Part =
  | compute(Operator, Data, Data, Data)
  | set(Data, i8)
  | follow(Link)
  | walk_to_end(Link, sum: Data)
  | read_record(Data)
  | write_own(Update, Data)
  | read_own(Data)
  | tally_other(Data)
  | skip_unless(Condition, Data, Data, skipped: Data)

fn field(base: Register, offset: Int) -> Location { Location { base, offset: i32(offset) } }
fn load(to: Register, from: Location) -> Instruction { :load(Span { first: to, count: 1 }, from) }

fn Part.instructions(self, at: u16) -> List<Instruction> {
  match self {
    :compute(operator, to, left, right) => [:compute(operator, to, left, :register(right))]
    :set(to, number) => [:set(to, :number(number))]
    :follow(link) => [
      load(1, field(1, Int(link) + 1)),
      :branch(:unequal, 1, :number(0), at + 3),
      :set(1, :register(0)),
    ]
    :walk_to_end(link, sum) => [
      :compute(:add, sum, sum, :register(1)),
      load(1, field(1, Int(link) + 1)),
      :branch(:equal, 1, :number(0), at + 4),
      :jump(at),
      :set(1, :register(0)),
    ]
    :read_record(first) => [:load(Span { first, count: min(4, 16 - first) }, field(1, 0))]
    :write_own(update, from) => [:write(update, field(0, 4), from)]
    :read_own(to) => [load(to, field(0, 4))]
    :tally_other(from) => [:write(:increase, field(1, 5), from)]
    :skip_unless(condition, left, right, skipped) => [
      :branch(condition, left, :register(right), at + 2),
      :set(skipped, :number(77)),
    ]
  }
}

// Every data register starts out different in each thread, and `kept` ones go into the result.
pub fn workload_of(parts: [Part], kept: [Data], seed: Int) -> Workload {
  var steps: List<Instruction> = [:set(1, :register(0))]
  for register in u8(2)..16 {
    steps.push(:compute(:multiply, register, 0, :number(register)))
  }

  for part in parts { steps.append(part.instructions(u16(steps.size))) }
  for register in kept { steps.push(:compute(:add, 1, 1, :register(register))) }
  steps.push(:finish(:register(1)))
  Workload(Program(:entry, steps), catalog.generate(24, seed), seed)
}

// Makes the threads race, by having each use the total of the entry that it has roamed to, in place
// of its own. What they compute then depends on the order in which they run.
pub fn racing(workload: Workload, seed: Int) -> Workload {
  own = Location { base: 0, offset: 4 }
  other = Location { base: 1, offset: 4 }
  steps: List<Instruction> = workload.program.instructions.map(step => match step {
    :load(to, from) if from == own => :load(to, other)
    :write(update, to, from) if to == own => :write(update, other, from)
    else => step
  })

  Workload(Program(:entry, steps), workload.catalog, seed)
}

// A jump back from just before the return, which any number of threads may take forever. It can go
// to any instruction, since r1 holds an entry's address when it's taken.
pub data Loop { condition: Condition, left: Data, right: Data, target: u8 }

pub fn looping(workload: Workload, back: Loop, seed: Int) -> Workload {
  var steps = copy workload.program.instructions
  target = u16(Int(back.target) % steps.size)
  steps.insert(steps.size - 1, :branch(back.condition, back.left, :register(back.right), target))
  Workload(Program(:entry, steps), workload.catalog, seed)
}

pub type Few = Int where 1 <= it <= 5

pub data SmallHardware {
  nodes: Few,
  slots: Few,
  threads: Few,
  latency: Few,
  memory_latency: Few,
  bandwidth: Few,
  header_bytes: Few,
  start: Start,
  lines: Few,
  line_words: LineWords,
  slow_pairs: u16,  // A bit for each pair of nodes.
  slowness: Few,
}

// A slow pair takes from the usual latency to over 200 cycles more, which is many times a detour.
pub fn SmallHardware.slow(self, latency: Int) -> SlowPairs? {
  var pairs = List<Pair>(), bits = @slow_pairs
  for one in 0..@nodes {
    for other in 0..one {
      if bits % 2 == 1 { pairs.push(Pair { one: u16(one), other: u16(other) }) }
      bits /= 2
    }
  }

  if pairs.is_empty() { return none }
  SlowPairs { pairs, latency: latency + (@slowness - 1).pow(4) }
}

// Squares spread the few choices over a useful range.
pub fn SmallHardware.hardware(self) -> Hardware {
  Hardware {
    nodes: @nodes,
    slots: @slots,
    threads: @threads * @threads,
    latency: @latency * @latency,
    memory_latency: @memory_latency * @memory_latency,
    bandwidth: @bandwidth * @bandwidth,
    header_bytes: u8(2 * (@header_bytes - 1)),
    slow: @slow(@latency * @latency),
    start: @start,
    cache: Shape { lines: @lines.pow(3), line_words: @line_words },
  }
}

fn check(workload: Workload, hardware: Hardware, layout: Layout, strategy: Strategy) {
  holders = layout.place(workload.catalog, hardware.nodes)
  loads = workload.program.instructions.map(_ => LoadStats {})
  var model = Model {
    hardware,
    strategy,
    holders,
    loads,
    visits: List.filled(hardware.nodes, 0),
    memory: Memory(workload.catalog),
  }

  for job, entry in workload.jobs {
    home = match hardware.start {
      :spread => job % hardware.nodes
      :local => Int(holders[entry])
    }

    model.run_thread(workload.program.instructions, entry, home)
  }

  outcome = machine.run(workload, hardware, layout, strategy)
  expect outcome.answer == model.answer
  expect outcome.checksum == model.memory.checksum()
  expect outcome.loads == model.loads
  expect outcome.nodes.map(node => node.visits) == model.visits
  if strategy != :cached or hardware.threads == 1 {
    expect outcome.traffic == model.traffic and outcome.hits == model.hits
  } else {
    // Which loads hit depends on how the threads interleave.
    expect outcome.hits + outcome.traffic.requests.packets
      == model.hits + model.traffic.requests.packets
    expect outcome.traffic.writes == model.traffic.writes
  }

  // An invalidation can hold up other packets, which only timing.tests follows.
  if hardware.threads == 1 and strategy != :cached { expect outcome.cycles == model.cycles }
}

test "the machine agrees with the plain version" (
  parts: List<Part>,
  kept: List<Data>,
  small: SmallHardware,
  layout: Layout,
  seed: Int,
) {
  workload = workload_of(parts, kept, seed)
  for strategy in Strategy.all { check(workload, small.hardware(), layout, strategy) }
}

test "a thread reads back each write, however slow the links and wherever it has gone since" (
  small: SmallHardware,
  layout: Layout,
  detour: Link,
) {
  parts: List<Part> = [
    :follow(:parent),
    :read_record(4),
    :write_own(:replace, 2),
    :write_own(:increase, 3),
    :read_own(8),
    :read_record(4),
    :write_own(:increase, 8),
    :walk_to_end(detour, 9),
    :read_own(10),
  ]
  workload = workload_of(parts, [8, 10], seed: 1)
  for strategy in Strategy.all { check(workload, small.hardware(), layout, strategy) }
}

test "one at a time, even threads that share words run as if one after another" (
  parts: List<Part>,
  kept: List<Data>,
  small: SmallHardware,
  layout: Layout,
  seed: Int,
) {
  // Each thread ends by changing a word that the others read, and may return before that lands.
  ending: List<Part> = [
    :follow(:parent),
    :read_own(8),
    :compute(:add, 8, 8, 3),
    :write_own(:replace, 8),
  ]
  workload = racing(workload_of(parts + ending, kept, seed), seed)

  // The wire has to be slow for a write to outlast the instructions that set a thread's registers.
  latency = 50 * small.latency
  hardware = Hardware { ..small.hardware(), threads: 1, latency, slow: small.slow(latency) }
  for strategy in Strategy.all { check(workload, hardware, layout, strategy) }
}

// A step on the last two words of one of the first four records, which are striped over the nodes.
pub data Hop { kind: Hopping, record: u8, is_spare: Bool }
pub type Hopping = load | load_both | store | tally

fn Hop.source(self) -> Text {
  total = 6 * (1 + Int(@record) % 4) + 4
  address = total + Int(@is_spare)
  match @kind {
    :load => "load r2, [r15 + {address}]\nmul r1, r1, 31\nadd r1, r1, r2\n"
    :load_both => "load r2-r3, [r15 + {total}]\nmul r2, r2, 31\nadd r1, r1, r2\nadd r1, r1, r3\n"
    :store | :tally => "add r1, r1, r0\n{@kind.name} [r15 + {address}], r1\n"
  }
}

// Threads that keep coming back to the words that they've written, from one node after another.
pub fn hopping(hops: [Hop]) -> Workload {
  steps = hops.first_items(16).map(hop => hop.source()).join("")
  program = assembly.assemble(".each entry\n{steps}{steps}return r1")
  Workload(program, catalog.generate(4, seed: 1), seed: 1)
}

// Node 0 is far from node 1, beside any other pairs, so a thread can outrun its writes.
pub fn SmallHardware.lopsided(self) -> Hardware {
  hardware = SmallHardware { ..self, nodes: 4, slow_pairs: @slow_pairs | 1 }.hardware()
  slow = hardware.slow else panic("it has a slow pair")
  Hardware { ..hardware, slow: SlowPairs { ..slow, latency: slow.latency + 3 * hardware.latency } }
}

test "one at a time, threads that outrun their writes run as if each had landed at once" (
  hops: List<Hop>,
  small: SmallHardware,
) {
  hardware = Hardware { ..small.lopsided(), threads: 1 }
  for strategy in Strategy.all { check(hopping(hops), hardware, :striped, strategy) }
}

// These don't use the plain version, which could share a mistake about how threads start or end.

test "threads start evenly over the nodes, however many run at a time" (
  small: SmallHardware,
  layout: Layout,
  seed: Int,
) {
  // A thread that fetches only visits the node where it starts.
  hardware = Hardware { ..small.hardware(), start: :spread }
  outcome = machine.run(workload_of([], [], seed), hardware, layout, :fetch)
  starts = outcome.nodes.map(node => node.visits)
  expect starts.all(one => starts.all(other => one - other <= 1))
}

test "with no cache, speed and room never change the traffic of threads that don't race" (
  parts: List<Part>,
  one: SmallHardware,
  other: SmallHardware,
  layout: Layout,
  migrates: Bool,
) {
  strategy: Strategy = if migrates { :migrate } else { :fetch }
  workload = workload_of(parts, [], seed: 1)
  alike = SmallHardware {
    ..other,
    nodes: one.nodes,
    header_bytes: one.header_bytes,
    start: one.start,
  }

  expect machine.run(workload, one.hardware(), layout, strategy).traffic
    == machine.run(workload, alike.hardware(), layout, strategy).traffic
}

test "slow pairs at the usual latency change nothing" (
  hops: List<Hop>,
  small: SmallHardware,
  strategy: Strategy,
) {
  hardware = SmallHardware { ..small, slowness: 1 }.hardware()
  expect machine.run(hopping(hops), hardware, :striped, strategy)
    == machine.run(hopping(hops), Hardware { ..hardware, slow: none }, :striped, strategy)
}

test "a run that's stopped a cycle early has a thread left" (
  parts: List<Part>,
  small: SmallHardware,
  layout: Layout,
  strategy: Strategy,
) {
  workload = workload_of(parts + [:follow(:parent), :tally_other(2)], [], seed: 1)
  cycles = machine.run(workload, small.hardware(), layout, strategy).cycles
  hurried = Hardware { ..small.hardware(), max_cycles: cycles - 1 }
  expect machine.run(workload, hurried, layout, strategy) fails machine.OutOfTime {
    unfinished: 1..=24,
    ..,
  }
}

test "no run goes on forever, whatever its threads loop on" (
  parts: List<Part>,
  back: Loop,
  small: SmallHardware,
  layout: Layout,
  strategy: Strategy,
  patience: u8,
) {
  workload = looping(racing(workload_of(parts, [], seed: 1), seed: 1), back, seed: 1)
  max_stall = 1 + Int(patience)

  // Each thread returns once, and no instruction keeps these small machines busy for 300 cycles,
  // beside what a slow pair adds to its two crossings.
  extra = small.hardware().slow.map(slow => slow.latency - small.hardware().latency) else 0
  forever = (300 + 2 * extra) * (workload.jobs.size + 1) * (max_stall + 1)
  hardware = Hardware { ..small.hardware(), max_stall, max_cycles: forever }
  _ = machine.run(workload, hardware, layout, strategy) catch machine.OutOfTime(late) {
    expect late.limit == :stall and late.unfinished > 0
  }
}
