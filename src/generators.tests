// Small programs and machines, built from values that a test can generate.
import ./assembly
import ./cache { LineWords, Shape }
import ./catalog
import ./hardware { Hardware, Start }
import ./instruction { Condition, Instruction, Location, Operator, Register, Span, Update }
import ./program { Program }
import ./routes { Pair, SlowPairs }
import ./workload { Workload }

// Programs

// Parts of a program in which no thread reads what another writes, so that the order they run in
// can't matter. r0 keeps the thread's own entry, r1 roams the catalog, and r2 to r15 hold data.
pub type Data = u8 where 2 <= it <= 15
pub type Link = next | child | parent

pub type Part =
  | compute(Operator, Data, Data, Data)
  | set(Data, i8)
  | follow(Link)
  | walk_to_end(Link, sum: Data)
  | read_record(Data)
  | write_own(Update, Data)
  | read_own(Data)
  | tally_other(Data)
  | skip_unless(Condition, Data, Data, skipped: Data)

fn field(base: Register, offset: Int) -> Location { Location { base, offset: i32(offset) } }
fn load(to: Register, from: Location) -> Instruction { :load(Span { first: to, count: 1 }, from) }

fn Part.instructions(self, at: u16) -> List<Instruction> {
  match self {
    :compute(operator, to, left, right) => [:compute(operator, to, left, :register(right))]
    :set(to, number) => [:set(to, :number(number))]
    :follow(link) => [
      load(1, field(1, Int(link) + 1)),
      :branch(:unequal, 1, :number(0), at + 3),
      :set(1, :register(0)),
    ]
    :walk_to_end(link, sum) => [
      :compute(:add, sum, sum, :register(1)),
      load(1, field(1, Int(link) + 1)),
      :branch(:equal, 1, :number(0), at + 4),
      :jump(at),
      :set(1, :register(0)),
    ]
    :read_record(first) => [:load(Span { first, count: min(4, 16 - first) }, field(1, 0))]
    :write_own(update, from) => [:write(update, field(0, 4), from)]
    :read_own(to) => [load(to, field(0, 4))]
    :tally_other(from) => [:write(:increase, field(1, 5), from)]
    :skip_unless(condition, left, right, skipped) => [
      :branch(condition, left, :register(right), at + 2),
      :set(skipped, :number(77)),
    ]
  }
}

// Every data register starts out different in each thread, and `kept` ones go into the result.
pub fn workload_of(parts: [Part], kept: [Data], seed: Int) -> Workload {
  var steps: List<Instruction> = [:set(1, :register(0))]
  for register in u8(2)..16 {
    steps.push(:compute(:multiply, register, 0, :number(register)))
  }

  for part in parts { steps.append(part.instructions(u16(steps.size))) }
  for register in kept { steps.push(:compute(:add, 1, 1, :register(register))) }
  steps.push(:finish(:register(1)))
  Workload(Program(:entry, steps), catalog.generate(24, seed), seed)
}

// Makes the threads race, by having each use the total of the entry that it has roamed to, in place
// of its own. What they compute then depends on the order in which they run.
pub fn racing(workload: Workload, seed: Int) -> Workload {
  own = Location { base: 0, offset: 4 }
  other = Location { base: 1, offset: 4 }
  steps: List<Instruction> = workload.program.instructions.map(step => match step {
    :load(to, from) if from == own => :load(to, other)
    :write(update, to, from) if to == own => :write(update, other, from)
    else => step
  })

  Workload(Program(:entry, steps), workload.catalog, seed)
}

// A jump back from just before the return, which any number of threads may take forever. It can go
// to any instruction, since r1 holds an entry's address when it's taken.
pub data Loop { condition: Condition, left: Data, right: Data, target: u8 }

pub fn looping(workload: Workload, back: Loop, seed: Int) -> Workload {
  var steps = copy workload.program.instructions
  target = u16(Int(back.target) % steps.size)
  steps.insert(steps.size - 1, :branch(back.condition, back.left, :register(back.right), target))
  Workload(Program(:entry, steps), workload.catalog, seed)
}

// A step on one of the few words that a program uses. All that it loads goes into the answer.
pub data Touch { kind: Touching, record: u8, word: u8, count: u8 }
pub type Touching = load | load_all | store | tally

// The program uses this many of the first records, and this many of each one's last words.
fn Touch.source(self, records: Int, words: Int) -> Text {
  end = 6 * (2 + Int(@record) % records)
  address = end - words + Int(@word) % words
  match @kind {
    :load => load_source(address, 1 + Int(@count) % (end - address))
    :load_all => load_source(end - words, words)
    :store | :tally => "add r1, r1, r0\n{@kind.name} [r15 + {address}], r1\n"
  }
}

fn load_source(address: Int, count: Int) -> Text {
  var source = "load r2-r{1 + count}, [r15 + {address}]\n"
  for register in 2..2 + count { source.add("mul r1, r1, 31\nadd r1, r1, r{register}\n") }
  source
}

fn workload_from(steps: Str, entries: Int) -> Workload {
  program = assembly.assemble(".each entry\n{steps}return r1")
  Workload(program, catalog.generate(entries, seed: 1), seed: 1)
}

// Threads that keep coming back to the words that they've written, from one node after another, if
// the records are striped.
pub fn hopping(touches: [Touch]) -> Workload {
  steps = touches.first_items(16).map(touch => touch.source(records: 4, words: 2)).join("")
  workload_from(steps.repeat(2), entries: 4)
}

// Threads that fight over two records. The number beside each step chooses those that skip it.
pub fn fighting(touches: [(Touch, u8)]) -> Workload {
  var steps = ""
  for label, (touch, threads) in touches.first_items(12) {
    steps.add("and r14, r0, {threads & 0b11110}\njeq r14, 2, skip{label}\n")
    steps.add(touch.source(records: 2, words: 6) + "skip{label}: ")
  }

  workload_from(steps, entries: 12)
}

// Machines

pub type Few = Int where 1 <= it <= 5

pub data SmallHardware {
  nodes: Few,
  slots: Few,
  threads: Few,
  latency: Few,
  memory_latency: Few,
  bandwidth: Few,
  header_bytes: Few,
  start: Start,
  lines: Few,
  line_words: LineWords,
  slow_pairs: u16,  // A bit for each pair of nodes.
  slowness: Few,
}

// A slow pair takes from the usual latency to over 200 cycles more, which is many times a detour.
pub fn SmallHardware.slow(self, latency: Int) -> SlowPairs? {
  var pairs = List<Pair>(), bits = @slow_pairs
  for one in 0..@nodes {
    for other in 0..one {
      if bits % 2 == 1 { pairs.push(Pair { one: u16(one), other: u16(other) }) }
      bits /= 2
    }
  }

  if pairs.is_empty() { return none }
  SlowPairs { pairs, latency: latency + (@slowness - 1).pow(4) }
}

// Squares spread the few choices over a useful range.
pub fn SmallHardware.hardware(self) -> Hardware {
  Hardware {
    nodes: @nodes,
    slots: @slots,
    threads: @threads * @threads,
    latency: @latency * @latency,
    memory_latency: @memory_latency * @memory_latency,
    bandwidth: @bandwidth * @bandwidth,
    header_bytes: u8(2 * (@header_bytes - 1)),
    slow: @slow(@latency * @latency),
    start: @start,
    cache: Shape { lines: @lines.pow(3), line_words: @line_words },
  }
}

// Node 0 is far from node 1, beside any other pairs, so a thread can outrun its writes.
pub fn SmallHardware.lopsided(self) -> Hardware {
  hardware = SmallHardware { ..self, nodes: 4, slow_pairs: @slow_pairs | 1 }.hardware()
  slow = hardware.slow else panic("it has a slow pair")
  Hardware { ..hardware, slow: SlowPairs { ..slow, latency: slow.latency + 3 * hardware.latency } }
}
