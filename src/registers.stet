// A thread's registers: what an instruction does to them, and how they're packed for a journey.
import ./instruction {
  Instruction, Location, Operand, Position, Register, Span, Update, register_count,
}
import ./liveness { RegisterSet, has }

pub type Registers = [Int; register_count]

// What the machine has to do to complete an instruction.
pub type Effect =
  | go_to(Position)
  | read(to: Span, address: Int)
  | write(update: Update, address: Int, value: Int)
  | finish(value: Int)

// Does the part of the instruction at `at` that only involves registers. A load changes nothing
// yet, so it can be run again on another node.
pub inline fn execute(edit registers: Registers, step: Instruction, at: Position) -> Effect {
  match step {
    :set(to, value) => {
      registers[to] = value_of(registers, value)
      :go_to(at + 1)
    }
    :compute(operator, to, left, right) => {
      registers[to] = operator.apply(registers[left], value_of(registers, right))
      :go_to(at + 1)
    }
    :load(to, from) => :read(to, address_of(registers, from))
    :write(update, to, value) => :write(update, address_of(registers, to), registers[value])
    :jump(target) => :go_to(target)
    :branch(condition, left, right, target) => :go_to(
      if condition.holds(registers[left], value_of(registers, right)) { target } else { at + 1 }
    )
    :finish(value) => :finish(value_of(registers, value))
  }
}

// Completes a load.
pub fn fill(edit registers: Registers, span: Span, words: [Int]) {
  require words.size == span.count
  claim every register: Register {
    registers[register]
      == if span.first <= register < span.first + span.count {
        words[register - span.first]
      } else {
        (old registers)[register]
      }
  }

  for index, word in words { registers[span.first + index] = word }
}

fn value_of(registers: Registers, operand: Operand) -> Int {
  match operand {
    :register(register) => registers[register]
    :number(number) => number
  }
}

fn address_of(registers: Registers, location: Location) -> Int {
  registers[location.base] +% Int(location.offset)
}

// The live registers' values, side by side. Every node has the program, so it can tell from the
// program counter which registers they are.
pub data Packed { words: [Int; register_count], count: Size } where count <= register_count

pub fn pack(registers: Registers, live: RegisterSet) -> Packed {
  claim carries(result, registers, live)

  var words = [0; register_count], count = 0, remaining = live
  while remaining != 0 {
    invariant is_tail(remaining, live) and count == live.count_ones() - remaining.count_ones()
    invariant every register: Register {
      if has(live, register) and not has(remaining, register) {
        rank(live, register) < count and words[rank(live, register)] == registers[register]
      }
    }

    proof taking_the_lowest(remaining, live)
    words[count] = registers[remaining.trailing_zeros()]
    count += 1
    remaining &= remaining - 1
  }

  Packed { words, count }
}

// The registers that were left behind read as 0.
pub fn unpack(packed: Packed, live: RegisterSet) -> Registers {
  require packed.count == live.count_ones()
  claim every register: Register {
    result[register] == if has(live, register) { packed.words[rank(live, register)] } else { 0 }
  }

  var registers = [0; register_count], remaining = live
  for index in 0..packed.count {
    invariant is_tail(remaining, live) and index == live.count_ones() - remaining.count_ones()
    invariant every register: Register {
      registers[register]
        == if has(live, register) and not has(remaining, register) {
          packed.words[rank(live, register)]
        } else {
          0
        }
    }

    proof taking_the_lowest(remaining, live)
    registers[remaining.trailing_zeros()] = packed.words[index]
    remaining &= remaining - 1
  }

  registers
}

// The packet has a word for each live register and no others, and each has its register's value.
pub spec fn carries(packed: Packed, registers: Registers, live: RegisterSet) -> Bool {
  packed.count == live.count_ones() and every register: Register {
    if has(live, register) { packed.words[rank(live, register)] == registers[register] }
  }
}

// How many live registers come before this one.
pub spec fn rank(live: RegisterSet, register: Register) -> Int {
  claim 0 <= result < register_count

  (live & ((u16(1) << register) - 1)).count_ones()
}

// `remaining` is `live` without some of its lowest registers.
spec fn is_tail(remaining: RegisterSet, live: RegisterSet) -> Bool {
  remaining == live & (remaining | (0 -% remaining))
}

proof fn taking_the_lowest(remaining: RegisterSet, live: RegisterSet) {
  require remaining != 0, is_tail(remaining, live)
  claim is_tail(remaining & (remaining - 1), live) by bits
  claim (remaining & (remaining - 1)).count_ones() == remaining.count_ones() - 1 by bits
  claim remaining.trailing_zeros() < register_count by bits
  claim has(live, u8(remaining.trailing_zeros()))
    and has(remaining, u8(remaining.trailing_zeros())) by bits
  claim rank(live, u8(remaining.trailing_zeros()))
    == live.count_ones() - remaining.count_ones() by bits
  claim every register in 0..16 {
    has(remaining & (remaining - 1), u8(register))
      == (has(remaining, u8(register)) and register != remaining.trailing_zeros())
  } by bits
}
