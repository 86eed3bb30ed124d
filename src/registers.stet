// A thread's registers: what an instruction does to them, and how they're packed for a journey.
import ./instruction { Instruction, Location, Operand, Position, Span, Update, register_count }
import ./liveness { RegisterSet }

pub type Registers = [Int; register_count]

// What the machine has to do to complete an instruction.
pub type Effect =
  | go_to(Position)
  | read(to: Span, address: Int)
  | write(update: Update, address: Int, value: Int)
  | finish(value: Int)

// Does the part of the instruction at `at` that only involves registers. A load changes nothing
// yet, so it can be run again on another node.
pub inline fn execute(edit registers: Registers, step: Instruction, at: Position) -> Effect {
  match step {
    :set(to, value) => {
      registers[to] = value_of(registers, value)
      :go_to(at + 1)
    }
    :compute(operator, to, left, right) => {
      registers[to] = operator.apply(registers[left], value_of(registers, right))
      :go_to(at + 1)
    }
    :load(to, from) => :read(to, address_of(registers, from))
    :write(update, to, value) => :write(update, address_of(registers, to), registers[value])
    :jump(target) => :go_to(target)
    :branch(condition, left, right, target) => :go_to(
      if condition.holds(registers[left], value_of(registers, right)) { target } else { at + 1 }
    )
    :finish(value) => :finish(value_of(registers, value))
  }
}

// Completes a load.
pub fn fill(edit registers: Registers, span: Span, words: [Int]) {
  require words.size == span.count

  for index, word in words { registers[span.first + index] = word }
}

fn value_of(registers: Registers, operand: Operand) -> Int {
  match operand {
    :register(register) => registers[register]
    :number(number) => number
  }
}

fn address_of(registers: Registers, location: Location) -> Int {
  registers[location.base] +% Int(location.offset)
}

// The live registers' values, side by side. Every node has the program, so it can tell from the
// program counter which registers they are.
pub data Packed { words: [Int; register_count], count: Size } where count <= register_count

pub fn pack(registers: Registers, live: RegisterSet) -> Packed {
  var words = [0; register_count], count = 0, remaining = live
  while remaining != 0 {
    words[count] = registers[remaining.trailing_zeros()]
    count += 1
    remaining &= remaining - 1
  }

  Packed { words, count }
}

// The registers that were left behind read as 0.
pub fn unpack(packed: Packed, live: RegisterSet) -> Registers {
  require packed.count == live.count_ones()

  var registers = [0; register_count], remaining = live
  for index in 0..packed.count {
    registers[remaining.trailing_zeros()] = packed.words[index]
    remaining &= remaining - 1
  }

  registers
}
