// Which registers a thread still needs at each instruction. Only those travel when it migrates.
import ./instruction { Instruction, Operand, Register, Span, register_count }
import ./program { Program }

pub type RegisterSet = u16  // Bit n stands for register n.

pub fn has(set: RegisterSet, register: Register) -> Bool { (set >> register) & 1 == 1 }

pub fn members(set: RegisterSet) -> List<Register> {
  List.filled_by(register_count, index => Register(index)).filter(register => has(set, register))
}

fn only(register: Register) -> RegisterSet {
  claim every other: Register { has(result, other) == (other == register) }

  u16(1) << register
}

fn all_of(span: Span) -> RegisterSet {
  claim every register: Register {
    has(result, register) == (span.first <= register < span.first + span.count)
  }

  (u16.max_value() >> (register_count - span.count)) << span.first
}

fn union(one: RegisterSet, other: RegisterSet) -> RegisterSet {
  claim every register: Register {
    has(result, register) == (has(one, register) or has(other, register))
  }

  one | other
}

fn without(set: RegisterSet, removed: RegisterSet) -> RegisterSet {
  claim every register: Register {
    has(result, register) == (has(set, register) and not has(removed, register))
  }

  set & ~removed
}

fn named_by(operand: Operand) -> RegisterSet {
  if operand is :register(register) { only(register) } else { 0 }
}

fn reads(step: Instruction) -> RegisterSet {
  match step {
    :set(_, value) | :finish(value) => named_by(value)
    :compute(_, _, left, right) | :branch(_, left, right, _) => union(only(left), named_by(right))
    :load(_, from) => only(from.base)
    :write(_, to, value) => union(only(to.base), only(value))
    :jump(_) => 0
  }
}

fn overwrites(step: Instruction) -> RegisterSet {
  match step {
    :set(to, _) | :compute(_, to, _, _) => only(to)
    :load(to, _) => all_of(to)
    :write(_, _, _) | :jump(_) | :branch(_, _, _, _) | :finish(_) => 0
  }
}

// The registers that are needed before the instruction at `at`, given those that are needed at the
// instructions that may follow it.
pub fn needed(step: Instruction, at: Size, live: [RegisterSet]) -> RegisterSet {
  afterward = match step {
    :finish(_) => 0
    :jump(target) => live[target]
    :branch(_, _, _, target) => union(live[target], live[at + 1])
    :set(_, _) | :compute(_, _, _, _) | :load(_, _) | :write(_, _, _) => live[at + 1]
  }

  union(reads(step), without(afterward, overwrites(step)))
}

// Returns, for each instruction, the registers that some path from it reads before overwriting.
pub fn live_registers(program: Program) -> List<RegisterSet> {
  claim result.size == program.instructions.size
  claim every at, step in program.instructions { result[at] == needed(step, at, result) }

  var live = List.filled(program.instructions.size, RegisterSet(0))

  // The sets only grow, so this ends. Going backward settles all but loops in one pass.
  loop {
    var is_settled = true
    for at, step in reverse program.instructions {
      invariant if is_settled {
        every later in at..live.size {
          live[later] == needed(program.instructions[later], later, live)
        }
      }

      wanted = needed(step, at, live)
      if wanted != live[at] {
        live[at] = wanted
        is_settled = false
      }
    }

    if is_settled { return live }
  }
}
