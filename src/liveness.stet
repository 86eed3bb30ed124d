// Which registers a thread still needs at each instruction. Only those travel when it migrates.
import ./instruction { Instruction, Operand, Register, register_count }
import ./program { Program }

pub type RegisterSet = u16  // Bit n stands for register n.

pub fn has(set: RegisterSet, register: Register) -> Bool { (set >> register) & 1 == 1 }

pub fn members(set: RegisterSet) -> List<Register> {
  List.filled_by(register_count, index => Register(index)).filter(register => has(set, register))
}

fn only(register: Register) -> RegisterSet { u16(1) << register }

fn named_by(operand: Operand) -> RegisterSet {
  if operand is :register(register) { only(register) } else { 0 }
}

fn reads(step: Instruction) -> RegisterSet {
  match step {
    :set(_, value) | :finish(value) => named_by(value)
    :compute(_, _, left, right) | :branch(_, left, right, _) => only(left) | named_by(right)
    :load(_, from) => only(from.base)
    :write(_, to, value) => only(to.base) | only(value)
    :jump(_) => 0
  }
}

fn overwrites(step: Instruction) -> RegisterSet {
  match step {
    :set(to, _) | :compute(_, to, _, _) => only(to)
    :load(to, _) => (u16.max_value() >> (register_count - to.count)) << to.first
    :write(_, _, _) | :jump(_) | :branch(_, _, _, _) | :finish(_) => 0
  }
}

// The registers that are needed before the instruction at `at`, given those that are needed at the
// instructions that may follow it.
fn needed(step: Instruction, at: Size, live: [RegisterSet]) -> RegisterSet {
  afterward = match step {
    :finish(_) => 0
    :jump(target) => live[target]
    :branch(_, _, _, target) => live[target] | live[at + 1]
    :set(_, _) | :compute(_, _, _, _) | :load(_, _) | :write(_, _, _) => live[at + 1]
  }

  reads(step) | (afterward & ~overwrites(step))
}

// Returns, for each instruction, the registers that some path from it reads before overwriting.
pub fn live_registers(program: Program) -> List<RegisterSet> {
  var live = List.filled(program.instructions.size, RegisterSet(0))

  // The sets only grow, so this ends. Going backward settles all but loops in one pass.
  loop {
    var is_settled = true
    for at, step in reverse program.instructions {
      wanted = needed(step, at, live)
      if wanted != live[at] {
        live[at] = wanted
        is_settled = false
      }
    }

    if is_settled { return live }
  }
}
