// What both plain machines need worked out, in a slow and obvious way. The real machine has its own
// code for each of these.
import ../hardware { Hardware }
import ../instruction { Instruction, Operand, Register }

// Searches for a path from `start` that reads the register before it overwrites it.
pub fn is_live(steps: [Instruction], start: Int, register: Int) -> Bool {
  var seen = Set<Int>(), pending: List<Int> = [start]
  while pending.pop() is some(at) {
    if not seen.add(at) { continue }
    named: Operand = :register(Register(register))
    match steps[at] {
      :set(to, value) => {
        if value == named { return true }
        if to != register { pending.push(at + 1) }
      }
      :compute(_, to, left, right) => {
        if left == register or right == named { return true }
        if to != register { pending.push(at + 1) }
      }
      :load(to, from) => {
        if from.base == register { return true }
        if register < to.first or register >= to.first + to.count { pending.push(at + 1) }
      }
      :write(_, to, value) => {
        if to.base == register or value == register { return true }
        pending.push(at + 1)
      }
      :jump(target) => pending.push(target)
      :branch(_, left, right, target) => {
        if left == register or right == named { return true }
        pending.extend([Int(target), at + 1])
      }
      :finish(value) => if value == named { return true }
    }
  }

  false
}

// How many cycles a packet takes to cross from one node to another.
pub fn crossing_time(hardware: Hardware, from: Int, to: Int) -> Int {
  slow = hardware.slow else return hardware.latency
  is_named = slow.pairs.any(
    pair => (pair.one == from and pair.other == to) or (pair.one == to and pair.other == from)
  )
  if is_named { slow.latency } else { hardware.latency }
}

pub fn value(registers: [Int], operand: Operand) -> Int {
  match operand {
    :register(register) => registers[register]
    :number(number) => number
  }
}
