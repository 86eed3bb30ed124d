// A proof that leaving registers behind can't change what a thread does. None of this runs.
import ./instruction { Position, Register, register_count }
import ./liveness { RegisterSet, has }
import ./registers { Registers }
import ./workload { Workload }

fn agree(one: Registers, other: Registers, live: RegisterSet) -> Bool {
  claim result == every register: Register {
    if has(live, register) { one[register] == other[register] }
  }

  for register in u8(0)..register_count {
    if has(live, register) and one[register] != other[register] { return false }
  }

  true
}

// Two threads that agree on their live registers ask the same of the machine at any instruction,
// and still agree afterward. `loaded` is whatever a load finds in memory.
pub fn dead_registers_never_matter(
  workload: Workload,
  at: Position,
  one_before: Registers,
  other_before: Registers,
  loaded: [Int; register_count],
) -> Bool {
  require at < workload.program.instructions.size
  claim result

  live = workload.live
  if not agree(one_before, other_before, live[at]) { return true }

  step = workload.program.instructions[at]
  prove live[at] == liveness.needed(step, at, live)
  var one = one_before, other = other_before
  effect = registers.execute(edit one, step, at)
  other_effect = registers.execute(edit other, step, at)
  if effect is :read(span, _) {
    registers.fill(edit one, span, loaded[..span.count])
    registers.fill(edit other, span, loaded[..span.count])
  }

  live_afterward = match effect {
    :go_to(position) => live[position]
    :read(_, _) | :write(_, _, _) => live[at + 1]
    :finish(_) => 0
  }

  effect == other_effect and agree(one, other, live_afterward)
}
