// The work that every run of a comparison does.
import random
import ./catalog { Catalog }
import ./liveness { RegisterSet }
import ./program { Program }
import ./record { Entry }

pub type Workload {
  pub readonly program: Program,
  pub readonly live: List<RegisterSet>,  // For each instruction.
  pub readonly catalog: Catalog,
  pub readonly jobs: List<Entry>,  // The entries to run a thread for, in order.
}
  // The machine carries the very registers that dead_registers.stet proves to be enough.
  claim @live.size == @program.instructions.size
  claim every at, step in @program.instructions { @live[at] == liveness.needed(step, at, @live) }

// The jobs are shuffled, since in catalog order some layouts would happen to start every thread on
// its own entry's node.
pub fn Workload.new(take program: Program, take catalog: Catalog, seed: Int) -> Workload {
  var jobs = catalog.entries_of_kind(program.subject), rng = random.stream(seed, 1)
  rng.shuffle(edit jobs)
  live = liveness.live_registers(program)
  Workload { program, live, catalog, jobs }
}
