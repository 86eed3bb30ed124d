// How a run can end: with its figures, with a fault or at a limit.
import ./delay { Cycle }
import ./hardware { Strategy }
import ./instruction { Position }
import ./layout { Layout }
import ./network { Traffic }
import ./record { Entry }

pub data Outcome {
  answer: Int,  // The sum of what the threads returned, which wraps as the machine's sums do.
  checksum: u64,
  cycles: Cycle,
  traffic: Traffic,
  hits: Int = 0,           // The remote loads that a cache answered.
  loads: List<LoadStats>,  // For each instruction.
  nodes: List<NodeStats>,
}

// The migrations that one load caused. A bounce is one that took the thread straight back to the
// node that it had come from.
pub data LoadStats { migrations: Int = 0, bounces: Int = 0 }

// How crowded one node was.
pub data NodeStats {
  visits: Int = 0,  // The threads that started here or arrived.
  waits: Int = 0,   // Those of them that found every slot taken.
  longest_queue: Size = 0,
  cycles_waited: i128 = 0,  // By all of them together.
}

// A thread used memory that's outside the catalog, or in more than one record.
pub data Fault { entry: Entry, position: Position, address: Int }

pub table Limit | option: Str {
  cycles        | "--max-cycles"
  stall         | "--max-stall"
}

// A run passed one of its limits. It might never have ended, as when threads that wait in a loop
// hold all of a node's slots.
pub data OutOfTime { layout: Layout, strategy: Strategy, limit: Limit, unfinished: Size }
