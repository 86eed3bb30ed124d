// The machine's settings.
import ./cache { Shape }
import ./catalog { EntryCount }
import ./delay { Latency }
import ./layout { NodeCount }
import ./network { Bandwidth }
import ./routes { SlowPairs }

pub type Count = Int where it >= 1

// Where a thread starts, which is also where its result has to go.
pub type Start =
  | spread  // on each node in turn, wherever its entry is
  | local   // on the node that holds its entry

pub data Hardware {
  nodes: NodeCount,
  slots: Count,    // How many threads a node can hold at once.
  threads: Count,  // How many threads the whole machine runs at once.
  latency: Latency,
  memory_latency: Latency,
  bandwidth: Bandwidth,
  header_bytes: u8,
  slow: SlowPairs? = none,
  start: Start = :spread,
  max_cycles: Count? = none,
  max_stall: Count? = none,  // How many instructions in a row may run with no return among them.
  cache: Shape? = none,      // Only a cached run uses it.
}

// The default grows with the catalog, since a sound thread may walk all of it before it returns.
pub fn Hardware.stall_limit(self, entries: EntryCount) -> Count {
  @max_stall else (10_000_000 + 100 * entries)
}

// What a thread does when it reads another node's memory. A cached run fetches only the words
// that its node has no copy of.
pub type Strategy = migrate | fetch | cached
