// The programs in programs/ give the answers that their comments promise.
import ./assembly
import ./catalog { Catalog }
import ./machine { Hardware }
import ./workload { Workload }

const spread: [u8] = embed "../programs/spread.asm"

const hardware = Hardware {
  nodes: 3,
  slots: 2,
  threads: 4,
  latency: 5,
  memory_latency: 2,
  bandwidth: 8,
  header_bytes: 8,
}

fn answer(source: [u8], tree: Catalog) -> Int {
  workload = Workload(assembly.assemble(source.utf8_lossy()), tree, seed: 1)
  machine.run(workload, hardware, :striped, :migrate).answer
}

test "spread.asm finds the smallest in a folder that only has a large file" {
  size = 5_000_000_000
  var tree = Catalog()
  tree.add(0, size)

  // The count, and then the sum, the largest, the smallest and the blocks.
  expect answer(spread, tree) == 1 + size + size + size + size / 4096
}
