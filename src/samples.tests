// The programs in programs/ give the answers that their comments promise.
import ./assembly
import ./catalog { Catalog }
import ./machine { Hardware }
import ./workload { Workload }

pub const depth: Str = embed "../programs/depth.asm"
const largest: Str = embed "../programs/largest.asm"
const list: Str = embed "../programs/list.asm"
const spread: Str = embed "../programs/spread.asm"
const usage: Str = embed "../programs/usage.asm"

const hardware = Hardware {
  nodes: 3,
  slots: 2,
  threads: 4,
  latency: 5,
  memory_latency: 2,
  bandwidth: 8,
  header_bytes: 8,
}

fn answer(source: Str, tree: Catalog) -> Int {
  workload = Workload(assembly.assemble(source), tree, seed: 1)
  machine.run(workload, hardware, :striped, :migrate).answer
}

test "spread.asm finds the smallest in a folder that only has a large file" {
  size = 5_000_000_000
  var tree = Catalog()
  tree.add(0, size)

  // The count, and then the sum, the largest, the smallest and the blocks.
  expect answer(spread, tree) == 1 + size + size + size + size / 4096
}

// Adds as the machine does.
fn wrapped_sum(numbers: [Int]) -> Int {
  var sum = 0
  for number in numbers { sum = sum +% number }
  sum
}

type FileSize = Int where it >= 0  // All that a catalog's line can give.

test "every sample gives the answer that it promises, on any tree" (entries: List<(u8, FileSize)>) {
  var tree = Catalog(), depths: List<Int> = [0], contents: List<List<Int>> = [[]]
  for (choice, size) in entries {
    folder = Int(choice) % tree.count()
    tree.add(u32(folder), size)
    depths.push(depths[folder] + 1)
    contents[folder].push(size)
    contents.push([])
  }

  files = List.filled_by(tree.count(), entry => entry).filter(entry => contents[entry].is_empty())
  expect answer(depth, tree) == files.sum(file => depths[file])
  expect answer(usage, tree) == wrapped_sum(files.map(file => tree.sizes[file]))
  expect answer(list, tree) == wrapped_sum(tree.sizes[1..])

  maximums = contents.filter_map(sizes => sizes.max())
  expect answer(largest, tree) == wrapped_sum(maximums)

  sizes = tree.sizes[1..]
  expect answer(spread, tree) == wrapped_sum([
    sizes.size,
    wrapped_sum(sizes),
    wrapped_sum(maximums),
    wrapped_sum(contents.filter_map(inside => inside.min())),
    wrapped_sum(sizes.map(size => size / 4096)),
    sizes.count(size => size < 4096),
  ])
}
