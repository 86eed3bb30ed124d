// The programs in programs/ give the answers that their comments promise.
import ./assembly
import ./cache { Shape }
import ./catalog { Catalog }
import ./comparison { Comparison }
import ./generators { SmallHardware }
import ./hardware { Hardware }
import ./layout { Layout }
import ./workload { Workload }

pub const depth: Str = embed "../programs/depth.asm"
const largest: Str = embed "../programs/largest.asm"
pub const list: Str = embed "../programs/list.asm"
const spread: Str = embed "../programs/spread.asm"
const usage: Str = embed "../programs/usage.asm"

pub const four_nodes = Hardware {
  nodes: 4,
  slots: 2,
  threads: 16,
  latency: 30,
  memory_latency: 5,
  bandwidth: 8,
  header_bytes: 8,
  cache: Shape { lines: 8, line_words: 2 },
}

// Runs the sample under every layout, migrating, fetching and cached.
fn expect_answer(source: Str, tree: Catalog, hardware: Hardware, answer: Int) {
  workload = Workload(assembly.assemble(source), tree, seed: 1)
  comparisons = comparison.compare(workload, hardware, Layout.all)
  expect comparisons.map(runs => runs.layout) == Layout.all
  for Comparison { migrate, fetch, cached, .. } in comparisons {
    expect migrate.answer == answer and fetch.answer == answer and cached?.answer == answer
    expect migrate.checksum == fetch.checksum and cached?.checksum == fetch.checksum
    expect migrate.traffic.requests.packets == 0 and fetch.traffic.threads.packets == 0
  }
}

// Adds as the machine does.
fn wrapped_sum(numbers: [Int]) -> Int {
  var sum = 0
  for number in numbers { sum = sum +% number }
  sum
}

// Works out each sample's answer straight from the catalog.
fn expect_promised_answers(tree: Catalog, hardware: Hardware) {
  var depths: List<Int> = [0], contents = List.filled(tree.count(), List<Int>())
  for entry in 1..tree.count() {
    folder = tree.parents[entry]
    depths.push(depths[folder] + 1)
    contents[folder].push(tree.sizes[entry])
  }

  files = List.filled_by(tree.count(), entry => entry).filter(entry => contents[entry].is_empty())
  sizes = tree.sizes[1..]
  maximums = contents.filter_map(inside => inside.max())
  statistics = [
    sizes.size,
    wrapped_sum(sizes),
    wrapped_sum(maximums),
    wrapped_sum(contents.filter_map(inside => inside.min())),
    wrapped_sum(sizes.map(size => size / 4096)),
    sizes.count(size => size < 4096),
  ]
  expect_answer(depth, tree, hardware, files.sum(file => depths[file]))
  expect_answer(largest, tree, hardware, wrapped_sum(maximums))
  expect_answer(list, tree, hardware, wrapped_sum(sizes))
  expect_answer(spread, tree, hardware, wrapped_sum(statistics))
  expect_answer(usage, tree, hardware, wrapped_sum(files.map(file => tree.sizes[file])))
}

type FileSize = Int where it >= 0  // All that a catalog's line can give.

test "every sample gives the answer that it promises, on any tree" (
  entries: List<(u8, FileSize)>,
  small: SmallHardware,
) {
  var tree = Catalog()
  for (choice, size) in entries { tree.add(u32(Int(choice) % tree.count()), size) }
  expect_promised_answers(tree, small.hardware())
}

test "every sample gives the answer that it promises, on the command's own catalogs" {
  expect_promised_answers(catalog.generate(each(1, 2, 300), seed: 7), four_nodes)
}

test "spread.asm finds the smallest in a folder that only has a large file" {
  size = 5_000_000_000
  var tree = Catalog()
  tree.add(0, size)

  // The count, and then the sum, the largest, the smallest and the blocks.
  expect_answer(spread, tree, four_nodes, 1 + size + size + size + size / 4096)
}
