// The sample programs, against answers that are worked out straight from the catalog.
import ./assembly
import ./cache { Shape }
import ./catalog { Catalog }

const list_source: Str = embed "../programs/list.asm"
const spread_source: Str = embed "../programs/spread.asm"
const depth_source: Str = embed "../programs/depth.asm"
const usage_source: Str = embed "../programs/usage.asm"
const largest_source: Str = embed "../programs/largest.asm"

const hardware = Hardware {
  nodes: 4,
  slots: 2,
  threads: 16,
  latency: 30,
  memory_latency: 5,
  bandwidth: 8,
  header_bytes: 8,
  cache: Shape { lines: 8, line_words: 2 },
}

fn expect_answer(source: Str, tree: Catalog, answer: Int) {
  comparisons = compare(Workload(assembly.assemble(source), tree, seed: 1), hardware, Layout.all)
  expect comparisons.map(comparison => comparison.layout) == Layout.all
  for Comparison { migrate, fetch, cached, .. } in comparisons {
    expect migrate.answer == answer and fetch.answer == answer
    expect migrate.checksum == fetch.checksum
    expect migrate.traffic.requests.packets == 0 and fetch.traffic.threads.packets == 0
    expect cached?.answer == answer and cached?.checksum == fetch.checksum
  }
}

fn sum_over_folders(tree: Catalog, measure: fn([Int]) -> Int) -> Int {
  var sizes = Map<u32, List<Int>>(), sum = 0
  for entry in 1..tree.count() {
    sizes.get_or_insert(tree.parents[entry], []).push(tree.sizes[entry])
  }

  for _, in_folder in sizes { sum += measure(in_folder) }
  sum
}

fn depth(tree: Catalog, entry: u32) -> Int {
  if entry == 0 { 0 } else { 1 + depth(tree, tree.parents[entry]) }
}

fn statistics(sizes: [Int]) -> Int {
  sizes.size
    + sizes.sum()
    + (sizes.max() else 0)
    + (sizes.min() else 0)
    + sizes.sum(size => size / 4096)
    + sizes.count(size => size < 4096)
}

test "each sample gives its answer under every layout, migrating, fetching or cached" {
  tree = catalog.generate(each(1, 2, 300), seed: 7)
  files = tree.entries_of_kind(:file)
  expect_answer(list_source, tree, tree.sizes.sum())
  expect_answer(spread_source, tree, sum_over_folders(tree, statistics))
  expect_answer(largest_source, tree, sum_over_folders(tree, sizes => sizes.max() else 0))
  expect_answer(depth_source, tree, files.sum(file => depth(tree, file)))
  expect_answer(usage_source, tree, files.sum(file => tree.sizes[file]))
}

test "each layout and strategy is given its own run's outcome" {
  workload = Workload(assembly.assemble(list_source), catalog.generate(300, seed: 7), seed: 1)
  for comparison in compare(workload, hardware, Layout.all) {
    for strategy in Strategy.all {
      expect comparison.outcome(strategy)
        == machine.run(workload, hardware, comparison.layout, strategy)
    }
  }
}
