import ./assembly
import ./catalog
import ./samples { four_nodes }

test "each layout and strategy is given its own run's outcome" {
  workload = Workload(assembly.assemble(samples.list), catalog.generate(300, seed: 7), seed: 1)
  for comparison in compare(workload, four_nodes, Layout.all) {
    for strategy in Strategy.all {
      expect comparison.outcome(strategy)
        == machine.run(workload, four_nodes, comparison.layout, strategy)
    }
  }
}
