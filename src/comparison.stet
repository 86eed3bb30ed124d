// Runs one workload under several layouts, both migrating and fetching.
import parallel
import ./layout { Layout }
import ./machine { Hardware, Outcome, Strategy }
import ./workload { Workload }

pub data Comparison { layout: Layout, migrate: Outcome, fetch: Outcome }

pub fn Comparison.outcome(self, strategy: Strategy) -> read Outcome {
  match strategy {
    :migrate => @migrate
    :fetch => @fetch
  }
}

// Each run has its own memory, so they go on all cores.
pub fn compare(workload: Workload, hardware: Hardware, layouts: [Layout]) -> List<Comparison> {
  runs = layouts.flat_map(layout => [(layout, Strategy.migrate), (layout, Strategy.fetch)])
  outcomes =
    parallel.map(runs, ((layout, strategy)) => machine.run(workload, hardware, layout, strategy))
  List.filled_by(layouts.size, at => Comparison {
    layout: layouts[at],
    migrate: outcomes[2 * at],
    fetch: outcomes[2 * at + 1],
  })
}
