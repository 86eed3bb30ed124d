// Runs one workload under several layouts: migrating, fetching, and with any cache.
import parallel
import ./hardware { Hardware, Strategy }
import ./layout { Layout }
import ./machine
import ./outcome { Outcome }
import ./workload { Workload }

pub data Comparison { layout: Layout, migrate: Outcome, fetch: Outcome, cached: Outcome? = none }

// The runs that it has, in the report's order.
pub fn Comparison.strategies(self) -> List<Strategy> { strategies(has_cache: @cached is not none) }

fn strategies(has_cache: Bool) -> List<Strategy> {
  Strategy.all.filter(strategy => has_cache or strategy != :cached)
}

pub fn Comparison.outcome(self, strategy: Strategy) -> read Outcome {
  match strategy {
    :migrate => @migrate
    :fetch => @fetch
    :cached => @cached else panic("there was no cached run")
  }
}

// Each run has its own memory, so they go on all cores.
pub fn compare(workload: Workload, hardware: Hardware, layouts: [Layout]) -> List<Comparison> {
  tried = strategies(has_cache: hardware.cache is not none)
  runs = layouts.flat_map(layout => tried.map(strategy => (layout, strategy)))
  outcomes =
    parallel.map(runs, ((layout, strategy)) => machine.run(workload, hardware, layout, strategy))
  List.filled_by(layouts.size, at => {
    own = outcomes[tried.size * at..tried.size * (at + 1)]
    Comparison { layout: layouts[at], migrate: own[0], fetch: own[1], cached: own.get(2) }
  })
}
