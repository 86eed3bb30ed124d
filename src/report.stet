// A comparison's results, as tables for a person to read.
import unicode { Align }
import ./assembly
import ./cache { Shape }
import ./comparison { Comparison }
import ./hardware { Hardware }
import ./outcome { Fault, OutOfTime }
import ./workload { Workload }

type Rows = List<List<Text>>

const worst_shown = 3  // For each run.

pub fn report(workload: Workload, hardware: Hardware, comparisons: [Comparison]) -> Text {
  var sections: List<Text> = [
    summary(workload, hardware),
    traffic(comparisons),
    verdicts(comparisons),
  ]
  if hardware.cache is some(shape) { sections.push(cache_verdicts(shape, comparisons)) }
  sections += [
    crowded_nodes(comparisons),
    bouncing_loads(workload, comparisons),
    answers(comparisons),
  ]
  sections.join("\n")
}

pub fn fault_text(workload: Workload, fault: Fault) -> Text {
  step = assembly.instruction_text(workload.program.instructions[fault.position])
  "instruction {fault.position} ({step}), in the thread for entry {fault.entry}: "
    + "the access at address {fault.address} isn't inside one record"
}

pub fn out_of_time_text(stop: OutOfTime) -> Text {
  threads = counted(stop.unfinished, "thread", "threads")
  "the {stop.layout.name} layout's {stop.strategy.name} run "
    + "reached {stop.limit.option} with {threads} left"
}

fn summary(workload: Workload, hardware: Hardware) -> Text {
  threads = counted(workload.jobs.size, "thread", "threads")
  entries = counted(workload.catalog.count(), "entry", "entries")
  nodes = counted(hardware.nodes, "node", "nodes")
  slots = counted(hardware.slots, "slot", "slots")
  at_once = min(hardware.threads, workload.jobs.size).with_commas()
  "{threads}, one for each {workload.program.subject.name} in a catalog of {entries}\n"
    + "{at_once} at a time, on {nodes} with {slots} each\n"
}

fn traffic(comparisons: [Comparison]) -> Text {
  var rows: Rows = [
    [
      "layout", "strategy", "migrations", "bytes carried", "fetches", "writes", "all bytes",
      "cycles",
    ],
  ]
  for comparison in comparisons {
    for strategy in comparison.strategies() {
      outcome = comparison.outcome(strategy)
      sent = outcome.traffic
      numbers = [
        sent.threads.packets,
        sent.threads.bytes,
        sent.requests.packets,
        sent.writes.packets,
        sent.bytes(),
        outcome.cycles,
      ]
      names: List<Text> = [comparison.layout.name, strategy.name]
      rows.push(names + numbers.map(number => number.with_commas()))
    }
  }

  section("Traffic", rows, text_columns: 2)
}

fn verdicts(comparisons: [Comparison]) -> Text {
  var rows: Rows = [["layout", "bytes", "cycles"]]
  for Comparison { layout, migrate, fetch, .. } in comparisons {
    bytes = ratio(migrate.traffic.bytes(), fetch.traffic.bytes())
    rows.push([layout.name, bytes, ratio(migrate.cycles, fetch.cycles)])
  }

  section("Migrating against fetching (below 1, migrating wins)", rows, text_columns: 1)
}

fn cache_verdicts(shape: Shape, comparisons: [Comparison]) -> Text {
  var rows: Rows = [["layout", "bytes", "cycles", "hits", "hit rate", "invalidations"]]
  for comparison in comparisons {
    cached = comparison.outcome(:cached)
    rows.push([
      comparison.layout.name,
      ratio(comparison.migrate.traffic.bytes(), cached.traffic.bytes()),
      ratio(comparison.migrate.cycles, cached.cycles),
      cached.hits.with_commas(),
      percent(cached.hits, cached.hits + cached.traffic.requests.packets),
      cached.traffic.invalidations.packets.with_commas(),
    ])
  }

  lines = counted(shape.lines, "line", "lines")
  words = counted(shape.line_words, "word", "words")
  section("Migrating against a cache of {lines} of {words}", rows, text_columns: 1)
}

fn crowded_nodes(comparisons: [Comparison]) -> Text {
  var rows: Rows = [
    ["layout", "strategy", "node", "visits", "had to wait", "longest queue", "mean wait"],
  ]
  for comparison in comparisons {
    for strategy in comparison.strategies() {
      nodes = comparison.outcome(strategy).nodes
      for index in worst(nodes.map(node => node.cycles_waited)) {
        node = nodes[index]
        rows.push([
          comparison.layout.name,
          strategy.name,
          "{index}",
          node.visits.with_commas(),
          node.waits.with_commas(),
          node.longest_queue.with_commas(),
          (F64(node.cycles_waited) / F64(node.waits)).to_fixed(0).with_commas(),
        ])
      }
    }
  }

  if rows.size == 1 { return "No thread lost a cycle waiting for a slot.\n" }
  section(
    "Crowded nodes, where threads spent the most cycles waiting for a slot",
    rows,
    text_columns: 2,
  )
}

fn bouncing_loads(workload: Workload, comparisons: [Comparison]) -> Text {
  var rows: Rows = [["layout", "load", "migrations", "bounces", "share"]]
  for Comparison { layout, migrate, .. } in comparisons {
    for at in worst(migrate.loads.map(load => i128(load.bounces))) {
      load = migrate.loads[at]
      rows.push([
        layout.name,
        "{at}: {assembly.instruction_text(workload.program.instructions[at])}",
        load.migrations.with_commas(),
        load.bounces.with_commas(),
        percent(load.bounces, load.migrations),
      ])
    }
  }

  if rows.size == 1 { return "No load bounced.\n" }
  section(
    "Loads that most often send a thread straight back where it came from",
    rows,
    text_columns: 2,
  )
}

// Returns the indexes of the highest scores above 0, highest first.
fn worst(scores: [i128]) -> List<Int> {
  var indexes = List<Int>()
  for index, score in scores {
    if score > 0 { indexes.push(index) }
  }

  indexes.sort_by(index => -scores[index])
  indexes.truncate(worst_shown)
  indexes
}

// Threads that race can get different answers, and then the runs didn't do the same work.
fn answers(comparisons: [Comparison]) -> Text {
  var rows: Rows = [["layout", "strategy", "answer", "memory checksum"]]
  var endings = Set<(Int, u64)>()
  for comparison in comparisons {
    for strategy in comparison.strategies() {
      outcome = comparison.outcome(strategy)
      endings.add((outcome.answer, outcome.checksum))
      rows.push([
        comparison.layout.name,
        strategy.name,
        outcome.answer.with_commas(),
        outcome.checksum.hex(16),
      ])
    }
  }

  if endings.keys() is [(answer, _)] {
    return "Every run gave the answer {answer.with_commas()}, and left the same memory.\n"
  }

  section("The runs disagree, so this program's threads race", rows, text_columns: 2)
}

// The first columns hold text, and the rest hold numbers.
fn section(title: Str, rows: Rows, text_columns: Size) -> Text {
  alignments =
    List.filled_by(rows[0].size, at => if at < text_columns { Align.left } else { Align.right })
  "{title}\n" + unicode.format_table(rows, alignments)
}

fn ratio(part: Int, whole: Int) -> Text {
  if whole == 0 { "-" } else { (F64(part) / F64(whole)).to_fixed(2) }
}

fn percent(part: Int, whole: Int) -> Text {
  if whole == 0 { "-" } else { "{(100.0 * F64(part) / F64(whole)).to_fixed(0)}%" }
}

fn counted(count: Int, one: Str, many: Str) -> Text {
  "{count.with_commas()} {if count == 1 { one } else { many }}"
}

test "the worst come first, ties keep their order, and a score of 0 isn't listed" {
  expect worst([1, 5, 0, 9, 5]) == [3, 1, 4]
  expect worst([0, 2]) == [1]
}
