// Lemmas for the proof of cache_rules.stet. You don't need them to see what's proved.
part of cache

proof fn other_lines_are_unchanged(
  before: [Int],
  after: [Int],
  line_words: LineWords,
  address: Int,
) {
  require differ_only_at(before, after, address)
  claim every snapshot: Snapshot {
    every line: Line {
      if line != address / line_words and agrees(snapshot.words, before, line_words, line) {
        agrees(snapshot.words, after, line_words, line)
      }
    }
  }
}

proof fn record_has_its_lines(
  record: [Int],
  memory: [Int],
  line_words: LineWords,
  address: Int,
  count: Int,
  line: Int,
) {
  require address >= 0 and count >= 1 and address % record_words + count <= record_words
  require address / line_words <= line <= (address + count - 1) / line_words
  require every at in 0..record_words {
    record.get(at) == memory.get(address - address % record_words + at)
  }

  claim line * line_words / record_words == address / record_words
  claim agrees(record, memory, line_words, line)
}

spec fn has_posted(
  after: [Deque<Notice>],
  before: [Deque<Notice>],
  routes: Routes,
  holder: Node,
  posted: [Notice],
) -> Bool {
  after.size == before.size and every lane in 0..before.size {
    after[lane].items() == before[lane].items() + posted_in(posted, routes, holder, lane)
  }
}

spec fn posted_in(posted: [Notice], routes: Routes, holder: Node, lane: Int) -> [Notice] {
  posted.filter(notice => routes.lane(holder, notice.to()) == lane)
}

proof fn posting_adds_headers(
  before: Caches,
  after: Caches,
  holder: Node,
  line: Line,
  nodes: [Node],
) {
  added = nodes.map(each => Notice.invalidation(each, line))

  require identical(after.routes, before.routes)
  require has_posted(after.notices, before.notices, before.routes, holder, added)
  require every node in nodes { before.routes.lane(holder, node) < before.notices.size }

  claim after.has_added_headers(before, holder, nodes.map(to => Header { to, is_reply: false }))

  prove every lane: Lane {
    posted_in(added, before.routes, holder, lane).map(notice => notice.header())
      == in_lane(nodes.map(to => Header { to, is_reply: false }), before.routes, holder, lane)
  } by {
    headers_follow_notices(before.routes, holder, line, nodes, lane)
  }
}

proof fn headers_follow_notices(
  routes: Routes,
  holder: Node,
  line: Line,
  nodes: [Node],
  lane: Lane,
) {
  claim posted_in(nodes.map(each => Notice.invalidation(each, line)), routes, holder, lane)
      .map(notice => notice.header())
    == in_lane(nodes.map(to => Header { to, is_reply: false }), routes, holder, lane)

  if nodes.size > 0 {
    headers_follow_notices(routes, holder, line, nodes[..nodes.size - 1], lane)
  }
}

proof fn writing_is_sound(
  before: Caches,
  after: Caches,
  holder: Node,
  writer: Node,
  address: Int,
  nodes: [Node],
) {
  require 0 <= address <= Int.max_value()

  line = address / before.line_words
  added = nodes.map(each => Notice.invalidation(each, line))

  require before.is_sound() and differ_only_at(before.memory(), after.memory(), address)
  require before.holder_of(address) == holder
  require every node in nodes { before.routes.lane(holder, node) < before.notices.size }
  require after.line_words == before.line_words
    and after.holders == before.holders
    and identical(after.routes, before.routes)
    and identical(after.copies, before.copies)
  require after.version == before.version + 1
    and after.history.versions == before.history.versions + [after.memory()]
  require has_posted(after.notices, before.notices, before.routes, holder, added)
  require every node: Node {
    if before.is_reader(node, line) and node != writer { nodes.has(node) }
  }

  require every node: Node {
    every other: Line {
      if other != line and before.is_reader(node, other) { after.is_reader(node, other) }
    }
  }

  require every node: Node {
    every other: Line {
      if other == line and node == writer and writer != holder {
        after.own(node, other).last_landed == after.version
      } else {
        after.own(node, other) == before.own(node, other)
      }
    }
  }

  require writer == holder or before.own(writer, line).in_flight > 0

  claim after.is_sound()

  other_lines_are_unchanged(before.memory(), after.memory(), before.line_words, address)
  prove line_holder(before.holders, before.line_words, line) == holder
  prove every at, node in nodes { added[at] == :invalidation(node, line) }
  prove every node in nodes {
    has_invalidation(
      posted_in(added, before.routes, holder, before.routes.lane(holder, node)),
      node,
      line,
    )
  }

  prove every version in 0..after.version { after.memory_at(version) == before.memory_at(version) }
  prove every node: Node {
    every other: Line { after.copy_is_sound(node, other) }
  } by {
    prove before.copy_is_sound(node, other)
  }

  prove every from in 0..after.notices.size {
    every at in 0..after.notices[from].size {
      every other: Line { after.reply_is_sound(from, at, other) }
    }
  } by {
    prove before.reply_is_sound(from, at, other)
    prove if at < before.notices[from].size {
      after.notices[from].items()[at + 1..]
        == before.notices[from].items()[at + 1..] + posted_in(added, before.routes, holder, from)
    }
  }
}
