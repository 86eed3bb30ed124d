// What's proved of the caches. None of this runs.
part of cache

// The rule, which is true of every cached word whenever the machine is between steps.
pub proof fn cached_words_may_be_read(caches: Caches, node: Node, address: Int) {
  require caches.is_sound() and node < caches.copies.size
  require 0 <= address < caches.memory().size and address <= Int.max_value()
  claim if lru.value_of(caches.copies[node], address / caches.line_words) is some(snapshot) {
    caches.may_read(node, address, snapshot.words[address % record_words])
  }
}

// A load on this node may be given this word for this address.
pub spec fn Caches.may_read(self, node: Node, address: Int, word: Int) -> Bool {
  0 <= address < @memory().size and {
    line = address / @line_words
    own = @own(node, line)

    // Memory held it at some time after the last of the node's writes to that line.
    own.in_flight == 0
      and any version in own.last_landed..=@version { @memory_at(version).get(address) == word }
      // And still does, unless an invalidation has yet to reach the node.
      and (word == @memory()[address] or has_invalidation(@notices_about(node, line), node, line))
  }
}

// Why it stays true

// All that memory has held, by version.
spec data History { versions: List<List<Int>> }

pub spec fn Caches.is_sound_for(self, memory: Memory, holders: [Node]) -> Bool {
  @is_sound() and @memory() == memory.words and @holders == holders
}

pub spec fn Caches.is_sound(self) -> Bool {
  opaque

  @history.versions.size == @version + 1
    and every words in @history.versions { words.size == @memory().size }
    and every cache in @copies { lru.is_well_formed(cache) }
    and @copies_are_sound()
    and @replies_are_sound()
}

// What memory holds now.
pub spec fn Caches.memory(self) -> [Int] { @memory_at(@version) }

spec fn Caches.memory_at(self, version: Int) -> [Int] { @history.versions.get(version) else [] }

pub spec fn Caches.holder_of(self, address: Int) -> Node? { node_holding(@holders, address) }

spec fn Caches.own(self, node: Node, line: Line) -> OwnWrites {
  @own_writes.get((node, line)) else OwnWrites {}
}

// Those in the lane from the line's holder to this node.
spec fn Caches.notices_about(self, node: Node, line: Line) -> [Notice] {
  if @lane_about(node, line) is some(lane) and lane < @notices.size {
    @notices[lane].items()
  } else {
    []
  }
}

spec fn Caches.lane_about(self, node: Node, line: Line) -> Lane? {
  @routes.lane(try line_holder(@holders, @line_words, line), node)
}

spec fn line_holder(holders: [Node], line_words: Int, line: Int) -> Node? {
  opaque

  node_holding(holders, line * line_words)
}

spec fn Caches.copies_are_sound(self) -> Bool {
  every node: Node {
    every line: Line { @copy_is_sound(node, line) }
  }
}

spec fn Caches.copy_is_sound(self, node: Node, line: Line) -> Bool {
  if node < @copies.size and lru.value_of(@copies[node], line) is some(snapshot) {
    @includes_own_writes(node, line, snapshot)
      and @is_safe(node, line, snapshot, @notices_about(node, line))
  }
}

// The invalidation that a reply's line needs has to be behind that reply.
spec fn Caches.replies_are_sound(self) -> Bool {
  every lane in 0..@notices.size {
    every at in 0..@notices[lane].size {
      every line: Line { @reply_is_sound(lane, at, line) }
    }
  }
}

spec fn Caches.reply_is_sound(self, lane: Int, at: Int, line: Line) -> Bool {
  if 0 <= lane < @notices.size
      and @notices[lane].items().get(at) is some(:reply(node, first, last, snapshot))
      and first <= line <= last {
    @lane_about(node, line) == lane
      and @is_safe(node, line, snapshot, @notices[lane].items()[at + 1..])
  }
}

// A line that the node may keep is either due to be invalidated by one of the `later` notices, or
// else is up to date, and the next write will invalidate it.
spec fn Caches.is_safe(self, node: Node, line: Line, snapshot: Snapshot, later: [Notice]) -> Bool {
  line_holder(@holders, @line_words, line) != node
    and snapshot.version <= @version
    and agrees(snapshot.words, @memory_at(snapshot.version), @line_words, line)
    and if @includes_own_writes(node, line, snapshot) {
      has_invalidation(later, node, line)
        or (agrees(snapshot.words, @memory(), @line_words, line) and @is_reader(node, line))
    }
}

spec fn has_invalidation(notices: [Notice], node: Int, line: Int) -> Bool {
  any notice in notices {
    notice is :invalidation(to, stale) and to == node and stale == line
  }
}

spec fn Caches.includes_own_writes(self, node: Node, line: Line, snapshot: Snapshot) -> Bool {
  @own(node, line).in_flight == 0 and @own(node, line).last_landed <= snapshot.version
}

spec fn Caches.is_reader(self, node: Node, line: Line) -> Bool {
  @readers.get(line) is some(nodes) and nodes.has(node)
}

// The record has the same words in this line as the memory.
spec fn agrees(record: [Int], memory: [Int], line_words: LineWords, line: Int) -> Bool {
  opaque

  every address in 0..memory.size {
    if address / line_words == line { record.get(address % record_words) == memory[address] }
  }
}

pub spec fn differ_only_at(before: [Int], after: [Int], address: Int) -> Bool {
  0 <= address < before.size
    and after.size == before.size
    and every other in 0..before.size { other == address or after[other] == before[other] }
}

// What the machine keeps in step with its network

// What a notice's packet shows of it.
pub data Header { to: Node, is_reply: Bool }

pub spec fn Caches.headers(self, lane: Lane) -> [Header] {
  if lane >= @notices.size { return [] }
  @notices[lane].items().map(notice => notice.header())
}

spec fn Notice.header(self) -> Header {
  match self {
    :reply(to, _, _, _) => Header { to, is_reply: true }
    :invalidation(to, _) => Header { to, is_reply: false }
  }
}

pub spec fn Caches.has_added_headers(self, before: Caches, holder: Node, added: [Header]) -> Bool {
  every lane: Lane {
    @headers(lane) == before.headers(lane) + in_lane(added, @routes, holder, lane)
  }
}

pub spec fn in_lane(headers: [Header], routes: Routes, holder: Node, lane: Int) -> [Header] {
  headers.filter(header => routes.lane(holder, header.to) == lane)
}

pub spec fn Caches.writes_in_flight(self, node: Node, line: Int) -> Int {
  @own(node, line).in_flight
}

pub spec fn Caches.has_more_in_flight(
  self,
  before: Caches,
  node: Node,
  address: Int,
  more: Int,
) -> Bool {
  every other: Node {
    every line: Line {
      @writes_in_flight(other, line)
        == before.writes_in_flight(other, line)
          + if other == node and line == address / @line_words { more } else { 0 }
    }
  }
}
