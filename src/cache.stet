// The fetching machine's caches, and all that keeps them up to date. The machine carries the
// packets, and says here when each is sent and when it arrives.
part cache_rules, cache_lemmas

import lru { Lru }
import ./layout { Node, NodeCount, node_holding }
import ./memory { Memory }
import ./record { record_words }
import ./routes { Lane, Routes, lanes_per_node }

pub type LineCount = Int where it >= 1

// Each width cuts a record evenly, so no line is on two nodes.
pub type LineWords = Int where it is 1 | 2 | 3 | 6, "must be 1, 2, 3 or 6"

// The size of each node's cache.
pub data Shape { lines: LineCount, line_words: LineWords }

// Line n is the words from address n * line_words on.
type Line = Int

// How many writes had reached memory, at some moment.
type Version = Size

// A record as it once was. It stands for any of that record's lines.
type Snapshot { words: [Int; record_words], version: Version }

// What a holder has to tell another node. It waits here while its packet travels, so that the
// packets of every other run can stay small.
type Notice =
  | reply(to: Node, first: Line, last: Line, snapshot: Snapshot)
  | invalidation(to: Node, line: Line)

fn Notice.to(self) -> Node {
  match self {
    :reply(to, _, _, _) | :invalidation(to, _) => to
  }
}

// One node's remote writes to one line.
type OwnWrites { in_flight: Size = 0, last_landed: Version = 0 }

pub type Caches {
  pub readonly line_words: LineWords,
  pub readonly routes: Routes,
  copies: List<Lru<Line, Snapshot>>,       // For each node.
  notices: List<Deque<Notice>>,            // For each lane, those on their way, oldest first.
  readers: Map<Line, List<Node>> = Map(),  // Who has asked since its last write, sorted.
  own_writes: Map<(Node, Line), OwnWrites> = Map(),
  version: Version = 0,
  history: ProofOnly<History>,
  pub readonly holders: ProofOnly<List<Node>>,  // For each entry.
}

pub fn Caches.new(
  shape: Shape,
  nodes: NodeCount,
  routes: Routes,
  memory: Memory,
  holders: [Node],
) -> Caches {
  claim result.is_sound_for(memory, holders)
  claim every lane: Lane { result.headers(lane) == [] }

  Caches {
    line_words: shape.line_words,
    routes,
    copies: List.filled_by(nodes, _ => Lru.new(max_entries: shape.lines, max_weight: 0)),
    notices: List.filled(lanes_per_node * nodes, Deque()),
    history: proof_only(History { versions: [memory.words] }),
    holders: proof_only(holders),
  }
}

fn Caches.line_of(self, address: Int) -> Line { address / @line_words }

// Returns the words of a remote load if it hits, at the start of the array. A miss changes nothing.
pub fn Caches.load(edit self, node: Node, address: Int, count: u8) -> [Int; record_words]? {
  proved require @is_sound()
  proved require address >= 0 and address + count <= @memory().size
  claim @is_sound()
  claim if result is some(words) {
    every index in 0..Int(count) { @may_read(node, address + index, words[index]) }
  }

  for line in @line_of(address)..=@line_of(address + count - 1) {
    if @copies[node].peek_index(line) is none { return none }
  }

  var words = [0; record_words]
  for index in 0..Int(count) {
    invariant index <= record_words
      and every done in 0..index { @may_read(node, address + done, words[done]) }

    words[index] = @use_word(node, address + index)
  }

  words
}

// Returns a cached word, and makes its line the newest.
fn Caches.use_word(edit self, node: Node, address: Int) -> Int {
  proved require @is_sound()
  proved require 0 <= address < @memory().size
  claim @is_sound()
  claim @may_read(node, address, result)

  line = @line_of(address)
  prove @copy_is_sound(node, line)
  snapshot = @copies[node].get(line) else panic("the line was just there")
  snapshot.words[address % record_words]
}

// A node's request has reached the holder. Returns how many words the reply carries.
pub fn Caches.serve(
  edit self,
  memory: Memory,
  holder: Node,
  node: Node,
  address: Int,
  count: u8,
) -> u8 {
  require node != holder
  require address >= 0 and count >= 1 and address % record_words + count <= record_words
  proved require @is_sound()
  proved require @memory() == memory.words and @holder_of(address) == holder
  claim @is_sound()
  claim @has_added_headers(old self, holder, [Header { to: node, is_reply: true }])

  (first, last) = (@line_of(address), @line_of(address + count - 1))
  for line in first..last + 1 {
    invariant @is_sound() and every done in first..line { @is_reader(node, done) }

    @add_reader(node, line)
  }

  snapshot = Snapshot { words: memory.record_at(address), version: @version }
  prove every line in first..last + 1 {
    line_holder(@holders, @line_words, line) == holder and @is_safe(node, line, snapshot, [])
  } by {
    record_has_its_lines(snapshot.words, memory.words, @line_words, address, count, line)
  }

  @post(holder, :reply(node, first, last, snapshot))
  u8((last - first + 1) * @line_words)
}

fn Caches.add_reader(edit self, node: Node, line: Line) {
  proved require @is_sound()
  claim @is_sound()
  claim @is_reader(node, line)
  claim every other: Line {
    every reader: Node {
      if (old self).is_reader(reader, other) { @is_reader(reader, other) }
    }
  }

  edit nodes = @readers.get_or_insert(line, [])
  at = nodes.partition_point(other => other < node)
  if nodes.get(at) != node { nodes.insert(at, node) }
}

fn Caches.post(edit self, holder: Node, notice: Notice) {
  proved require @is_sound()
  proved require if notice is :reply(node, first, last, snapshot) {
    every line in first..last + 1 {
      line_holder(@holders, @line_words, line) == holder and @is_safe(node, line, snapshot, [])
    }
  }

  claim @is_sound()

  @notices[@routes.lane(holder, notice.to())].push_back(notice)
}

// A node has run a write to another node's memory.
pub fn Caches.send_write(edit self, node: Node, address: Int) {
  proved require @is_sound()
  claim @is_sound()
  claim @has_more_in_flight(old self, node, address, 1)

  line = @line_of(address)
  @drop(node, line)
  @own_writes.get_or_insert((node, line), OwnWrites {}).in_flight += 1
}

fn Caches.drop(edit self, node: Node, line: Line) {
  proved require @is_sound()
  claim @is_sound()
  claim node < @copies.size and lru.value_of(@copies[node], line) is none

  @copies[node].remove(line)
}

// A write has reached memory, locally or by landing. Returns the nodes to send invalidations to.
pub fn Caches.invalidate(
  edit self,
  memory: Memory,
  holder: Node,
  writer: Node,
  address: Int,
) -> List<Node> {
  proved require @is_sound()
  proved require differ_only_at(@memory(), memory.words, address) and @holder_of(address) == holder
  claim @is_sound()
  claim @has_added_headers(old self, holder, result.map(to => Header { to, is_reply: false }))
  claim @has_more_in_flight(old self, writer, address, if writer == holder { 0 } else { -1 })
  claim @memory() == memory.words
  claim if writer != holder { @own(writer, address / @line_words).last_landed == @version }

  line = @line_of(address)
  var nodes = @readers.swap_remove(line) else []
  nodes.retain(node => node != writer)
  for at, node in nodes {
    invariant has_posted(
      @notices,
      old @notices,
      @routes,
      holder,
      nodes[..at].map(each => Notice.invalidation(each, line)),
    )
    invariant every done in nodes[..at] { @routes.lane(holder, done) < @notices.size }

    @notices[@routes.lane(holder, node)].push_back(:invalidation(node, line))
  }

  @version += 1
  @history = proof_only(History { versions: @history.versions + [memory.words] })
  if writer != holder {
    edit own = @own_writes[(writer, line)]
    own.in_flight -= 1
    own.last_landed = @version
  }

  proof posting_adds_headers(old self, self, holder, line, nodes)
  proof writing_is_sound(old self, self, holder, writer, address, nodes)
  nodes
}

// The oldest reply or invalidation in this lane has arrived.
pub fn Caches.receive(edit self, lane: Lane) {
  proved require @is_sound()
  claim @is_sound()
  claim every other: Lane {
    (old self).headers(other)
      == (old self).headers(other).first_items(Int(other == lane)) + @headers(other)
  }

  match @notices[lane].pop_front() else panic("a notice arrived without having been sent") {
    :reply(node, first, last, snapshot) => for line in first..last + 1 {
      invariant @is_sound()

      if @has_own_writes(node, line, snapshot) { @keep(node, line, snapshot) }
    }
    :invalidation(node, line) => @copies[node].remove(line)
  }
}

fn Caches.keep(edit self, node: Node, line: Line, snapshot: Snapshot) {
  proved require @is_sound()
  proved require @includes_own_writes(node, line, snapshot)
    and @is_safe(node, line, snapshot, @notices_about(node, line))
  claim @is_sound()

  _ = @copies[node].put(line, snapshot, weight: 0)
}

// A node's requests and writes reach a holder in order. So a reply lacks just those of its writes
// that it ran after making the request.
fn Caches.has_own_writes(self, node: Node, line: Line, snapshot: Snapshot) -> Bool {
  own = @own_writes.get((node, line)) else return true
  own.in_flight == 0 and own.last_landed <= snapshot.version
}
