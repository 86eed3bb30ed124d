// The fetching machine's caches, and all that keeps them up to date. The machine carries the
// packets, and says here when each is sent and when it arrives.
import lru { Lru }
import ./layout { Node, NodeCount }
import ./memory { Memory }
import ./record { record_words }

pub type LineCount = Int where it >= 1

// These divide a record.
pub type LineWords = Int where it is 1 | 2 | 3 | 6, "must be 1, 2, 3 or 6"

// The size of each node's cache.
pub data Shape { lines: LineCount, line_words: LineWords }

// Line n is the words from address n * line_words on.
type Line = Int

// How many writes had reached memory, at some moment.
type Version = Size

// A record as it once was. It stands for any of that record's lines.
type Snapshot { words: [Int; record_words], version: Version }

// What a holder has to tell another node. It waits here while its packet travels, so that the
// packets of every other run can stay small.
type Notice =
  | reply(to: Node, first: Line, last: Line, snapshot: Snapshot)
  | invalidation(to: Node, line: Line)

// One node's remote writes to one line.
type OwnWrites { in_flight: Size = 0, last_landed: Version = 0 }

pub type Caches {
  line_words: LineWords,
  copies: List<Lru<Line, Snapshot>>,  // For each node.
  notices: List<Deque<Notice>>,  // For each holder, those that have yet to arrive, oldest first.
  // Who has asked for a line since its last write, in order.
  readers: Map<Line, List<Node>> = Map(),
  own_writes: Map<(Node, Line), OwnWrites> = Map(),
  version: Version = 0,
}

pub fn Caches.new(shape: Shape, nodes: NodeCount) -> Caches {
  Caches {
    line_words: shape.line_words,
    copies: List.filled_by(nodes, _ => Lru.new(max_entries: shape.lines, max_weight: 0)),
    notices: List.filled(nodes, Deque()),
  }
}

fn Caches.line_of(self, address: Int) -> Line { address / @line_words }

// Returns the words of a remote load if it hits, at the start of the array.
pub fn Caches.load(edit self, node: Node, address: Int, count: u8) -> [Int; record_words]? {
  for line in @line_of(address)..=@line_of(address + count - 1) {
    if @copies[node].peek_index(line) is none { return none }
  }

  var words = [0; record_words]
  for index in 0..Int(count) {
    snapshot = @copies[node].get(@line_of(address + index)) else panic("the line was just there")
    words[index] = snapshot.words[(address + index) % record_words]
  }

  words
}

// A node's request has reached the holder. Returns how many words the reply carries.
pub fn Caches.serve(
  edit self,
  memory: Memory,
  holder: Node,
  node: Node,
  address: Int,
  count: u8,
) -> u8 {
  (first, last) = (@line_of(address), @line_of(address + count - 1))
  for line in first..=last { add_in_order(edit @readers.get_or_insert(line, []), node) }
  snapshot = Snapshot { words: memory.record_at(address), version: @version }
  @notices[holder].push_back(:reply(node, first, last, snapshot))
  u8((last - first + 1) * @line_words)
}

fn add_in_order(edit nodes: List<Node>, node: Node) {
  at = nodes.partition_point(other => other < node)
  if nodes.get(at) != node { nodes.insert(at, node) }
}

// A node has run a write to another node's memory.
pub fn Caches.send_write(edit self, node: Node, address: Int) {
  line = @line_of(address)
  @copies[node].remove(line)
  @own_writes.get_or_insert((node, line), OwnWrites {}).in_flight += 1
}

// A write has reached memory, locally or by landing. Returns the nodes to send invalidations to.
pub fn Caches.invalidate(edit self, holder: Node, writer: Node, address: Int) -> List<Node> {
  line = @line_of(address)
  @version += 1
  if writer != holder {
    edit own = @own_writes[(writer, line)]
    own.in_flight -= 1
    own.last_landed = @version
  }

  var nodes = @readers.swap_remove(line) else []
  nodes.retain(node => node != writer)
  for node in nodes { @notices[holder].push_back(:invalidation(node, line)) }
  nodes
}

// The holder's oldest reply or invalidation has arrived.
pub fn Caches.receive(edit self, holder: Node) {
  match @notices[holder].pop_front() else panic("a notice arrived without having been sent") {
    :reply(node, first, last, snapshot) => for line in first..=last {
      if @has_own_writes(node, line, snapshot) { _ = @copies[node].put(line, snapshot, weight: 0) }
    }
    :invalidation(node, line) => @copies[node].remove(line)
  }
}

// A node's requests and writes reach a holder in order. So a reply lacks just those of its writes
// that it ran after making the request.
fn Caches.has_own_writes(self, node: Node, line: Line, snapshot: Snapshot) -> Bool {
  own = @own_writes.get((node, line)) else return true
  own.in_flight == 0 and own.last_landed <= snapshot.version
}
