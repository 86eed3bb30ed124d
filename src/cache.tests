import ./catalog { Catalog }
import ./routes { Pair, SlowPairs }

// Node 0 holds all of memory. Its words are at addresses 6 to 23, and each starts as its address.
type Bench { caches: Caches, memory: Memory }

fn Bench.new(lines: LineCount, line_words: LineWords, far: SlowPairs? = none) -> Bench {
  var memory = Memory(catalog.generate(3, seed: 1))
  for address in 6..24 { memory.write(:replace, address, address) }
  Bench {
    caches: Caches(Shape { lines, line_words }, nodes: 4, Routes(1, far), memory, holders: [
      0, 0, 0,
    ]),
    memory,
  }
}

fn Bench.serve(edit self, node: Node, address: Int, count: u8 = 1) -> ignorable u8 {
  @caches.serve(@memory, holder: 0, node, address, count)
}

fn Bench.receive(edit self, node: Node) { @caches.receive(@caches.routes.lane(0, node)) }

fn Bench.fetch(edit self, node: Node, address: Int, count: u8 = 1) {
  @serve(node, address, count)
  @receive(node)
}

fn Bench.load(edit self, node: Node, address: Int, count: u8 = 1) -> List<Int>? {
  copy (try @caches.load(node, address, count))[..count]
}

fn Bench.land(edit self, writer: Node, address: Int, value: Int) -> ignorable List<Node> {
  @memory.write(:replace, address, value)
  @caches.invalidate(@memory, holder: 0, writer, address)
}

// Returns the first address of each line that node 1 has, without making any newer.
fn Bench.held(self) -> List<Int> {
  @caches.copies[1].entries.map(entry => entry.key * @caches.line_words).sorted()
}

test "a reply carries every line that the load touches, whole" {
  for (line_words, words, held) in [(1, 2, 8), (2, 2, 8), (3, 6, 6), (6, 6, 6)] {
    var bench = Bench(lines: 9, LineWords(line_words))
    expect bench.serve(1, address: 8, count: 2) == words
    expect bench.load(1, 8) is none
    bench.receive(1)
    expect bench.load(1, held, u8(words)) == List.filled_by(words, at => held + at)
    expect bench.load(2, 8) is none
  }
}

test "a load hits only if its node has every line" {
  var bench = Bench(lines: 9, line_words: 2)
  bench.fetch(1, 6)
  bench.fetch(1, 10)
  expect bench.load(1, 6, 2) == [6, 7] and bench.load(1, 11) == [11]
  expect bench.load(1, 7, 2) is none and bench.load(1, 6, 6) is none
}

test "a full cache drops its oldest line, and a hit makes a line newer where a miss doesn't" {
  var bench = Bench(lines: 2, line_words: 3)
  bench.fetch(1, 6)
  bench.fetch(1, 12)
  expect bench.load(1, 8, 2) is none
  bench.fetch(1, 18)
  expect bench.held() == [12, 18]
  expect bench.load(1, 12) == [12]
  bench.fetch(1, 6)
  expect bench.held() == [6, 12]

  // So does a reply for a line that's there already.
  bench.fetch(1, 12)
  bench.fetch(1, 18)
  expect bench.held() == [12, 18]
}

test "lines become the newest in address order, even if there's no room for them all" {
  var bench = Bench(lines: 2, line_words: 1)
  bench.fetch(1, 6, count: 6)
  expect bench.held() == [10, 11]
  expect bench.load(1, 11) == [11] and bench.load(1, 10) == [10]
  expect bench.load(1, 10, 2) == [10, 11]
  bench.fetch(1, 12)
  expect bench.held() == [11, 12]
}

test "a write invalidates each node that has asked since the last, in order, but not its own" {
  var bench = Bench(lines: 1, line_words: 3)
  for node in [u16(3), 1, 2, 3] { bench.fetch(node, 7) }
  bench.fetch(3, 12)
  expect bench.land(writer: 0, 9, 0) == []
  bench.caches.send_write(2, 8)
  expect bench.land(writer: 2, 8, 8) == [1, 3]
  expect bench.land(writer: 0, 8, 0) == []
}

test "a line keeps the words that were read for it until its invalidation arrives" {
  var bench = Bench(lines: 9, line_words: 6)
  bench.serve(1, 6)
  bench.land(writer: 0, 7, 99)
  bench.receive(1)
  expect bench.load(1, 7) == [7]
  bench.receive(1)
  expect bench.load(1, 7) is none
}

test "a node's write drops its line, and keeps it out of the replies to earlier requests" {
  var bench = Bench(lines: 9, line_words: 3)
  bench.fetch(1, 6)
  bench.serve(1, 6, count: 6)
  bench.caches.send_write(1, 7)
  expect bench.held() == []

  lands_first = each(true, false)
  if lands_first { bench.land(writer: 1, 7, 99) }
  bench.receive(1)
  if not lands_first { bench.land(writer: 1, 7, 99) }
  expect bench.held() == [9]
  bench.fetch(1, 6)
  expect bench.load(1, 6, 2) == [6, 99]
}

test "a near node's reply and invalidation may overtake a far node's" {
  far = SlowPairs { pairs: [Pair { one: 0, other: 1 }], latency: 9 }
  var bench = Bench(lines: 9, line_words: 6, far)
  bench.serve(1, 6)
  bench.fetch(2, 6)
  expect bench.load(1, 7) is none and bench.load(2, 7) == [7]
  expect bench.land(writer: 0, 7, 99) == [1, 2]
  bench.receive(2)
  bench.receive(1)
  expect bench.load(1, 7) == [7] and bench.load(2, 7) is none
  bench.receive(1)
  expect bench.load(1, 7) is none
}

test "a cache may be as large as any number" {
  var bench = Bench(lines: Int.max_value(), line_words: 1)
  bench.fetch(1, 6, count: 2)
  expect bench.held() == [6, 7]
}
