// The network. Each node has one outgoing link, which sends a packet at a time onto a shared wire.
//
// Every packet spends the usual latency on the wire. One that's on a slow route then spends the
// rest of its time on the cable, where it's called late, since others can overtake it. Packets come
// off each of the two in the order that they went on, so those on one route stay in order.
import ./delay { Cycle, Delay, Latency }
import ./instruction { Span, Update }
import ./layout { Node, NodeCount }
import ./routes { Routes }

const word_bytes = 8
const program_counter_bytes = 2

pub type Bandwidth = Int where 1 <= it <= 65_535  // In bytes a cycle.

// A client runs one thread at a time, so a packet names its thread by the client.
pub type Client = u32

pub type Cargo =
  | thread(live_registers: u8)
  | request(to: Span, address: Int)
  | reply(words: u8)
  | write(update: Update, address: Int, value: Int)
  | result(value: Int)
  | invalidation  // Its thread is the one whose write caused it.

pub data Packet { client: Client, from: Node, to: Node, cargo: Cargo }

pub data Flow { packets: Int = 0, bytes: Int = 0 }

pub data Traffic {
  threads: Flow = Flow {},
  requests: Flow = Flow {},
  replies: Flow = Flow {},
  writes: Flow = Flow {},
  results: Flow = Flow {},
  invalidations: Flow = Flow {},
}

pub fn Traffic.bytes(self) -> Int {
  @threads.bytes
    + @requests.bytes
    + @replies.bytes
    + @writes.bytes
    + @results.bytes
    + @invalidations.bytes
}

fn Traffic.count(edit self, cargo: Cargo, bytes: Int) {
  edit flow = match cargo {
    :thread(_) => @threads
    :request(_, _) => @requests
    :reply(_) => @replies
    :write(_, _, _) => @writes
    :result(_) => @results
    :invalidation => @invalidations
  }

  flow.packets += 1
  flow.bytes += bytes
}

fn Cargo.bytes(self) -> Int {
  match self {
    :thread(live_registers) => program_counter_bytes + word_bytes * Int(live_registers)
    :reply(words) => word_bytes * Int(words)
    :write(_, _, _) => 2 * word_bytes
    :request(_, _) | :result(_) | :invalidation => word_bytes
  }
}

// `bytes_left` is how much of the first packet has yet to go, or 0 if it hasn't started.
pub data Link { queue: Deque<Packet> = Deque(), bytes_left: Int = 0 }

// A packet becomes late when it comes off the wire and goes onto the cable.
pub type Progress = arrived(Packet) | became_late(Packet)

pub type Network {
  header_bytes: u8,
  bandwidth: Bandwidth,
  pub readonly routes: Routes,
  pub readonly links: List<Link>,
  pub readonly wire: Delay<Packet>,
  pub readonly cable: Delay<Packet>,
  pub readonly traffic: Traffic = Traffic {},
}

pub fn Network.new(
  nodes: NodeCount,
  header_bytes: u8,
  bandwidth: Bandwidth,
  latency: Latency,
  routes: Routes,
) -> Network {
  Network {
    header_bytes,
    bandwidth,
    routes,
    links: List.filled(nodes, Link {}),
    wire: delay.new(latency),
    cable: delay.new(routes.extra),
  }
}

pub fn Network.send(edit self, packet: Packet) {
  require packet.to != packet.from

  @links[packet.from].queue.push_back(packet)
}

// Returns the packets that haven't left the node yet.
pub fn Network.outbox(self, node: Node) -> read Deque<Packet> { @links[node].queue }

// Runs a node's link for one cycle, and returns the packet that it finished sending, if any.
pub inline fn Network.transmit(edit self, from: Node, now: Cycle) -> Packet? {
  claim match result {
    some(packet) => @has_transmitted(old self, from, packet)
    none => identical(@wire, old @wire)
  }

  edit link = @links[from]
  if link.bytes_left == 0 {
    cargo = (try link.queue.first()).cargo
    link.bytes_left = @header_bytes + cargo.bytes()
    @traffic.count(cargo, link.bytes_left)
  }

  link.bytes_left -= @bandwidth
  if link.bytes_left > 0 { return none }

  link.bytes_left = 0
  packet = try link.queue.pop_front()
  @wire.push(now, packet)
  packet
}

// The packet has gone from the front of the node's outbox to the back of the wire.
pub spec fn Network.has_transmitted(self, before: Network, from: Node, packet: Packet) -> Bool {
  from < min(@links.size, before.links.size)
    and identical(@routes, before.routes)
    and identical(@cable, before.cable)
    and identical(@links, before.links.with_item_at(from, @links[from]))
    and before.links[from].queue.items() == [packet] + @links[from].queue.items()
    and @wire.items.items().last() is some((due, _))
    and @wire.items.items() == before.wire.items.items() + [(due, packet)]
}

// Returns the next cycle in which a packet arrives or becomes late.
pub fn Network.next_due(self) -> Cycle? {
  if @cable.items.is_empty() { return @wire.next_due() }
  delay.earlier(@wire.next_due(), @cable.next_due())
}

// The cable comes first, since its packets left before any that are on the wire.
pub inline fn Network.receive(edit self, now: Cycle) -> Progress? {
  if not @cable.items.is_empty() and @cable.pop_due(now) is some(packet) { return :arrived(packet) }
  packet = try @wire.pop_due(now)
  if not @routes.is_slow(packet.from, packet.to) { return :arrived(packet) }
  @cable.push(now, packet)
  :became_late(packet)
}

pub spec fn Network.has_slow_route(self, packet: Packet) -> Bool {
  @routes.is_slow(packet.from, packet.to)
}

// The packet has come off the front of the cable if its route is slow, and otherwise of the wire.
pub spec fn Network.has_received(self, before: Network, packet: Packet) -> Bool {
  identical(@links, before.links)
    and identical(@routes, before.routes)
    and ((is_next(before.cable, @cable, packet) and identical(@wire, before.wire))
      or (is_next(before.wire, @wire, packet)
        and identical(@cable, before.cable)
        and not @has_slow_route(packet)))
}

// The packet has gone from the front of the wire to the back of the cable.
pub spec fn Network.has_made_late(self, before: Network, packet: Packet) -> Bool {
  identical(@links, before.links)
    and identical(@routes, before.routes)
    and @has_slow_route(packet)
    and is_next(before.wire, @wire, packet)
    and @cable.items.items().last() is some((due, _))
    and @cable.items.items() == before.cable.items.items() + [(due, packet)]
}

spec fn is_next(before: Delay<Packet>, after: Delay<Packet>, packet: Packet) -> Bool {
  before.items.items().first() is some((due, _))
    and before.items.items() == [(due, packet)] + after.items.items()
}
