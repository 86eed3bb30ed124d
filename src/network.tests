import ./routes { Pair, SlowPairs }

const all_near = Routes(1, none)

fn Network.arriving(edit self, now: Cycle) -> List<Packet> {
  var packets = List<Packet>()
  while @receive(now) is some(progress) {
    if progress is :arrived(packet) { packets.push(packet) }
  }

  packets
}

// Sends the cargoes from node 0 at once, and returns the cycle in which each arrives.
fn arrivals(edit network: Network, cargoes: [Cargo]) -> List<(Cycle, Cargo)> {
  for cargo in cargoes { network.send(Packet { client: 0, from: 0, to: 1, cargo }) }
  var arrived = List<(Cycle, Cargo)>(), now = 0
  while arrived.size < cargoes.size {
    for packet in network.arriving(now) { arrived.push((now, packet.cargo)) }
    _ = network.transmit(0, now)
    now += 1
  }

  arrived
}

test "a packet takes its time on the link, behind those before it, and then the latency" {
  var network = Network(2, header_bytes: 8, bandwidth: 8, latency: 10, all_near)
  expect arrivals(edit network, [:thread(3), :result(1)]) == [(14, :thread(3)), (16, :result(1))]
}

test "no packet overtakes another" (cargoes: List<Cargo>, bandwidth: Bandwidth) {
  var network = Network(2, header_bytes: 8, bandwidth, latency: 3, all_near)
  expect arrivals(edit network, cargoes).map(arrival => arrival.1) == cargoes
}

test "each kind of packet is counted at its size" {
  var network = Network(2, header_bytes: 5, bandwidth: 64, latency: 1, all_near)
  request: Cargo = :request(Span { first: 0, count: 2 }, 6)
  _ = arrivals(edit network, [
    :thread(0),
    :thread(4),
    request,
    :reply(2),
    :write(:replace, 6, 1),
    :result(1),
    :invalidation,
  ])
  expect network.traffic == Traffic {
    threads: Flow { packets: 2, bytes: 7 + 39 },
    requests: Flow { packets: 1, bytes: 13 },
    replies: Flow { packets: 1, bytes: 21 },
    writes: Flow { packets: 1, bytes: 21 },
    results: Flow { packets: 1, bytes: 13 },
    invalidations: Flow { packets: 1, bytes: 13 },
  }

  expect network.traffic.bytes() == 127
}

// Sends a result along each route at once, on three nodes of which 0 and 1 are a slow pair. Returns
// the cycle in which each arrives, and its ends.
fn crossings(slow_latency: Latency, ends: [(Node, Node)]) -> List<(Cycle, Node, Node)> {
  routes = Routes(10, SlowPairs { pairs: [Pair { one: 1, other: 0 }], latency: slow_latency })
  var network = Network(3, header_bytes: 8, bandwidth: 8, latency: 10, routes)
  for (from, to) in ends {
    network.send(Packet { client: 0, from, to, cargo: :result(1) })
  }

  var arrived = List<(Cycle, Node, Node)>(), now = 0
  while arrived.size < ends.size {
    for packet in network.arriving(now) { arrived.push((now, packet.from, packet.to)) }
    for node in u16(0)..3 { _ = network.transmit(node, now) }
    now += 1
  }

  expect network.traffic == Traffic { results: Flow { packets: ends.size, bytes: 16 * ends.size } }
  expect network.next_due() is none
  arrived
}

test "a slow pair's packets take longer both ways, and hold up no others" {
  expect crossings(50, [(0, 1), (0, 2), (1, 0), (2, 1)])
    == [(11, 2, 1), (13, 0, 2), (51, 0, 1), (51, 1, 0)]
}

test "packets that arrive in one cycle are taken in the order that they left" {
  expect crossings(12, [(0, 2), (0, 2), (1, 0)]) == [(11, 0, 2), (13, 1, 0), (13, 0, 2)]
  expect crossings(10, [(0, 2), (1, 0), (2, 0)]) == [(11, 0, 2), (11, 1, 0), (11, 2, 0)]
}
