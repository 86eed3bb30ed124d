// Sends the cargoes from node 0 at once, and returns the cycle in which each arrives.
fn arrivals(edit network: Network, cargoes: [Cargo]) -> List<(Cycle, Cargo)> {
  for cargo in cargoes { network.send(Packet { client: 0, from: 0, to: 1, cargo }) }
  var arrived = List<(Cycle, Cargo)>(), now = 0
  while arrived.size < cargoes.size {
    while network.receive(now) is some(packet) { arrived.push((now, packet.cargo)) }
    _ = network.transmit(0, now)
    now += 1
  }

  arrived
}

test "a packet takes its time on the link, behind those before it, and then the latency" {
  var network = Network(2, header_bytes: 8, bandwidth: 8, latency: 10)
  expect arrivals(edit network, [:thread(3), :result(1)]) == [(14, :thread(3)), (16, :result(1))]
}

test "no packet overtakes another" (cargoes: List<Cargo>, bandwidth: Bandwidth) {
  var network = Network(2, header_bytes: 8, bandwidth, latency: 3)
  expect arrivals(edit network, cargoes).map(arrival => arrival.1) == cargoes
}

test "each kind of packet is counted at its size" {
  var network = Network(2, header_bytes: 5, bandwidth: 64, latency: 1)
  request: Cargo = :request(Span { first: 0, count: 2 }, 6)
  _ = arrivals(edit network, [
    :thread(0),
    :thread(4),
    request,
    :reply(2),
    :write(:replace, 6, 1),
    :result(1),
    :invalidation,
  ])
  expect network.traffic == Traffic {
    threads: Flow { packets: 2, bytes: 7 + 39 },
    requests: Flow { packets: 1, bytes: 13 },
    replies: Flow { packets: 1, bytes: 21 },
    writes: Flow { packets: 1, bytes: 21 },
    results: Flow { packets: 1, bytes: 13 },
    invalidations: Flow { packets: 1, bytes: 13 },
  }

  expect network.traffic.bytes() == 127
}
