// Which pairs of nodes are far apart.
import ./delay { Latency }
import ./layout { Node }

pub data Pair { one: Node, other: Node }

pub Pair is Shown {
  fn text(self) -> Text { "{@one},{@other}" }
}

pub Pair is FromText {
  misfit = "must be two nodes' numbers with a comma between them, as in 0,2"

  fn read(text: Str) -> Pair? {
    (one, other) = text.cut(',')
    Pair { one: try parse_node(one), other: try parse_node(try other) }
  }
}

fn parse_node(text: Str) -> Node? { Node.of(try text.parse_digits(10)) }

// Packets between the two nodes of any of these pairs take this long, in either direction.
pub data SlowPairs { pairs: List<Pair>, latency: Latency }

// A node has one lane for its slow routes, and one for the rest. Packets in a lane stay in order.
pub type Lane = Size
pub const lanes_per_node = 2

pub type Routes {
  slow: Set<(Node, Node)> = Set(),
  pub readonly extra: Latency = 1,  // How much longer a slow route takes, if there is one.
}

// A pair that's no slower than the usual latency is like any other.
pub fn Routes.new(latency: Latency, far: SlowPairs?) -> Routes {
  require if far is some(given) { given.latency >= latency }

  given = far else return Routes {}
  if given.latency == latency { return Routes {} }
  both_ways = given.pairs.flat_map(pair => [(pair.one, pair.other), (pair.other, pair.one)])
  Routes { slow: Set.of(both_ways), extra: given.latency - latency }
}

pub fn Routes.is_slow(self, from: Node, to: Node) -> Bool {
  not @slow.is_empty() and @slow.has((from, to))
}

pub fn Routes.lane(self, from: Node, to: Node) -> Lane {
  lanes_per_node * Int(from) + Int(@is_slow(from, to))
}

test "a route is slow just if its ends were paired, in either order and however often" (
  pairs: List<Pair>,
  from: Node,
  to: Node,
) {
  routes = Routes(10, SlowPairs { pairs: pairs + pairs, latency: 25 })
  expect routes.extra == 15
  expect pairs.all(pair => routes.is_slow(pair.one, pair.other))
  expect pairs.all(pair => routes.is_slow(pair.other, pair.one))
  expect routes.is_slow(from, to)
    == (pairs.has(Pair { one: from, other: to }) or pairs.has(Pair { one: to, other: from }))
}

test "a pair at the usual latency isn't slow" {
  routes = Routes(10, SlowPairs { pairs: [Pair { one: 0, other: 1 }], latency: 10 })
  expect not routes.is_slow(0, 1)
}
