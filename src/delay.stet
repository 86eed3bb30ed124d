// A queue in which every item takes the same number of cycles, so none can overtake another.

pub type Cycle = Int
pub type Latency = Int where 1 <= it <= 1_000_000

pub type Delay<T> { pub readonly latency: Latency, pub readonly items: Deque<(Cycle, T)> }

pub fn new<T>(latency: Latency) -> Delay<T> { Delay { latency, items: Deque() } }

pub fn Delay.push(edit self, now: Cycle, take item: T) { @items.push_back((now + @latency, item)) }

// Returns the cycle in which the next item comes out.
pub fn Delay.next_due(self) -> Cycle? { (try @items.first()).0 }

pub fn Delay.pop_due(edit self, now: Cycle) -> T? {
  if (try @next_due()) > now { return none }
  (try @items.pop_front()).1
}

pub fn earlier(one: Cycle?, other: Cycle?) -> Cycle? {
  match (one, other) {
    (some(first), some(second)) => min(first, second)
    else => one else other
  }
}

test "items come out in order, each after the latency" {
  var delay = new<Char>(3)
  delay.push(0, 'a')
  delay.push(0, 'b')
  delay.push(1, 'c')
  expect delay.pop_due(2) is none and delay.next_due() == 3
  expect delay.pop_due(3) == 'a' and delay.pop_due(3) == 'b' and delay.pop_due(3) is none
  expect delay.pop_due(4) == 'c' and delay.next_due() is none
}
