// A thread, and where it is. Only this module can move one.
import ./instruction { Position, Span, register_count }
import ./layout { Node }
import ./liveness { RegisterSet }
import ./record { Entry, address_of }
import ./registers { Packed, Registers }

pub type Place = at(Node) | in_transit(Packed) | ended

pub type Thread {
  pub readonly entry: Entry,  // The entry that it was started for.
  pub readonly place: Place,
  pub readonly came_from: Node? = none,  // The node that it last left.
  pub position: Position = 0,
  pub registers: Registers,
}

// A thread starts with its entry's address in r0, and 0 in the other registers.
pub fn Thread.new(entry: Entry, node: Node) -> Thread {
  var registers = [0; register_count]
  registers[0] = address_of(entry)
  Thread { entry, place: :at(node), registers }
}

pub fn Thread.is_at(self, node: Node) -> Bool { @place is :at(here) and here == node }

pub fn Thread.finish_load(edit self, to: Span, words: [Int]) {
  registers.fill(edit @registers, to, words)
  @position += 1
}

pub fn Thread.depart(edit self, from: Node, live: RegisterSet) {
  require @is_at(from)

  @place = :in_transit(registers.pack(@registers, live))
  @came_from = from
}

pub fn Thread.arrive(edit self, node: Node, live: RegisterSet) {
  :in_transit(packed) = @place else panic("a thread arrived without having left")
  @registers = registers.unpack(packed, live)
  @place = :at(node)
}

pub fn Thread.end(edit self, node: Node) {
  require @is_at(node)

  @place = :ended
}

test "a thread is at no node between leaving and arriving, and takes only its live registers" {
  var thread = Thread(entry: 4, node: 1)
  thread.registers[3] = 33
  thread.depart(1, 0b1000)
  expect not thread.is_at(1) and not thread.is_at(2)
  thread.arrive(2, 0b1000)
  expect thread.is_at(2) and thread.registers[..4] == [0, 0, 0, 33]
}
