import ./liveness

const counting: Registers = [0, 10, 20, 30, 40, 50, 60, 70, 80, 90, 100, 110, 120, 130, 140, 150]

test "only the live registers are packed" {
  packed = pack(counting, 0b1000_0000_0000_1010)
  expect packed.words[..packed.count] == [10, 30, 150]
}

test "live registers arrive unchanged, and the others as 0" (
  registers: Registers,
  live: RegisterSet,
) {
  arrived = unpack(pack(registers, live), live)
  for register in 0..register_count {
    expect arrived[register]
      == if liveness.has(live, u8(register)) { registers[register] } else { 0 }
  }
}

test "all sixteen registers can travel" {
  expect unpack(pack(counting, 0xffff), 0xffff) == counting
}

test "arithmetic changes its register and goes on" {
  var registers = counting
  expect execute(edit registers, :compute(:subtract, 0, 3, :register(1)), 4) == :go_to(5)
  expect execute(edit registers, :set(1, :number(-1)), 5) == :go_to(6)
  expect registers[..3] == [20, -1, 20]
}

test "the other instructions leave the registers alone, and say what they need" {
  var registers = counting
  location = Location { base: 2, offset: -3 }
  span = Span { first: 2, count: 2 }
  expect execute(edit registers, :load(span, location), 0) == :read(span, 17)
  expect execute(edit registers, :write(:increase, location, 5), 0) == :write(:increase, 17, 50)
  expect execute(edit registers, :branch(:less, 1, :number(11), 9), 0) == :go_to(9)
  expect execute(edit registers, :branch(:less, 1, :number(10), 9), 0) == :go_to(1)
  expect execute(edit registers, :jump(7), 0) == :go_to(7)
  expect execute(edit registers, :finish(:register(4)), 0) == :finish(40)
  expect registers == counting
}

test "a load fills just its span" {
  var registers = counting
  fill(edit registers, Span { first: 1, count: 2 }, [7, 8])
  expect registers[..4] == [0, 7, 8, 30]
}
