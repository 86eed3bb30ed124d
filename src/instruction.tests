test "an instruction's bytes are laid out as documented" {
  load: Instruction = :load(Span { first: 2, count: 3 }, Location { base: 1, offset: -2 })
  expect load.encode() == [0x30, 0x21, 3, 0, 0xfe, 0xff, 0xff, 0xff]
  expect Instruction.branch(:less, 4, :register(5), 258).encode() == [0xe2, 0x40, 2, 1, 5, 0, 0, 0]
}

test "every instruction reads back from its bytes" (instruction: Instruction) {
  expect decode(instruction.encode()) == instruction
}

test "bytes that aren't an instruction are refused" {
  expect decode([0; 8]) is none
  expect decode([0x28, 0, 0, 0, 0, 0, 0, 0]) is none     // There's no ninth operator.
  expect decode([0x90, 0, 0, 0, 16, 0, 0, 0]) is none    // There's no r16.
  expect decode([0x30, 0xf0, 2, 0, 0, 0, 0, 0]) is none  // The load would fill r15 and r16.
  expect decode([0x50, 1, 0, 0, 0, 0, 0, 0]) is none     // A jump has no registers.
}

test "each operator gives its answer" {
  expect Operator.all.map(operator => operator.apply(-12, 2))
    == [-10, -14, -24, 0, -10, -10, -48, -3]
  expect Operator.bit_or.apply(6, 3) == 7 and Operator.bit_xor.apply(6, 3) == 5
  expect Operator.add.apply(Int.max_value(), 1) == Int.min_value()
  expect Operator.shift_left.apply(1, 65) == 2
}

test "conditions compare signed words" {
  expect Condition.all.map(condition => condition.holds(-1, 0)) == [false, true, true, false]
  expect Condition.all.map(condition => condition.holds(3, 3)) == [true, false, false, true]
}

test "a shift uses all six low bits of its distance" {
  expect Operator.shift_left.apply(3, each(40, 64 + 40)) == 3 << 40
  expect Operator.shift_right.apply(-(3 << 40), each(40, 64 + 40)) == -3
}
