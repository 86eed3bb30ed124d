import ./assembly

fn live_in(source: Str) -> List<List<Register>> {
  live_registers(assembly.assemble(".each file\n{source}")).map(set => members(set))
}

test "a register is live from where it's written to where it's last read" {
  expect live_in("set r1, 5\nload r2, [r0]\nadd r3, r1, r2\nreturn r3")
    == [[0], [0, 1], [1, 2], [3]]
}

test "a load overwrites all of its span, and a write reads both of its registers" {
  expect live_in("load r14-r15, [r14]\nstore [r15], r14\ntally [r13], r1\nreturn 0")
    == [[1, 13, 14], [1, 13, 14, 15], [1, 13], []]
}

test "a register that only the next pass of a loop reads stays live" {
  source = """
    again: jeq r1, r5, done
           load r1, [r1 + next]
           jump again
    done:  return r2
    """
  expect live_in(source) == [[1, 2, 5], [1, 2, 5], [1, 2, 5], [2]]
}

test "code that's jumped over keeps nothing live" {
  expect live_in("jump 2\nreturn r7\nreturn 0") == [[], [7], []]
}
