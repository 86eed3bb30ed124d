const sample = """
  ; Adds up a folder's entries.
  .each folder
          load r1, [r0 + child]
  again:  load r2-r3, [r1]  ; the size and the next link
          add\tr4, r4, r2
          set r1, r3
          jne r1, 0, again
          tally [r0 + -1], r4
  done:
          return r4
  """

test "labels, comments, field names and register spans are read" {
  assembled = assemble(sample)
  expect assembled.subject == :folder
  expect assembled.instructions == [
    :load(Span { first: 1, count: 1 }, Location { base: 0, offset: 2 }),
    :load(Span { first: 2, count: 2 }, Location { base: 1, offset: 0 }),
    :compute(:add, 4, 4, :register(2)),
    :set(1, :register(3)),
    :branch(:unequal, 1, :number(0), 1),
    :write(:increase, Location { base: 0, offset: -1 }, 4),
    :finish(:register(4)),
  ]
}

test "every instruction reads back from its text" (step: Instruction) {
  expect parse_instruction(instruction_text(step), Labels()) == step
}

fn mistake_in(source: Str) -> Text {
  _ = assemble(source) catch e { return "{e.line else 0}: {e.message}" }
  "none"
}

test "a mistake is reported with its line" {
  for (line, message) in [
    ("hop r1", "expected an instruction, but found 'hop'"),
    ("add r1, r2", "expected add REGISTER, REGISTER, VALUE, but found 'add r1, r2'"),
    ("set r16, 1", "expected a register from r0 to r15, but found 'r16'"),
    (
      "set r1, 2147483648",
      "expected a field's name or a signed 32-bit number, but found '2147483648'",
    ),
    ("load r3-r2, [r0]", "expected the lower register first, but found 'r3-r2'"),
    ("store r0, r1", "expected an address such as [r1 + next], but found 'r0'"),
    ("jump nowhere", "expected a label that's defined, but found 'nowhere'"),
    ("jump -1", "expected a label or an index with no sign, but found '-1'"),
    ("jump 65536", "expected a target inside the program, but found '65536'"),
    ("jump 9", "a thread could run past the end of the program"),
    ("1st: return 0", "expected a name for the label, but found '1st'"),
    ("top: return 0", "there's already a label 'top'"),
    (".each file", "there's already an .each line"),
  ] {
    expect mistake_in(".each file\ntop:\n{line}\nreturn 0") == "3: {message}"
  }
}

test "a program needs a subject and an instruction" {
  expect mistake_in("return 0") == "0: the program has no .each line"
  expect mistake_in(".each file") == "0: the program has no instructions"
  expect mistake_in(".each cat").starts_with("1: expected .each entry")
}

test "damaged text never panics the assembler" (at: u16, inserted: Text, removed: u8) {
  start = Int(at) % sample.size
  end = min(start + Int(removed % 8), sample.size)
  _ = mistake_in("{sample[..start]}{inserted}{sample[end..]}")
}
