const finish: Instruction = :finish(:number(0))

test "a program that could run off its end is refused" {
  expect Program(:file, []) fails Invalid { flaw: :empty, .. }
  expect Program(:file, [finish, :set(1, :number(1))]) fails Invalid {
    flaw: :runs_off,
    at: some(1),
  }

  expect Program(:file, [:jump(2), finish]) fails Invalid { flaw: :runs_off, at: some(0) }
  expect Program(:file, [:branch(:less, 0, :number(0), 0)]) fails Invalid { flaw: :runs_off, .. }
  expect Program(:file, [:jump(0)]).instructions.size == 1
}

test "the program counter's width limits a program's size" {
  expect Program(:file, List.filled(65_536, finish)).instructions.size == 65_536
  expect Program(:file, List.filled(65_537, finish)) fails Invalid { flaw: :too_long, .. }
}

test "a program reads back from its bytes" (subject: Subject, steps: List<Instruction>) {
  program = Program(subject, steps + [finish]) catch _ { return }
  expect is_byte_program(program.encode())
  expect decode(program.encode()) == program
}

test "a damaged file is refused, or else is exactly another program" (at: u8, byte: u8?) {
  var bytes = Program(:folder, [:branch(:less, 3, :register(2), 1), finish]).encode()
  index = Int(at) % bytes.size
  if byte is some(value) { bytes[index] = value } else { bytes.truncate(index) }
  program = decode(bytes) catch _ { return }
  expect program.encode() == bytes
}

test "a damaged file's flaw is named" {
  bytes = Program(:folder, [finish]).encode()
  expect decode(bytes[..5]) fails Invalid { flaw: :bad_header, .. }
  expect decode(bytes[..15]) fails Invalid { flaw: :cut_short, .. }
  expect decode(concat([bytes, [u8(0); 8]])) fails Invalid { flaw: :undefined, at: some(1) }
}
