// The machine's instruction set, and the eight bytes that encode each instruction.

pub const register_count = 16

pub type Register = u8 where it < register_count
pub type Position = u16  // An instruction's index in its program.
pub type WordCount = u8 where 1 <= it <= register_count

pub type Operand = register(Register) | number(i32)

// The word whose address is a register's value plus an offset.
pub data Location { base: Register, offset: i32 }

// Consecutive registers, which one load fills.
pub data Span { first: Register, count: WordCount } where first + count <= register_count

pub table Operator | mnemonic: Str {
  add              | "add"
  subtract         | "sub"
  multiply         | "mul"
  bit_and          | "and"
  bit_or           | "or"
  bit_xor          | "xor"
  shift_left       | "shl"
  shift_right      | "shr"
}

pub table Condition | mnemonic: Str {
  equal             | "jeq"
  unequal           | "jne"
  less              | "jlt"
  at_least          | "jge"
}

// Neither kind of write needs an answer, so either can travel as a message.
pub table Update | mnemonic: Str {
  replace        | "store"
  increase       | "tally"
}

pub type Instruction =
  | set(to: Register, value: Operand)
  | compute(operator: Operator, to: Register, left: Register, right: Operand)
  | load(to: Span, from: Location)
  | write(update: Update, to: Location, value: Register)
  | jump(target: Position)
  | branch(condition: Condition, left: Register, right: Operand, target: Position)
  | finish(value: Operand)

// Words are signed, and arithmetic wraps. A shift uses the low six bits of its distance.
pub fn Operator.apply(self, left: Int, right: Int) -> Int {
  match self {
    :add => left +% right
    :subtract => left -% right
    :multiply => left *% right
    :bit_and => left & right
    :bit_or => left | right
    :bit_xor => left ^ right
    :shift_left => left <<% (right & 63)
    :shift_right => left >> (right & 63)
  }
}

pub fn Condition.holds(self, left: Int, right: Int) -> Bool {
  match self {
    :equal => left == right
    :unequal => left != right
    :less => left < right
    :at_least => left >= right
  }
}

pub type Encoded = [u8; 8]

// The parts of an encoded instruction. Those that it doesn't use are zero.
data Fields {
  kind: u8,                       // byte 0, bits 4 to 6
  variety: u8 = 0,                // byte 0, bits 0 to 3
  first: Register = 0,            // byte 1, bits 4 to 7
  second: Register = 0,           // byte 1, bits 0 to 3
  short: u16 = 0,                 // bytes 2 and 3
  operand: Operand = :number(0),  // bytes 4 to 7. Bit 7 of byte 0 is set if it's a register.
} where kind < 8 and variety < 16

fn Instruction.fields(self) -> Fields {
  match self {
    :set(to, value) => Fields { kind: 1, first: to, operand: value }
    :compute(operator, to, left, right) => Fields {
      kind: 2,
      variety: u8(Int(operator)),
      first: to,
      second: left,
      operand: right,
    }
    :load(to, from) => Fields {
      kind: 3,
      first: to.first,
      second: from.base,
      short: to.count,
      operand: :number(from.offset),
    }
    :write(update, to, value) => Fields {
      kind: 4,
      variety: u8(Int(update)),
      first: value,
      second: to.base,
      operand: :number(to.offset),
    }
    :jump(target) => Fields { kind: 5, short: target }
    :branch(condition, left, right, target) => Fields {
      kind: 6,
      variety: u8(Int(condition)),
      first: left,
      short: target,
      operand: right,
    }
    :finish(value) => Fields { kind: 7, operand: value }
  }
}

fn Fields.instruction(self) -> Instruction? {
  match (@kind, @operand) {
    (1, value) => :set(@first, value)
    (2, right) => :compute(try Operator.all.get(@variety), @first, @second, right)
    (3, :number(offset)) if 1 <= @short <= register_count - @first =>
      :load(Span { first: @first, count: u8(@short) }, Location { base: @second, offset })
    (4, :number(offset)) =>
      :write(try Update.all.get(@variety), Location { base: @second, offset }, @first)
    (5, _) => :jump(@short)
    (6, right) => :branch(try Condition.all.get(@variety), @first, right, @short)
    (7, value) => :finish(value)
    else => none
  }
}

fn Fields.bytes(self) -> Encoded {
  (flag, number) = match @operand {
    :register(register) => (u8(0x80), u32(register))
    :number(value) => (u8(0), u32.wrap(value))
  }

  short = @short.le_bytes()
  long = number.le_bytes()
  opcode = flag | (@kind << 4) | @variety
  [opcode, (@first << 4) | @second, short[0], short[1], long[0], long[1], long[2], long[3]]
}

fn Fields.read(bytes: Encoded) -> Fields? {
  number = bytes.load_le32(4)
  Fields {
    kind: (bytes[0] >> 4) & 7,
    variety: bytes[0] & 15,
    first: bytes[1] >> 4,
    second: bytes[1] & 15,
    short: bytes.load_le16(2),
    operand: if bytes[0] >= 0x80 {
      :register(try Register.of(number))
    } else {
      :number(i32.wrap(number))
    },
  }
}

pub fn Instruction.encode(self) -> Encoded { @fields().bytes() }

// Returns none unless these are exactly the bytes of some instruction.
pub fn decode(bytes: Encoded) -> Instruction? {
  claim never panics
  claim if result is some(instruction) { instruction.encode() == bytes }

  instruction = try (try Fields.read(bytes)).instruction()
  if instruction.encode() == bytes { instruction } else { none }
}

pub proof fn decoding_undoes_encoding(instruction: Instruction) {
  claim decode(instruction.encode()) == instruction
}
