// A program that has been checked, and the file that holds it as bytes.
import ./instruction { Instruction, Position }
import ./registers { Registers }

pub const max_instructions = 1 << 16  // A program counter has two bytes.

// The first byte can't begin UTF-8 text, so assembly is never taken for a byte program.
const magic: [u8; 7] = [0xff, 'r', 'o', 'a', 'm', 0, 1]
const header_size = 8

// The machine runs one thread for each catalog entry of this kind.
pub type Subject = entry | file | folder

pub type Program { pub readonly subject: Subject, pub readonly instructions: List<Instruction> }
  // No thread can run off the program.
  claim 1 <= @instructions.size <= max_instructions
  claim every at, step in @instructions { stays_inside(step, at, @instructions.size) }

pub table Flaw | message: Str {
  empty        | "the program has no instructions"
  too_long     | "a program can have at most 65,536 instructions"
  runs_off     | "a thread could run past the end of the program"
  bad_header   | "this isn't a byte program of this version"
  cut_short    | "the file ends in the middle of an instruction"
  undefined    | "these bytes aren't an instruction"
}

// `at` is the index of the instruction at fault, if there is one.
pub data Invalid { flaw: Flaw, at: Size? = none }

fn stays_inside(step: Instruction, at: Size, size: Size) -> Bool {
  match step {
    :finish(_) => true
    :jump(target) => target < size
    :branch(_, _, _, target) => target < size and at + 1 < size
    :set(_, _) | :compute(_, _, _, _) | :load(_, _) | :write(_, _, _) => at + 1 < size
  }
}

pub fn Program.new(subject: Subject, take instructions: List<Instruction>) -> Program {
  if instructions.is_empty() { fail Invalid { flaw: :empty } }
  if instructions.size > max_instructions { fail Invalid { flaw: :too_long } }
  for at, step in instructions {
    if not stays_inside(step, at, instructions.size) { fail Invalid { flaw: :runs_off, at } }
  }

  Program { subject, instructions }
}

pub fn Program.encode(self) -> List<u8> {
  var bytes = List<u8>()
  bytes.extend(magic)
  bytes.push(u8(Int(@subject)))
  for step in @instructions { bytes.extend(step.encode()) }
  bytes
}

pub fn is_byte_program(bytes: [u8]) -> Bool { bytes.first() == magic[0] }

pub fn decode(bytes: [u8]) -> Program {
  claim never panics

  if bytes.size < header_size or not bytes.starts_with(magic) { fail Invalid { flaw: :bad_header } }
  subject = Subject.all.get(bytes[magic.size]) else fail Invalid { flaw: :bad_header }
  body = bytes[header_size..]
  if body.size % 8 != 0 { fail Invalid { flaw: :cut_short } }

  var instructions = List<Instruction>()
  for at in 0..body.size / 8 {
    var encoded = [u8(0); 8]
    encoded.copy_from(body[8 * at..8 * at + 8])
    instructions.push(instruction.decode(encoded) else fail Invalid { flaw: :undefined, at })
  }

  Program(subject, instructions)
}

// Says what `stays_inside` is for without using it, so that a slip there can't go unnoticed.
// Nothing calls it.
pub fn threads_stay_inside(program: Program, at: Position, before: Registers) -> Bool {
  require at < program.instructions.size
  claim never panics
  claim result

  var values = before
  match registers.execute(edit values, program.instructions[at], at) {
    :go_to(position) => position < program.instructions.size
    :read(_, _) | :write(_, _, _) => Int(at) + 1 < program.instructions.size
    :finish(_) => true
  }
}
