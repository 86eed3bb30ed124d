// Programs as text. README.md describes the syntax.
import ./instruction { Condition, Instruction, Location, Operand, Operator, Position }
import ./instruction { Register, Span, Update }
import ./program { Program, Subject }
import ./record { Field }

// `line` is none if the mistake is in the program as a whole.
pub data Mistake { line: Size?, message: Text }

type BadLine { message: Text }

// An instruction's text, without its label or comment.
type Statement { line: Size, text: Str }
type Labels = Map<Text, Size>

pub fn assemble(source: Str) -> Program {
  var subject: Subject? = none, labels = Labels(), statements = List<Statement>()
  for index, whole_line in source.lines() {
    line = index + 1
    {
      var text = whole_line.cut(';').0.trim()
      if text.cut(':') is (label, some(rest)) {
        add_label(edit labels, label.trim(), statements.size)
        text = rest.trim()
      }

      if text.starts_with(".") {
        if subject is not none { fail BadLine { message: "there's already an .each line" } }
        subject = parse_subject(text)
      } else if not text.is_empty() {
        statements.push(Statement { line, text })
      }
    } catch e {
      fail Mistake { line, message: e.message }
    }
  }

  instructions = statements.map(statement => {
    parse_instruction(statement.text, labels) catch e {
      fail Mistake { line: statement.line, message: e.message }
    }
  })

  chosen = subject else fail Mistake { line: none, message: "the program has no .each line" }
  Program(chosen, instructions) catch e {
    fail Mistake { line: e.at.map(at => statements[at].line), message: e.flaw.message }
  }
}

fn expected(wanted: Str, found: Str) -> BadLine {
  BadLine { message: "expected {wanted}, but found '{found}'" }
}

const name_characters = ascii_set_where(c => c is 'a'..='z' | 'A'..='Z' | '0'..='9' | '_')

fn add_label(edit labels: Labels, name: Str, position: Size) {
  if name.is_empty() or name[0].is_digit() or name.skip(0, name_characters) < name.size {
    fail expected("a name for the label", name)
  }

  if labels.has(name) { fail BadLine { message: "there's already a label '{name}'" } }
  labels[name] = position
}

fn parse_subject(text: Str) -> Subject {
  if text.words().list() is [".each", name] and Subject.from_name(name) is some(subject) {
    return subject
  }

  fail expected(".each entry, .each file or .each folder", text)
}

fn parse_instruction(text: Str, labels: Labels) -> Instruction {
  mnemonic = text.words().first() else panic("a statement isn't blank")
  operands = text[mnemonic.size..].split(',').map(operand => operand.trim())
  if Operator.all.first_where(operator => operator.mnemonic == mnemonic) is some(operator) {
    [to, left, right] = operands else fail expected("{mnemonic} REGISTER, REGISTER, VALUE", text)
    return :compute(operator, parse_register(to), parse_register(left), parse_operand(right))
  }

  if Condition.all.first_where(condition => condition.mnemonic == mnemonic) is some(condition) {
    [left, right, to] = operands else fail expected("{mnemonic} REGISTER, VALUE, LABEL", text)
    return :branch(condition, parse_register(left), parse_operand(right), parse_target(to, labels))
  }

  if Update.all.first_where(update => update.mnemonic == mnemonic) is some(update) {
    [to, value] = operands else fail expected("{mnemonic} [ADDRESS], REGISTER", text)
    return :write(update, parse_location(to), parse_register(value))
  }

  match (mnemonic, operands[..]) {
    ("set", [to, value]) => :set(parse_register(to), parse_operand(value))
    ("set", _) => fail expected("set REGISTER, VALUE", text)
    ("load", [to, from]) => :load(parse_span(to), parse_location(from))
    ("load", _) => fail expected("load REGISTERS, [ADDRESS]", text)
    ("jump", [target]) => :jump(parse_target(target, labels))
    ("jump", _) => fail expected("jump LABEL", text)
    ("return", [value]) => :finish(parse_operand(value))
    ("return", _) => fail expected("return VALUE", text)
    else => fail expected("an instruction", mnemonic)
  }
}

fn parse_register(text: Str) -> Register {
  if text.strip_prefix("r") is some(digits) and digits.to_u64() is some(number) {
    if Register.of(number) is some(register) { return register }
  }

  fail expected("a register from r0 to r15", text)
}

// Reads one register, or several as in r2-r4.
fn parse_span(text: Str) -> Span {
  (low, high) = text.cut('-')
  first = parse_register(low.trim())
  last = parse_register((high else low).trim())
  if last < first { fail expected("the lower register first", text) }
  Span { first, count: last - first + 1 }
}

// A field's name stands for its offset in a record.
fn parse_number(text: Str) -> i32 {
  if Field.from_name(text) is some(field) { return i32(Int(field)) }
  if text.to_int() is some(number) and i32.of(number) is some(small) { return small }
  fail expected("a field's name or a signed 32-bit number", text)
}

fn parse_operand(text: Str) -> Operand {
  if text.starts_with("r") { :register(parse_register(text)) } else { :number(parse_number(text)) }
}

fn parse_location(text: Str) -> Location {
  if text.strip_prefix("[") is some(rest) and rest.strip_suffix("]") is some(inside) {
    (base, offset) = inside.cut('+')
    return Location {
      base: parse_register(base.trim()),
      offset: parse_number((offset else "0").trim()),
    }
  }

  fail expected("an address such as [r1 + next]", text)
}

// A target is a label, or an instruction's index as a listing shows it. A sign would make it look
// like a distance from the jump.
fn parse_target(text: Str, labels: Labels) -> Position {
  if text.get(0) is some('+' | '-') { fail expected("a label or an index with no sign", text) }
  index =
    labels.get(text) else text.parse_digits(10) else fail expected("a label that's defined", text)
  Position.of(index) else fail expected("a target inside the program", text)
}

pub fn instruction_text(step: Instruction) -> Text {
  match step {
    :set(to, value) => "set r{to}, {operand_text(value)}"
    :compute(operator, to, left, right) =>
      "{operator.mnemonic} r{to}, r{left}, {operand_text(right)}"
    :load(to, from) => "load {span_text(to)}, {location_text(from)}"
    :write(update, to, value) => "{update.mnemonic} {location_text(to)}, r{value}"
    :jump(target) => "jump {target}"
    :branch(condition, left, right, target) =>
      "{condition.mnemonic} r{left}, {operand_text(right)}, {target}"
    :finish(value) => "return {operand_text(value)}"
  }
}

fn operand_text(operand: Operand) -> Text {
  match operand {
    :register(register) => "r{register}"
    :number(number) => "{number}"
  }
}

fn span_text(span: Span) -> Text {
  if span.count == 1 { "r{span.first}" } else { "r{span.first}-r{span.first + span.count - 1}" }
}

fn location_text(location: Location) -> Text {
  match Field.all.get(location.offset) {
    some(field) => "[r{location.base} + {field.name}]"
    none => "[r{location.base} + {location.offset}]"
  }
}
