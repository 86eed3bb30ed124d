// A program as a table of its bytes, its instructions and their live registers.
import codec
import unicode
import ./assembly
import ./liveness
import ./program { Program }

pub fn listing(program: Program) -> Text {
  live = liveness.live_registers(program)
  var rows: List<List<Text>> = [["at", "bytes", "instruction", "live registers"]]
  for at, step in program.instructions {
    registers = liveness.members(live[at]).map(register => "r{register}").join(" ")
    rows.push(["{at}", codec.hex(step.encode()), assembly.instruction_text(step), registers])
  }

  ".each {program.subject.name}\n" + unicode.format_table(rows, [:right, :left, :left, :left])
}
