// The command line: reads the files that it names, and writes the answer.
import cli
import io
import system
import ./assembly
import ./listing
import ./program { Program }

// Emulates a machine whose threads move to the data that they read.
type Command =
  | show(program: cli.File)              // list a program's bytes and live registers
  | assemble(program: cli.File, Output)  // save a program as bytes

data Output {
  out: cli.File,  // where to save it
}

Command is cli.Cli
Output is cli.Cli { out as "-o --out" }

// The ways that a command can fail. Each one holds the message for the user.
type Failure = bad_input(Text) | write_failed(Text)

// Reads either assembly or a byte program.
fn read_program(file: cli.File) -> Program {
  bytes = io.read(file.path()) catch e { fail Failure.bad_input("{e.unquoted()}") }
  if program.is_byte_program(bytes) {
    return program.decode(bytes) catch e {
      place = e.at.map(at => "instruction {at}: ") else ""
      fail Failure.bad_input("{file}: {place}{e.flaw.message}")
    }
  }

  assembly.assemble(bytes.utf8_lossy()) catch e {
    place = e.line.map(line => ":{line}") else ""
    fail Failure.bad_input("{file}{place}: {e.message}")
  }
}

fn print(text: Str) {
  io.with_stdout(add => add(text)) catch e {
    fail Failure.write_failed("the output is incomplete: {e.text()}")
  }
}

fn save_bytes(source: cli.File, out: cli.File) {
  bytes = read_program(source).encode()
  {
    if io.is_same_file(source.path(), out.path()) {
      fail Failure.bad_input("--out would overwrite the program")
    }

    io.save(out.path(), bytes)
  } catch io.Error(e) {
    fail Failure.write_failed("{e.unquoted()}")
  }
}

fn perform(command: Command) {
  match command {
    :show(file) => print(listing.listing(read_program(file)))
    :assemble(file, output) => save_bytes(file, output.out)
  }
}

// Prints the message on standard error, with any control characters escaped, and returns the code.
fn report_error(exit_code: u8, message: Str) -> u8 {
  io.report(exit_code, "roam: {system.unquoted_line(message)}")
}

fn main() -> u8 {
  command = cli.read<Command>("roam") catch e { return cli.report(e) }
  perform(command) catch failure {
    return match failure {
      :bad_input(message) => report_error(2, message)
      :write_failed(message) => report_error(3, message)
    }
  }

  0
}
