// These tests run the real main on a simulated machine.
import server/scenarios { CommandResult, run_command, start_command, write_file }

const size_source = ".each file\nload r1, [r0 + size]\nreturn r1\n"

fn with_tool(scene: fn()) {
  scenarios.run(main, autostart: false, files: [("size.asm", size_source)], scene)
}

fn refused(message: Str) -> CommandResult {
  CommandResult { exit_code: 2, stderr: "roam: {message}\n" }
}

test "assembly and its bytes have the same listing" with scenarios {
  expected = """
    .each file
    at  bytes             instruction           live registers
     0  3010010000000000  load r1, [r0 + size]  r0
     1  f000000001000000  return r1             r1

    """
  with_tool(() => {
    expect run_command("show size.asm") == CommandResult { stdout: expected }
    expect run_command("assemble size.asm -o size.bin") == CommandResult {}
    expect run_command("show size.bin") == CommandResult { stdout: expected }
  })
}

test "a program that can't be read is refused with the reason" with scenarios {
  with_tool(() => {
    write_file("typo.asm", ".each file\nretrun 0\n")
    write_file("zero.bin", concat([[u8(0xff)], "roam", [u8(0), 1], [u8(0); 9]]))
    expect run_command("show x") == refused("x: no such file or folder")
    expect run_command("show typo.asm")
      == refused("typo.asm:2: expected an instruction, but found 'retrun'")
    expect run_command("show zero.bin")
      == refused("zero.bin: instruction 0: these bytes aren't an instruction")
  })
}

test "assembling never overwrites the source, and says if it can't save" with scenarios {
  with_tool(() => {
    expect run_command("assemble size.asm -o ./size.asm")
      == refused("--out would overwrite the program")
    expect run_command("assemble size.asm -o no/folder").exit_code == 3
  })
}

test "a reader that goes away ends the tool with 141" with scenarios {
  with_tool(() => {
    process = start_command("show size.asm")
    process.close_output()
    expect process.wait_for_exit(1m) == 141
  })
}
