// How the command reads, lists and saves a program.
import server/scenarios { CommandResult, run_command, start_command, write_file }
import ../main { printed, refused, with_tool }

test "assembly and its bytes have the same listing" with scenarios {
  expected = """
    .each file
    at  bytes             instruction           live registers
     0  3010010000000000  load r1, [r0 + size]  r0
     1  f000000001000000  return r1             r1

    """
  with_tool(() => {
    expect run_command("show size.asm") == printed(expected)
    expect run_command("assemble size.asm -o size.bin") == CommandResult {}
    expect run_command("show size.bin") == printed(expected)
  })
}

test "a program that can't be read is refused with the reason" with scenarios {
  with_tool(() => {
    write_file("typo.asm", ".each file\nretrun 0\n")
    write_file("zero.bin", concat([[u8(0xff)], "roam", [u8(0), 1], [u8(0); 9]]))
    expect run_command("show x") == refused("x: no such file or folder")
    expect run_command("show typo.asm")
      == refused("typo.asm:2: expected an instruction, but found 'retrun'")
    expect run_command("show zero.bin")
      == refused("zero.bin: instruction 0: these bytes aren't an instruction")
  })
}

test "a target with a sign is refused in every kind of jump" with scenarios {
  jump = each("jump", "jeq r1, 1,", "jne r1, 1,", "jlt r1, 1,", "jge r1, -1,")
  with_tool(() => {
    for target in ["+3", "+0", "-0", "-1", "+ 3", "+end"] {
      source = ".each entry\nset r1, 1\n{jump} {target}\nset r1, 2\nreturn r1\nend: return 9\n"
      write_file("p.asm", source)
      for command in ["run p.asm --entries 2", "show p.asm", "assemble p.asm -o p.bin"] {
        expect run_command(command)
          == refused("p.asm:3: expected a label or an index with no sign, but found '{target}'")
      }
    }
  })
}

test "assembling never overwrites the source, and says if it can't save" with scenarios {
  with_tool(() => {
    expect run_command("assemble size.asm -o ./size.asm")
      == refused("--out would overwrite the program")
    expect run_command("assemble size.asm -o no/folder").exit_code == 3
  })
}

test "a reader that goes away ends the tool with 141" with scenarios {
  with_tool(() => {
    process = start_command("show size.asm")
    process.close_output()
    expect process.wait_for_exit(1m) == 141
  })
}
