// How the command reads, lists and saves a program.
import codec
import server/scenarios { CommandResult, read_file_bytes, run_command, start_command, write_file }
import ../main { printed, refused, with_tool }

test "assembly and its bytes have the same listing" with scenarios {
  expected = """
    .each file
    at  bytes             instruction           live registers
     0  3010010000000000  load r1, [r0 + size]  r0
     1  f000000001000000  return r1             r1

    """
  with_tool(() => {
    expect run_command("show size.asm") == printed(expected)
    expect run_command("assemble size.asm -o size.bin") == CommandResult {}
    expect run_command("show size.bin") == printed(expected)
  })
}

test "a program is saved as its header and its instructions, which can be shown and run"
    with scenarios {
  source = """
    .each file
    load r1-r2, [r0 + size]
    set r3, -7
    load r0, [r0 + parent]
    jeq r0, 0, 8
    tally [r0 + total], r1
    xor r3, r3, r1
    shl r3, r3, 1
    jump 2
    jge r3, r2, 10
    return -1
    return r3
    """
  listing = """
    .each file
    at  bytes             instruction              live registers
     0  3010020000000000  load r1-r2, [r0 + size]  r0
     1  10300000f9ffffff  set r3, -7               r0 r1 r2
     2  3000010003000000  load r0, [r0 + parent]   r0 r1 r2 r3
     3  6000080000000000  jeq r0, 0, 8             r0 r1 r2 r3
     4  4110000004000000  tally [r0 + total], r1   r0 r1 r2 r3
     5  a533000001000000  xor r3, r3, r1           r0 r1 r2 r3
     6  2633000001000000  shl r3, r3, 1            r0 r1 r2 r3
     7  5000020000000000  jump 2                   r0 r1 r2 r3
     8  e3300a0002000000  jge r3, r2, 10           r2 r3
     9  70000000ffffffff  return -1
    10  f000000003000000  return r3                r3

    """
  expected = """
    5 threads, one for each file in a catalog of 9 entries
    5 at a time, on 3 nodes with 16 slots each

    Traffic
    layout     strategy  migrations  bytes carried  fetches  writes  all bytes  cycles
    striped    migrate           13            450        0       9        714     542
    striped    fetch              0              0       14       6        624     709
    scattered  migrate           10            324        0       6        516     537
    scattered  fetch              0              0       15       7        680     933
    blocked    migrate            7            246        0       5        414     411
    blocked    fetch              0              0        9       5        424     678
    folders    migrate            9            258        0       4        402     539
    folders    fetch              0              0       15       5        640     937
    subtrees   migrate            6            204        0       4        348     380
    subtrees   fetch              0              0        8       4        368     678

    Migrating against fetching (below 1, migrating wins)
    layout     bytes  cycles
    striped     1.14    0.76
    scattered   0.76    0.58
    blocked     0.98    0.61
    folders     0.63    0.58
    subtrees    0.95    0.56

    No thread lost a cycle waiting for a slot.

    Loads that most often send a thread straight back where it came from
    layout     load                       migrations  bounces  share
    striped    2: load r0, [r0 + parent]           9        5    56%
    scattered  2: load r0, [r0 + parent]           6        3    50%
    blocked    2: load r0, [r0 + parent]           5        1    20%
    folders    2: load r0, [r0 + parent]           4        3    75%
    subtrees   2: load r0, [r0 + parent]           4        1    25%

    Every run gave the answer -5, and left the same memory.

    """
  with_tool(() => {
    write_file("p.asm", source)
    write_file("files.txt", "4096 .\n30 ./a/x\n4096 ./a\n5 ./a/b/y\n700 ./c/z\n12 ./a/w\n9 ./v\n")
    expect run_command("assemble p.asm -o p.bin") == CommandResult {}

    // The header is followed by the listing's column of bytes.
    saved = read_file_bytes("p.bin") else panic("p.bin wasn't saved")
    instructions = listing.lines()[2..].map(line => line.words().list()[1])
    expect saved.size == 96 and codec.hex(saved) == "ff726f616d000101" + instructions.join("")
    expect run_command("show p.bin") == printed(listing)
    expect run_command("run p.bin --catalog files.txt --nodes 3 --seed 5") == printed(expected)
  })
}

test "a program that can't be read is refused with the reason" with scenarios {
  with_tool(() => {
    write_file("typo.asm", ".each file\nretrun 0\n")
    write_file("zero.bin", concat([[u8(0xff)], "roam", [u8(0), 1], [u8(0); 9]]))
    expect run_command("show x") == refused("x: no such file or folder")
    expect run_command("show typo.asm")
      == refused("typo.asm:2: expected an instruction, but found 'retrun'")
    expect run_command("show zero.bin")
      == refused("zero.bin: instruction 0: these bytes aren't an instruction")
  })
}

test "a target with a sign is refused in every kind of jump" with scenarios {
  jump = each("jump", "jeq r1, 1,", "jne r1, 1,", "jlt r1, 1,", "jge r1, -1,")
  with_tool(() => {
    for target in ["+3", "+0", "-0", "-1", "+ 3", "+end"] {
      source = ".each entry\nset r1, 1\n{jump} {target}\nset r1, 2\nreturn r1\nend: return 9\n"
      write_file("p.asm", source)
      for command in ["run p.asm --entries 2", "show p.asm", "assemble p.asm -o p.bin"] {
        expect run_command(command)
          == refused("p.asm:3: expected a label or an index with no sign, but found '{target}'")
      }
    }
  })
}

test "assembling never overwrites the source, and says if it can't save" with scenarios {
  with_tool(() => {
    expect run_command("assemble size.asm -o ./size.asm")
      == refused("--out would overwrite the program")
    expect run_command("assemble size.asm -o no/folder").exit_code == 3
  })
}

test "a reader that goes away ends the tool with 141" with scenarios {
  with_tool(() => {
    process = start_command("show size.asm")
    process.close_output()
    expect process.wait_for_exit(1m) == 141
  })
}
