# roam: the thread goes to the data

An emulator of a machine on which a thread that reads another node's memory packs its live registers and continues there, while its writes travel as messages. It runs a program over a file catalog under five data layouts, once migrating and once fetching the data instead. It reports migrations, bytes carried, crowded nodes and loads that bounce.

    stet build -o roam
    ./roam run programs/list.asm
    ./roam run programs/usage.asm --layout blocked --nodes 8 --slots 4 --entries 500000
    find . -printf '%s %p\0' | ./roam run programs/largest.asm --catalog - --null
    ./roam assemble programs/list.asm -o list.bin
    ./roam show list.bin

`run` and `show` take assembly or a byte program, and `./roam run --help` lists the machine's settings. The exit code is 1 if a thread faults or a run passes `--max-stall` or `--max-cycles`, 2 for bad input, and 3 if the output can't be written. If several runs fail, the message is that of the first in the report's order.

With `--null`, each line of a catalog ends in a NUL byte, and the last one has to. Without it, lines end in LF or CR LF, so a name can't hold a line feed, and a list that holds a NUL is refused. So is any list that has no lines, or only empty ones.

A run is stopped once its nodes, taken together, have run more than `--max-stall` instructions in a row with no `return` among them. A load that's run again after a migration counts again. The default is 10,000,000, plus 100 for each entry of the catalog. A sound run can reach that, if its threads are long or very many run at once. Raise it then, as in `--max-stall 1000000000`. `--max-cycles` has no default.

When the report says that every run "left the same memory", it has compared 64-bit checksums, and not the words. A difference in one word always shows, but differences in several can cancel out.

Here is what migrating costs as a share of fetching, with the default settings:

| programs/ | What it shows | Layout | Bytes | Cycles |
|-|-|-|-:|-:|
| list.asm | Following a list with two live registers | scattered | 0.67 | 0.58 |
| list.asm | The same, when the list is on one node | folders | 0.08 | 0.16 |
| spread.asm | The same reads, with seven live registers | scattered | 1.67 | 0.65 |
| largest.asm | A load that bounces throws that layout's gain away | folders | 0.78 | 0.58 |
| depth.asm | Every thread climbs to the root, whose node gets crowded | blocked | 0.36 | 1.60 |
| usage.asm | The same, with a write at each step | subtrees | 0.25 | 0.55 |

On four cores, all ten runs of list.asm over 10 million entries take about 8 seconds and 2 GB. One layout over 100 million takes 35 seconds and 11 GB.

## The machine
- **Memory** is 64-bit words. Each catalog entry is a record of six: `size`, `next` (in its folder), `child` (the first), `parent`, and `total` and `spare`, which start at 0. A link is a record's address, or 0. An access that isn't inside one record is a fault.
- **A layout** puts each record on a node. `striped` deals the entries out in turn, and `scattered` hashes them. `folders` keeps each folder's entries together. `blocked` cuts them into equal runs in the order they were made, and `subtrees` does so in depth-first order.
- **A node** runs one instruction a cycle, taking its ready threads in turn. A thread holds a slot until it ends or has left, and one that finds no free slot queues at the node. A load stalls only its own thread.
- **A remote load** moves the thread, or on the fetching machine sends a request and waits for those words. There's no cache.
- **A remote write** is a message on both machines. The thread waits for it to leave the node, but not to arrive.
- **A packet** is a header and its contents: 2 bytes and 8 for each live register for a thread, 8 for a request, 8 a word for a reply, 16 for a write and 8 for a result. Each node sends one at a time, and they arrive in the order they left.
- **A result** goes back to the node where its thread started. Threads start evenly over the nodes, or with `--start local` on their entries' nodes.
- **A thread is finished** when its result is home and all its writes have landed, and only then does another start in its place. That wait holds no slot and sends no bytes. So `--threads 1` gives the answer and the memory of running the threads one after another.
- **A bounce** is a migration straight back to the node that the thread last left.

## Programs
    ; Counts the folders above each file.
    .each file                         ; or folder, or entry
    again:  load r0, [r0 + parent]
            jeq r0, 0, done
            add r1, r1, 1
            jump again
    done:   return r1

One thread runs for each entry of that kind, with the entry's address in r0 and 0 in r1 to r15. The run's answer is the sum of what they return. A VALUE is a register, a field's name or a signed 32-bit number. Arithmetic is signed and wraps.

| Kind | Instruction | What it does |
|-|-|-|
| 1 | `set rA, VALUE` | |
| 2 | `add sub mul and or xor shl shr` `rA, rB, VALUE` | rA becomes rB combined with the value |
| 3 | `load rA, [rB + OFFSET]`, `load rA-rC, [rB + OFFSET]` | Reads one word, or several in a row |
| 4 | `store tally` `[rB + OFFSET], rA` | Replaces a word, or adds to it atomically |
| 5 | `jump LABEL` | |
| 6 | `jeq jne jlt jge` `rA, VALUE, LABEL` | Jumps if rA is =, ≠, < or ≥ the value |
| 7 | `return VALUE` | Ends the thread |

A byte program is `ff 72 6f 61 6d 00 01`, then 0, 1 or 2 for entry, file or folder, and then up to 65,536 instructions of 8 bytes. Numbers are little-endian, and unused parts are 0.

| Bytes | Contents |
|-|-|
| 0 | 16 × the kind, plus the name's position in its row above, plus 128 if the VALUE is a register |
| 1 | 16 × A, plus B |
| 2 and 3 | The index of the instruction to jump to, or the number of words to load |
| 4 to 7 | The VALUE or OFFSET |

## What's proved, and what's tested
Proved of the machine, for every program, catalog and setting, after every step of a run (src/machine_rules.stet):
- **A thread is at exactly one node or in transit.** Until its result is home it's in exactly one of the machine's queues, and that queue agrees with where the thread is. The proof doesn't say that it ever gets its turn.
- **Its live registers arrive unchanged.** It arrives at the load that sent it, on the node that holds that load's record, with every live register as it was at that load.
- **It only migrates to read.** A node only sends a thread when its next instruction is a load from a record on another node. The fetching machine never sends one.
- **It sees its own earlier writes.** A write is either made at once or sent. A thread's messages reach memory unchanged, in order and at most once, and one that hasn't is still in the network. When it loads a word, or writes one on its own node, all that it sent to that word has landed, and a load gives it what memory then holds. Other threads may have written there since. Three things are only tested: that loads and writes use the addresses, values and registers that their instructions name, that nothing else changes memory, and that a run goes on until its last write has landed.
- **A thread starts only when every write of the one that it replaces has landed.**
- **A node has no more threads in slots than it has slots,** and no thread waits while one is free.

Proved of programs:
- Registers that the machine leaves behind never affect an instruction, or the live registers after it. That it carries no more than it needs is only tested.
- Every instruction reads back from its bytes, no file can panic the byte decoder, and no accepted program can jump or run outside itself.

The proofs of the machine say nothing about a run that panics or runs out of memory, and don't show that a run ends.

Checked during every run, which panics otherwise:
- Every thread has finished when the run ends.
- Indexes are in range, and counts don't overflow.

Only tested:
- Answers, final memory, traffic, visits and bounces match a plain version that runs one thread at a time and applies each write at once (src/model.tests), on generated programs and machines. With `--threads 1`, that includes programs whose threads share words.
- With many threads, even ones that race, every figure of a run matches a second plain version that goes through each cycle (src/timing.tests). That covers the cycles, the order of turns and slots, the crowding, and the threads left when a run is stopped. Both versions share the machine's memory, layouts and arithmetic, which have tests of their own.
- Every run ends, on generated programs that may loop or wait forever. It stops just where the second plain version does.
- Threads start evenly, and unless they race, the traffic doesn't depend on the machine's speed, its slots or `--threads`.
- The programs in programs/ give the answers that they promise, on generated trees.
- Each option reaches the machine, the same command gives the same report, and the table of results above matches real runs.
- The assembler, the layouts, the catalogs and the report, with its rankings and its verdict on whether the runs agree.
