# roam: the thread goes to the data

roam helps you find out whether it's cheaper to move a computation to its data than to fetch the data. It emulates a machine of many nodes, on which a thread that reads another node's memory packs its live registers and continues there, while its writes travel as messages.

You give it a small program that follows links through a file catalog. It runs that program under five ways of laying the catalog out over the nodes, once migrating and once fetching, and reports what each run cost. It's proved that no thread is lost or copied, that a thread's live registers arrive unchanged, that it migrates only to read, and that it sees its own writes. The figures in a report are only tested. [The last section](#whats-proved-and-whats-tested) says exactly which is which.

## A first run
Build roam in this folder, and run a sample that climbs from each file to the root. With no list of your own, it makes up a catalog of 100,000 entries.

    stet build -o roam
    ./roam run programs/depth.asm --layout scattered --layout blocked

It prints this report:

```text
95,075 threads, one for each file in a catalog of 100,000 entries
128 at a time, on 16 nodes with 16 slots each

Traffic
layout     strategy  migrations  bytes carried  fetches  writes   all bytes     cycles
scattered  migrate      821,945     21,370,570        0       0  22,796,682    942,136
scattered  fetch              0              0  843,393       0  26,988,576  1,567,602
blocked    migrate      319,847      8,316,022        0       0   9,742,134  2,557,564
blocked    fetch              0              0  843,683       0  26,997,856  1,599,936

Migrating against fetching (below 1, migrating wins)
layout     bytes  cycles
scattered   0.84    0.60
blocked     0.36    1.60

Crowded nodes, where threads spent the most cycles waiting for a slot
layout     strategy  node   visits  had to wait  longest queue  mean wait
scattered  migrate     12  127,482        2,426             11         13
scattered  migrate      0  156,317           82              4          5
blocked    migrate      0  100,667       96,121            103      2,284

Loads that most often send a thread straight back where it came from
layout     load                       migrations  bounces  share
scattered  0: load r0, [r0 + parent]     821,945   68,095     8%
blocked    0: load r0, [r0 + parent]     319,847    5,449     2%

Every run gave the answer 804,598, and left the same memory.
```

Read it from the top:
- **The first two lines** say what ran, and on what machine.
- **Traffic** has a row for each run. "Bytes carried" are those of the migrations alone, "fetches" are reads of another node's memory, and "writes" are the ones that were sent as messages. "All bytes" counts every packet, and "cycles" is how long the run took.
- **Migrating against fetching** divides each layout's migrating run by its fetching one. Under `scattered`, migrating wins on both counts. Under `blocked` it sends 0.36 times the bytes, but takes 1.60 times as long.
- **Crowded nodes** shows why. Every thread ends up at the root, and `blocked` keeps that and the oldest folders on node 0. So 96,121 of the 100,667 visits there had to wait for a slot, for 2,284 cycles on average.
- **The loads** are those that bounce, each with its index in the program. "Share" is the part of that load's migrations that went straight back. A high share suggests keeping that value in a register, or trying another layout.
- **The last line** gives the sum of what the threads returned, which here is the files' total depth. If the runs disagree, their threads have raced, and they may not have done the same work.

Here is what migrating costs the samples as a share of fetching, with the default settings:

| programs/ | What it shows | Layout | Bytes | Cycles |
|-|-|-|-:|-:|
| list.asm | Following a list with two live registers | scattered | 0.67 | 0.58 |
| list.asm | The same, when the list is on one node | folders | 0.08 | 0.16 |
| spread.asm | The same reads, with seven live registers | scattered | 1.67 | 0.65 |
| largest.asm | A load that bounces throws that layout's gain away | folders | 0.78 | 0.58 |
| depth.asm | Every thread climbs to the root, whose node gets crowded | blocked | 0.36 | 1.60 |
| usage.asm | The same, with a write at each step | subtrees | 0.25 | 0.55 |

## Commands
You can try all five layouts, choose the machine, add a third run that fetches with a cache, put some nodes far apart, use your own files, and save and list a program as bytes:

    ./roam run programs/list.asm
    ./roam run programs/usage.asm --layout blocked --nodes 8 --slots 4 --entries 500000
    ./roam run programs/depth.asm --cache 256 --line-words 3
    ./roam run programs/list.asm --slow-pair 0,8 --slow-pair 1,9 --slow-latency 5000
    find . -printf '%s %p\0' | ./roam run programs/largest.asm --catalog - --null
    ./roam assemble programs/list.asm -o list.bin
    ./roam show list.bin

`run` and `show` take assembly or a byte program, and `./roam run --help` lists the machine's settings. The exit code is 1 if a thread faults or a run passes `--max-stall` or `--max-cycles`, 2 for bad input, and 3 if the output can't be written. If several runs fail, the message is that of the first in the report's order.

A run is stopped once its nodes, taken together, have run more than `--max-stall` instructions in a row with no `return` among them. A load that's run again after a migration counts again. The default is 10,000,000, plus 100 for each entry of the catalog. A sound run can reach that, if its threads are long or very many run at once. Raise it then, as in `--max-stall 1000000000`. `--max-cycles` has no default.

On four cores, all ten runs of list.asm over 10 million entries take about 8 seconds and 2 GB. One layout over 100 million takes 35 seconds and 11 GB. With `--cache 256`, all fifteen runs over 10 million take about 18 seconds and 4 GB, and one layout over 50 million takes 48 seconds and 9 GB.

## Lists of files
`--catalog FILE` reads a list of files in place of a made-up catalog, and `--catalog -` reads it from standard input. Each line is a size, one space and a path. A path that begins with a space is refused, so sizes can't be padded. List a name that begins with one as `./ name`.

With `--null`, each line of a catalog ends in a NUL byte, and the last one has to. Without it, lines end in LF or CR LF, so a name can't hold a line feed, and a list that holds a NUL is refused. So is any list that has no lines, or only empty ones.

Without `--null`, a list is also refused if one line ends in CR LF and another in LF alone, since that CR could be part of a name. Empty lines, and a last line with no ending, count for neither. The message gives the first line whose ending differs from those before it. To list a name that ends in CR, use `--null`.

## Limits
Each of these can give you an answer that you didn't expect, with exit code 0 and no warning.
- **An empty directory counts as a file,** because a folder is just an entry that has entries in it.
- **Paths are taken as they're written.** Only `/` divides a path, so a list with backslashes is one flat folder. `..` is an ordinary name, and the folders above find's starting point are entries too, so run `find .` from the top of the tree that you mean.
- **Without `--null`, a name that holds a line feed can be read as two files.** That happens if what follows the line feed looks like a size and a path.
- **A last line that ends in CR with no LF keeps that CR in its name.** So if a CR LF list has lost its last LF, and that line names a folder, it's read as one more file.
- **The sum that makes the answer wraps,** as a signed 64-bit number. Threads that return 9223372036854775807 and 1 give a negative answer.
- **Runs that agree may still have raced,** since a race can come out the same way in all of them. To get the answer of threads that don't overlap, use `--threads 1`. When runs do disagree, the report lists each one's answer, and the exit code is still 0.
- **"Left the same memory" compares 64-bit checksums,** and not the words. A difference in one word always shows, but differences in several can cancel out.

## The machine
- **Memory** is 64-bit words. Each catalog entry is a record of six: `size`, `next` (in its folder), `child` (the first), `parent`, and `total` and `spare`, which start at 0. A link is a record's address, or 0. An access that isn't inside one record is a fault.
- **A layout** puts each record on a node. `striped` deals the entries out in turn, and `scattered` hashes them. `folders` keeps each folder's entries together. `blocked` cuts them into equal runs in the order they were made, and `subtrees` does so in depth-first order.
- **A node** runs one instruction a cycle, taking its ready threads in turn. A thread holds a slot until it ends or has left, and one that finds no free slot queues at the node. A load stalls only its own thread.
- **A wait for a slot** counts every cycle from the one in which the thread came to the one in which a slot was freed for it, both included, so it's at least 1. Crowded nodes are ranked by the totals of these waits. The report says "No thread lost a cycle waiting for a slot" only if none had to wait, and then more slots change none of its results.
- **A remote load** moves the thread, or on the fetching machine sends a request and waits for those words. Only a `cached` run has a cache.
- **A remote write** is a message on both machines. The thread waits for it to leave the node, but not to arrive.
- **A packet** is a header and its contents: 2 bytes and 8 for each live register for a thread, 8 for a request, 8 a word for a reply, 16 for a write and 8 for a result. Each node sends one at a time, and those from one node to another arrive in the order they left.
- **A result** goes back to the node where its thread started. Threads start evenly over the nodes, or with `--start local` on their entries' nodes.
- **A thread is finished** when its result is home, all its writes have landed and any invalidations that they caused have arrived. Only then does another start in its place. That wait holds no slot and sends no bytes. So `--threads 1` gives the answer and the memory of running the threads one after another.
- **A bounce** is a migration straight back to the node that the thread last left.

## The cache
`--cache N` gives each layout a third run, `cached`. It's the fetching machine, with each node keeping copies of at most N lines of other nodes' memory. `--line-words` cuts each record into lines of 1, 2, 3 or 6 words, and 6 is the default. Caches start empty, and a node's threads share its cache. Room that isn't used costs nothing, so a huge N gives an unlimited cache.

- **A remote load hits** if its node has every line that it touches. It takes its words from those copies, sends nothing, and lasts as long as a local load.
- **Otherwise it misses,** and sends a request, even if another thread awaits the same line. The reply carries all the lines that the load touches, whole, as they were when the request arrived. They enter the cache when the reply arrives.
- **A full cache** drops its oldest line, and tells nobody. A hit or a reply makes its lines the newest, in address order.
- **A remote write** still goes to the node that holds the word. Running it drops its line from the writer's node's cache, and keeps that line out when the replies to that node's earlier requests come.
- **An invalidation** is a header and 8 bytes, and drops a line when it arrives. When any write reaches memory, the holder sends one to each node whose request for that line has arrived since the line's last write, except the writer's, in node order. They join its link `--memory-latency` cycles after the write. The writer doesn't wait for them, so until one arrives, its node may still read the old words.

In the report, a cached run's "fetches" are its misses, and its "all bytes" includes invalidations. The hit rate is the hits' share of remote loads.

Here is what migrating costs as a share of fetching under `scattered`, with no cache and with one. Above 1, migrating loses.

| programs/ | Lines | Words in each | Bytes | Cycles | Hit rate | What it shows |
|-|-:|-:|-:|-:|-:|-|
| depth.asm | none | - | 0.84 | 0.60 | - | Migrating wins |
| depth.asm | 256 | 1 | 1.98 | 1.23 | 57% | A small cache of the top folders' links reverses that |
| depth.asm | 256 | 6 | 0.88 | 1.20 | 57% | Wide lines hit no more, and each miss brings five unread words |
| depth.asm | 1000000000 | 1 | 5.08 | 2.35 | 83% | An unlimited cache |
| usage.asm | none | - | 0.83 | 0.57 | - | The same climb, with a write at each step |
| usage.asm | 256 | 1 | 1.20 | 0.97 | 50% | The writes don't touch the word that's read |
| usage.asm | 256 | 3 | 0.54 | 0.56 | 0% | `parent` now shares a line with `total`, so each write drops it |
| list.asm | none | - | 0.67 | 0.58 | - | Each word is read once |
| list.asm | 256 | 1 | 0.67 | 0.58 | 0% | So a cache doesn't help |
| list.asm | 256 | 6 | 0.37 | 0.56 | 0% | And wide lines only add bytes |
| spread.asm | none | - | 1.67 | 0.65 | - | Migrating carries too many registers |
| spread.asm | 256 | 6 | 0.92 | 0.64 | 0% | But wide lines waste even more |

## Slow pairs
`--slow-pair A,B` puts two nodes far apart, numbered from 0 as in the report. Every packet from either to the other takes `--slow-latency N` cycles to cross in place of `--latency`, in every run. Repeat `--slow-pair` for more pairs, which all share the one N. That's from `--latency` to 1,000,000, and each option needs the other.

    ./roam run programs/depth.asm --layout blocked --slow-pair 0,1 --slow-latency 2000

With no slow pair, migrating takes 1.60 times the cycles of fetching here. With this one it takes 0.17 times, and the bytes don't change.

- **Only the crossing is slower.** A packet has the same size, takes as long to leave, is never rerouted, and holds up none that go elsewhere. Packets that arrive in one cycle are taken in the order they left.
- **A migrating thread can outrun its own write,** by way of a third node. It still sees that write: a load of that word waits in its slot until the write has landed. A newer write to that word is held at its node until then, unless all of them are tallies, and its thread goes on. Those waits show only in the cycles, and in any crowding that they cause. No other load or write waits.
- **Other threads may see a thread's writes in another order** than it made them in, so a flag on a near node doesn't show that data has reached a far one.

## Programs
    ; Counts the folders above each file.
    .each file                         ; or folder, or entry
    again:  load r0, [r0 + parent]
            jeq r0, 0, done
            add r1, r1, 1
            jump again
    done:   return r1

One thread runs for each entry of that kind, with the entry's address in r0 and 0 in r1 to r15. The run's answer is the sum of what they return. A VALUE is a register, a field's name or a signed 32-bit number. Arithmetic is signed and wraps. In place of a LABEL, a jump may have digits alone, which are an instruction's index from the start, as `show` prints it. A target with a sign, as in `jump +3`, is refused.

| Kind | Instruction | What it does |
|-|-|-|
| 1 | `set rA, VALUE` | |
| 2 | `add sub mul and or xor shl shr` `rA, rB, VALUE` | rA becomes rB combined with the value |
| 3 | `load rA, [rB + OFFSET]`, `load rA-rC, [rB + OFFSET]` | Reads one word, or several in a row |
| 4 | `store tally` `[rB + OFFSET], rA` | Replaces a word, or adds to it atomically |
| 5 | `jump LABEL` | |
| 6 | `jeq jne jlt jge` `rA, VALUE, LABEL` | Jumps if rA is =, ≠, < or ≥ the value |
| 7 | `return VALUE` | Ends the thread |

A byte program is `ff 72 6f 61 6d 00 01`, then 0, 1 or 2 for entry, file or folder, and then up to 65,536 instructions of 8 bytes. Numbers are little-endian, and unused parts are 0.

| Bytes | Contents |
|-|-|
| 0 | 16 × the kind, plus the name's position in its row above, plus 128 if the VALUE is a register |
| 1 | 16 × A, plus B |
| 2 and 3 | The index of the instruction to jump to, or the number of words to load |
| 4 to 7 | The VALUE or OFFSET |

## What's proved, and what's tested
These are proved of the machine, for every program, catalog and setting (src/machine/rules.stet, src/late_write_rules.stet and src/cache_rules.stet):
- **A thread is at exactly one node or in transit.** Once it has started, it's never lost or copied.
- **Its live registers arrive unchanged.** It carries on from the load that sent it.
- **It only migrates to read.** It leaves only when its next instruction loads from another node, and it goes to that node. On the fetching machine it never leaves, with or without a cache.
- **It sees its own earlier writes.** When it loads a word, all that it wrote there has landed, though other threads may have written there since. The load gives it what memory holds. A cache hit may give an older value, but none from before its node's last write to that line. That a load waits no longer than it has to is only tested.
- **Its writes to one word land in order,** unchanged and at most once, and none is lost on the way. The one exception to the order is that its tallies may pass each other, which leaves the same sum.
- **A thread starts only when every write of the one that it replaces has landed,** and every invalidation that they caused has arrived.
- **A cached word differs from memory only while an invalidation of its line is on its way to that node.** Which loads hit, which line is dropped, and that no needless invalidation is sent are only tested.
- **A node has no more threads in slots than it has slots,** and no thread waits for a slot while its node has one free.

These are proved of programs:
- The registers that a thread leaves behind never change what it does. That it carries no more than it needs is only tested.
- No accepted program can jump or run outside itself.
- Every instruction reads back from its bytes, and no file can make the reader of byte programs panic.

The machine's proofs share these gaps:
- They hold after each step of a run, until it ends, faults, reaches a limit, panics or runs out of memory. That each thread gets its turn, that each write lands in the end and that a run ends are only tested.
- It's only tested that loads and writes use the addresses, values and registers that their instructions name, that just the bad addresses fault, and that nothing else changes memory.
- No figure in the report is proved, including the bytes, the cycles and the answer.

These are checked during every run, which panics if one is false:
- Every thread has finished when the run ends.
- A cache asks only for words of one record, on another node.
- Indexes are in range, and counts don't overflow.

The rest is only tested, partly against two plain machines that were written for the tests:
- Answers, final memory, traffic, visits and bounces match the serial machine, which runs one thread at a time and applies each write at once (src/plain/serial_machine.tests), on generated programs and machines. With `--threads 1`, that includes programs whose threads share words. A cached run's hits, replies and invalidations depend on timing, so the serial machine gives them only for `--threads 1`.
- With many threads, even ones that race, every figure of a run matches the cycle machine, which goes through each cycle (src/plain/cycle_machine.tests). That covers the cycles, with and without slow pairs, the order of turns and slots, the crowding, every byte and hit of a cached run, and the threads left when a run is stopped. Both plain machines share the real one's memory, layouts and arithmetic, which have tests of their own.
- Every run ends, on generated programs that may loop or wait forever. It stops just where the cycle machine does.
- Threads start evenly, and unless they race or have a cache, the traffic doesn't depend on the machine's speed, its slow pairs, its slots or `--threads`.
- The programs in programs/ give the answers that they promise, on generated trees, under every layout and strategy.
- If the report says that no thread lost a cycle waiting for a slot, unlimited slots give the same figures, on generated programs and machines.
- Without `--null`, no line's ending is read as part of a name, on generated lists.
- Each range that the help or an option's error gives is the one that's accepted.
- Each option reaches the machine, the same command gives the same report, and the tables and the two worked examples above match real runs.
- The assembler, the layouts, the catalogs and the report, with its rankings and its verdict on whether the runs agree, have tests of their own.
