# Reviews

## 2027-01-09, at 4f55d4c
**Two small bugs.** Neither changes an answer, a byte count or a run's cycles. This review looked where the one below didn't, and that one's list for the owner still stands.

### Bugs
1. **The report says "No thread lost a cycle waiting for a slot" when one did.**
   - Input: `roam run programs/depth.asm --entries 4 --layout folders --nodes 8 --threads 2 --slots 1`, and then the same with `--slots 2`.
   - Right answer: the first report lists a crowded node for its migrate run. That run takes 295 cycles with one slot and 294 with two, and nothing else differs, so a cycle was lost for want of a slot.
   - What it did: both reports say "No thread lost a cycle waiting for a slot."
   - How often: of 18,271 random runs of the samples that printed that sentence, 28 took other cycles with `--slots 100000`, by 1 to 4. One is `programs/list.asm --entries 2488 --layout striped --nodes 8 --threads 4 --slots 2`, with 102,099 against 102,097. It didn't show when only `--slots` and `--layout` were given (all samples but usage.asm).
2. **An error gives the wrong range for `--bandwidth`.**
   - Input: `roam run programs/list.asm --bandwidth 65536`, or `-1`.
   - Right answer: a message that gives the range as 1 to 65535, since 0 is refused with "must be at least 1".
   - What it did: it exits with 2, rightly, but says "--bandwidth must be from 0 to 65535 (see --help)". The help says "at least 1", and neither it nor README.md gives the upper limit.

### What was tried
- **Whether more slots change a run that's called uncrowded,** on 30,000 random settings. That found bug 1.
- **The ticket's "as today, and no slower",** against a build of 0346146. Output and exit code were the same on 3,000 random commands with no slow pair. Times on a million entries were the same within noise, with and without a cache, though the program now runs 3 to 6% more host instructions.
- **README.md's four figures for size.** The memory is about as it says. 100 million entries took 49 s where it says 35, and the other three took no longer than it says. Larger catalogs, and all layouts over 100 million, weren't tried, for lack of memory.
- **Slow cases:** 65,536 nodes with one thread (7 times as long as 16 nodes), loops that never end (stopped in 1 to 18 s), and 65,536 instructions that each jump backward (10 s to `show`).
- **All five samples on a real tree** of 148,658 paths, with a cache and a slow pair. Each answer matched one worked out separately.
- **About 30 odd spellings in assembly,** extreme seeds, repeated options, input through links and pipes, a closed input, and each command's output piped back in.

### For the owner to decide
Each of these exits with 0 and no warning.
1. **A jump's target may be a number, even a signed one, and it's always an index from the start.** README.md gives only labels. In `set r1, 1`, `jump +3`, `set r1, 2`, `return r1`, `return 9`, the jump goes to `return r1`. Someone who meant "three ahead" expects 9, and gets 1.
2. **Spaces that pad a size become part of the path.** `4096 .\n5    ./a\n70   ./b\n`, as `%-4s %p` prints it, is a catalog of 5 entries and not 3, with a made-up folder for each width of padding. A name can begin with a space, so it can't simply be trimmed.
3. **The tree depends on how find's starting point is spelled.** depth.asm gives 2 for `1 b/x` and 6 for the same file as `1 ../c/../a/b/x`. `5 ./etc/a` and `7 /etc/b` land in one folder. Only NOTES.md says that `..` is an ordinary name and that `.` and `/` are one root.
4. **A list from Windows with backslashes is one flat folder.** Its CR LF endings are accepted, but only `/` divides a path, so depth.asm counts 1 for every file.

## 2027-01-09, at f71b98e
**No bug found.**

### What was tried
- **A separate cycle-by-cycle model** of README.md and NOTES.md, against the built program on 27,000 random programs, catalogs of up to 8 entries, and machines. They had slow pairs, tiny caches, one slot, races, threads that outran their writes, and both limits. Traffic, cycles, hits, crowding, bounces, answers and threads left all matched, and `--threads 1` never raced.
- **Options:** the edges of `--slow-pair` and `--slow-latency`, pairs that were reversed or repeated, 40,000 pairs, and the largest machine, cache and limits.
- **Catalogs:** LF, CR LF and NUL endings, byte order marks, UTF-16, bytes that aren't UTF-8, repeated paths, lists cut short, a name of 200 MB, and a real tree whose total was checked separately.
- **Programs:** 6,000 damaged sources, 500 damaged byte programs, 65,536 instructions and one more, and addresses at the edges of a record and of a word.
- **Files:** `assemble` onto its input through both kinds of link, and onto a pipe or a folder, and a report to a full or closed output.
- **Size:** 10 million entries (11 s), lists of 3 million lines (3 s), and a million threads at once on 65,536 nodes with a cache (51 s, growing about in step with the catalog). 100 million entries weren't tried.

### For the owner to decide
README.md or NOTES.md allows each of these, but each could mislead a user. The likeliest to do harm is first.
1. **A list that mixes line endings is misread, with exit code 0.** usage.asm on `4096 .\r\n4096 ./a\r\n5 ./a/x\r\n` gives 5. Add `3 ./y\n`, as `echo >>` would, and it gives 8,200 where the user expects 8. Each CR is now part of a name, so both folders count as files. NOTES.md says that a list can't mix the two, but nothing refuses it, and README.md doesn't warn of it.
2. **Without `--null`, a name that holds a line feed can be read as two files.** `1 Chapter\n12 notes\n` has a total of 13, with exit code 0. A last line that's cut short in its path is accepted too. `--null` cures both.
3. **An empty directory counts as a file.** usage.asm on `4096 .\n4096 ./empty\n5 ./x\n` gives 4,101 as "the size of all the files". Only NOTES.md says so.
4. **Runs that agree may still have raced.** Five threads that each add 1 to a word by a load and a store, and return it, report "Every run gave the answer 5" with `--nodes 1`. With `--threads 1` it's 15.
5. **A slow pair can break a program that signals with a flag.** One thread stores 1 on a far node and then sets a flag on a near one, and another waits for the flag and returns that word. Every run gives 1 with no slow pair, and 0 with one, and the report shows no race.
6. **The default `--max-stall` stops depth.asm** on 128 files that are 30,000 folders down. It exits with 1 and names the option.
7. **The answer wraps without a word.** Sizes of 9223372036854775807 and 1 add up to -9,223,372,036,854,775,808. README.md says that only of a program's own arithmetic.
8. **"Left the same memory" can be false.** Two neighboring words that hold 0x9e3779b97f4a7c15 and its negative have the checksum of two zeros. A race that was built to leave one or the other was reported as the same. It's unlikely by chance.
