# Reviews

## 2027-01-09, at f71b98e
**No bug found.**

### What was tried
- **A separate cycle-by-cycle model** of README.md and NOTES.md, against the built program on 27,000 random programs, catalogs of up to 8 entries, and machines. They had slow pairs, tiny caches, one slot, races, threads that outran their writes, and both limits. Traffic, cycles, hits, crowding, bounces, answers and threads left all matched, and `--threads 1` never raced.
- **Options:** the edges of `--slow-pair` and `--slow-latency`, pairs that were reversed or repeated, 40,000 pairs, and the largest machine, cache and limits.
- **Catalogs:** LF, CR LF and NUL endings, byte order marks, UTF-16, bytes that aren't UTF-8, repeated paths, lists cut short, a name of 200 MB, and a real tree whose total was checked separately.
- **Programs:** 6,000 damaged sources, 500 damaged byte programs, 65,536 instructions and one more, and addresses at the edges of a record and of a word.
- **Files:** `assemble` onto its input through both kinds of link, and onto a pipe or a folder, and a report to a full or closed output.
- **Size:** 10 million entries (11 s), lists of 3 million lines (3 s), and a million threads at once on 65,536 nodes with a cache (51 s, growing about in step with the catalog). 100 million entries weren't tried.

### For the owner to decide
README.md or NOTES.md allows each of these, but each could mislead a user. The likeliest to do harm is first.
1. **A list that mixes line endings is misread, with exit code 0.** usage.asm on `4096 .\r\n4096 ./a\r\n5 ./a/x\r\n` gives 5. Add `3 ./y\n`, as `echo >>` would, and it gives 8,200 where the user expects 8. Each CR is now part of a name, so both folders count as files. NOTES.md says that a list can't mix the two, but nothing refuses it, and README.md doesn't warn of it.
2. **Without `--null`, a name that holds a line feed can be read as two files.** `1 Chapter\n12 notes\n` has a total of 13, with exit code 0. A last line that's cut short in its path is accepted too. `--null` cures both.
3. **An empty directory counts as a file.** usage.asm on `4096 .\n4096 ./empty\n5 ./x\n` gives 4,101 as "the size of all the files". Only NOTES.md says so.
4. **Runs that agree may still have raced.** Five threads that each add 1 to a word by a load and a store, and return it, report "Every run gave the answer 5" with `--nodes 1`. With `--threads 1` it's 15.
5. **A slow pair can break a program that signals with a flag.** One thread stores 1 on a far node and then sets a flag on a near one, and another waits for the flag and returns that word. Every run gives 1 with no slow pair, and 0 with one, and the report shows no race.
6. **The default `--max-stall` stops depth.asm** on 128 files that are 30,000 folders down. It exits with 1 and names the option.
7. **The answer wraps without a word.** Sizes of 9223372036854775807 and 1 add up to -9,223,372,036,854,775,808. README.md says that only of a program's own arithmetic.
8. **"Left the same memory" can be false.** Two neighboring words that hold 0x9e3779b97f4a7c15 and its negative have the checksum of two zeros. A race that was built to leave one or the other was reported as the same. It's unlikely by chance.
