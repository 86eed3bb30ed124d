# Notes

## Rules that must always hold
1. A thread is always at exactly one node or in transit.
2. A thread's live registers arrive unchanged, and leaving the others behind never changes what it computes.
3. A thread migrates only when a read needs memory held elsewhere.
4. A thread always sees its own earlier writes, even ones sent as messages, even with a cache, and even if it gets to a node before they do.
5. A node never holds more threads than it has slots, and a thread that waits for one isn't lost.
6. The report counts every byte that crosses the network once, and the same command always gives the same report.
7. With `--threads 1`, every run that ends gives the answer and the memory of running the threads one after another, with or without a cache.
8. No run goes on forever.
9. A cached word differs from memory only while an invalidation of its line has yet to reach that node.
10. Without `--null`, no line's ending is read as part of a name.
11. If a report says that no thread lost a cycle waiting for a slot, more slots change none of its results.

## Other rules
These are the ones that neither SPEC.md nor README.md gives.

### Commands and programs
- `--null` is refused without `--catalog`.
- A slow pair is just digits, a comma and digits, with no sign or space.
- `assemble` refuses to overwrite its own input.
- A shift uses the low six bits of its distance, and `shr` keeps the sign.

### Catalogs
- The root is `.` or `/`. It's entry 0, and entry n is at address 6 × (n + 1).
- A list's lines may come in any order, which changes the layouts, since an entry counts as made where it's first named. A folder with no line of its own has size 0, and a path that's listed twice is refused.
- Without `--null`, only an LF and one CR just before it are a line's ending. Any other CR is part of the line.
- Without `--null`, a NUL anywhere in a list is the error to report. Next come mixed endings, even if a bad line is before them.

### Threads and timing
- Entries are shuffled by the seed, and then dealt to `--threads` clients. Each client starts its next thread in the cycle in which its last one finishes, or in the next cycle if nothing was on its way when that one returned. Threads that start in one cycle start in the order in which their predecessors finished.
- In a cycle, packets arrive first, and those that left in the same cycle are taken in the order of their nodes. Then memory reads finish, and replies and invalidations join their links in the order of their causes. Then new threads start. Last, each node in order runs an instruction and then sends.
- `--max-stall` counts instructions in that order, and stops a run at once, partway through the cycle. A `return` ends a stall when it's run, and not when its result is home. If the instruction that passes the limit faults, the fault is reported.
- A thread that's leaving is still at its node, and holds its slot, until its last byte is sent. A freed slot goes to the thread that has waited longest. After an instruction, a thread goes behind its node's other ready threads.
- Only sending is limited by bandwidth, and receiving isn't. Writes, fetches and invalidations need no slot at the node that they go to.
- Writes and invalidations aren't acknowledged, and starting a thread costs no traffic, even with `--start local`.
- A load or a write that has outrun its thread's writes to the same word waits for the last of them. The load is then run again, which counts again toward `--max-stall`. The write lands straight after them, and holding it takes no slot and no bytes. Writes to different words, or by different threads, may land in another order than they were made in.

### Caches
- A miss doesn't make any line newer until its reply arrives, even a line that the node has.
- A line that a write leaves out of the cache is still carried and counted, and the thread that asked for it gets its words.
- A node that has dropped a line, or left it out, is still sent its invalidation. A write makes the holder forget all who asked for the line, the writer's node too.

### Reports
- The report lists at most three crowded nodes and three bouncing loads for each run, worst first. Loads are ranked by their bounces.
- The hit rate is rounded to the nearest percent, and a half goes up.
- A stopped run's "threads left" counts all that aren't finished, even those that haven't started.
