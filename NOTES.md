# Notes

## Open questions
- **Should a list that ends in a CR with no LF be refused too?** That last line has no ending, so its CR is part of its name. But a CR LF list that has lost only its last LF, as in a shell's `$(…)`, looks the same. If that line names a folder, it's read as one more file: `5 a/x\r\n4096 a\r` adds up to 4,101, with exit code 0.

## Rules that must always hold
1. A thread is always at exactly one node or in transit.
2. A thread's live registers arrive unchanged, and leaving the others behind never changes what it computes.
3. A thread migrates only when a read needs memory held elsewhere.
4. A thread always sees its own earlier writes, even ones sent as messages, even with a cache, and even if it gets to a node before they do.
5. A node never holds more threads than it has slots, and a thread that waits for one isn't lost.
6. The report counts every byte that crosses the network once, and the same command always gives the same report.
7. With `--threads 1`, every run that ends gives the answer and the memory of running the threads one after another, with or without a cache.
8. No run goes on forever.
9. A cached word differs from memory only while an invalidation of its line has yet to reach that node.
10. Without `--null`, no line's ending is read as part of a name.
11. If a report says that no thread lost a cycle waiting for a slot, more slots change none of its results.

## Other rules
- A folder is an entry that has entries in it, so an empty directory counts as a file.
- A catalog's lines may come in any order. A folder with no line of its own has size 0, a path that's listed twice is refused, and `..` is an ordinary name.
- A listed entry counts as made where it's first named, so the order of the lines changes the layouts. The root is `.` or `/`, so the folders above find's starting point are entries too.
- Without `--null`, only an LF and one CR just before it are a line's ending. Any other CR is part of the line.
- Without `--null`, a NUL anywhere in a list is the error to report. Next come mixed endings, even if a bad line is before them.
- `--null` is refused without `--catalog`.
- A slow pair is just digits, a comma and digits, with no sign or space.
- The root is entry 0, and entry n is at address 6 × (n + 1).
- A shift uses the low six bits of its distance, and `shr` keeps the sign.
- Entries are shuffled by the seed, and then dealt to `--threads` clients. Each starts its next thread in the cycle in which the last one's result, last write or last invalidation arrives, whichever is latest. If nothing is on its way when a thread returns, that's the next cycle.
- Threads that start in one cycle start in the order in which their predecessors finished.
- "Threads left" counts all that aren't finished, even those that haven't started.
- A thread that's leaving is still at its node, and holds its slot, until its last byte is sent. Only sending is limited by bandwidth, and receiving isn't.
- A freed slot goes to the thread that has waited longest. After an instruction, a thread goes behind its node's other ready threads.
- A load waits at the node that holds its words while any of its thread's writes to them has yet to land. It keeps its slot, and is run again once they all have, which counts again toward `--max-stall`.
- A write that reaches its word ahead of one of its thread's earlier writes to that word is held there, unless it and all of those are tallies. It lands straight after the last of them. Its thread goes on, and holding it takes no slot and no bytes.
- Writes to different words, or by different threads, may land in another order than they were made in.
- In a cycle, packets arrive first, in the order that they left, and those that left in one cycle in the order of their nodes. Then memory reads finish, and replies and invalidations join their links in the order of their causes. Then new threads start. Last, each node in order runs an instruction and then sends.
- `--max-stall` counts instructions in that order, and stops a run at once, partway through the cycle. A `return` ends a stall when it's run, and not when its result is home. If the instruction that passes the limit faults, the fault is reported.
- The default `--max-stall` doesn't grow with `--threads`, so a sample can need a higher one on an extreme catalog, as depth.asm does with 128 files that are 30,000 folders down.
- Writes and invalidations aren't acknowledged, and starting a thread costs no traffic, even with `--start local`.
- Messages, fetches and invalidations need no slot at the node that they go to.
- A miss doesn't make any line newer until its reply arrives, even a line that the node has.
- A line that a write leaves out of the cache is still carried and counted, and the thread that asked for it gets its words.
- A node that has dropped a line, or left it out, is still sent its invalidation. A write makes the holder forget all who asked for the line, the writer's node too.
- The hit rate is rounded to the nearest percent, and a half goes up.
- Threads that race can give different answers in different runs. The report then lists each run's answer, and the exit code is still 0.
- The report lists at most three crowded nodes and three bouncing loads for each run, worst first. Loads are ranked by their bounces.
- `assemble` refuses to overwrite its own input.
