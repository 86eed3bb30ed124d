# Notes

## Open questions
SPEC.md is a short brief, so these were decided here. Each can change which side wins.
- **Does the fetching machine have a cache?** It has none. A load may name several words of one record, and one fetch brings exactly those. A cache would help fetching most on data that every thread reads, such as the root folder.
- **What does a packet cost?** A header, plus 8 bytes for each register, address or value in it. A thread also carries a 2-byte program counter.
- **Does a thread have to come home?** No, but its result does, as a message that counts as traffic.
- **Are writes acknowledged?** No. The network keeps packets in order, which is enough for a thread to see its own writes.

## Rules that must always hold
1. A thread is always at exactly one node or in transit.
2. A thread's live registers arrive unchanged, and leaving the others behind never changes what it computes.
3. A thread migrates only when a read needs memory held elsewhere.
4. A thread always sees its own earlier writes, even ones sent as messages.
5. A node never holds more threads than it has slots, and a thread that waits for one isn't lost.
6. The report counts every byte that crosses the network once, and the same command always gives the same report.
