# Notes

## Open questions about the spec
- **How does the server know which chunks exist?** A reference can be broken because "no such chunk
  exists", so something has to list them. Here a sender declares every chunk in a plan, before the
  first chunk is taken. A table that the plan forgot can't be added afterward, since references to
  it may already have been called broken.
- **What does "checked" mean?** Here a chunk has to match the SHA-256 that the plan gives for it,
  and each of its keys has to be in its range.
- **Who may change the plan?** Here any sender may, and the last plan wins. So one with a stale or
  wrong export can change a missing chunk's checksum and deliver it, and that's final. The
  alternative is a separate token for the planner.
- **Which records are "waiting on" a chunk?** Here it's every held record that refers into the
  chunk, directly or through other held records. A record that can never be admitted waits on
  nothing. A record that needs two chunks counts for both.
- **Is a reference to a record that can never be admitted broken too?** Here it is, since it can
  never be satisfied. The list gives it a reason of its own, so the root causes can be told apart.
- **What are keys?** Here they're 64-bit integers. Records with text keys have to be numbered first.
- **May a record's data hold a CR?** Here it may not, since a CR that was meant to end a line would
  hide the records after it for good. Free text with line breaks has to be escaped by the sender.
- **How large can a migration be?** Here freeing held records takes about four times the memory
  that holding them does, so the server can accept a backlog that it needs a restart with more
  memory to admit. Admitting in batches would avoid that, but rule 4 would then hold only after a
  delay. Exact waiting counts are slow at that size too (see Limits in README.md).

## Rules that must always hold
1. An admitted record never points to one that hasn't been admitted.
2. A reference is called broken only after the chunk covering its key has arrived, or if no such
   chunk exists.
3. The final admitted set is the same in any arrival order.
4. No record is kept waiting once everything that it leads to has arrived. A circle goes in together.
5. A chunk that I was told is accepted is never lost or altered, and a damaged one leaves no trace.
6. The chunk that I'm asked for first is a missing one, and none has more records waiting on it.
7. If I load the feed in order and commit at the end of any group, no reference dangles.

## Other rules that a user would notice
- Until the first chunk arrives, a new plan replaces the old one completely.
- Chunks with equal numbers waiting are asked for in order of table and then key.
- `WANT` reserves nothing, so senders that ask at the same time are told the same chunks.
- A chunk may be empty, and its records may come in any order. One bad line rejects all of it.
- Lines may end in LF or CR LF. A CR anywhere else rejects the chunk, so a record's data can't hold
  a line break. Table names are case-sensitive.
- A record may refer to itself. Its references keep their order and their repeats, but `BROKEN`
  lists each only once.
- The feed's order depends on the order of arrival, but a position never changes once it's given.
- A page ends with the record that takes it to 1,000 lines or 1 MiB. A group may span pages.
- `BROKEN` is sorted by the referring record, and can gain lines anywhere until the last chunk has
  arrived. Read it again from the start after that.
- A connection is closed after 5 minutes of silence between requests, or 30 s within one. A request
  has 10 minutes to arrive.
