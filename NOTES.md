# Notes

## Open questions about the spec
None.

## Rules that must always hold
A *gap* is a key that's `absent` or `unplanned`. Rules 1 to 7 cover supplied and rescued records
too.

1. An admitted record never points to one that hasn't been admitted.
2. A reference is called broken only after the chunk covering its key has arrived, or if no such
   chunk exists. So no planned chunk can mend it, though a supply may, or a plan that adds a chunk.
3. The final admitted set is the same in any arrival order. Two servers that have accepted the same
   chunks and supplies have admitted the same records.
4. No record is kept waiting once everything that it leads to has arrived. A circle goes in
   together.
5. A chunk that I was told is accepted is never lost or altered, and a damaged one leaves no trace.
6. The chunk that I'm asked for first is a missing one, and none has more records waiting on it.
7. If I load the feed in order and commit at the end of any group, no reference dangles.
8. A supply fills only gaps. It never replaces a record or takes a key that a missing chunk covers,
   and once accepted it's never lost or altered.
9. A record is stranded just while it leads to a gap, and no gap has more stranded records behind it
   than the first that `GAPS` lists.
10. Once the plan is fixed, no later plan drops a chunk, changes its range, or changes an arrived
    chunk's checksum.
11. A refused plan changes nothing, and no plan changes a position in the feed.
12. No chunk or plan ever mends a reference to an `absent` key. Only a supply does.
13. A good request gets `down` only if the disk or memory is full or failing, whoever else is
    sending.
14. A sender who was told `OK accepted` finds all of that change after a kill, and no reader ever
    sees part of one.

## Other rules that a user would notice
- Until the first chunk or supply is accepted, a new plan replaces the old one completely.
- `plan_fixed` names one chunk at fault: one that's left out (as one with a changed range is), or
  else an arrived one with another checksum, or else an added one that covers a supplied key.
- Chunks with equal numbers waiting are asked for in order of table and then key.
- `WANT` reserves nothing, so senders that ask at the same time are told the same chunks.
- A chunk may be empty, and its records may come in any order. One bad line rejects all of it.
- Lines may end in LF or CR LF. A CR anywhere else rejects the chunk, so a record's data can't hold
  a line break. Table names are case-sensitive.
- A record may refer to itself. Its references keep their order and their repeats, but `BROKEN`
  lists each only once.
- The feed's order depends on the order of arrival, but a position never changes once it's given.
- A page ends with the record that takes it to 1,000 lines or 1 MiB. A group may span pages.
- `BROKEN` is sorted by the referring record. Any chunk can add lines anywhere in it, any supply can
  add or remove them, and a plan that adds chunks can remove them. So read it again from the start
  after the last of those.
- A supplied line is the same as an earlier one if it names the same ID, the same references in the
  same order and with the same repeats, and the same data. So `a:07` is `a:7`, and the spaces
  between references don't matter. A line that repeats a chunk's record isn't skipped, and gets
  `not_gap`.
- A `SUPPLY` whose checksum isn't 64 hex digits is a `bad_request`, as one with a bad size is.
- A request whose size is over the limit is told so only if the rest of its first line is good.
- A connection is closed after 5 minutes of silence between requests, or 30 s within one. A request
  has 10 minutes to arrive.

### Settled by the owner
- A sender declares every chunk in a plan before sending it. A later plan may add chunks and tables.
- A chunk is "checked" if it matches the plan's SHA-256 for it, and each of its keys is in its
  range.
- An added chunk may not cover a supplied key. It may cover an `unplanned` key that records refer
  to, so an `unplanned` line in `BROKEN` is final only once the last plan is in.
- Any token may plan or supply. The last plan that's accepted wins, even if it undoes a corrected
  checksum, and an added range is final at once.
- A plan that rescues very many records may take over a second.
- A stand-in is as final as any record, so the real one can't replace it.
- The records "waiting on" a chunk are the held ones that refer into it, directly or through other
  held ones. A stranded record waits on nothing, and one that needs two chunks counts for both.
- A reference to a stranded record is broken too, and is listed with a reason of its own.
- Keys are 64-bit integers. Records with text keys have to be numbered first.
- A record's data may not hold a CR. The sender has to escape any line breaks.
- All that a change sets free is admitted at once, and not in batches, though that takes about four
  times the memory that holding it does.
