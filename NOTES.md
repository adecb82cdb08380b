# Notes

## Open questions about the spec
None.

## Rules that must always hold
A *gap* is a key that's `absent` or `unplanned`.

1. An admitted record never points to one that hasn't been admitted. So if I load the feed in order
   and commit at the end of any group, no reference dangles.
2. A reference is called broken only after the chunk covering its key has arrived, or if no such
   chunk exists. So no planned chunk can mend it. A plan may add a chunk for an `unplanned` key, but
   only a supply mends a reference to an `absent` one.
3. The final admitted set is the same in any arrival order. Two servers that have accepted the same
   chunks and supplies have admitted the same records.
4. No record is kept waiting once everything that it leads to has arrived. A circle goes in
   together.
5. A record is stranded just while it leads to a gap.
6. A change that I was told is accepted is all there after a kill, and its records are never lost or
   altered. A damaged or refused one leaves no trace, and no reader ever sees part of one.
7. No later chunk, supply or plan changes a position in the feed.
8. The chunk that I'm asked for first is a missing one, and none has more records waiting on it. No
   gap has more stranded records behind it than the first that `GAPS` lists.
9. A supply fills only gaps. It never replaces a record or takes a key that a missing chunk covers.
10. Once the plan is fixed, no later plan drops a chunk, changes its range, or changes an arrived
    chunk's checksum.
11. A good request gets `down` only if the disk or memory is full or failing, whoever else is
    sending.

## Other rules that a user would notice
- Until the first chunk or supply is accepted, a new plan replaces the old one completely.
- The last plan that's accepted wins, whoever sent it, even if it undoes a corrected checksum.
- `plan_fixed` names one chunk at fault: one that's left out (as one with a changed range is), or
  else an arrived one with another checksum, or else an added one that covers a supplied key.
- A stranded record waits on no chunk, and a held one that needs two chunks counts for both. Chunks
  with equal numbers waiting are asked for in order of table and then key.
- `WANT` reserves nothing, so senders that ask at the same time are told the same chunks.
- A chunk may be empty, and its records may come in any order. One bad line rejects all of it, as a
  repeated key does, or one that's outside the chunk's range.
- Lines may end in LF or CR LF, and a CR anywhere else rejects the chunk. A byte order mark at the
  start of a body is ignored.
- Table names are case-sensitive, and checksums aren't. A key may have a sign or leading zeros, so
  `a:+07` is `a:7`.
- A record may refer to itself. Its references keep their order and their repeats, but `BROKEN`
  lists each only once.
- The feed's order depends on the order of arrival.
- A page ends with the record that takes it to 1,000 lines or 1 MiB. A group may span pages.
- `BROKEN` is sorted by the referring record. Any chunk can add lines anywhere in it, any supply can
  add or remove them, and a plan that adds chunks can remove them. So read it again from the start
  after the last of those.
- A supplied line repeats an earlier one only if its references are in the same order and have the
  same repeats, though the spaces between them don't matter. A line that repeats a chunk's record
  isn't skipped, and gets `not_gap`.
- A `SUPPLY` whose checksum isn't 64 hex digits is a `bad_request`, as one with a bad size is.
- A request whose size is over the limit is told so only if the rest of its first line is good.
