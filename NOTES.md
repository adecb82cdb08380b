# Notes

## Open questions about the spec
- **How does the server know which chunks exist?** A reference can be broken because "no such chunk
  exists", so something has to list them. Here a sender declares every chunk in a plan, before the
  first chunk is taken. A table that the plan forgot can't be added afterward, since references to
  it may already have been called broken.
- **What does "checked" mean?** Here a chunk has to match the SHA-256 that the plan gives for it,
  and each of its keys has to be in its range. So two senders can't race with different contents.
- **Which records are "waiting on" a chunk?** Here it's every held record that refers into the
  chunk, directly or through other held records. A record that can never be admitted waits on
  nothing. A record that needs two chunks counts for both.
- **Is a reference to a record that can never be admitted broken too?** Here it is, since it can
  never be satisfied. The list gives it a reason of its own, so the root causes can be told apart.
- **What are keys?** Here they're 64-bit integers. Records with text keys have to be numbered first.

## Rules that must always hold
1. An admitted record never points to one that hasn't been admitted.
2. A reference is called broken only after the chunk covering its key has arrived, or if no such
   chunk exists.
3. The final admitted set is the same in any arrival order.
4. No record is kept waiting once everything that it leads to has arrived. A circle goes in together.
5. A chunk that I was told is accepted is never lost or altered, and a damaged one leaves no trace.
6. The chunk that I'm asked for first is a missing one, and none has more records waiting on it.
