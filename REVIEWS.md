# Reviews

## 2027-01-09, at 5e18ac9

Two bugs, both with large changes. I found no wrong answer and no lost data. Times are for
`stet build`'s program on four cores, with up to three servers running at once.

### Bug 1: a good chunk is refused again and again while another sender is at work

**Input.** Plan these, and send `s 0 999` first:

```python
s = ''.join(f'{k}\t\tx\n' for k in range(1000))                            # s 0 999
p = ''.join(f'{k}\t' + ' '.join(f's:{(k*7 + j*53) % 1000}' for j in range(20)) + '\tx\n'
            for k in range(100_000))                                       # p 0 99999, 12.6 MB
n = [f'{k}\t\tnote\n' for k in range(2000)]                                # n 0 0, n 1 1, …
```

Send `p 0 99999`, and send it again after each `down`. Meanwhile a second connection sends one of
the `n` chunks, waits for its reply and 2 s more, and sends the next.

**Right answer.** `OK accepted`. The chunk is planned, undamaged and within every limit. README.md
gives `down` only for a disk or memory that's full or failing, and neither was. It says that a large
step holds up other chunks, and not that they can defeat it.

**What happened.** All three tries got `ERR down it may not have been saved, so send it again
later`, after 165, 160 and 149 s. Each held up the other sender for 2 minutes. The chunk stayed
missing. The log said "a change wasn't saved, because it took more than 10 s and other writers that
were waiting went first". With no other client at all, the first try still got `down` after 161 s,
and the second was accepted after 166 s. Changes that took up to 110 s were accepted.

**It also stops the release that README.md's Limits describe,** so curing bug 2 won't be enough.
Send 4,000,000 permits in chunks of 50,000, each `k⇥sites:{k % 1000}⇥` and 80 bytes of data. `WANT`
then lists `sites 0 999 4000000`. Send that, with 1,000 records and no references, beside the same
second sender. All three tries got `down`, after about 3 minutes each, and `STATUS` still had
`held=4000000`. So the chunk that's wanted most is the one that can't get in, and it's too late to
split it, since the plan is fixed. 2,000,000 permits with three references each got `down` too,
after 5 minutes. With one reference each, they were accepted in 43 s.

### Bug 2: a large chunk whose references have all arrived takes minutes

**Input.** `s` and then `p` as above, with no other client, and with 5, 10 or 20 references to a
record. Parents first is the order that a sender would naturally choose.

**Right answer.** `OK accepted` in seconds, as the same records get in smaller chunks, or in the
other order. Other senders wait for all of this time.

**What happened.**

| References to a record | `p` as one chunk | The same records as 100 chunks |
|-|-|-|
| 5 | 14 s and 240 MB | 1.7 s and 18 MB |
| 10 | 55 s and 420 MB | 3.3 s and 25 MB |
| 20 | 161 s and 760 MB, and then bug 1 | 7.0 s and 32 MB |

- With 20 references, sending `p` before `s` took 10 s for each.
- A `SUPPLY` of the same 100,000 records with 10 references each took 50 s.
- One chunk of n records that each refer to all n took 0.7 s for 400, 9 s for 800, 48 s for 1,200
  and 184 s for 1,600 (16 MB), which ended in `down`.

### For the owner to decide

README.md or NOTES.md names each of these, so they aren't counted as bugs. I tried each.

1. **Should a loader be told when the feed has been renumbered?** After a kill, I cut the last
   chunk off the store's file. The server logged that and started. A loader that had read `a:1` and
   `a:2` went on with `FEED 2`, got `a:2` again, and never got `a:3`, which now had position 2.
   Nothing in the protocol warns it. (After a clean stop, the server refuses a cut file and exits
   with 4, though README.md says that it starts.)
2. **Should an older plan be able to undo a corrected checksum?** Ann corrected a missing chunk's
   checksum, and Bob then sent the earlier plan again and got `OK 2`. Ann's good chunk got
   `ERR checksum`, and Bob's stale one was accepted for good.
3. **Should an added range be correctable until its chunk arrives?** After adding `p 21 2900` for
   `p 21 29`, the right plan gets `plan_fixed`. Once the chunk is sent, later keys up to 2900 can
   only be supplied, and never planned.
4. NOTES.md's two open questions behave as it says. A stand-in for `p:20` stops `p 20 29` from being
   added, and a plan can empty a `BROKEN` list that someone has already acted on.

### What else I tried

- About 7,000 random migrations (570,000 steps) through the built server, against a model of my
  own. They had up to 1,200 records in chains and circles, with absent keys, supplies, growing plans
  and kills. `STATUS`, `WANT`, `GAPS`, `BROKEN`, `SUPPLIED`, the feed and its groups always agreed.
- Odd text: CRs, a byte order mark, NUL, bad UTF-8, signed and padded keys, the extreme keys, and
  data that looks like a request. Strangers, bad first lines, and a pipelined, half-closed client.
- A 16 MiB record, 10,000 references to a record, 64-letter names, and a record that 30,000 refer
  to. Adding a chunk took 0.3 s with 338,506 records held, of 10 references each.
- Six senders racing with the same chunks through 60 kills and stops. Store files that were cut,
  altered, removed or replaced while in use, a linked folder, a second server, and too little memory.
