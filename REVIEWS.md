# Reviews

## 2027-01-09, at 5e18ac9

Two bugs, both with large changes. I found no wrong answer and no lost data. Times are for
`stet build`'s program on four cores, with up to three servers running at once.

### Bug 1: a good chunk is refused again and again while another sender is at work

**Input.** Plan these, and send `s 0 999` first:

```python
s = ''.join(f'{k}\t\tx\n' for k in range(1000))                            # s 0 999
p = ''.join(f'{k}\t' + ' '.join(f's:{(k*7 + j*53) % 1000}' for j in range(20)) + '\tx\n'
            for k in range(100_000))                                       # p 0 99999, 12.6 MB
n = [f'{k}\t\tnote\n' for k in range(2000)]                                # n 0 0, n 1 1, …
```

Send `p 0 99999`, and send it again after each `down`. Meanwhile a second connection sends one of
the `n` chunks, waits for its reply and 2 s more, and sends the next.

**Right answer.** `OK accepted`. The chunk is planned, undamaged and within every limit. README.md
gives `down` only for a disk or memory that's full or failing, and neither was. It says that a large
step holds up other chunks, and not that they can defeat it.

**What happened.** All three tries got `ERR down it may not have been saved, so send it again
later`, after 165, 160 and 149 s. Each held up the other sender for 2 minutes. The chunk stayed
missing. The log said "a change wasn't saved, because it took more than 10 s and other writers that
were waiting went first". With no other client at all, the first try still got `down` after 161 s,
and the second was accepted after 166 s. Changes that took up to 110 s were accepted.

**It also stops the release that README.md's Limits describe,** so curing bug 2 won't be enough.
Send 4,000,000 permits in chunks of 50,000, each `k⇥sites:{k % 1000}⇥` and 80 bytes of data. `WANT`
then lists `sites 0 999 4000000`. Send that, with 1,000 records and no references, beside the same
second sender. All three tries got `down`, after about 3 minutes each, and `STATUS` still had
`held=4000000`. So the chunk that's wanted most is the one that can't get in, and it's too late to
split it, since the plan is fixed. 2,000,000 permits with three references each got `down` too,
after 5 minutes. With one reference each, they were accepted in 43 s.

### Bug 2: a large chunk whose references have all arrived takes minutes

**Input.** `s` and then `p` as above, with no other client, and with 5, 10 or 20 references to a
record. Parents first is the order that a sender would naturally choose.

**Right answer.** `OK accepted` in seconds, as the same records get in smaller chunks, or in the
other order. Other senders wait for all of this time.

**What happened.**

| References to a record | `p` as one chunk | The same records as 100 chunks |
|-|-|-|
| 5 | 14 s and 240 MB | 1.7 s and 18 MB |
| 10 | 55 s and 420 MB | 3.3 s and 25 MB |
| 20 | 161 s and 760 MB, and then bug 1 | 7.0 s and 32 MB |

- With 20 references, sending `p` before `s` took 10 s for each.
- A `SUPPLY` of the same 100,000 records with 10 references each took 50 s.
- One chunk of n records that each refer to all n took 0.7 s for 400, 9 s for 800, 48 s for 1,200
  and 184 s for 1,600 (16 MB), which ended in `down`.

### For the owner to decide

README.md or NOTES.md names each of these, so they aren't counted as bugs. I tried each.

1. **Should a loader be told when the feed has been renumbered?** After a kill, I cut the last
   chunk off the store's file. The server logged that and started. A loader that had read `a:1` and
   `a:2` went on with `FEED 2`, got `a:2` again, and never got `a:3`, which now had position 2.
   Nothing in the protocol warns it. (After a clean stop, the server refuses a cut file and exits
   with 4, though README.md says that it starts.)
2. **Should an older plan be able to undo a corrected checksum?** Ann corrected a missing chunk's
   checksum, and Bob then sent the earlier plan again and got `OK 2`. Ann's good chunk got
   `ERR checksum`, and Bob's stale one was accepted for good.
3. **Should an added range be correctable until its chunk arrives?** After adding `p 21 2900` for
   `p 21 29`, the right plan gets `plan_fixed`. Once the chunk is sent, later keys up to 2900 can
   only be supplied, and never planned.
4. NOTES.md's two open questions behave as it says. A stand-in for `p:20` stops `p 20 29` from being
   added, and a plan can empty a `BROKEN` list that someone has already acted on.

### What else I tried

- About 7,000 random migrations (570,000 steps) through the built server, against a model of my
  own. They had up to 1,200 records in chains and circles, with absent keys, supplies, growing plans
  and kills. `STATUS`, `WANT`, `GAPS`, `BROKEN`, `SUPPLIED`, the feed and its groups always agreed.
- Odd text: CRs, a byte order mark, NUL, bad UTF-8, signed and padded keys, the extreme keys, and
  data that looks like a request. Strangers, bad first lines, and a pipelined, half-closed client.
- A 16 MiB record, 10,000 references to a record, 64-letter names, and a record that 30,000 refer
  to. Adding a chunk took 0.3 s with 338,506 records held, of 10 references each.
- Six senders racing with the same chunks through 60 kills and stops. Store files that were cut,
  altered, removed or replaced while in use, a linked folder, a second server, and too little memory.

## 2027-01-09, again, at b11203d

One new bug, in the time that `GAPS` takes. I found no wrong answer and no lost data. The code
hasn't changed since the review above, so its two bugs are still open, and I didn't try them again.
Times are for `stet build`'s program on four cores, with up to four servers running at once.

### Bug 3: `GAPS` takes minutes when many records each have a gap of their own

**Input.** Plan and send n permits in chunks of 10,000, and then ask `GAPS`. Each permit refers to
its own applicant, in a table that isn't planned yet, as when a later plan is to add it.

```python
p = [''.join(f'{k}\tapplicants:{k}\tx\n' for k in range(a, a + 10_000))    # permits a a+9999
     for a in range(0, n, 10_000)]
```

**Right answer.** `applicants:0 unplanned 1`, in seconds. No permit refers to another, so every count
is 1. README.md gives 0.5 s for a million stranded records, and 3 s for 1.5 million gaps, and doesn't
say that both at once cost more. Four million records behind 1,000 gaps took 1.7 s, and four million
gaps in 400 records took 2.8 s.

**What happened.** The answer was right, but twice the records took four times as long.

| Permits | Sending them all | Reading all of `BROKEN` | One `GAPS` |
|-|-|-|-|
| 500,000 | 3.3 s | 0.3 s | 2.8 s |
| 1,000,000 | 6.6 s | 0.6 s | 11 s |
| 2,000,000 | 14 s | 1.0 s | 41 s |
| 4,000,000 | 25 s | 2.3 s | 179 s |

- After a supply of one record, the next `GAPS` took 189 s. So each round of README.md's "Filling
  gaps" costs three minutes. Other clients' `STATUS`, `WANT` and `CHUNK` were answered meanwhile.
- It's the same for `absent` keys, and for a table that has no gaps. With `applicants` planned and
  sent empty, and 2,000,000 permits, `GAPS 1 sites` took 45 s to say `OK 0`.
- Where each permit also refers to the one before it, a million took 51 s.

### For the owner to decide

These follow from README.md's Limits, or are only slow, so they aren't counted as bugs.

1. **Should a missing chunk that's too large be allowed to be split?** I planned `sites 0 199999`
   with 100,001 records, and another chunk fixed the plan. The large one got `malformed`, a plan that
   split it got `plan_fixed`, and a supply of its records got `not_gap`. With a 20 MB body the first
   reply was `bad_request`, which doesn't mention the size. There's a way out that README.md doesn't
   give: change the checksum to that of a part, send the part, and supply the rest. Until then,
   `BROKEN` calls sites `absent` that do exist.
2. **Should `WANT` and `GAPS` say so when memory is short?** With `STET_MEMORY=200M`, I sent chunks
   until one got `down`, with 885,000 records held. `WANT` then reset the connection with no reply,
   and did so again after a restart. So did `GAPS` with 1,020,000 stranded. `STATUS`, `FEED` and
   `BROKEN` still answered. README.md warns of a reset only for a chunk.
3. **Is it all right that records with long lists of references slow every later chunk?** Each of 100
   districts listed 10,000 permits, every 100th of a million, and the permits came in chunks of 100.
   That took 98 s with the districts first, and 11 s with them last.

### What else I tried

- 150 migrations begun on three earlier builds, stopped or killed, and then given added chunks and
  supplies on this one. 60 went back to the earlier build on the way. All kept their feeds, and agreed
  with the same steps on this build alone.
- 500 ways of linking and ordering 120,000 records in 3,000 chunks. None took over 5 s. Chains, stars,
  trees and circles of 200,000 records that were stranded, held again by a plan, stranded again and
  rescued. Plans with 99,999 tables, and with 99,000 ranges in a table that's referred to.
- A release of 600,000 records, cut into by a kill, a stop, or its sender hanging up. It took effect
  whole or not at all. A store file that couldn't grow, and then could.
- 64 senders of 15 MB chunks at once, and 1,000 of small ones. A loader following the feed while
  chunks arrived, and copies of the folder taken meanwhile. 20,000 pipelined reads beside another
  client, and a pipelined stream of chunks that lasted 11 minutes.
