# Records Waiting for Relatives

This is a TCP server for migrating tables whose records refer to one another, such as a department's
permits, sites and inspections. A sender first declares a *plan*, which divides each table into
*chunks* by ranges of keys. Any number of senders then deliver those chunks, in any order.

The server *holds* each record until everything that it leads to has arrived, and then *admits* it
to a *feed*, from which a loader can fill the new database with no dangling references. Records that
refer to one another in a circle are admitted together. Senders can ask which missing chunk has the
most records waiting on it.

A record that leads to a key which no planned chunk will bring is *stranded*, and its broken
references are listed. You can rescue it by supplying that key, or by planning a chunk for it if
there was none.

## Running a migration

Build the server and start it:

    stet build
    TOKENS=ann:replace-this-with-a-random-token tmp/main --listen 127.0.0.1:7000 --data data

`TOKENS` has comma-separated `name:token` pairs, for those who may connect. One data folder holds
one migration. Leave the server running, and run this in bash in another terminal, in an empty
folder. It plans two chunks, sends them, and reads the results:

```bash
printf '1\t\tMill Lane\n2\tpermits:11\tOld Quarry\n' > sites
printf '10\tsites:1\tFence\n11\tsites:2\tBlasting\n12\tsites:7\tShed\n' > permits
echo "sites 1 9 $(sha256sum < sites | cut -c1-64)" > plan
echo "permits 10 19 $(sha256sum < permits | cut -c1-64)" >> plan

exec 3<> /dev/tcp/127.0.0.1/7000
send() { echo "$1 $(wc -c < "$2")"; cat "$2"; }
{
  echo AUTH replace-this-with-a-random-token
  send PLAN plan
  send 'CHUNK permits 10 19' permits
  echo WANT
  send 'CHUNK sites 1 9' sites
  echo FEED 0
  echo BROKEN
} >&3
head -n 13 <&3
```

Three permits wait for the sites. Then site 2 and permit 11, which refer to each other, go in as one
group, and site 7 turns out not to exist:

```
OK ann
OK 2
OK accepted
OK 1
sites 1 9 3
OK accepted
OK 4
1	1	sites:1		Mill Lane
2	3	permits:11	sites:2	Blasting
3	3	sites:2	permits:11	Old Quarry
4	4	permits:10	sites:1	Fence
OK 1
permits:12 sites:7 absent
```

In a real migration, each sender asks `WANT` and sends what it lists, until the reply is `OK 0`.
Meanwhile a loader follows `FEED`. At the end, `BROKEN` and `GAPS` say what's still lacking.

### Exit codes

| Code | Meaning |
|-|-|
| 0 | The server was stopped cleanly, as by SIGTERM. |
| 1 | It failed for a reason that isn't below, such as a port that's in use. |
| 2 | A setting is missing or wrong, such as `TOKENS` or `--listen`. |
| 3 | Another server is using the data folder. |
| 4 | The data is damaged. See [Warnings](#warnings). |

## The protocol

A request is a line of words. `PLAN`, `CHUNK` and `SUPPLY` are followed by a body of exactly `SIZE`
bytes of UTF-8. A reply is `OK …` or `ERR word explanation`, and a listing is `OK n` followed by n
lines. A record's `ID` is `TABLE:KEY`. A range of keys includes both of its ends.

| Request | What it does |
|-|-|
| `AUTH TOKEN` | Signs in. It has to come first. |
| `PLAN SIZE` | Declares every chunk, with a line `TABLE FIRST LAST SHA256` for each. Ranges may not overlap. Once a chunk or a supply has been accepted, the plan is *fixed*, and a new one may only add chunks and correct the checksums of missing ones. See [Adding chunks](#adding-chunks). |
| `CHUNK TABLE FIRST LAST SIZE` | Delivers a chunk, with a line `KEY⇥REFERENCES⇥DATA` for each record, where ⇥ is a tab. The references are IDs separated by spaces, and the data is any text without a CR or LF. The reply is `OK accepted` once it's on disk, or `OK duplicate`. |
| `SUPPLY SHA256 SIZE` | Fills gaps, with a line `ID⇥REFERENCES⇥DATA` for each record, from any tables. See [Filling gaps](#filling-gaps). |
| `WANT [COUNT [TABLE]]` | Lists up to `COUNT` missing chunks (1 by default) as `TABLE FIRST LAST WAITING`, most waited for first. `OK 0` means that there's nothing left to send. |
| `STATUS` | Counts chunks and records, as `OK missing=0 arrived=2 admitted=4 held=0 stranded=1`. |
| `FEED AFTER` | Lists a page of the admitted records after that position, as `POSITION⇥GROUP_END⇥ID⇥REFERENCES⇥DATA`. Start from 0. A record refers only to its own group and earlier ones, so a loader can commit whenever `POSITION` equals `GROUP_END`. |
| `GET ID` | Returns an admitted record, as `OK ID⇥REFERENCES⇥DATA`. |
| `SHOW ID` | Returns any record, admitted or not, as `OK STANDING⇥ID⇥REFERENCES⇥DATA`. Where there's none, it's `ERR no_record STANDING`. |
| `WHY ID` | Lists `ID STANDING` for a record, and then for each of its references. |
| `BROKEN [ID]` | Lists a page of the broken references of the records after that ID, as `FROM TO STANDING`. |
| `GAPS [COUNT [TABLE]]` | Lists up to `COUNT` (1 by default) of the gaps that records refer to, as `ID STANDING STRANDED`. A *gap* is a key that's `absent` or `unplanned`, and `STRANDED` counts the stranded records that lead to it, directly or through others. The largest is first, with ties by table and then key. `TABLE` needn't be planned. |
| `SUPPLIED [ID]` | Lists a page of the supplied records after that ID, as `ID STANDING NAME`, where `NAME` is the sender who first supplied it. |

To get the next page, pass the last line's first field, until the reply is `OK 0`.

| Standing | Meaning | A reference to it is broken |
|-|-|-|
| `admitted` | It's in the dataset. | no |
| `held` | It leads to a chunk that hasn't arrived. | no |
| `awaited TABLE FIRST LAST` | The chunk that covers it hasn't arrived. | no |
| `absent` | The chunk that covers it arrived without it. | yes |
| `unplanned` | No chunk covers it. | yes |
| `stranded` | It has a broken reference of its own, so it leads to a gap. | yes |

No planned chunk can mend a broken reference, and only a supply mends one to an `absent` key. A plan
may add a chunk for an `unplanned` key, so those lines of `BROKEN` are final only once the last plan
is in.

The errors `no_plan`, `plan_fixed`, `unknown_table`, `unknown_chunk`, `checksum`, `malformed`,
`not_gap`, `not_admitted` and `no_record` change nothing. After `denied`, `bad_request` or `busy`,
the connection is closed. After `down` (the disk or memory is full, or failing) or no reply, it's
safe to send the same request again. A request that runs out of memory gets a `down` that says so.
But when the store itself refuses a change for lack of memory, the `down` has the general wording
("it may not have been saved"), and the server's log names memory.

## Filling gaps

`GAPS` says which keys strand the most records, `SHOW` reads those records, and `SUPPLY` fills the
gaps with recovered records or stand-ins. To go on from the example, in the same shell and before
its connection has been silent for 5 minutes:

```bash
printf 'sites:7\t\tUnknown site\n' > found
{
  echo GAPS
  send "SUPPLY $(sha256sum < found | cut -c1-64)" found
  echo FEED 4
} >&3
head -n 6 <&3
```

```
OK 1
sites:7 absent 1
OK accepted
OK 2
5	5	sites:7		Unknown site
6	6	permits:12	sites:7	Shed
```

- A supply is taken whole or not at all. Its lines have a chunk's rules and limits. The checks, in
  order, are `checksum`, `malformed` (also for no lines, or a repeated ID), and
  `not_gap ID STANDING`, for the first line that isn't skipped and whose key isn't a gap. A gap
  needn't be referred to yet.
- A line with the same ID, references and data as an earlier supplied record is skipped. If all are,
  the reply is `OK duplicate`. Otherwise it's `OK accepted`, once all that follows from it is on
  disk.
- A supplied record is like any other, and is as final. It may refer to anything, close a circle, be
  held or be stranded. `STATUS` counts it among the records, but not the chunks.
- A stranded record that no longer leads to a gap joins the end of the feed, with its circle. If it
  still leads to a missing chunk, it's held instead, and may be stranded again.

## Adding chunks

To add chunks to a fixed plan, send all of it again with their lines. To go on from the example:

```bash
printf '20\tsites:1\tPorch\n' > new_permits
echo "permits 20 29 $(sha256sum < new_permits | cut -c1-64)" >> plan
{
  send PLAN plan
  echo WANT
  send 'CHUNK permits 20 29' new_permits
} >&3
head -n 4 <&3
```

```
OK 3
OK 1
permits 20 29 0
OK accepted
```

- An added chunk may be in any table, and is missing like any other. The reply counts all of the
  plan's chunks, and comes once it's on disk. The current plan is always safe to send again.
- A plan is taken whole or not at all. `malformed` is checked first. Then it gets `plan_fixed` if it
  leaves out a planned chunk, changes one's range, or changes an arrived one's checksum.
- It also gets `plan_fixed` if an added chunk covers a supplied key, since that record is final.
  Plan the ranges on either side of the key instead.
- An added chunk may cover `unplanned` keys that records refer to, which become `awaited`. A
  stranded record that then leads to no gap is held, and counts in `WANT`. It's stranded again if
  the chunk arrives without its key. A plan itself admits nothing.

## A chunk that's too large

A body over 16 MiB gets `bad_request`, and one with over 100,000 records gets `malformed`. Until the
plan is fixed, send a new one that splits the chunk. After that it can't be split, so:

1. Choose as many of its lines as fit.
2. Send the plan again, with the same range for that chunk, and the checksum of just those lines.
3. Send those lines as the chunk.
4. `SUPPLY` the rest, in as many parts as it takes, with `TABLE:` before each key.

The rest are `absent` until they're supplied. Meanwhile `BROKEN` lists the references to them, and
the records that lead to them are stranded.

## What's proved

These hold for every state that the server can save, starting from an empty folder, if the store
works as documented. They don't promise that a request gets through. Even a good one gets `down` if
the store won't save it, and that the server never panics or hangs is only tested.

- **An admitted record never points to one that hasn't been admitted.** This is checked on every
  admission, and it's proved that nothing gets past the check. That the check never fails is only
  tested.
- **A record is admitted as soon as it, and all that it leads to, has arrived,** and a circle goes
  in as one group. That a group has nothing but its circle is only tested.
- **The admitted set is the same in any arrival order.** Two servers that have accepted the same
  chunks and supplies have admitted the same records, whether or not more are to come.
- **An accepted chunk is saved whole, before the reply.** It was planned, was missing and matched
  its checksum. Each line is saved with its key, its references in order and its data, which never
  holds a CR or LF. No other record is added, and a rejected chunk changes nothing.
- **A supply fills only gaps, and is saved whole, before the reply.** It matched its checksum. Each
  line either repeats a supplied record, or is saved with a sender's name. No other record is added
  or altered, and a rejected or duplicate supply changes nothing. That the name is the token's is
  only tested.
- **A good chunk or supply gets no error but `down`.** A good chunk is missing, matches its
  checksum and parses. A good supply comes after a plan, matches its checksum, parses, and has only
  gaps and repeats. Which error a bad one gets is only tested.
- **A plan is taken whole or not at all, and never changes the feed.** Once the plan is fixed, one
  that parses is rejected just if it drops a chunk, changes a range or an arrived chunk's checksum,
  or adds a chunk over a record's key. That such a record is always a supplied one is only tested.
- **No later change forgets a chunk or a supply, alters a record or its supplier, or takes back an
  admission or a position.** Only a supply or a plan that adds chunks takes back a stranding. After
  the first chunk or supply, every planned chunk keeps its range, and every arrived one its
  checksum.
- **A reference is called broken only after the chunk covering its key has arrived, or if there's no
  such chunk.** So no chunk that `WANT` asks for can mend it. A record is stranded only while it
  leads to a gap.
- **No chunk or plan mends a reference to an `absent` key.** The key stays `absent` until it's
  supplied.
- **The feed's positions run from 1 with none skipped or shared,** a group's are consecutive, and a
  record refers only to its own group and earlier ones. So a loader that commits when `POSITION`
  equals `GROUP_END` never has a dangling reference.
- **`WANT`'s ranking has every missing chunk and no other,** and that of `GAPS` has just the gaps
  that stranded records refer to. Both are in falling order of their counts.
- **A client can't read or change any data until its token has passed the check.** The check itself
  is the library's.

Two more each suppose something of a library, which is only tested:

- **Each count in a ranking is exact.** It's the number of held records that wait on that chunk, or
  of stranded ones that lead to that gap, directly or through others of their kind. So no missing
  chunk or gap has more than the first. This supposes that the graph library finds circles as it
  documents.
- **A record is stranded as soon as it leads to a gap,** so nothing is held after the last chunk.
  This supposes that reading a range of the store's index misses no row.

The proofs are about what's saved, whether a key is admitted, broken or a gap, and the rankings. The
steps on either side of those are only tested:

- **Reading a request:** its first line, the fields of a plan's line, and that every well-formed
  body parses.
- **Making a reply:** finding, paging and writing the lines of every listing, `FEED` and `BROKEN`
  among them, the answers to `GET` and `SHOW`, `STATUS`'s counts of records, the order of ties, and
  the wording of errors.
- **Choosing a standing's word:** `held` or `awaited` for what's still waiting.
- **Keeping a ranking up to date** when senders share it. It's proved only that any change to the
  plan, the chunks or the records marks the ranking as old.

## What's checked at run time

Nothing is saved if a change would admit a record ahead of one that it refers to, strand one without
cause, take back a stranding without a supply or an added chunk, supply a key that isn't a gap,
leave any held after the last chunk, forget or alter what has arrived, drop or move a chunk once the
plan is fixed, or fail to mark the rankings as old.

## What's tested

- The server is compared with a plain model after every chunk, supply and later plan of thousands of
  small migrations, and of some with 100 to 200 records and keys of every size. That covers the
  groups, the feed's order, the broken references, the supplied records and both rankings.
- For 60 ways of linking records and ordering chunks, the work of taking a chunk less than doubles
  when the migration is eight times as large. A supply's work doesn't grow with the records that
  stay stranded behind it, nor a plan's with those admitted. A ranking's work grows in step with the
  records where each gap or missing chunk has few behind it.
- Other tests cover checksums, sign-in, paging, the time limits, racing senders, crashes and disk
  faults.
- The scripts in test/ send the built server the largest plan, chunk and supply, and larger ones
  that it has to refuse. They also time large changes, and check the replies when memory is short,
  exit codes 0, 2, 3 and 4, and a store whose file is cut off.

`stet prove --thorough` checks the proofs, and `stet test --thorough --scripts` runs those tests.

That a change gets in however long it takes, and whoever else is sending, is tested only by the
scripts in slow/, which also try millions of records. They take about ten minutes, so `stet test`
leaves them out. Run them with `stet build && slow/run`.

## Limits

### Hard limits

| What | Limit |
|-|-|
| A request's body | 16 MiB |
| The chunks in a plan | 100,000 |
| The records in a chunk or a supply | 100,000 |
| A record's references | 10,000 |
| A key | A 64-bit integer, so records with text keys have to be numbered first |
| A record's data | No CR or LF, so the sender has to escape any line breaks |
| A table's name | 1 to 64 letters, digits and underscores |
| `COUNT` | 1,000 |
| Silence before a connection is closed | 5 minutes between requests, or 30 s within one |
| The time for a request to arrive | 10 minutes |

### Warnings

- **There's no TLS, and any token may use every command,** including a `PLAN` that changes a missing
  chunk's checksum.
- **A supply can't be corrected,** so the real record can never replace a stand-in. Nor can an added
  chunk's range be corrected.
- **If the end of the store's file is cut off, the changes there are lost.** After a clean stop, the
  server refuses to start on such a file, and exits with 4. After a kill, it logs the loss and
  starts without those plans, chunks and supplies. It asks again for the chunks that are still
  planned, but not for the plans or supplies. Positions in the feed may then differ, and nothing in
  the protocol says so. So after such a loss, a loader must read the feed again from 0.
- **Once a supply has been accepted, builds from before supplies refuse the folder.** A folder that
  any earlier build wrote opens as it is.

### Sizing a migration

All records are kept in memory, and `STET_MEMORY` sets how much the server may use. A change or a
ranking that doesn't fit gets `down`, and such a chunk stays missing, so restart with more. These
figures are rough, and are for records with about 80 bytes of data.

| For a million records | Time | Memory |
|-|-|-|
| Loading them | 40 s | 240 MB |
| Restarting with them | 4 s | |
| Setting them all free with one chunk | 20 to 110 s | 1 GB |
| Rescuing them all with one supply | 26 s | 1 GB |
| Rescuing them all with one plan | 8 s | 850 MB |
| Ranking them, for `WANT` or `GAPS` | 0.5 to 2 s | 100 to 300 MB more |

- Allow for the largest change, since all that one sets free, strands or rescues is saved in one
  step. Setting four million free took 4 minutes and 4 GB. Senders that follow `WANT` tend to leave
  fewer records held.
- Other senders wait for that step and are then served, and reads wait only while it's written. A
  step that takes over two minutes is sometimes worked out twice, before its one reply.
- Records with many references load fastest after the ones that they refer to. A chunk of 100,000
  with 20 references each took 3 s in that order, and 17 s in all in the other.
- Stranded records take more memory than admitted ones. Where half or more were stranded as they
  arrived, the server took up to 40% more.
- The first `WANT` or `GAPS` after each change ranks everything again, so in a large migration, ask
  for many chunks or gaps at a time.
- A ranking is much slower where many records lead through one another to many missing chunks or
  gaps, since its time then grows with the one number times the other. A million records that led to
  90,000 missing chunks took 25 s. A chain of a million, each with a gap of its own, takes about a
  minute, and one twice as long takes four times that.
- A small supply usually takes under a millisecond, but it searches until it finds another gap. Down
  a chain of 10,000 stranded records, each took 14 ms.
- A plan that adds chunks reads every record that isn't admitted, which takes about 0.6 s for a
  million. One that rescues more than about 60,000 can take over a second.
