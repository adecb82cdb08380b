# Records Waiting for Relatives

A TCP server that receives linked tables in unordered chunks. It holds each record until everything
that it refers to has arrived, admits circular groups together, and tells senders which missing
chunk has the most records waiting on it. The result is a growing dataset with no dangling
references, and a list of the references that can never be satisfied.

## Running it

    stet build
    TOKENS=ann:replace-this-with-a-random-token tmp/main --listen 127.0.0.1:7000 --data data

`TOKENS` has comma-separated `name:token` pairs. One data folder holds one migration. Try it from
bash, in an empty folder:

```bash
printf '1\t\tMill Lane\n2\tpermits:11\tOld Quarry\n' > sites
printf '10\tsites:1\tFence\n11\tsites:2\tBlasting\n12\tsites:7\tShed\n' > permits
echo "sites 1 9 $(sha256sum < sites | cut -c1-64)" > plan
echo "permits 10 19 $(sha256sum < permits | cut -c1-64)" >> plan

exec 3<> /dev/tcp/127.0.0.1/7000
send() { echo "$1 $(wc -c < "$2")"; cat "$2"; }
{
  echo AUTH replace-this-with-a-random-token
  send PLAN plan
  send 'CHUNK permits 10 19' permits
  echo WANT
  send 'CHUNK sites 1 9' sites
  echo FEED 0
  echo BROKEN
} >&3
head -n 13 <&3
```

Three permits wait for the sites. Then site 2 and permit 11, which refer to each other, go in as one
group, and site 7 turns out not to exist:

```
OK ann
OK 2
OK accepted
OK 1
sites 1 9 3
OK accepted
OK 4
1	1	sites:1		Mill Lane
2	3	permits:11	sites:2	Blasting
3	3	sites:2	permits:11	Old Quarry
4	4	permits:10	sites:1	Fence
OK 1
permits:12 sites:7 absent
```

## The protocol

A request is a line of words. `PLAN` and `CHUNK` are followed by a body of exactly `SIZE` bytes of
UTF-8. A reply is `OK …` or `ERR word explanation`, and a listing is `OK n` followed by n lines. A
record's `ID` is `TABLE:KEY`. Keys are 64-bit integers, and a range includes both of its ends.

| Request | What it does |
|-|-|
| `AUTH TOKEN` | Signs in. It has to come first. |
| `PLAN SIZE` | Declares every chunk, with a line `TABLE FIRST LAST SHA256` for each. Ranges may not overlap. Once a chunk has arrived, a new plan may only correct the checksums of missing ones. |
| `CHUNK TABLE FIRST LAST SIZE` | Delivers a chunk, with a line `KEY⇥REFERENCES⇥DATA` for each record, where ⇥ is a tab. The references are IDs separated by spaces, and the data is any text. The reply is `OK accepted` once it's on disk, or `OK duplicate`. |
| `WANT [COUNT [TABLE]]` | Lists up to `COUNT` missing chunks (1 by default) as `TABLE FIRST LAST WAITING`, most waited for first. `OK 0` means that there's nothing left to send. |
| `STATUS` | Counts chunks and records, as `OK missing=0 arrived=2 admitted=4 held=0 stranded=1`. |
| `FEED AFTER` | Lists a page of the admitted records after that position, as `POSITION⇥GROUP_END⇥ID⇥REFERENCES⇥DATA`. Start from 0. A record refers only to its own group and earlier ones, so a loader can commit whenever `POSITION` equals `GROUP_END`. |
| `GET ID` | Returns an admitted record, as `OK ID⇥REFERENCES⇥DATA`. |
| `WHY ID` | Lists `ID STANDING` for a record, and then for each of its references. |
| `BROKEN [ID]` | Lists a page of the broken references of the records after that ID, as `FROM TO STANDING`. |

To get the next page, pass the last line's first field, until the reply is `OK 0`.

| Standing | Meaning | A reference to it is broken |
|-|-|-|
| `admitted` | It's in the dataset. | no |
| `held` | It leads to a chunk that hasn't arrived. | no |
| `awaited TABLE FIRST LAST` | The chunk that covers it hasn't arrived. | no |
| `absent` | The chunk that covers it arrived without it. | yes |
| `unplanned` | No chunk covers it. | yes |
| `stranded` | It has a broken reference of its own, so it can never be admitted. | yes |

The errors `no_plan`, `plan_fixed`, `unknown_table`, `unknown_chunk`, `checksum`, `malformed` and
`not_admitted` change nothing. After `denied`, `bad_request` or `busy`, the connection is closed.
After `down` (the disk or memory is full, or failing) or no reply, it's safe to send the same
request again.

## What's proved

These hold for every state that the server can save. They assume that the store works as documented.

- **An admitted record never points to one that hasn't been admitted.** The search that proposes
  groups isn't proved. Each group is checked as it's admitted, and the proof is that nothing gets
  past that check.
- **A reference is called broken only after the chunk covering its key has arrived, or if there's no
  such chunk,** and a stranded record really does lead to a key that will never have a record. This
  is about the function that gives a standing. Reading the plan and printing the list are only tested.
- **The final admitted set is the same in any arrival order:** two servers that have received the
  same records, and hold none of them, have admitted the same ones. That nothing is held after the
  last chunk isn't proved, but is checked before that chunk is saved.
- A ranking has every missing chunk and no other, in falling order of their counts. The counts, the
  sharing of a ranking among senders and the reply to `WANT` are only tested.

Every change is also checked, before it's saved, not to forget a chunk, alter a record, or take
back an admission or a stranding.

The rest is only tested. After every chunk of thousands of small migrations, the groups, the feed's
order, the broken references and the waiting counts are compared with a plain model, which shows
that no record waits longer than it has to. Other tests cover checksums, sign-in, racing senders,
crashes, disk faults and the largest plan and chunk.

## Limits

- A body may have 16 MiB, a plan 100,000 chunks, a chunk 100,000 records, and a record 10,000
  references. A table's name has 1 to 64 letters, digits and underscores. `COUNT` is at most 1,000.
- Records are kept in memory. A million with 80 bytes of data each took about 40 s to load, 240 MB
  and 4 s to restart. `WANT` takes 1 to 2 s for each million held, once after each chunk.
- All that a chunk sets free or strands is saved in one step, which holds up other chunks but not
  reads. For a million records at once, that took 30 to 70 s and about 1 GB. Without that much
  memory (`STET_MEMORY`), the connection is reset and the chunk stays missing, so restart with more.
  Senders that follow `WANT` tend to leave fewer records held.
- There's no TLS, and any token may use every command.
