# Reviews

## 2027-01-07, after `--first`
I ran the built server on loopback, and found two bugs. Neither loses data or sends a wrong block.

**Tried, and found right:**
- The ticket's cases 1, 2, 4, 5, 6 and 8, and odd values for `--first`.
- A class of thirty at a gigabit's pace in blocks. The first machine started in 2.9 s alone, 12.6 s in
  the class, and 3.7 s with `--first`. The others took 12.6 s either way.
- Twelve checking clients through 2,700 connections and 300 starts, with writes and wipes, while the
  server was killed or stopped every few seconds and came back with other limits and first machines.
- Slow, silent and replaced machines, split lines, CR LF, half-closed connections, and a 70 s wait for a turn.
- An image that's renamed over or linked, a second server on the same data, a data file cut short, and
  saves that fail and then recover.
- All 4,194,304 blocks read in a random order, and then a shutdown (33 s) and a restart.

### Bugs
Both use the image `aaabbbcccdddeeefffggghhh` and `--block-size 3`. To prepare the data, send
`HELLO pc9 a`, `HAVE 0 8`, a USED for each of 4 to 7, and `START`. Wait for COMPLETE, and stop the server.

**1. With `--fill-rate` below `--rate`, the first machine's fill can take turns with the others'
predictions, and get much less than the fill's limit.**
- Input: `--window 8 --rate 6 --fill-rate 5 --first teach`. `HELLO teach a`, `HAVE 4 4`, `START` gets 0 as
  fill. At once, `HELLO pc1 a`, `START`.
- Right answer: teach's fill comes at 5 bytes a second, so it has its four blocks at about 1.8 s. README.md
  says "Its fill then takes the fill's limit, and their predictions get the rest", and rule 10 says that it
  never has to take turns.
- What it did: they alternate. teach gets fill at 0 s, 1 s, 2 s and 3 s, which is 3 bytes a second, and pc1
  gets a prediction between each two. With `--fill-rate 6`, teach is done at 1.5 s.
- It shows at real sizes once a block takes over about 5 ms of the link. These are beside eight machines
  with predictions, and no demands:

  | `--block-size` | `--rate` | `--fill-rate` | teach's fill, in bytes a second |
  |-|-|-|-|
  | 1048576 | 110000000 | 100000000 | 89 million |
  | 1048576 | 110000000 | 80000000 | 67.5 million |
  | 65536 | 5000000 | 2000000 | 1.7 million |
  | 65536 | 110000000 | 40000000 | 40 million, which is right |

- NOTES.md does give this order, and also says that fill that's held back never delays a prediction. Both
  that and README.md's promise can't hold in this case, so one of them has to give way.

**2. A prediction that's never sent is reported as wrong, if the image has changed.** This one is small.
- Input: `--rate 600`. Once the server listens, change the image's date. Send `HELLO pc1 a`, `START`, and
  then ask for the report.
- Right answer: `ERR down`, and `wrong=0`. NOTES.md says that a prediction that was never sent counts nothing.
- What it did: `ERR down` and no block, but pc1's line and TOTAL have `wrong=1`, beside `prediction=0` on
  the LINK line.

### For the owner to decide
README.md or NOTES.md names each of these gaps. I tried them, and they could hurt a user.
- **Another machine's demands stop the first machine's predictions and fill.** At 100 blocks a second,
  while pc1 had 300 NEEDs waiting, teach got no block in 2.8 s. In the class of thirty it got no prediction
  or fill while it started, and waited for all 800 of its reads, against 1 alone. The ticket wants it first
  for all three kinds, and rule 8 forbids that. It's the first open question in NOTES.md.
- **The first machine's fill stops the others' predictions,** so they start on demand alone until its copy
  is done. That's the second open question, and README.md's remedy for it meets bug 1.
- **One machine's lines can stop the whole link for seconds.** It keeps its place for 1,024 lines, however
  long they take. On the largest image with `--block-size 1 --rate 1000`, a machine with a second's worth
  of demands sent `WROTE 1000 4193304` a thousand times, and teach got no fill for 8.3 s. With no limit,
  teach's longest pause was 0.4 s. It takes a faulty or hostile client.
- **Anyone can wipe a machine's record** (settled: no sign-in). One HELLO with its name and an id that the
  server never saw, from a stranger or from a late connection, forgets its confirmed writes. Its own id
  then gets `ERR old_start`, and with a new id it's sent the block that it had written.
- **The names can run out** (settled). After 10,000 stray HELLOs, a new machine gets `ERR full`.
