# Reviews

## 2027-01-07, after `--first`
I ran the built server on loopback, and found two bugs. Neither loses data or sends a wrong block.

**Tried, and found right:**
- The ticket's cases 1, 2, 4, 5, 6 and 8, and odd values for `--first`.
- A class of thirty at a gigabit's pace in blocks. The first machine started in 2.9 s alone, 12.6 s in
  the class, and 3.7 s with `--first`. The others took 12.6 s either way.
- Twelve checking clients through 2,700 connections and 300 starts, with writes and wipes, while the
  server was killed or stopped every few seconds and came back with other limits and first machines.
- Slow, silent and replaced machines, split lines, CR LF, half-closed connections, and a 70 s wait for a turn.
- An image that's renamed over or linked, a second server on the same data, a data file cut short, and
  saves that fail and then recover.
- All 4,194,304 blocks read in a random order, and then a shutdown (33 s) and a restart.

### Bugs
Both use the image `aaabbbcccdddeeefffggghhh` and `--block-size 3`. To prepare the data, send
`HELLO pc9 a`, `HAVE 0 8`, a USED for each of 4 to 7, and `START`. Wait for COMPLETE, and stop the server.

**1. With `--fill-rate` below `--rate`, the first machine's fill can take turns with the others'
predictions, and get much less than the fill's limit.**
- Input: `--window 8 --rate 6 --fill-rate 5 --first teach`. `HELLO teach a`, `HAVE 4 4`, `START` gets 0 as
  fill. At once, `HELLO pc1 a`, `START`.
- Right answer: teach's fill comes at 5 bytes a second, so it has its four blocks at about 1.8 s. README.md
  says "Its fill then takes the fill's limit, and their predictions get the rest", and rule 10 says that it
  never has to take turns.
- What it did: they alternate. teach gets fill at 0 s, 1 s, 2 s and 3 s, which is 3 bytes a second, and pc1
  gets a prediction between each two. With `--fill-rate 6`, teach is done at 1.5 s.
- It shows at real sizes once a block takes over about 5 ms of the link. These are beside eight machines
  with predictions, and no demands:

  | `--block-size` | `--rate` | `--fill-rate` | teach's fill, in bytes a second |
  |-|-|-|-|
  | 1048576 | 110000000 | 100000000 | 89 million |
  | 1048576 | 110000000 | 80000000 | 67.5 million |
  | 65536 | 5000000 | 2000000 | 1.7 million |
  | 65536 | 110000000 | 40000000 | 40 million, which is right |

- NOTES.md does give this order, and also says that fill that's held back never delays a prediction. Both
  that and README.md's promise can't hold in this case, so one of them has to give way.

**2. A prediction that's never sent is reported as wrong, if the image has changed.** This one is small.
- Input: `--rate 600`. Once the server listens, change the image's date. Send `HELLO pc1 a`, `START`, and
  then ask for the report.
- Right answer: `ERR down`, and `wrong=0`. NOTES.md says that a prediction that was never sent counts nothing.
- What it did: `ERR down` and no block, but pc1's line and TOTAL have `wrong=1`, beside `prediction=0` on
  the LINK line.

### For the owner to decide
README.md or NOTES.md names each of these gaps. I tried them, and they could hurt a user.
- **Another machine's demands stop the first machine's predictions and fill.** At 100 blocks a second,
  while pc1 had 300 NEEDs waiting, teach got no block in 2.8 s. In the class of thirty it got no prediction
  or fill while it started, and waited for all 800 of its reads, against 1 alone. The ticket wants it first
  for all three kinds, and rule 8 forbids that. It's the first open question in NOTES.md.
- **The first machine's fill stops the others' predictions,** so they start on demand alone until its copy
  is done. That's the second open question, and README.md's remedy for it meets bug 1.
- **One machine's lines can stop the whole link for seconds.** It keeps its place for 1,024 lines, however
  long they take. On the largest image with `--block-size 1 --rate 1000`, a machine with a second's worth
  of demands sent `WROTE 1000 4193304` a thousand times, and teach got no fill for 8.3 s. With no limit,
  teach's longest pause was 0.4 s. It takes a faulty or hostile client.
- **Anyone can wipe a machine's record** (settled: no sign-in). One HELLO with its name and an id that the
  server never saw, from a stranger or from a late connection, forgets its confirmed writes. Its own id
  then gets `ERR old_start`, and with a new id it's sent the block that it had written.
- **The names can run out** (settled). After 10,000 stray HELLOs, a new machine gets `ERR full`.

## 2027-01-07, a second look: memory, learning and races
I ran the built server on loopback, where the review above didn't look, and found three more bugs. The
first loses learning. None loses a confirmed write or sends a wrong block.

**Tried, and found right:**
- The ticket's cases 3 and 7, and a server that's paused for two seconds under `--rate`.
- Six starts of 620 reads with some out of order and some stray. Waits fell from 603 to about 20, and all
  four counts in the report matched the client's own.
- Six checking clients with both limits and `--first`, while the image kept being dropped from the cache.
- Kills during starts that forget two million learned reads, and a data folder removed while in use.
- Folders, devices and links as the image or the data, and running out of file descriptors.
- Names that begin with another name, lines at and over the longest, a line cut off by a close, and a
  refusal with 200,000 lines behind it.
- Machines that read at 20 KB a second, or keep ending their packets halfway through a line.

### Bugs
**1. With the memory that README.md asks for, machines that read quickly are cut off, and what they
taught is lost.** It takes reads at well over the 16,000 a second that a connection saves, as when a class
scans its disks with small blocks.
- Input: a 16 GiB image, `--block-size 4096` and `STET_MEMORY=1120M`. Thirty machines each send HELLO,
  `HAVE 0 4194304` and `START`, and then a USED for each block in order, at 50,000 a second (about 200 MB/s).
- Right answer: all stay connected, and every read is learned from. README.md's "Limits" come to 1,113 MB
  here (512, and 3 + 17 for each machine), and NOTES.md says "No learning is dropped".
- What it did: it reset 20 of the 30 connections with no ERR line, the first after 30 s, and logged
  `task stopped: Memory`. With no limit set, nobody was cut off, and it peaked at 2.3 GB.
- In a second run of 35 s, each machine also read two blocks of its own at 20 s. After a clean restart, the
  second followed the first as a prediction for the 20 machines that had stayed, and for none of the 10 that
  were reset. Their confirmed writes were kept.

**2. A late HELLO that comes just after a wipe ends the new start's connection, and may be accepted.**
- Input: any image. `HELLO pc1 a`, `START`, and leave. Then, on two connections, send `HELLO pc1 b`, `START`
  and, straight after it, `HELLO pc1 a`.
- Right answer: `ERR old_start` for a, and b carries on, as they do when a comes 2 ms later. NOTES.md says
  that a late HELLO with one of the last three ids is refused, and a refused one shouldn't cost b anything.
- What it did: b got its IMAGE line and then `ERR replaced`, and a got `ERR old_start`, so the machine had no
  connection left. That was 20 times out of 20 with no gap, and 10 out of 20 with half a millisecond.
- It's worse while the old connection has reads to save. With 1,048,576 blocks, a sends HAVE for all,
  `START` and a USED for each. Then comes `HELLO pc1 b`, and half a second later `HELLO pc1 a`. b got only
  `ERR replaced`, the late HELLO got an IMAGE line, and the report still called the wiped machine complete,
  with `start=a`. Another `HELLO pc1 b` was accepted.

**3. Three old habits can keep two new ones from ever being learned.** This one is small. It needs the new
ones to alternate strictly, since in a random order they took over within about thirty starts.
- Input: the image `aaabbbcccdddeeefffggghhh`, and `--block-size 3 --window 8`. Each start is `HELLO pc9`
  with a new id, `HAVE 0 8`, one USED and `START`, and waits for COMPLETE. Six starts read 1, 1, 2, 2, 3 and
  3. The next hundred read 4 and 5 by turns. Before each of those, another machine sends HELLO and `START`
  to see the predictions.
- Right answer: 4 and 5 are soon both predicted. NOTES.md says that the server "favors the frequent and the
  recent", and each is both more frequent and more recent than 1, 2 or 3.
- What it did: the block that was about to be read was predicted in none of the hundred starts, against 98
  without the first six. At the end, the predictions were 3, 2, 1 and 5, in that order.

### For the owner to decide
NOTES.md names each of these, and the review above doesn't list them.
- **One mistaken start erases all that was learned, even if it never listens.** I left `--block-size` at
  another value on a port that was in use. The server exited with code 1, and after a restart with the right
  options it predicted nothing. It doesn't say that it has forgotten anything.
- **A `touch` of the image stops the whole lab until a restart,** though no byte has changed. Every machine
  gets `ERR down` for its next block. The log says `Changed`, and the report shows nothing amiss.
- **A shutdown can take minutes** (settled). After bug 1's class with no memory limit, it took 121 s. A
  service manager that kills it sooner would drop the learning that's left.
