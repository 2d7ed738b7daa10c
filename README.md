# Lab Image on Demand

A TCP server that lets lab computers start before their system image has arrived. It sends each
machine the blocks that it's waiting for, then the blocks that earlier starts suggest it will read
next, and then the rest. This is the server alone: a machine needs a client that speaks the protocol
below.

## Running it
Build it with `stet release`, which writes out/main. To try it in bash on a tiny image:

    printf aaabbbcccddd > lab.img
    out/main --listen 127.0.0.1:9000 --image lab.img --block-size 3 --window 2 &
    sleep 1

    exec 3<>/dev/tcp/127.0.0.1/9000
    printf 'HELLO pc1 monday\nSTART\nNEED 2\n' >&3
    head -n 5 <&3    # the IMAGE line, block 2 on demand, and block 0 as fill

    sleep 1
    exec 4<>/dev/tcp/127.0.0.1/9000
    echo REPORT >&4
    cat <&4
    kill $!

| Option | Default | |
|-|-|-|
| `--listen HOST:PORT` | | There's no sign-in, so keep this on the lab's own network. |
| `--image FILE` | | At most 4,194,304 blocks. It's read at startup, for its SHA-256 and a checksum of each block. |
| `--data FOLDER` | `data` | Holds what has been learned, and each machine's writes, reads and counts. |
| `--block-size BYTES` | 65536 | From 1 to 1,048,576. |
| `--window BLOCKS` | 4 | Background blocks wait while this many are unconfirmed, from 1 to 1,024. A smaller window makes waits shorter, and a larger one suits a distant machine. |
| `--rate BYTES` | no limit | The most bytes a second for all blocks, over all machines together, from 1 to 100,000,000,000. |
| `--fill-rate BYTES` | no limit | The same for fill alone, which counts toward both. |
| `--first NAME` | none | The machine that's served first under those limits, by its exact name in HELLO. It needs `--rate` or `--fill-rate`. |

What's learned belongs to one image and block size. A server that listens with other contents or another
`--block-size` forgets it, and says `forgetting what was learned` on standard error. One that exits without
having listened, as when its port is in use, forgets nothing.

### Sharing the link
Set `--rate` a little under what the lab's link carries, such as 110000000 on a 1 Gbit/s link. Blocks
then wait in the server, where an urgent one can pass them, and not in the network. Only a block's own
bytes count, so leave room for its header and for TCP's. Set `--fill-rate` by what the students can
spare, since fill is what keeps the link busy long after a machine has started. Either works without the
other, and a restart may change them.

With a limit, any machine's demand goes before any prediction, and any prediction before any fill.
Machines with the same kind of block take turns, and one that isn't ready for a block holds nobody up.
Only `--first` changes that order. A machine that stops reading still has its turns until the system's
buffers for it are full, which can be a few megabytes. With neither limit, each machine gets blocks as
fast as it takes them.

### Serving one machine first
With `--first teach`, the machine named teach goes ahead of the others. Its demands go before everything,
and its predictions and fill go before everything but another machine's demand, unless `--fill-rate` is
holding that fill back. Its blocks count toward the limits, and its window is the usual one. While it's
absent or isn't ready, it holds nobody up. The name isn't saved, so a restart may change it.

What it costs the other machines:
- **Their demands wait for all of its demands,** though never for its predictions or fill.
- **Their predictions and fill can stop until it has its whole copy,** and again after each of its wipes.
  That's about 90 s for a 10 GB image at `--rate 110000000`. They still start, but they may wait for
  every block that they read, and their copies are complete up to that much later. They must keep
  repeating GOT meanwhile.
- **To leave room for their predictions, set `--fill-rate` below `--rate`.** Their predictions then go
  whenever its fill is held back. That fill may have to wait for one of them, so it may get less than
  `--fill-rate`. With `--fill-rate` alone, only their fill is held back.

There's no sign-in, so any machine that uses the name is served first.

### Limits
- **A late HELLO looks like a wipe if the server never saved its start id, or if that start ended over
  three wipes ago,** so the machine's writes are forgotten.
- **The server knows at most 10,000 names, and never drops one.** Once they're used, even by mistake,
  no new machine can start until the data folder is cleared.
- **On the largest image, allow 512 MB of memory plus 80 MB for each machine, which is 2,912 MB for
  thirty.** That covers machines that report every block as fast as they can, in any order. A machine
  counts until its reads have all been learned from, which can be minutes after it has left, and after
  that its name takes 3 MB. The figure leaves a quarter free, since with less the server saves no new
  data and cuts machines off. The limit is the computer's memory, unless you set one, as in
  `STET_MEMORY=2912M`.

## The protocol
Messages are lines of words, and blocks are numbered from 0. A name or a start id is 1 to 64 letters,
digits, `-`, `_`, `.` or `:`.

| A machine sends | Meaning |
|-|-|
| `HELLO name start-id` | The first line. Choose a new start id after each wipe, and keep it when you reconnect. The ids of the three starts before the current one are refused. |
| `HAVE first count` | I already have these blocks. |
| `START` | I've said what I have, so begin sending. |
| `NEED block` | I'm waiting for this block. |
| `USED block` | I read this block without waiting. Once for each block is enough. |
| `WROTE first count` | I wrote these blocks myself. To write part of a block, get it first. |
| `GOT n` | I've received n blocks on this connection so far. |

| The server sends | Meaning |
|-|-|
| `IMAGE sha256 bytes block-size blocks` | The reply to HELLO. |
| `BLOCK block reason size` | That many bytes follow, and then a newline. The reason is `demand`, `prediction` or `fill`. The image's last block may be short. |
| `SKIP block status` | Your NEED sends nothing, because the block is already `sent` (and may be on its way), `held` or `written`. |
| `SAVED n` | The first n WROTE lines of this connection are safely on the server's disk. |
| `COMPLETE` | You have every block. Stay connected to go on reporting reads, or leave. |
| `ERR reason` | The connection ends. The reason is `bad_line`, `bad_block`, `not_sent`, `other_image`, `old_start`, `replaced`, `full` or `down`, as src/protocol.stet explains. |

A client has three duties:
- **A block can cross a WROTE on the network.** Discard a block that you've written, but count it in GOT.
- **When you reconnect,** send HAVE for what you have, and repeat each WROTE that SAVED hasn't
  confirmed, before START.
- **A minute of silence ends the connection.** Repeat your last GOT to keep it open, even while
  you wait for a block, which a limit may hold back for longer than that.

### The report
Send `REPORT` as the first line, to get a line for each machine's latest start and then the totals:

    MACHINE pc1 start=monday began=2027-01-06T09:00:00.000Z missing=0 complete=2027-01-06T09:04:10.250Z waits=9 avoided=140 late=1 wrong=12
    TOTAL machines=1 complete=1 waits=118 avoided=140 late=1 wrong=12

`complete` is when the machine had every block, or `no`. `waits` counts the blocks that it waited for.
Each predicted block is one of `avoided` (it was there when it was read), `late` (it was still on its
way, so it's a wait too) and `wrong` (it hasn't been read). A block counts once in a start, from one
wipe to the next, through reconnections and restarts of the server. The four totals include earlier
starts.

With `--rate` or `--fill-rate`, one more line comes just before TOTAL. It gives the limits, and the
bytes of each kind that have been sent since the server last started:

    LINK rate=30 fill-rate=none demand=6 prediction=0 fill=9

With `--first`, it ends with ` first=NAME`.

A start whose image has other contents than the one being served shows `complete=no`, with all of the
served image's blocks as `missing`, and its line ends with ` image=old`. TOTAL's `complete` leaves it
out. Another block size alone doesn't make an image old.

## How sure it is
**Proved,** for the rules as NOTES.md numbers them:
1. While a machine lacks a block that it has asked for on this connection, only such a block is sent to
   it. Every line that has been read is applied before the next block is chosen.
2. A connection never sends a block after its WROTE, or one of the saved writes that it began with.
   SAVED only counts the WROTE lines that the store has synced. A save adds just those blocks, only a
   wipe forgets them, and a connection begins with just what's saved for its machine.
3. No block is sent twice on one connection, and none is chosen and then passed over.
4. From START on, a block is chosen whenever one is awaited, or one is missing and the window has
   room, unless there's a limit and it isn't that machine's turn. A command changes only the blocks that
   it names. The blocks cover the whole image, and each is sent with the file's bytes for that place, as
   long as the file doesn't change.
5. `missing` counts the blocks that are unsent or unconfirmed. It's only 0 once the machine has said
   that it had, wrote or received every block. COMPLETE is only sent after that has been saved, and no
   start is saved as complete with a block missing. The report only calls a start complete, in its line
   or in the totals, if it has the served image's digest, and marks a start with another as old.
6. A block is called a prediction exactly when the server expected it to be read soon, and it wasn't
   awaited. It counts as wrong from when it's chosen, even if sending it then fails, unless it was already
   predicted or read in that start. Its first read makes it late (a wait) or avoided, unless it was
   overwritten first. Only a block's first read can be a wait. From START on, each first read and
   prediction is put in a save with the counts that include it. Only a wipe forgets them, and a connection
   begins with just those that are saved. The report has a line for each saved start, and its totals add
   up those and the wiped ones.

With a limit, the machines that are ready for a block wait in one queue. These are proved too:

7. Each block is counted once before it's sent, by its own size and kind. All count toward `--rate`, and
   just fill toward `--fill-rate`. In any t seconds, the blocks that a limit counts come to at most
   limit × (t + 0.01) bytes, plus the last of them.
8. No background block goes while any machine in the queue has a demand. Apart from the `--first`
   machine, none passes one that has a more urgent kind of block, or has waited longer for the same kind.
   A machine goes to the back when it joins, gets a block or changes its kind, and the rest keep their order.
9. A machine whose connection can't take all of a block or a reply leaves the queue before the rest is
   sent. That a stalled machine holds nobody up in any other way is only tested.
10. While the `--first` machine is in the queue, just two things can pass it. Another machine's demand can
    pass its predictions and fill. Another's prediction can pass its fill, but only when the last block
    left fill waiting longer for `--fill-rate` than for `--rate`. That can happen after each of its fill
    blocks, so it may get less than `--fill-rate` allows.
11. While it isn't in the queue, the next machine is chosen by its kind of block and its place alone.

And at startup:

13. The server never clears what was learned before it has printed `listening on`. That it only prints that
    once it listens, and its line about forgetting, are only tested.

**Where the proofs stop.** Rules 2 and 4 to 11 are proved a function at a time, along the way from a
line to the disk or the link, and no one claim spans a restart. The proofs take the store, the sockets,
the clock and the machine at their word. They don't say that a save or a send ever finishes, that a turn
ever comes or how long it takes, or that nothing panics. A write whose save fails as its connection ends
is lost, which is why a client repeats what SAVED hasn't confirmed.

**Checked at run time:** that a predicted block is inside the image, and that each block that's sent
has the checksum that it had at startup (rule 14), and is still its machine's turn as it's counted. The
checksum is XXH64, which catches an accident, but not bytes that were forged to match. The store also
checks on every save, besides the proofs, that no write is forgotten and that no incomplete copy is
called complete.

**Only tested:**
- That a machine's old connection has ended and saved before its new one begins, that saves are retried
  and announced promptly, and that what's confirmed survives crashes and power failures.
- That the saved counts and the saved reads and predictions still agree after a failed save or a crash,
  and that data from before those were saved opens with its counts.
- That a line which has reached this computer is noticed before the next choice.
- Parsing HELLO, splitting a line into words, and that every valid command is accepted. That an accepted
  one means what its words say is proved.
- That a machine's HELLOs take effect in order, so that one which is read after its machine's wipe is
  refused, isn't taken for another wipe, and ends no connection (rule 12).
- That the options set the limits, that the queue holds just the machines that are ready, and that
  a block goes as soon as the limits allow. That replies, new connections and a shutdown don't wait.
- That one machine's lines hold no other up for over half a second (rule 15).
- That the machine which the queue treats as first is the one that `--first` names, through reconnections
  and wipes, and that naming an absent one changes no block's time.
- Learning, and that a read only teaches once. Which blocks are predicted, noticing that the image has
  changed, and the wording of the report's counts, totals and LINK line.
- The whole server, against two simulated clients that check what it sends and reports through
  reconnections, wipes and power cuts, with and without limits and `--first`. test/run.stet runs the
  built server with thirty machines at once, at 1 Gbit/s, with one of them first, beside a machine that
  never reads or that floods it with each kind of line, with the most blocks, and with the most
  machines.
- The figure for memory. test/memory.stet checks each machine's share, and slow/scan.stet, which is run by
  hand, has thirty machines report every block and checks that no learning is lost.

## The code
- **main**, **talk** and **protocol** start the server, open a connection and parse its lines.
  **roster** takes each machine's HELLOs in order, and gives it one connection at a time.
- **transfer** is a connection's loop. **session** applies its commands, **schedule** orders its
  blocks, and **score** counts its waits. **image** reads the blocks.
- **link** decides whose block goes next under the limits, which **meter** keeps. **seat** is one
  connection's place in its queue.
- **habits** learns and predicts. **state** is what's saved, with its sets of blocks in **pages**.
  **backlog** saves it without holding up any block, and keeps the reads that are yet to be learned from
  in a **trail**. **report** prints it.
