# Lab Image on Demand

This is a TCP server that lets lab computers start before their system image has arrived. Lab machines
are wiped between classes, and students can't wait for a whole image to copy. So the server cuts the
image into blocks, and sends each machine three kinds of block, in this order:

1. A **demand** is a block that the machine is waiting for.
2. A **prediction** is a block that it's likely to read soon, going by what earlier machines read.
3. **Fill** is the rest of the image.

Predictions and fill are the **background** blocks. A machine's **start** lasts from one wipe to the
next, however often it reconnects. This is the server alone, so each machine needs a client that speaks
the protocol below.

## Trying it
Build the server with `stet release`, which writes out/main. Then run this in bash. It serves an image
of four blocks, plays a machine that's waiting for block 2, and asks for the report.

    printf aaabbbcccddd > lab.img
    BACKUP_SENT=none out/main --listen 127.0.0.1:9000 --image lab.img --block-size 3 --window 2 &
    sleep 1

    exec 3<>/dev/tcp/127.0.0.1/9000
    printf 'HELLO pc1 monday\nNEED 2\nSTART\n' >&3
    head -n 5 <&3
    sleep 1

    exec 4<>/dev/tcp/127.0.0.1/9000
    echo REPORT >&4
    cat <&4
    kill $!

It prints this, with your own time after `began`:

    listening on 127.0.0.1:9000
    IMAGE 26058196bd6ec9e05777b5d129a7485b3e9d3f723ce6027f40b8cd5efe26dc63 12 3 4
    BLOCK 2 demand 3
    ccc
    BLOCK 0 fill 3
    aaa
    MACHINE pc1 start=monday began=2027-01-07T13:02:26.382Z missing=4 complete=no waits=1 avoided=0 late=0 wrong=0
    TOTAL machines=1 complete=0 waits=1 avoided=0 late=0 wrong=0

The server stops after two blocks, because its window is two and the machine hasn't confirmed either.
That's also why all four still count as missing.

The first run also prints two lines on standard error, one of them a warning about `DATA_THERE`. They
only say that the folder `data` was empty, so the server is starting with nothing learned.

## Running it in a lab
| Option | Default | |
|-|-|-|
| `--listen HOST:PORT` | | There's no sign-in, so keep this on the lab's own network. |
| `--image FILE` | | At most 4,194,304 blocks. It's read at startup, for its SHA-256 and a checksum of each block. |
| `--data FOLDER` | `data` | Holds what has been learned, and each machine's writes, reads and counts. |
| `--block-size BYTES` | 65536 | From 1 to 1,048,576. |
| `--window BLOCKS` | 4 | Background blocks wait while this many are unconfirmed, from 1 to 1,024. A smaller window makes waits shorter, and a larger one suits a distant machine. |
| `--rate BYTES` | no limit | The most bytes a second for all blocks, over all machines together, from 1 to 100,000,000,000. |
| `--fill-rate BYTES` | no limit | The same for fill alone, which counts toward both. |
| `--first NAME` | none | The machine that's served first under those limits, by its exact name in HELLO. It needs `--rate` or `--fill-rate`. |

The server also reads two environment variables about its data folder:
- **Set `DATA_THERE=1` once the server has run for the first time.** It then refuses to start if the
  folder has no data, as when the path is mistyped, where it would otherwise begin again with none.
- **Set `BACKUP_SENT=none` if you don't back the folder up.** Otherwise the server warns that it knows of
  no backup, and runs as usual. If you do back it up with the tool that `stet deploy backup` writes, set
  it to the folder that gets that tool's receipts. Losing the data loses what was learned, the counts,
  and the record of which blocks each machine has written.

To stop the server, send it SIGTERM or press Ctrl-C. It first saves what the machines have reported,
which can take many minutes if they've reported millions of reads.

| Exit code | Meaning |
|-|-|
| 0 | It was stopped, and shut down cleanly. |
| 1 | It failed in a way that has no code of its own, as when the image is missing or the port is in use. |
| 2 | An option is invalid, the image is empty or has too many blocks, or `DATA_THERE` is set and there's no data. |
| 3 | Another server is using the data folder. |
| 4 | The data is damaged. |

Stet itself exits with 101 after a bug outside any connection, with 102 if memory runs out, and with 143
if a shutdown interrupts a save.

### Changing the image
Rename the new file over the old one, and restart the server, which serves the old one until then. A
start that began with another image or block size can't go on, so that machine has to be wiped.

What's learned belongs to one image and block size. A server that listens with other contents or another
`--block-size` forgets it, and says `forgetting what was learned` on standard error. One that exits without
having listened, as when its port is in use, forgets nothing.

### Sharing the link
Set `--rate` a little under what the lab's link carries, such as 110000000 on a 1 Gbit/s link. Blocks
then wait in the server, where an urgent one can pass them, and not in the network. Only a block's own
bytes count, so leave room for its header and for TCP's. Set `--fill-rate` by what the students can
spare, since fill is what keeps the link busy long after a machine has started. Either works without the
other, and a restart may change them.

With a limit, the machines that are ready for a block wait in one queue. Any machine's demand goes before
any prediction, and any prediction before any fill, so fill that's held back never delays the other two.
Machines with the same kind of block take turns, and one that isn't ready for a block holds nobody up.
Only `--first` changes that order. A machine that stops reading still has its turns until the system's
buffers for it are full, which can be a few megabytes. With neither limit, each machine gets blocks as
fast as it takes them.

### Serving one machine first
With `--first teach`, blocks go in this order:

1. teach's demands
2. the other machines' demands
3. teach's predictions
4. teach's fill
5. the other machines' predictions
6. the other machines' fill

There's one exception. If the last block left `--fill-rate` holding fill back for longer than `--rate`
does, the others' predictions go before teach's fill.

teach stays first through reconnections and wipes, and the others keep their places in the queue while it
passes them. Its blocks count toward the limits, and its window is the usual one. While it's absent or
isn't ready, it holds nobody up. Naming it adds no machine to the report, and the name isn't saved, so a
restart may change it.

This has a cost for the other machines:
- **Their demands wait for all of its demands,** though never for its predictions or fill.
- **Their predictions and fill can stop until it has its whole copy,** and again after each of its wipes.
  That's about 90 s for a 10 GB image at `--rate 110000000`. They still start, but they may wait for
  every block that they read, and their copies are complete up to that much later. They must keep
  repeating GOT meanwhile.
- **To leave room for their predictions, set `--fill-rate` below `--rate`.** Their predictions then go
  whenever its fill is held back. That fill may have to wait for one of them, so it may get less than
  `--fill-rate`. With `--fill-rate` alone, only their fill is held back.

There's no sign-in, so any machine that uses the name is served first.

### What to watch out for
- **A late HELLO looks like a wipe if the server never saved its start id, or if that start ended over
  three wipes ago,** so the machine's writes are forgotten.
- **The server knows at most 10,000 names, and never drops one.** Once they're used, even by mistake,
  no new machine can start until the data folder is cleared.
- **On the largest image, allow 512 MB of memory plus 80 MB for each machine, which is 2,912 MB for
  thirty.** That covers machines that report every block as fast as they can, in any order. A machine
  counts until its reads have all been learned from, which can be minutes after it has left, and after
  that its name takes 3 MB. The figure leaves a quarter free, since with less the server saves no new
  data and cuts machines off. The limit is the computer's memory, unless you set one, as in
  `STET_MEMORY=2912M`.

## The protocol
Each message is a line of words, which ends with LF or CR LF. A machine's lines may have up to 256 bytes,
and their commands are in capitals. Blocks are numbered from 0. A name or a start id is 1 to 64 letters,
digits, `-`, `_`, `.` or `:`.

| A machine sends | Meaning |
|-|-|
| `HELLO name start-id` | The first line. Choose a new start id after each wipe, and keep it when you reconnect. The ids of the three starts before the current one are refused. |
| `HAVE first count` | I already have these blocks. |
| `START` | I've said what I have, so begin sending. |
| `NEED block` | I'm waiting for this block. |
| `USED block` | I read this block without waiting. Once for each block is enough. |
| `WROTE first count` | I wrote these blocks myself. To write part of a block, get it first. |
| `GOT n` | I've received n blocks on this connection so far. |

| The server sends | Meaning |
|-|-|
| `IMAGE sha256 bytes block-size blocks` | The reply to HELLO. |
| `BLOCK block reason size` | That many bytes follow, and then a newline. The reason is `demand`, `prediction` or `fill`. The image's last block may be short. |
| `SKIP block status` | Your NEED sends nothing, because the block is already `sent` (and may be on its way), `held` or `written`. |
| `SAVED n` | The first n WROTE lines of this connection are safely on the server's disk. |
| `COMPLETE` | You have every block. Stay connected to go on reporting reads, or leave. |
| `ERR reason` | The connection ends, for one of the reasons below. |

| Reason | Meaning |
|-|-|
| `bad_line` | The line isn't a command, is too long or has a count of 0 in HAVE or WROTE, or the command isn't allowed at this point, as with a second START. |
| `bad_block` | The line names a block that the image doesn't have. |
| `not_sent` | USED names a block that you can't have yet, or GOT's count is more than was sent or less than your last one. |
| `other_image` | This start began with another image or block size. Wipe the machine, and choose a new start id. |
| `old_start` | The machine has been wiped since the start with this id. |
| `replaced` | The same machine has connected again. |
| `full` | There's no room for another machine's name, or for another connection. |
| `down` | The server can't save your start, or can't read the block from the image as it was at startup. Try again later. |

A client has three duties:
- **A block can cross a WROTE on the network.** Discard a block that you've written, but count it in GOT.
- **When you reconnect,** send HAVE for what you have, and repeat each WROTE that SAVED hasn't
  confirmed, before START.
- **A minute of silence ends the connection.** Repeat your last GOT to keep it open, even while
  you wait for a block, which a limit may hold back for longer than that.

### The report
Send `REPORT` as the first line, to get a line for each machine's latest start and then the totals:

    MACHINE pc1 start=monday began=2027-01-06T09:00:00.000Z missing=0 complete=2027-01-06T09:04:10.250Z waits=9 avoided=140 late=1 wrong=12
    TOTAL machines=1 complete=1 waits=118 avoided=140 late=1 wrong=12

`complete` is when the machine had every block, or `no`. `waits` counts the blocks that it waited for.
Each predicted block is one of `avoided` (it was there when it was read), `late` (it was still on its
way, so it's a wait too) and `wrong` (it hasn't been read). A block counts once in a start,
through reconnections and restarts of the server. The four totals include earlier starts.

With `--rate` or `--fill-rate`, one more line comes just before TOTAL. It gives the limits, and the
bytes of each kind that have been sent since the server last started:

    LINK rate=30 fill-rate=none demand=6 prediction=0 fill=9

With `--first`, it ends with ` first=NAME`.

A start whose image has other contents than the one being served shows `complete=no`, with all of the
served image's blocks as `missing`, and its line ends with ` image=old`. TOTAL's `complete` leaves it
out. Another block size alone doesn't make an image old.

## What is proved, and what is only tested
`stet prove` checks the proofs, and `stet test --scripts` runs the tests.

### Proved
For each machine, Stet's compiler proves these things for every input:
- **A block that the machine is waiting for goes first.** While it lacks a block that it has asked for on
  this connection, it's sent nothing but such blocks. Every line that the server has read takes effect
  before the next block is chosen.
- **Its own writes are safe.** A connection never sends a block after a WROTE for it, or a block that was
  saved as written when the connection began. SAVED only counts writes that are on the disk. Saving adds
  just the blocks that the machine named, and only a wipe forgets them.
- **No block is sent twice on one connection,** and none is chosen and then left out.
- **The server doesn't sit on a block.** After START, it chooses one whenever the machine is waiting for
  one, or lacks one and has room in its window, unless a limit makes it wait for its turn. A command only
  changes the blocks that it names.
- **Each block has the image's bytes for that place,** as long as the file doesn't change, and the blocks
  cover the whole image.
- **A copy isn't called complete too soon.** `missing` counts the blocks that are unsent or unconfirmed, so
  it's only 0 once the machine has said that it had, wrote or received every one. COMPLETE is only sent
  after that has been saved. The report never calls a copy of another image complete, and marks it as old.
- **The counts mean what this page says.** A block is called a prediction exactly when the server expected
  a read of it and the machine wasn't waiting for it. It counts as wrong from when it's chosen, even if
  sending it then fails, unless it was already predicted or read in that start. Its first read makes it
  late or avoided, unless it was overwritten first. Only a block's first read can be a wait.
- **The counts go on from one connection to the next.** After START, each first read and prediction is
  saved together with the counts that include it. A connection begins with just what's saved, and only a
  wipe forgets that. The report has a line for each saved start, and its totals add the wiped ones to those.

With `--rate` or `--fill-rate`, it also proves these:
- **The limits are kept.** Each block is counted once before it's sent, toward `--rate`, and if it's fill,
  toward `--fill-rate` too. In any t seconds, the blocks that a limit counts come to at most
  limit × (t + 0.01) bytes, plus the last of them.
- **The queue is fair.** No background block goes while any machine in the queue has a demand. Apart from
  the `--first` machine, none passes one that has a more urgent kind of block, or has waited longer for the
  same kind. A machine goes to the back when it joins, gets a block or changes its kind, and the rest keep
  their order.
- **A machine that stops reading leaves the queue** before the server waits for it to take the rest of a
  block or a reply.
- **The `--first` machine is only passed as "Serving one machine first" says.** While it isn't in the queue,
  the next machine is chosen by its kind of block and its place alone.

And at startup, it proves that **nothing that was learned is forgotten before the server has printed
`listening on`.**

### Where the proofs stop
Most of these are proved a function at a time, along the way from a machine's line to the disk or the
network, and no one proof spans a restart. They assume that the data store, the sockets and the clock work,
and that a machine tells the truth. They don't say that a save or a send ever finishes, that a turn ever
comes or how long it takes, or that the server never crashes. A write whose save fails as its connection
ends is lost, which is why a client repeats what SAVED hasn't confirmed.

### Checked as the server runs
Before it sends a block, the server checks that the block has the checksum that it had at startup, and
that it's still that machine's turn. The checksum is XXH64, which catches an accident, but not bytes that
were forged to match. It checks that each predicted block is inside the image. On every save, it checks
again that no write is forgotten and that no incomplete copy is called complete.

### Only tested
- **Saving.** Tests show that a machine's old connection has ended and saved before its new one begins, that
  saves are retried and announced promptly, and that what's confirmed survives crashes and power failures.
  They also show that the counts stay right after a failed save or a crash, and that older data still opens.
- **Reading lines.** It's proved that an accepted command means what its words say. Splitting a line into
  words, reading HELLO, accepting every valid command, and noticing a line that has just arrived before
  the next block is chosen are only tested.
- **Late HELLOs.** Tests show that a machine's HELLOs take effect in order, so that one which is read after
  its machine's wipe is refused, isn't taken for another wipe, and ends no connection.
- **Timing.** Tests show that the options set the limits, that the queue holds just the machines that are
  ready, and that a block goes as soon as the limits allow, while replies, new connections and a shutdown
  don't wait. They also show that a stalled machine holds nobody up, and that one which floods the server
  with lines holds nobody up for over half a second.
- **`--first`.** Tests show that the machine which goes first is the one that you named, through
  reconnections and wipes, and that naming an absent one changes no block's time.
- **Learning.** Which blocks are predicted is only tested, and so is the rule that a read teaches once.
- **Starting and reporting.** Noticing a changed image, printing `listening on` only once the port is open,
  the line about forgetting, and the wording of the report's counts, totals and LINK line are only tested.
- **The server as a whole.** It runs against two simulated clients that check what it sends and reports
  through reconnections, wipes and power cuts, with and without limits and `--first`. test/run.stet runs the
  built server with thirty machines at 1 Gbit/s, beside stalled and flooding machines, and with the most
  blocks and the most machines that it allows.
- **Memory.** test/memory.stet checks each machine's share. slow/scan.stet, which is run by hand, has thirty
  machines report every block, and checks that no learning is lost.

## The code
The modules are in src/, and NOTES.md has the rules that a change has to keep.
- **main**, **talk** and **protocol** start the server, open a connection and parse its lines.
  **roster** takes each machine's HELLOs in order, and gives it one connection at a time.
- **transfer** is a connection's loop. **session** applies its commands, **schedule** orders its
  blocks, and **score** counts its waits. **image** reads the blocks.
- **link** decides whose block goes next under the limits, which **meter** keeps. **seat** is one
  connection's place in its queue.
- **habits** learns and predicts. **state** is what's saved, with its sets of blocks in **pages**.
  **backlog** saves it without holding up any block, and keeps the reads that are yet to be learned from
  in a **trail**. **report** prints it.

A module's own tests are beside it. Those in src/scenes/ run the whole server on a simulated network, disk
and clock, with a file for each subject. The scripts in test/ and slow/ run the built server.
