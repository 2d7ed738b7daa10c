# Lab Image on Demand

A TCP server that lets lab computers start before their system image has arrived. It sends each
machine the blocks that it's waiting for, then the blocks that earlier starts suggest it will read
next, and then the rest. This is the server alone: a machine needs a client that speaks the protocol
below.

## Running it
Build it with `stet release`, which writes out/main. To try it in bash on a tiny image:

    printf aaabbbcccddd > lab.img
    out/main --listen 127.0.0.1:9000 --image lab.img --block-size 3 --window 2 &
    sleep 1

    exec 3<>/dev/tcp/127.0.0.1/9000
    printf 'HELLO pc1 monday\nSTART\nNEED 2\n' >&3
    head -n 5 <&3    # the IMAGE line, block 2 on demand, and block 0 as fill

    sleep 1
    exec 4<>/dev/tcp/127.0.0.1/9000
    echo REPORT >&4
    cat <&4
    kill $!

| Option | Default | |
|-|-|-|
| `--listen HOST:PORT` | | There's no sign-in, so keep this on the lab's own network. |
| `--image FILE` | | At most 4,194,304 blocks. It's read once at startup, for its SHA-256. |
| `--data FOLDER` | `data` | Holds what has been learned, and each machine's writes and counts. |
| `--block-size BYTES` | 65536 | From 1 to 1,048,576. |
| `--window BLOCKS` | 4 | Background blocks wait while this many are unconfirmed, from 1 to 1,024. A smaller window makes waits shorter, and a larger one suits a distant machine. |

## The protocol
Messages are lines of words, and blocks are numbered from 0. A name or a start id is 1 to 64 letters,
digits, `-`, `_`, `.` or `:`.

| A machine sends | Meaning |
|-|-|
| `HELLO name start-id` | The first line. Choose a new start id after each wipe, and keep it when you reconnect. |
| `HAVE first count` | I already have these blocks. |
| `START` | I've said what I have, so begin sending. |
| `NEED block` | I'm waiting for this block. |
| `USED block` | I read this block without waiting. Once for each block is enough. |
| `WROTE first count` | I wrote these blocks myself. To write part of a block, get it first. |
| `GOT n` | I've received n blocks on this connection so far. |

| The server sends | Meaning |
|-|-|
| `IMAGE sha256 bytes block-size blocks` | The reply to HELLO. |
| `BLOCK block reason size` | That many bytes follow, and then a newline. The reason is `demand`, `prediction` or `fill`. The image's last block may be short. |
| `SKIP block status` | Your NEED sends nothing, because the block is already `sent` (and may be on its way), `held` or `written`. |
| `SAVED n` | The first n WROTE lines of this connection are safely on the server's disk. |
| `COMPLETE` | You have every block. Stay connected to go on reporting reads, or leave. |
| `ERR reason` | The connection ends. The reason is `bad_line`, `bad_block`, `not_sent`, `other_image`, `replaced`, `full` or `down`, as src/protocol.stet explains. |

A client has three duties:
- **A block can cross a WROTE on the network.** Discard a block that you've written, but count it in GOT.
- **When you reconnect,** send HAVE for what you have, and repeat each WROTE that SAVED hasn't
  confirmed, before START.
- **A minute of silence ends the connection.** Repeat your last GOT to keep it open.

### The report
Send `REPORT` as the first line, to get a line for each machine's latest start and then the totals:

    MACHINE pc1 start=monday began=2027-01-06T09:00:00.000Z missing=0 complete=2027-01-06T09:04:10.250Z waits=9 avoided=140 late=1 wrong=12
    TOTAL machines=1 complete=1 waits=118 avoided=140 late=1 wrong=12

`complete` is when the machine had every block, or `no`. `waits` counts the blocks that it waited for.
Each predicted block is one of `avoided` (it was there when it was read), `late` (it was still on its
way, so it's a wait too) and `wrong` (it hasn't been read). The four totals include earlier starts.

## How sure it is
**Proved,** of the code that chooses the blocks for one connection:
- Once a machine has sent START, no background block is chosen while it waits for an unsent one.
- A block is never chosen after a WROTE for it, or if it's among the saved writes that the connection
  began with.
- No block is chosen twice, and each block that's sent is the one that was last chosen.
- The schedule yields a background block exactly when the machine waits for none, some are left and
  the window has room. It counts none as outstanding exactly when every block has been sent, held or
  written, and all that were sent are confirmed.
- The counters call a wait avoided only for a predicted block that was read without waiting, and
  settle each prediction at most once.

**Checked on every save:** a machine's saved writes are only forgotten when it's wiped.

**Only tested:** parsing, reading every line that has arrived before the next choice, the bytes in a
block, learning and predicting, which reads reach the counters, COMPLETE and the report, reconnecting,
and that confirmed writes survive crashes and power failures. test/run.stet runs the built server with
thirty machines at once, and with the most blocks.

## The code
- **main**, **talk** and **protocol** start the server, open a connection and parse its lines.
  **roster** gives each machine one connection at a time.
- **transfer** is a connection's loop. **session** applies its commands, **schedule** orders its
  blocks, and **score** counts its waits. **image** reads the blocks.
- **habits** learns and predicts. **state** is what's saved, **backlog** saves it without holding up
  any block, and **report** prints it.
