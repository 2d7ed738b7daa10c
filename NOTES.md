# Notes

## Rules that must always hold
These hold with or without limits and `--first`.

1. A block that my machine is waiting for goes before every background block that hasn't been sent to it.
   With `--rate`, and while my machine is ready, it goes before every unsent background block in the lab.
2. A block that my machine has reported writing is never scheduled again until it's wiped, even after a
   broken connection or a restart of the server.
3. No block is sent twice on one connection.
4. My machine gets every block that it lacks, and each has the bytes that the image had there at startup.
5. A copy is only called complete once the machine has every block of the image that's being served.
6. In one start, a block counts as a wait at most once, and each predicted block counts once, as
   avoided, late or wrong, however often my machine reconnects.
7. The server never sends more than my limits allow: in any t seconds, limit × (t + 0.01) bytes and
   one block.
8. No machine stops another from getting its blocks by stalling, and whatever valid lines it sends, no other
   waits over half a second for them to be applied.
9. The machine that I name with `--first` goes before the others, in the order that README.md gives. While
   it's absent, naming it changes nobody's blocks, nor when they come.
10. A late HELLO from one of its last three starts never costs my machine its current start or its connection.
11. A server that never listened has forgotten nothing.

## Other rules
These are the ones that neither SPEC.md nor README.md gives.

### Connections
- A machine's HELLOs take effect in the order that they're read, so each waits until those before it have
  been answered. Only one whose start has already ended is refused without waiting.
- A start id that's older than the three that are refused may be used again.
- A machine's new connection ends its old one, once the old one's reports have been saved.
- A machine that closes its sending side ends the connection, even if it still awaits blocks.
- Spaces around a line's words and zeros before a number are ignored.
- Anyone who can reach the port may read the image and the report, and may use any machine's name.

### The order of blocks
- Awaited blocks go in the order they were asked for, and the fill goes from the lowest block up.
- A block that's written or held while it's awaited isn't sent, and no SKIP follows.
- With no limit, machines take turns.
- With a limit, a machine joins the back of the queue when it becomes ready for a kind of block, and after
  each block. While it stays ready for one kind, no other gets two of that kind, even by reconnecting,
  unless that's the `--first` machine.
- A machine is ready if there's a block for it and its connection can take one. It isn't if it hasn't sent
  START, has left, has stopped reading, or has only background blocks and a full window.
- A machine that sends over 1,024 lines faster than they're applied isn't ready until they all have been.
  A HAVE or WROTE counts as one more line for each 1,024 blocks that it names.
- A block that's waiting for its turn is unsent, so a NEED, HAVE or WROTE takes effect first.

### The limits
- A block counts in full at the moment that its sending begins, toward the limits and in the report, even
  if it fills its connection's buffers.
- A block goes as soon as the ones before it are within 5 ms of being paid for, whatever its own size. The
  other half of rule 7's hundredth of a second is left for blocks that bunch up on their way.
- Idle time, reconnections and wipes earn nothing more. Only blocks wait for the limits.
- What the limits have counted isn't saved, so a block may go at once after a restart.

### The counts
- Only a block's first read in a start is learned from or counted, and never a read of a written block.
- A block that only the fill brought in time isn't a wait avoided.
- A prediction counts nothing while it waits for its turn. Then it counts as wrong, even if sending it
  fails, until the machine reads it in that start. One that's overwritten before it's read stays wrong.
- A block that was already read in this start may still be sent as a prediction, but counts nothing.
- A connection that ends before START counts nothing, so its reads can count on a later one. They're
  still learned from just once.
- A start from a build that didn't save reads and predictions keeps its counts. Only its last read is
  known, so any other block can count once more, and its earlier predictions stay wrong.
- A machine that reconnects without some of its blocks is no longer complete.

### Learning
- The server learns while machines run, so the first machine of a class already helps the others.
- It keeps four followers for each block, favors the frequent and the recent, and looks 128 blocks ahead.
  But a new follower replaces the weakest, so three old ones that were each seen twice can keep out two new
  ones that strictly alternate, however long that goes on.
- No learning is dropped. A connection saves about 16,000 reads a second, and whatever is left over holds
  up that machine's next HELLO, and a shutdown, by 2.5 s for each million, or 10 to 16 s if they're
  scattered over the largest image. Only the image's size limits the memory that it takes.

### Saving
- The report shows what's saved, so it runs about a quarter of a second behind, and a crash loses that
  much of the counts, and the learning that's unsaved. Neither a crash nor a repeated save makes anything
  count twice. A time of completion is that of its save.
- While nothing can be saved, blocks still flow and starts can be resumed, but SAVED and COMPLETE wait,
  and a new start gets `ERR down`. A connection that ends then loses its unsaved counts.

### The image
- The server keeps the starts that began with another image or block size. If theirs is served again, they
  can go on, and the report shows them as it did.
- It says that it's forgetting whenever the last server that listened had other contents or another block
  size, even if that one learned nothing. New connections and a shutdown wait until it has forgotten,
  which takes about 7 s on the largest image. If it can't save that, it exits with code 1.
- A machine gets `ERR down` in place of a block whose bytes have changed since startup, or of any block
  while the image has another size. The image's date doesn't matter, and once its bytes are put back,
  they're served again.
- If the image is written to or touched while it's read at startup, it's read again, and the server exits
  with code 1 unless the two readings agree.
