# Notes

## Rules that must always hold
1. A block that my machine is waiting for goes before every background block that hasn't been sent.
2. A block that my machine has reported writing is never scheduled again, until it's wiped.
3. No block is sent twice on one connection.
4. My machine gets every block that it lacks, and each has the image's bytes for that place.
5. A copy is only called complete once the machine has every block of the image that's being served.
6. In one start, a block counts as a wait at most once, and each predicted block counts once, as
   avoided, late or wrong, however often my machine reconnects.
7. The server never sends more than my limits allow: in any t seconds, limit × (t + 0.01) bytes and
   one block.
8. With `--rate`, a block that any ready machine is waiting for goes before every unsent background
   block in the lab.
9. No stalled machine stops another from getting its blocks, and rules 1 to 6 hold with the limits on.
10. The machine that I name with `--first` goes before the others, with two exceptions. Its background
    blocks wait for their demands, as rule 8 says. And while `--fill-rate` holds its fill back, their
    predictions go first, so that fill may get less than `--fill-rate`.
11. Naming a machine that's absent changes nobody's blocks, nor when they come.
12. A late HELLO from one of its last three starts never costs my machine its current start or its connection.
13. A server that never listened has forgotten nothing.
14. Every block that's sent has the bytes that the image had at startup.
15. Whatever valid lines one machine sends, no other waits over half a second for them to be applied.

## Other rules
The owner has settled these:
- With no limit, machines take turns, and rule 1's order is kept for each machine.
- With a limit, any ready machine's demand goes before any prediction, and any prediction before any
  fill. Fill that's held back never delays the other two. While a machine stays ready for one kind, no
  other gets two of that kind, even by reconnecting. Only the `--first` machine goes out of this order,
  and the others keep their places while it does. Its fill passes their predictions, unless `--fill-rate`
  is holding it back.
- The `--first` machine stays first through reconnections and wipes. Its blocks count as anyone's do, and
  its window is the usual one. The name isn't saved, and adds no machine to the report.
- A machine is ready if there's a block for it and its connection can take one. One that hasn't sent
  START, has left, has stopped reading, or has only background blocks and a full window, holds nobody up.
- A block's own bytes count toward the limits, all at the moment that its sending begins. It goes as
  soon as they allow, and idle time, reconnections and wipes earn nothing more. Only blocks wait.
- A block that's waiting for its turn is unsent, so a NEED, HAVE or WROTE takes effect first, and a
  prediction counts nothing yet. Once its turn comes it counts as wrong, even if sending it then fails.
- A written block stays written through broken connections and restarts of the server. An unknown start
  id is a wipe. Only the ids of the machine's last three ended starts are refused, so an older one is a
  wipe too, and may be used again.
- A wait avoided is a first read, without a wait, of a block that was predicted in that start. A block
  that only the plain background fill brought in time doesn't count.
- A prediction is wrong for as long as the machine hasn't read the block in that start.
- No learning is dropped. A connection saves about 16,000 reads a second, and whatever is left over holds
  up that machine's next HELLO, and a shutdown, by 2.5 s for each million, or 10 to 16 s if they're
  scattered over the largest image. Only the image's size limits the memory that it takes.
- A read before START is learned from once, even if its connection then ends and it counts on a later one.
- No name is dropped, since its writes would go too. After 10,000, another gets `ERR full`.
- There's no sign-in. Anyone who can reach the port may read the image and the report, and may use any
  machine's name.

And these are the rest:
- Awaited blocks go in the order they were asked for, and the fill goes from the lowest block up.
- A block goes once the ones before it are within 5 ms of being paid for, whatever its own size. The
  other half of rule 7's hundredth of a second is left for blocks that bunch up on their way.
- A machine joins the back of the line for a kind when it becomes ready for it, and after each block.
- With `--first`, the order is that machine's demands, the others' demands, its predictions, its fill,
  their predictions and their fill. But if the last block left `--fill-rate` holding fill back for longer
  than `--rate` does, their predictions go before its fill.
- A machine has stopped reading once the system's buffers for its connection are full. The block that
  fills them counts in full, toward the limits and in the report.
- A machine that sends over 1,024 lines faster than they're applied isn't ready until they all have been.
  A HAVE or WROTE counts as one more line for each 1,024 blocks that it names.
- What the limits have counted isn't saved, so a block may go at once after a restart.
- A minute of silence ends a connection even while its block is waiting for a turn.
- A block that's written or held while it's awaited isn't sent, and no SKIP follows.
- Only a block's first read in a start is learned from or counted, and never a read of a written block.
  A prediction that's overwritten before it's read stays wrong.
- A block that was already read in this start may still be sent as a prediction, but counts nothing.
- A connection that ends before START counts nothing, so its reads can count on a later one.
- A start from a build that didn't save reads and predictions keeps its counts. Only its last read is
  known, so any other block can count once more, and its earlier predictions stay wrong.
- The server learns while machines run, so the first machine of a class already helps the others. It
  keeps four followers for each block, favors the frequent and the recent, and looks 128 blocks ahead.
  A new follower replaces the weakest, so three old ones that were each seen twice can keep out two new
  ones that strictly alternate, however long that goes on.
- A machine's HELLOs take effect in the order that they're read, so each waits until those before it have
  been answered. Only one whose start has already ended is refused without waiting.
- A machine's new connection ends its old one, once the old one's reports have been saved.
- The report shows what's saved, so it runs about a quarter of a second behind, and a crash loses that
  much of the counts, and the learning that's unsaved. Neither a crash nor a repeated save makes anything
  count twice. A time of completion is that of its save.
- A machine that closes its sending side ends the connection, even if it still awaits blocks.
- A machine that reconnects without some of its blocks is no longer complete.
- A server has one image. With other contents or another block size, it forgets what it has learned,
  and refuses to resume the starts that began before. It keeps those starts, so if their image is served
  again, the report shows them as it did.
- It says that it's forgetting whenever the last server that listened had other contents or another block
  size, even if that one learned nothing. New connections and a shutdown wait until it has forgotten,
  which takes about 7 s on the largest image. If it can't save that, it exits with code 1.
- A machine gets `ERR down` in place of a block whose bytes have changed since startup, or of any block
  while the image has another size. The image's date doesn't matter, and once its bytes are put back,
  they're served again. Renaming a new file over it is safe, and takes effect at the restart.
- If the image is written to or touched while it's read at startup, it's read again, and the server exits
  with code 1 unless the two readings agree.
- While nothing can be saved, blocks still flow and starts can be resumed, but SAVED and COMPLETE wait,
  and a new start gets `ERR down`. A connection that ends then loses its unsaved counts.
