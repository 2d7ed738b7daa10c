# Notes

## Open questions
- **Does a waiting machine go before other machines' background blocks?** The order is kept for each
  machine, and machines take turns. A stricter order would let one stalled machine stop the lab.
- **How long is "never" for a written block?** Until the machine is wiped, so it outlasts broken
  connections and restarts of the server. A machine shows that it was wiped by a new start id.
  A late HELLO with one of its last three ids is refused, but one with an id that the server never saw
  can't be told from a wipe. Start ids that count upward would settle that, if clients can keep a count.
- **What is a wait avoided?** A read of a block that had arrived because it was predicted. A block
  that the plain background fill happened to bring in time doesn't count.
- **When is a prediction wrong?** For as long as the machine hasn't read the block in that start.
- **May learning be dropped to keep a reconnection quick?** None is. A connection saves about 16,000
  reads a second, and whatever is left over holds up that machine's next HELLO, and a shutdown, by about
  2.5 s for each million. Nor is there a limit on the memory that learning takes, but the image's size.
- **May a machine's name be dropped?** None is, since its writes would go too. So once 10,000 have been
  used, even by mistake, no new machine can start until the data folder is cleared.
- **Who may connect?** The spec has no sign-in, so anyone who can reach the port may read the image
  and the report, and may use any machine's name.

## Rules that must always hold
1. A block that my machine is waiting for goes before every background block that hasn't been sent.
2. A block that my machine has reported writing is never scheduled again, until it's wiped.
3. No block is sent twice on one connection.
4. My machine gets every block that it lacks, and each has the image's bytes for that place.
5. A copy is only called complete once the machine has every block of the image that's being served.
6. In one start, a block counts as a wait at most once, and each predicted block counts once, as
   avoided, late or wrong, however often my machine reconnects.

## Other rules
- Awaited blocks go in the order they were asked for, and the fill goes from the lowest block up.
- A block that's written or held while it's awaited isn't sent, and no SKIP follows.
- Only a block's first read in a start is learned from or counted, and never a read of a written block.
  A prediction that's overwritten before it's read stays wrong.
- A block that was already read in this start may still be sent as a prediction, but counts nothing.
- A connection that ends before START counts nothing, so its reads can count on a later one. They're
  learned from at once, and not again.
- A start that was saved before reads and predictions were keeps its counts. Only its last read is known,
  so any other block can count once more, and its earlier predictions stay wrong.
- The server learns while machines run, so the first machine of a class already helps the others. It
  keeps four followers for each block, favors the frequent and the recent, and looks 128 blocks ahead.
- A machine's new connection ends its old one, once the old one's reports have been saved.
- The report shows what's saved, so it runs about a quarter of a second behind, and a crash loses that
  much of the counts, and the learning that's unsaved. Neither a crash nor a repeated save makes anything
  count twice. A time of completion is that of its save.
- A machine that closes its sending side ends the connection, even if it still awaits blocks.
- A machine that reconnects without some of its blocks is no longer complete.
- A server has one image. With other contents or another block size, it forgets what it has learned,
  and refuses to resume the starts that began before. It keeps those starts, so if their image is served
  again, the report shows them as it did.
- If the image's size or date changes while it's served, a machine gets `ERR down` in place of its next
  block, until the server is restarted. So does one that's due a block whose bytes have changed.
  Renaming a new file over it is safe, and takes effect at the restart.
- While nothing can be saved, blocks still flow and starts can be resumed, but SAVED and COMPLETE wait,
  and a new start gets `ERR down`.
- The server knows at most 10,000 machine names, and never drops one. Another name gets `ERR full`.
