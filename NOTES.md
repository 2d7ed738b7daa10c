# Notes

## Open questions
- **Does a waiting machine go before other machines' background blocks?** The order is kept for each
  machine, and machines take turns. A stricter order would let one stalled machine stop the lab.
- **How long is "never" for a written block?** Until the machine is wiped, so it outlasts broken
  connections and restarts of the server. A machine shows that it was wiped by a new start id.
- **What is a wait avoided?** A read of a block that had arrived because it was predicted. A block
  that the plain background fill happened to bring in time doesn't count.
- **When is a prediction wrong?** For as long as the machine hasn't read the block.
- **Who may connect?** The spec has no sign-in, so anyone who can reach the port may read the image
  and the report, and may use any machine's name.

## Rules that must always hold
1. A block that my machine is waiting for goes before every background block that hasn't been sent.
2. A block that my machine has reported writing is never scheduled again, until it's wiped.
3. No block is sent twice on one connection.
4. My machine gets every block that it lacks, and each has the image's bytes for that place.
5. A copy is only called complete once the machine has every block.
6. The report is honest: each predicted block counts once, as a wait avoided, as late or as wrong.
