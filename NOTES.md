# Notes

## Open questions
None.

## Rules that must always hold
README.md says what *promised*, *spare*, *due*, *stuck*, *trade*, *standing by*, *sharer*, *receiver* and *introduction* mean.

1. **Offers go to the pieces that the swarm needs.** A piece that's already in the swarm is never offered while another is neither held nor promised. A spare piece is never offered to a peer that isn't stuck. A peer that's due, and isn't a receiver, never stands by while it lacks a piece that isn't spare.
2. **The counts are exact.** Each piece's availability count is the number of connected peers that have announced it, in the lines that the server has read.
3. **Every peer can get the whole file,** even a receiver, and even if nobody trades with it. It has to stay connected, and take and announce its offers. A lone peer never waits. A download has no time limit, and a peer isn't dropped for reading it slowly so long as it sends an empty line each minute, within the limits that README.md gives.
4. **Passing a piece on is rewarded.** A peer that does so is due another offer at once, and one that keeps its piece from others has to wait. A trade that closes an introduction is taken to come from the sharer that was named, and rewards no other peer. A peer that can't have its offer yet, by rule 1 or 5, is sent nothing and stays due.
5. **A receiver is offered nothing unless it's alone or stuck.** It becomes due by the usual rules. Its `share none` changes no count, and takes no offer or promise from any other peer.
6. **A lost piece is offered again,** whether it left with its last holder, or was promised and not taken.
7. **A peer is sent only the piece that it was offered,** once for each offer, and with the file's own bytes.
8. **The report never understates the bytes that were sent,** and is exact while no transfer has been cut short.
9. **The server stops once it finds that a piece has changed or can't be read.** Nothing that a peer does to its own connection stops it.
10. **An open introduction always names a sharer of its piece.** That's another connected peer, never a receiver, that has sent `share PORT` and announced the piece. It's given out at its own IP address.
11. **No peer has more than four introductions open** as the asker, or more than four as the sharer.
12. **An introduction isn't a promise or a trade.** It doesn't change the counts, the bytes sent, which piece is offered, or when a peer becomes stuck.
13. **Old failures never stop trading.** A `failed` from over a patience and a second ago is never the reason for a `source none`.

## Other rules

### Offers and rewards
- There are no accounts, so announcements are believed, and a peer that reconnects is a newcomer.
- Of equally rare pieces, the lowest number is offered.
- A piece that a peer lists in `join` earns nobody a reward, since it may have had it all along.
- A trade is timed from when the server reads its `have`.
- Without an open introduction, the server can't tell who passed a piece on, so that `have` rewards every peer that's waiting on the piece. That includes a `have` that comes after its introduction has lapsed or failed, or its sharer has become a receiver.
- A lone peer that loses a piece before announcing it has to reconnect.
- A peer that's alone or stuck when it becomes a receiver loses its offer like any other, and then gets a new one at once.
- An offer that a receiver got while it was alone or stuck stands if another peer joins.
- Deadlines are looked at a little more than once a second, so the patience may run up to a second over.

### Introductions
- A sharer stays ruled out only for that connection of the asker's, and only while its own lasts.
- A `failed` is timed from when it's answered.
- A `find` that gets `source none` because the asker has four introductions open forgets no sharer.
- An IPv4 peer's address is written as IPv4 even if the server listens on IPv6, and an IPv6 address has no zone.

### Lines and downloads
- A line may have 64 bytes, and 6 more for each piece of the file.
- A command ends at its first space. A tab may separate the numbers after that, and a number may have leading zeros.
- While a piece is being sent to a peer, its announcements count at once, and its other lines are answered in order after the piece. So a reply may reflect a `have` that was sent after the query. `share`, `find` and `failed` take effect when they're answered.
- The replies and offers that wait for a piece go out once the peer's system has acknowledged all but 64 KiB of it. An error waits for the whole piece to arrive, and in a shutdown so does everything else.
- Where the server's system can't tell what has been acknowledged, as on Windows, a piece counts as arrived once it's written.
- While a peer's connection is full of replies that it hasn't read, its offers and withdrawals wait.
- A peer that stops in the middle of a line for two minutes is dropped, even during a download.

### The file and the report
- Bytes are counted 64 KiB at a time, as each chunk starts out. So a transfer that's cut short counts up to the end of its last chunk.
- The report's copies are its bytes over the file's size, to the nearest hundredth.
- A change to the file is only found when that piece is next sent, and bytes that are added to its end are ignored. If it's found during a shutdown, the exit code is still 1.
