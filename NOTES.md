# Notes

## Open questions
None.

The owner has settled these:
- The server introduces peers to each other, and never connects to one. How they move the bytes is their affair.
- A download has no time limit, since stuck peers can get that piece anyway.
- There are no accounts, so announcements are believed, and a peer that reconnects is a newcomer.
- A lone peer that loses a piece before announcing it has to reconnect.
- A stuck peer that can't pass its pieces on gets one for each patience, unless no other peer lacks them.
- A receiver that's alone or stuck is served like any other peer, even though that can cost copies.

## Rules that must always hold
README.md says what *spare*, *stuck*, *trade*, *standing by*, *sharer*, *receiver* and *introduction* mean.

1. A piece that's already in the swarm is never offered while another is neither held nor promised.
2. Each piece's availability count is exactly the number of connected peers that have announced it.
3. A peer that stays connected, and takes and announces its offers, gets the whole file even if nobody trades with it. A lone peer never waits. Both go for a receiver too.
4. A peer that passes its piece on is due another offer at once, and one that keeps it from others has to wait. A trade that closes an introduction is taken to come from the sharer that was named, and rewards no other peer. If the piece that it would get is spare and it isn't stuck, or rule 13 passes it over, it's sent nothing and stays due.
5. A piece that leaves with its last holder, or is promised and not taken, is offered again.
6. A peer is sent only the piece that it was offered, once for each offer, and with the file's own bytes.
7. The report never understates what was sent, and is exact while no transfer has been cut short.
8. A piece that's held by or promised to a peer other than a receiver is never offered to a peer that isn't stuck.
9. The server stops once it finds that a piece has changed or can't be read. Nothing that a peer does to its own connection stops it.
10. An introduction always names another connected peer that has sent `share` and announced that piece, at that peer's own IP address.
11. No peer ever has more than four introductions open as the asker, or more than four as the sharer.
12. An introduction isn't a promise or a trade. It doesn't change the counts, the bytes sent, which piece is offered, or when a peer becomes stuck.
13. A receiver is offered nothing unless it's alone or stuck. It becomes due by the usual rules, and stays due.
14. No open introduction ever names a receiver as its sharer.
15. `share none` changes no count, and takes no offer or promise from any other peer.
16. A `failed` from over a patience and a second ago is never the reason for a `source none`.
17. A peer that's due, and isn't a receiver, never stands by while it lacks a piece that only receivers hold or are promised. Rule 1 still comes first.
18. A peer that's being sent a piece isn't dropped for reading slowly so long as it sends an empty line each minute. So a lone peer that follows the client guide gets the whole file, however slowly it reads. README.md gives the limits.

## Other rules
- Bytes are counted 64 KiB at a time, as each chunk starts out. So a transfer that's cut short counts up to the end of its last chunk.
- The report's bytes are what rule 7 is about. Its copies are those bytes over the file's size, to the nearest hundredth.
- Of equally rare pieces, the lowest number is offered.
- A piece that a peer lists in `join` earns nobody a reward, since it may have had it all along.
- A trade is timed from when the server reads its `have`.
- A sharer stays ruled out only for that connection of the asker's, and only while its own lasts.
- A `failed` is timed from when it's answered. A `find` that gets `source none` because the asker has four introductions open forgets no sharer.
- `share none` doesn't change when a peer becomes stuck, or whom it has ruled out. Neither form of `share` stands in for the `want` that's needed after a withdrawal.
- A peer that's alone or stuck when it becomes a receiver loses its offer like any other, and then gets a new one at once.
- An offer that a receiver got while it was alone or stuck stands if another peer joins.
- An IPv4 peer's address is written as IPv4 even if the server listens on IPv6, and an IPv6 address has no zone.
- A peer that's standing by is dropped like any other if it sends nothing for two minutes.
- Without an open introduction, the server can't tell who passed a piece on, so that `have` rewards every peer that's waiting on the piece. That includes a `have` that comes after its introduction has lapsed or failed, or its sharer has become a receiver.
- While a piece is being sent to a peer, its announcements count at once, and its other lines are answered in order after the piece. So a reply may reflect a `have` that was sent after the query. `share`, `find` and `failed` count as queries here, and take effect when they're answered.
- A peer's later lines wait unread if it sends another `get` or 1,024 queries during one piece, or leaves so many replies unread that its connection is full. In the last case, its offers and withdrawals wait too.
- The replies and offers that wait for a piece go out once the peer's system has acknowledged all but 64 KiB of it. An error waits for the whole piece to arrive, and in a shutdown so does everything else.
- A piece has arrived once the peer's system has acknowledged all of it. Where the server's system can't tell, as on Windows, it counts as arrived once it's written.
- A client that has filled its connection with replies, and then reads nothing for a minute, is dropped.
- A peer that stops in the middle of a line for two minutes is dropped, even during a download.
- Deadlines are looked at a little more than once a second, so the patience has to be at least a second, and may run up to a second over.
- A line may have 64 bytes, and 6 more for each piece of the file.
- A change to the file is only found when that piece is next sent, and bytes that are added to its end are ignored.
- If it's found during a shutdown, the exit code is still 1.
