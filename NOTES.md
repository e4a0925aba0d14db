# Notes

## Open questions
- **Should offers go on once every piece is held or promised?** The spec allows it, and says that each peer gets an offer and that spreading earns more. So they go on, rarest first. Where trades take time, that keeps the server's link full, and a swarm costs from 4 to 18 copies in README.md's table, or about 98 if nothing limits that link. The first copy already puts the whole file in the swarm, so holding offers back could save most of the rest. But it would leave some peers with no offer, and the download could take longer.
- **What becomes of a peer that can't pass its piece on,** such as one behind a firewall? It looks just like one that won't. Both get one piece for each `--patience`, so that neither is stranded.
- **How do peers find each other?** The spec only says that they can trade, so the server hands out no addresses.
- **Who may call?** The spec has no accounts, so anyone may, and announcements are believed. A peer that reconnects is a newcomer, and gets an offer at once. So one that reconnects after each piece gets the whole file at full speed without passing any on. Making newcomers from one address wait would stop that, but would also slow honest peers that share an address.
- **Should a lone peer be able to ask for a piece again?** Its promise never lapses, so if it loses a piece before announcing it, `want` does nothing and it has to reconnect. `want` could give up the promise instead, but a peer that sent it out of habit would then be offered a piece twice.
- **Should a download have a time limit?** There's none, since the delay may be the server's own. So a peer that reads a little each minute keeps its piece promised, and others are offered that piece only once every piece is held or promised. A limit would cut off honest peers on slow links.
- **Should the server stop if its file changes?** It goes on, and resets each peer that asks for a changed piece. If no peer holds that piece, it stays the rarest, so peer after peer is offered it and reset. Stopping would be plainer, but would drop the whole swarm's counts over what may be a passing fault.

## Rules that must always hold
1. A piece that's already in the swarm is never offered while another is neither held nor promised.
2. Each piece's availability count is exactly the number of connected peers that have announced it.
3. A lone peer can get the whole file.
4. A peer that passes its piece on gets another offer at once, and one that keeps it from others has to wait.
5. A piece that leaves with its last holder, or is promised and not taken, is offered again.
6. A peer is sent only the piece that it was offered, once for each offer, and with the file's own bytes.
7. The report never understates what was sent, and is exact while no transfer has been cut short.

## Other rules
- Bytes are counted 64 KiB at a time, as each chunk starts out. So a transfer that's cut short counts up to the end of its last chunk.
- The report's bytes are what rule 7 is about. Its copies are those bytes over the file's size, to the nearest hundredth.
- Of equally rare pieces, the lowest number is offered.
- A piece that a peer lists in `join` earns nobody a reward, since it may have had it all along.
- The server can't tell who passed a piece on, so one `have` rewards every peer that's waiting on that piece.
- While a piece is being sent to a peer, its announcements count at once, and its other lines are answered in order after the piece. So a reply may reflect a `have` that was sent after the query.
- A peer's later lines wait unread if it sends another `get` or 1,024 queries during one piece, or leaves so many replies unread that its connection is full. In the last case, its offers and withdrawals wait too.
- A piece has arrived once the peer's system has acknowledged all of it. Where the server's system can't tell, as on Windows, it counts as arrived once it's written.
- A peer that reads nothing for a minute while it's being sent something is dropped.
- A peer that stops in the middle of a line for two minutes is dropped, even during a download.
- Deadlines are looked at once a second, so the patience has to be at least that, and may run up to a second over.
- A line may have 64 bytes, and 6 more for each piece of the file.
