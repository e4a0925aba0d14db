# Frugal First Seeder

This is a TCP server for getting one large file, such as a release, from one small machine to hundreds of peers. The peers trade the file's pieces among themselves, so the server usually sends each piece only once, however many peers there are. It also tells each peer which piece to fetch next from the others, and from whom.

This project is only the server. The peers run a client of your own, which [Writing a client](#writing-a-client) describes.

## Seeding a file
In this folder, build the server, make a small file, and seed it in pieces of 8 bytes:

    stet build
    printf 'hello, swarm' > tmp/release
    tmp/main --file tmp/release --listen 127.0.0.1:9000 --piece-size 8

The server prints `listening on 127.0.0.1:9000`, and keeps running. In a second terminal, use bash to play a peer that joins, fetches and announces both pieces, and asks for the server's figures:

    exec 3<>/dev/tcp/127.0.0.1/9000
    printf 'join\nget 0\nhave 0\nget 1\nhave 1\nstats\n' >&3
    head -n 6 <&3

A piece's bytes have no newline after them, so that prints:

    joined
    offer 0
    piece 0 8
    hello, soffer 1
    piece 1 4
    warmstats peers=1 missing=0 bytes=12 copies=1.00

Stop the server with Ctrl-C or SIGTERM. It then prints `sent 1.00 copies (12 bytes)`. It saves nothing.

For a real release, listen on an address that the peers can reach, such as `0.0.0.0:9000`, and read the [limits](#limits) first.

| Option | Default | Meaning |
|-|-|-|
| `--file` | | The file to seed. It can't be empty, or have more than 65,536 pieces |
| `--listen` | | The HOST:PORT where peers connect |
| `--piece-size` | 262144 | The bytes in each piece but the last, up to 1 GiB |
| `--patience` | 30s | How long a peer has to take an offer, and then to pass the piece on. It's also how long a peer goes without a trade before it's stuck, and how long an introduction stays open. It has to be at least 1s |

The server checks each piece against its hash every time that it sends it. If the piece has changed, or can't be read, the peer that asked for it is reset before the piece is complete. The server logs which piece it was, shuts down as on SIGTERM, and exits with code 1. Deleting the file, or renaming another over it, does no harm.

## How it works
Each peer tells the server which pieces it holds. The server offers it the rarest piece that it lacks, and offers it another once that piece has turned up at some other peer. So the peers that pass their pieces on are served first. When a peer gets a piece from another peer, that's a *trade*.

A peer that others can connect to says so, and is a *sharer*. One that they can't connect to, as behind a firewall, says that it's a *receiver*. The server normally offers a receiver nothing, since the piece would go no further.

A piece is *spare* once a peer other than a receiver holds it or is about to get it from the server. The server leaves spare pieces for the peers to trade. It makes an exception for a peer that's *stuck*, which means that it has gone a whole `--patience` without a trade. So a peer that can't trade at all still gets the file, though more slowly, and a peer that's alone gets it at full speed.

## What's proved and what's tested
The compiler proves these rules for every request, in every state that the swarm can reach:
- A piece that's already in the swarm is never offered while another is neither held nor promised to a peer, and a spare piece is only offered to a stuck peer.
- Each piece's count is exactly the number of peers on record as having announced it.
- By the rules for offers, a lone peer that takes and announces its pieces gets the whole file.
- A peer is only ever told to fetch a piece from another connected sharer that has announced it. No peer has more than four such introductions open on either side.
- A peer is granted only the piece that it was offered, and a connection sends a piece only once for each grant.

Most of what carries those rules to a real connection is only tested. That includes reading lines as they come, passing each request to the rules with the right time, removing a peer when its connection ends, waking a peer on time, and sending the right bytes. The cost of a swarm, the server's speed and its handling of slow readers are only tested too. [The proofs in detail](#the-proofs-in-detail) says exactly where the proofs stop.

## What a swarm costs
A swarm costs one copy of the file, however fast the server's link is, so long as no piece is lost, withdrawn or left with receivers alone, and no peer becomes stuck. These figures are from test/run.stet, where no peer leaves, any peer can reach any other unless the table says otherwise, and nobody reaches the patience. The test fails if a swarm costs a byte more.

| Peers | Pieces | What it assumes | Copies |
|-|-|-|-|
| 1 | 65,536 | | 1.00 |
| 300 | 3,052 | Trades take no time, so a piece that one peer has fetched is at once with them all | 1.00 |
| 200 | 200 | Each peer uploads 10 pieces a second, and the server's link carries 40 | 1.00 |
| 200 | 200 | The same, but the server's link carries 200 | 1.00 |
| 200 | 200 | Peers trade only as `find` tells them | 1.00 |
| 200 | 200 | The same, but 60 of them can't be reached, and send `share none` as they join | 1.00 |

The last four are played in rounds. In two of them each peer uploads its rarest piece in a round, and both take a little over 200 rounds, so the peers' own links set the pace. In the last two, each peer makes up to four trades in a round, and they take about 60 and 85.

The server pays again for a piece that's lost or withdrawn after it was sent, for one that only receivers hold, and for each spare piece that a stuck peer takes. So a peer that can't trade at all costs up to a copy of its own, even if it's a receiver. It gets one piece for each patience, or more if no other peer lacks them.

## Limits
- **The patience has to be longer than the slowest trade,** so it grows with `--piece-size`. Otherwise peers become stuck in the middle of their trades, and the server sends them copies of its own.
- **A `failed` can come too late.** A client sends that line to report a trade that didn't work. It waits behind any piece that the server is sending that client, and if the introduction lapses meanwhile, it has no effect. And one that's about a sharer's old port rules the sharer out at its new one.
- **A sharer that connects over loopback is given out at that address,** which peers on other machines can't use. A peer on the server's own machine should connect to the address that the others do.
- **The counts lag while a peer's lines wait unread.** That happens after another `get`, a bad line or 1,024 queries during one piece, and while the peer leaves so many replies unread that its connection is full.
- **The largest swarms are slow.** With 65,536 pieces and 500 peers, the server arranges only a few thousand trades a second.
- **Memory limits the number of peers.** The server takes as many connections as would fit in half of its memory at their worst. In 512 MB that's about 200 for a file of 65,536 pieces, and about 1,000 for one of 4,096, so a larger `--piece-size` lets more peers in.
- **An HTTP request is closed with no `error` line,** so a browser or a health check gets no answer.

### Slow readers
A peer that's being sent a piece isn't dropped for reading slowly, so long as it sends an empty line each minute. It's dropped once it has neither read nor sent anything for two minutes. These limits remain:
- The server only learns of reading in steps that can be 128 KB or more, so a peer that reads about 1 KB a second or less needs the empty lines. It also needs them for the end of a piece, which has *arrived* once the peer's system has acknowledged it, whether or not it has been read.
- Lines that wait unread during a piece still show that the peer is there, but only until 64 KB of them are waiting. At one empty line a minute, that takes 45 days.
- The rule is only for pieces. A client that leaves so many replies unread that its connection is full is dropped if it then reads nothing for a minute.
- A peer that isn't alone still has one patience to announce a piece that has arrived. After that the piece is withdrawn, though the peer stays connected and can still announce it.

## Writing a client
1. Connect, and send `info` for the file's layout. Send `join`, with any pieces that you already hold.
2. Listen on a port for other peers, and send `share PORT`. How peers move the bytes is up to their authors. If others can't connect to you, as behind a firewall, send `share none` instead, or the server will spend first copies on you that go no further. Send it in the same write as `join`, or else as soon as you find out, and forget any offer that you haven't taken when `sharing none` comes. You still fetch from others, and should take any later offer. If you become reachable, send `share PORT`.
3. On `offer N`, which may come between any two replies, send `get N`, read the piece, and send `have N`. On `refused N`, carry on. On `withdrawn N`, send `want` when you're ready for offers again.
4. Meanwhile, send `find`, for up to four pieces at a time. On `source N ADDRESS`, fetch piece N from that address, and check it against `hash N`. If it's right, send `have N`. If it's wrong or you couldn't get it, send `failed N`. The introduction lapses after the server's patience, which is 30 seconds by default, and a `failed` then won't keep you from being sent there again. Even a prompt one can be that late, since it waits behind any piece that the server is sending you.
5. On `source none`, ask again after your next `have` or `failed`, or after a short pause. The server doesn't say when a sharer becomes free. If you can't trade at all, offers still bring you the whole file, though more slowly.
6. Repeat 3 to 5 until you hold every piece, and serve the pieces that you've announced all the while. Send an empty line each minute that you've nothing else to say, even while you're reading a piece. Stay connected for as long as you're willing to share, and send `share` again if you've been unreachable.

## The protocol
Each message is a line, and pieces are numbered from 0. The server introduces peers to each other, but never connects to one.

| Anyone may send | The reply |
|-|-|
| `info` | `info FILE_SIZE PIECE_SIZE PIECE_COUNT` |
| `hash N` | `hash N SHA256_IN_HEX`, for checking a piece that came from another peer |
| `counts` | `counts` and, for each piece, how many connected peers hold it |
| `stats` | `stats peers=… missing=… bytes=… copies=…`: the connected peers, the pieces that none of them holds, and how much of the file has been sent |
| an empty line | None. A client that sends nothing for two minutes is dropped, unless it's reading a piece (see [Slow readers](#slow-readers)) |
| `join N…` | `joined`. The client is now a peer that holds those pieces, of which there may be none |

| A peer may also send | The reply |
|-|-|
| `have N…` | None. A peer announces every piece that it gets, including those from the server |
| `get N` | `piece N LENGTH` and that many bytes, or `refused N` if N isn't on offer to this peer |
| `want` | None. It starts the offers again after a `withdrawn` |
| `share PORT` | `sharing ADDRESS`, as in `127.0.0.1:7001` or `[::1]:7001`. The peer is now a *sharer*, which takes trades at that port, from 1 to 65535, on the IP address that its connection comes from. Sending it again sets the port for later introductions |
| `share none` | `sharing none`. The peer is now a *receiver*, and not a sharer, until it sends `share PORT`. Sending it again changes nothing, but an offer that the peer hasn't taken is then repeated after the reply. It's the same offer, with the same deadline, and is good for one `get` |
| `find` | `source N ADDRESS`, which opens an *introduction* of this peer to that sharer for piece N, or `source none` |
| `failed N` | `noted N`. If this peer has an introduction open for N, that closes, and the peer *rules out* its sharer, for every piece, until the sharer sends `share` again or the peer forgets it (below) |

| Between replies, the server may send | Meaning |
|-|-|
| `offer N` | The peer may `get` this piece, once. This replaces any earlier offer |
| `withdrawn N` | The peer didn't `get` the piece within the patience, or didn't announce it within another once it had arrived. It gets no more offers until it sends `want`. This never happens to a lone peer |
| `error REASON` | The connection is closing, as it does after any bad line. An HTTP request is closed without this |

A piece is *promised* from its offer until the peer announces it, leaves or has it withdrawn. A piece is *spare* if a connected peer that isn't a receiver holds it or has been promised it. An offer is of a piece that isn't spare, if the peer lacks one. Among those, or else among the spare ones that it lacks, it's the one that the fewest peers hold or have been promised, receivers included. So a piece that was lost goes out again with the next offers.

A peer is due its first offer when it joins. Once it has fetched and announced that piece, it's due the next as soon as:
- another peer sends `have` for the piece, and didn't get it from the server, unless that closes an introduction to a different sharer, or
- no connected peer lacks the piece, as when the peer is alone, or
- the patience has run out.

A peer that gets its offered piece elsewhere loses that offer, and is due another at once.

A *trade* is a `have` of a piece that's new to the peer and that the server hasn't sent it. A peer is *stuck* once a whole patience has passed since it joined, or since its last trade if that's later.

A peer gets the offer that it's due at once, unless the piece is spare and the peer isn't stuck, or it's passed over as a receiver (below). For a spare piece it *stands by*: it's sent nothing, and stays due. It gets its offer within a second of becoming stuck, or at once if a piece stops being spare, though only one of the waiting peers gets that piece. A stuck peer is served as above until its next trade, and an offer that it has by then stands, unless the trade was for that piece.

### Introductions
A sharer is *free* if fewer than four introductions to it are open, and the asker hasn't ruled it out. A piece *qualifies* if a free sharer has announced it, and the asker hasn't announced it, isn't promised it, and has no introduction open for it. `find` gets `source none` if the asker has four introductions open. If no piece qualifies, the asker first forgets every sharer that it last ruled out a patience or more ago, and gets `source none` if there's still none. Otherwise `find` names:
- the piece whose availability count plus everyone's open introductions for it is least, and then the lowest number
- of the free sharers that hold it, the one with the fewest introductions open to it, and then the one that joined first.

An introduction closes when the asker announces the piece, however it got it, or reports that it failed, when the sharer becomes a receiver, or when either peer leaves. Otherwise it lapses a patience after it was opened, up to a second late. Nobody is told when it closes. It isn't a promise or a trade, so it doesn't change the counts, the bytes sent, which piece is offered, or when a peer becomes stuck.

### Receivers
A receiver gets its pieces by `find`. The server passes over it when it makes offers, even after a `want`, **unless it's alone or stuck.** Then it's served like any other peer, since it may have no other way to get the file. It becomes due by the usual rules and stays due, so after `share PORT` it gets the offer that it has earned. It's still a peer in `counts` and `stats`, and its trades reward others.

When a peer becomes a receiver:
- It loses any offer that it hasn't taken, with no message, and is due again. A piece that it has been sent stays promised, with the same deadline.
- Any pieces that stop being spare go at once to peers that are standing by. They're spare again once it sends `share PORT`, and offers that have been made by then stand.
- The introductions to it close. Those that it has open as the asker stand.

## For programmers
NOTES.md lists the rules that must always hold, and the smaller ones that this page leaves out. A change has to pass `stet prove --thorough` and `stet test --thorough --scripts`.

### The files
| File | What it holds |
|-|-|
| src/main.stet | The options, and the claims on which code may call what |
| src/swarm.stet | The rules for counts, offers and rewards. src/terms.stet defines the terms that their claims use, and src/stories.stet proves what several of them do together |
| src/suppliers.stet, src/tally.stet | The counts that say how rare a piece is, and whether every piece is spare |
| src/broker.stet | The rules for introductions |
| src/hub.stet | The *hub*, which is the state that all connections share. It gives those rules the time |
| src/talk.stet | One connection. src/command.stet parses its lines, and src/reply.stet words the server's |
| src/download.stet | The writing of a piece, and its stages until it has arrived. src/pulse.stet says when to give up on it |
| src/release.stet | The file that's being seeded |

### The proofs in detail
The rules for offers and introductions are proved for whatever request and time they're given. A peer's line reaches them through its connection and the hub. Unless it's listed below, that path is only tested: that each request gets there with the right time, and that its answer gets back.

**Offers,** in every state that the swarm can reach (src/swarm.stet):
- A piece that's held or promised is never offered while another is neither. Of the pieces that the peer lacks, those that aren't spare come first. The offer is the rarest of them, and of equally rare ones the first.
- A spare piece is never offered to a peer that isn't stuck. Only joining and trading set the time when a peer becomes stuck, each to a patience later.
- A peer gets no offer while it has a promise or its piece is being written, or after a withdrawal until it asks. A newcomer, a peer that has asked, and one that got its piece elsewhere are due one at once, if they lack a piece.
- After a piece is sent, a peer that still lacks some is due its next offer exactly when it has announced that piece, and the piece has been passed on, no peer lacks it, or the patience has run out.
- A peer that's due an offer and lacks a piece always gets one if it's alone or stuck. Otherwise it gets one unless it's a receiver or every piece is spare, and then it stays due. So only a receiver is ever refused an offer that it's due while it lacks a piece that only receivers hold or are promised.
- A peer that becomes a receiver loses an offer that it hasn't taken, and is then due. Any other promise and its deadline stay, and so does an offer to a peer that was a receiver already. `share none` changes no count, and takes no offer or promise from any other peer.
- A peer has one patience to take an offer, and another to announce the piece once it has arrived. When its connection checks, the promise is withdrawn exactly if that time is up and another peer is connected.
- Nothing that one peer does changes another's holdings, promise or deadline.
- Only the piece on offer is granted, and granting it ends the offer.

**Counts,** from a line's bytes to the count that the server keeps (src/command.stet, src/talk.stet, src/hub.stet and src/swarm.stet):
- Every well-formed `join` or `have` line is parsed into just the pieces that it lists, and a piece that the file doesn't have is refused.
- A connection hands those pieces to the hub before it reads another line, and announces no others. The hub records them all, for that peer alone.
- Each availability count is exactly the number of peers in that record that hold the piece.

**Introductions** (src/broker.stet, src/hub.stet and src/talk.stet):
- Every open introduction names another connected peer that's a sharer, isn't a receiver and has announced the piece, and its asker is connected and hasn't announced it. So it closes when the asker announces the piece, the sharer becomes a receiver, or either peer leaves.
- No peer ever has more than four open as the asker, or more than four as the sharer.
- A peer only becomes a sharer when its own connection answers a `share PORT`, and at the IP address that the system reports for that connection. The asker is sent the piece that was chosen, and the address on record for its sharer.
- A peer becomes a receiver when its own connection answers a `share none`, and only then. If it still has an untaken offer, the reply repeats that.
- `find` opens an introduction exactly when the protocol says, for just that piece and sharer, with a deadline a patience later. A `failed` from a patience or more ago is never why it gets `source none`. The asker forgets just those sharers, and only if it has room for an introduction and no piece qualifies. A look at the deadlines closes just those that have passed.
- `failed` closes just that introduction, and has just that asker rule out just that sharer, from that moment. After a `share PORT`, nobody has that sharer ruled out, and no introduction has closed.
- `find`, `failed` and a lapse change nothing about the swarm's counts, offers or deadlines, or the bytes sent. Nor does `share PORT`, except that the peer is no longer a receiver.
- A trade that closes an introduction rewards the named sharer if it's waiting on that piece, and no other peer.

**Several steps in a row** (src/stories.stet). These run the swarm's real rules, with the connections left out and no other peer acting in between:
- A lone peer, even a receiver, gets the whole file, from wherever it stands and however slow it is. It has to see its current piece through, or send `want` if an offer lapsed before it was alone. Then it takes one offer for each piece that it lacks, and none is withdrawn or refused.
- A stuck peer that nobody trades with, even a receiver, gains a piece, whatever the others hold. It's still stuck, so it can gain another a patience later. It has to take and announce each piece before that's withdrawn, and to send `want` if an earlier one was.
- A peer that has announced its piece is due its next offer as soon as another trades for it, with no introduction or one to this peer. If nobody does, and another peer lacks the piece, it gets none until the patience has run out, unless it reconnects as a newcomer.
- When a piece leaves with the only peer that held it or was promised it, a newcomer is offered that piece, or another that's neither held nor promised.

**Sending** (src/talk.stet, src/download.stet and src/release.stet):
- A connection sends a piece only when it has been granted to that peer, and once for each grant. It starts the peer's time to pass the piece on before it next counts as idle, but not until the system has reported that its output was acknowledged up to the piece's end. That it notes the right place for that end, and looks often enough, is only tested.
- The function that sends a chunk of a piece counts it once, before it's sent, and nothing else changes the count of bytes. That every chunk goes out that way, so that the report misses none, is only tested.
- A connection starts to send each offer and withdrawal that it gets from the hub before it reads another line.
- While a piece is being sent, no line is read past a further `get` or a bad line that's still unanswered, and the requests that were read are all kept, in order.
- A connection reports a bad file exactly when its piece fails to be read, and never because a write to the peer failed.
- The pieces' lengths cover the file exactly.

The proofs don't say that the server never panics. In the shared state, a panic would end it, and that code can only panic if a count overflows or at three explicit checks of its callers.

### What's only tested
src/main.tests and the files in src/scenes run the server on a simulated network, with fixed cases, races and generated histories. Each file has one subject. src/swarm.tests and src/hub.tests compare the offers and the introductions with plain models, src/pulse.tests tries the wait for a slow reader, and src/release.tests tries a read in a canceled task. test/run.stet runs the built server on real sockets, with the harness and the clients in test/support.

These things are tested, and not proved:
- That a peer's lines are read as they come, even while it's being sent a piece, and that it's removed however its connection ends. The counts rest on both.
- That a connection asks for its offers and withdrawals and passes each `get` on, that the hub passes those calls to the swarm with the right time and returns its answers, and that a peer with news is woken.
- So, that a lone peer gets the whole file over a real connection, byte for byte, and that a peer that stands by gets its offer on time.
- That the bytes sent for a piece are that piece's own.
- That the requests that were kept during a piece are then answered in order, without waiting for its last acknowledgment.
- That `share`, `find` and `failed` lines are recognized and passed on to those rules, with the right time, that an introduction lapses on time and closes for no reason but the protocol's, and that a sharer stays ruled out when some other peer leaves.
- That `share none` leaves the peer's own introductions open, and the sharers that it has ruled out as they were.
- That a bad file shuts the server down with code 1, and that no peer can make a read of the file fail.
- The other replies, including the figures in `counts` and `stats`, and the report at shutdown.
- Cost, size and load. test/run.stet runs the built server with the swarms in the table of costs, with peers that never trade, with one on a slow link, with one that sends a line along with each `get`, with trades that fail, with a receiver that got the file first, over IPv6, with IPv4 peers of an IPv6 listener, with a file that's changed or replaced, and with 65,536 pieces for 500 peers, and for 200 in 512 MB. At that size a `find` takes about half a millisecond, and the test fails at an average of ten. No limit on copies is proved.
- That a slow reader is kept, and a silent one dropped. On real sockets that takes seven minutes, so it has a script of its own. After `stet build`, run `cd tmp && PROGRAM=$PWD/main PORT=9000 stet run ../slow/readers.stet`.
