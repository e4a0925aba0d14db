# Frugal First Seeder

A TCP server that gets one large file into a swarm of peers while sending as little of it as it can. It offers each peer the rarest piece, and offers that peer another once the piece turns up somewhere else. In the tests, 300 peers that trade freely get a file of 3,052 pieces for about 1.05 copies.

## Running it

    stet build
    printf 'hello, swarm' > /tmp/release
    tmp/main --file /tmp/release --listen 127.0.0.1:9000 --piece-size 8

Then play a lone peer, in bash:

    exec 3<>/dev/tcp/127.0.0.1/9000
    printf 'join\nget 0\nhave 0\nget 1\nhave 1\nstats\n' >&3
    head -n 6 <&3

A piece's bytes have no newline after them, so that prints:

    joined
    offer 0
    piece 0 8
    hello, soffer 1
    piece 1 4
    warmstats peers=1 missing=0 bytes=12 copies=1.00

SIGTERM stops the server, which then prints `sent 1.00 copies (12 bytes)`. It saves nothing.

| Option | Default | Meaning |
|-|-|-|
| `--file` | | The file to seed. It can't be empty, or have more than 65,536 pieces |
| `--listen` | | The HOST:PORT where peers connect |
| `--piece-size` | 262144 | The bytes in each piece but the last, up to 1 GiB |
| `--patience` | 30s | How long a peer has to take an offer, and then to pass the piece on |

## The protocol
Each message is a line, and pieces are numbered from 0. Peers find each other and trade by some other means.

| Anyone may send | The reply |
|-|-|
| `info` | `info FILE_SIZE PIECE_SIZE PIECE_COUNT` |
| `hash N` | `hash N SHA256_IN_HEX`, for checking a piece that came from another peer |
| `counts` | `counts` and, for each piece, how many connected peers hold it |
| `stats` | `stats peers=… missing=… bytes=… copies=…`: the connected peers, the pieces that none of them holds, and how much of the file has been sent |
| an empty line | None. A client that sends nothing for two minutes is dropped |
| `join N…` | `joined`. The client is now a peer that holds those pieces, of which there may be none |

| A peer may also send | The reply |
|-|-|
| `have N…` | None. A peer announces every piece that it gets, including those from the server |
| `get N` | `piece N LENGTH` and that many bytes, or `refused N` if N isn't on offer to this peer |
| `want` | None. It starts the offers again after a `withdrawn` |

| Between replies, the server may send | Meaning |
|-|-|
| `offer N` | The peer may `get` this piece, once. This replaces any earlier offer |
| `withdrawn N` | The peer didn't `get` the piece within the patience, or then didn't announce it within another. It gets no more offers until it sends `want`. This never happens to a lone peer |
| `error REASON` | The connection is closing, as it does after any bad line |

A piece is *promised* from its offer until the peer announces it, leaves or has it withdrawn. An offer is always the piece that the fewest peers hold or have been promised, of those that the peer lacks. So a piece that was lost goes out again with the next offers.

A peer gets its first offer when it joins. Once it has fetched and announced that piece, it gets the next as soon as:
- another peer sends `have` for the piece, and didn't get it from the server, or
- no connected peer lacks the piece, as when the peer is alone, or
- the patience has run out.

A peer that gets its offered piece elsewhere is offered another at once.

## What's proved
These hold for the rules in src/swarm.stet, in every state that the swarm can reach:
- A piece that's held or promised is never offered while another is neither. Every offer is a rarest piece that the peer lacks.
- Each availability count is exactly the number of connected peers that have announced the piece.
- A lone peer that lacks a piece is due an offer, unless it has yet to fetch or announce its last one, or to send `want`.
- After a piece is sent, a peer that still lacks some is due its next offer exactly when the three conditions above say. That goes by the record of what was sent and traded, and keeping that record is only tested.
- A promise is withdrawn exactly when its deadline has passed and another peer is connected.
- Only the piece on offer is granted, and granting it ends the offer.

## What's only tested
- That connections follow those rules: parsing lines, waking a peer whose offer is due, setting deadlines, and removing a peer however its connection ends. src/main.tests runs the server on a simulated network, and src/swarm.tests compares the rules with a plain model.
- That a lone peer gets through the whole file, byte for byte.
- The figures in the report.
- Size and load. test/run.stet runs the built server with 300 trading peers, and with 65,536 pieces.

Each piece is checked against its hash every time that it's sent. If it has changed on the disk, the server logs that and resets the connection before the piece is complete.

## The files
src/swarm.stet has the rules, and src/hub.stet shares them among connections and gives them the time. src/talk.stet handles a connection, src/command.stet parses its lines, and src/release.stet reads the file. NOTES.md has the open questions.
