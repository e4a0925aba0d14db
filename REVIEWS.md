# Reviews

## 2027-01-06, at 4164736
One bug, which costs time. I saw no wrong count, wrong byte or panic. Everything below was seen on the built server, over loopback on Linux, with the default options unless it says otherwise.

### Bug: a download is about 40 times slower if the client sends its next line along with `get`
- **Input:** a file of 2 GiB, which is 8,192 pieces. A lone peer joins. For each `offer N` it sends `get N` and `hash N` in one write, reads the piece and the hash, and sends `have N`.
- **Right answer:** the file in about 10 s. It takes 9.7 s when the same client sends `hash N` after it has read the piece. Lines may be sent during a download, and rule 3 in NOTES.md says that a lone peer never waits.
- **What it did:** it took **356 s**. The bytes were right, but after each piece's last byte the client waited some 40 ms for the next line.
- The same happens with `find` in place of `hash N`, and with `have N`, which README.md's example sends ahead too. For a quick try, 400 pieces take about 17 s, against 0.3 s. TCP_NODELAY on the client makes no difference. It shows with pieces of 65,536, 100,000 and 262,144 bytes, and hardly at all with 32 KiB or 1 MiB.

### For the owner to decide
These follow the rules as they're written, but could hurt a user. The worst is first. In the first two, the file has 200 pieces of 1 KiB, the clients follow README.md's guide, and trades take no time.

1. **Should a piece that only a receiver holds count as spare?** A receiver joins first, fetches the file alone and stays. Nobody can fetch from it, yet later sharers get nothing until they're stuck, and each trade starts their wait again. 20 sharers took **211 s, against 0.4 s** without it. Five had only 62 of the 200 pieces after five minutes.
2. **Should a receiver get offers while it's alone or stuck?** This is the open question in NOTES.md, and it can undo the ticket's saving. When 60 receivers joined 31 s before 140 sharers, the release cost **1.92 copies**, and took another 62 s. When they joined just before them, it cost 1.01 copies and took 33 s.
3. **A `failed` that's sent in time can come too late.** With `--patience 2s`, a peer got `source 1`, and at once sent `get 0` and `failed 1`. The download took 3.5 s. It got `noted 1`, but its next `find` named the same sharer. The client guide says that sending it within the patience is enough.
4. **A lone receiver can wait for ever if it repeats `share none`.** The guide says to forget an untaken offer when `sharing none` comes. After a second `share none` the offer stands, and isn't sent again, even on `want`.
5. **The counts can lag, though SPEC.md says "always".** A `have` isn't counted while it's behind a second `get` in a download, or behind replies that the peer leaves unread. In the second case the peer also keeps its offer past the patience.

### What I tried
- 400 random histories of 150 steps, with up to seven peers, against a model of README.md's offers, rewards, introductions, receivers and counts. None reached the patience.
- In real time: the two silent minutes, empty lines, half a line, downloads of 100 and 135 s with lines sent during them, and peers that stop reading, hang up or half-close.
- Strangers and odd lines: HTTP, binary, CR LF, tabs, leading zeros, huge numbers, and the longest line and one byte more. Odd values of `--patience`, and an IPv4-mapped listener.
- A file that's cut short, changed, added to, replaced or deleted while in use, and a link, a pipe and a folder as the file. SIGTERM during a download, and SIGINT.
- 3,000 peers that fetch at once while a third hang up, and 1,000 with the memory set to 512 MB. 200 sharers of 65,536 pieces, with a `find` for each piece.

## 2027-01-06, second review, at b5d56cc
One small bug, and five questions for the owner, of which the first matters more than the bug. I saw no wrong count, wrong byte or panic. The code is the same as in the review above, and so is the setup: the built server, over loopback on Linux, with the default options unless it says otherwise.

### Bug: a lone peer that reads steadily at 2 KB a second is reset, and never gets a piece
- **Input:** a file of 10 MiB. A lone peer sends `join` and `get 0`, reads 500 bytes four times a second, and sends an empty line every ten seconds. Its socket has the system's default buffers.
- **Right answer:** the piece in about 131 s, and then the next offer. SPEC.md and rule 3 in NOTES.md promise a lone peer the whole file. NOTES.md also says that a download has no time limit, and drops a peer that reads *nothing* for a minute.
- **What it did:** the peer was reset after 64 s, with 126,976 of the piece's 262,144 bytes. Nothing was logged.
- It's the same at 1 KB a second, and with pieces of 4 MiB. At 4 to 32 KB a second, the peer was still being served after 280 s. The limit was in the client, as with a cap on its download rate. I didn't try a slow link.

### For the owner to decide
These follow the rules as they're written, but could hurt a user. The worst is first. In the first two, the pieces are 1 KiB, and the clients take their offers, trade as `find` tells them and report each failure, as README.md's guide says.

1. **Should one `failed` rule a sharer out for good? Rare failures add up until all trading stops.** 20 sharers fetched 8,192 pieces, with trades of 5 ms, of which one in 200 failed at random. After 11 s every peer had ruled out all 19 others, and no introduction was made again. Each then got two pieces a minute from the server. After five minutes the slowest had 2,840, so it would need **about 45 hours more, against 21 s** with no failures. Five peers with one failure in 1,000 had all ruled each other out within five minutes. The guide says to send `share` again "if you've been unreachable", but nobody tells a sharer that it has been ruled out. When the 20 repeated `share` every 5 s regardless, they finished in 17 s, at 1.00 copies.
2. **Should a peer count as stuck while its trades are under way?** 20 sharers fetched 24 pieces, with trades that took 35 s and all succeeded. That cost **8.21 copies, against 1.00** with `--patience 60s`, and was hardly faster. Since the introductions lapsed, `find` named a piece that the asker was still fetching 48 times, and one sharer had ten uploads at once. README.md suggests a larger `--piece-size` to let more peers in, and doesn't say there that the patience has to grow with it.
3. **A peer on the server's own machine can be given out at a loopback address.** A sharer connected from 127.0.0.1, and an asker from 127.0.0.9 got `source 0 127.0.0.1:7001`. By rule 10, an asker on another machine would get the same, and call itself.
4. **A `failed` about a sharer's old port rules out its new one.** B got `source 0 127.0.0.1:7001`. The sharer moved, and sent `share 7002`. B then sent `failed 0`, and its next `find` got `source none`, though the sharer had done what the guide asks.
5. **At the largest size, the server's processor limits the swarm.** With 500 sharers, 65,536 pieces and trades that take no time, it filled one core and arranged 3,500 trades a second over the first two minutes. That meets the ticket's "milliseconds" for a `find`, but it's seven pieces a second for each peer, or some 2.6 hours for the release at that pace. 200 sharers of 8,192 pieces took 93 s.

### What I tried
- Whole swarms of 5 to 100 peers in real time, checking the pieces' bytes, the final counts and the bytes reported. One had `--patience 1s`, receivers, ignored offers and peers that left with their pieces. In another, the server was restarted on the same port while busy, which cost 0.05 copies more.
- A file of 5 GiB and 7 bytes in pieces of 1 GiB, byte for byte, and a lone peer with 11 piece sizes from 1 byte to 1 MiB.
- Floods of `counts`, `stats`, `find`, the longest `have` and empty lines, from 1 and 20 clients, with 65,536 pieces. A bystander waited 20 ms at most.
- 300 callers with 128 file descriptors, lines sent a byte at a time, a withdrawal in the middle of a `get` line, and a silent peer that's sent an offer.
- Odd values of `--piece-size` and `--listen`, files in /proc, /sys and /dev, a name that isn't UTF-8, SIGTERM during the first hashing, and SIGHUP.
- Pausing the server with SIGSTOP for 15 to 130 s. After one pause of 130 s, all ten of its peers were reset, and I hadn't kept its log or exit code. 64 more pauses of that length reset nobody, so I can't explain it, and don't count it as a bug.
