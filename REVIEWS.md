# Reviews

## 2027-01-06, at 4164736
One bug, which costs time. I saw no wrong count, wrong byte or panic. Everything below was seen on the built server, over loopback on Linux, with the default options unless it says otherwise.

### Bug: a download is about 40 times slower if the client sends its next line along with `get`
- **Input:** a file of 2 GiB, which is 8,192 pieces. A lone peer joins. For each `offer N` it sends `get N` and `hash N` in one write, reads the piece and the hash, and sends `have N`.
- **Right answer:** the file in about 10 s. It takes 9.7 s when the same client sends `hash N` after it has read the piece. Lines may be sent during a download, and rule 3 in NOTES.md says that a lone peer never waits.
- **What it did:** it took **356 s**. The bytes were right, but after each piece's last byte the client waited some 40 ms for the next line.
- The same happens with `find` in place of `hash N`, and with `have N`, which README.md's example sends ahead too. For a quick try, 400 pieces take about 17 s, against 0.3 s. TCP_NODELAY on the client makes no difference. It shows with pieces of 65,536, 100,000 and 262,144 bytes, and hardly at all with 32 KiB or 1 MiB.

### For the owner to decide
These follow the rules as they're written, but could hurt a user. The worst is first. In the first two, the file has 200 pieces of 1 KiB, the clients follow README.md's guide, and trades take no time.

1. **Should a piece that only a receiver holds count as spare?** A receiver joins first, fetches the file alone and stays. Nobody can fetch from it, yet later sharers get nothing until they're stuck, and each trade starts their wait again. 20 sharers took **211 s, against 0.4 s** without it. Five had only 62 of the 200 pieces after five minutes.
2. **Should a receiver get offers while it's alone or stuck?** This is the open question in NOTES.md, and it can undo the ticket's saving. When 60 receivers joined 31 s before 140 sharers, the release cost **1.92 copies**, and took another 62 s. When they joined just before them, it cost 1.01 copies and took 33 s.
3. **A `failed` that's sent in time can come too late.** With `--patience 2s`, a peer got `source 1`, and at once sent `get 0` and `failed 1`. The download took 3.5 s. It got `noted 1`, but its next `find` named the same sharer. The client guide says that sending it within the patience is enough.
4. **A lone receiver can wait for ever if it repeats `share none`.** The guide says to forget an untaken offer when `sharing none` comes. After a second `share none` the offer stands, and isn't sent again, even on `want`.
5. **The counts can lag, though SPEC.md says "always".** A `have` isn't counted while it's behind a second `get` in a download, or behind replies that the peer leaves unread. In the second case the peer also keeps its offer past the patience.

### What I tried
- 400 random histories of 150 steps, with up to seven peers, against a model of README.md's offers, rewards, introductions, receivers and counts. None reached the patience.
- In real time: the two silent minutes, empty lines, half a line, downloads of 100 and 135 s with lines sent during them, and peers that stop reading, hang up or half-close.
- Strangers and odd lines: HTTP, binary, CR LF, tabs, leading zeros, huge numbers, and the longest line and one byte more. Odd values of `--patience`, and an IPv4-mapped listener.
- A file that's cut short, changed, added to, replaced or deleted while in use, and a link, a pipe and a folder as the file. SIGTERM during a download, and SIGINT.
- 3,000 peers that fetch at once while a third hang up, and 1,000 with the memory set to 512 MB. 200 sharers of 65,536 pieces, with a `find` for each piece.
