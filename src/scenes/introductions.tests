// What `share` and `find` do, and how an introduction ends.
import tasks
import server/scenarios { close, wait }
import ../main { with_server }
import ./peers {
  Milliseconds, expect_news, expect_no_source, expect_reply, expect_source, join, receive, send,
  share, wait_until,
}

with scenarios

test "a peer may share at any port, and again at another" {
  with_server(() => {
    join("a", [0, 1, 2, 3])
    for port in [7001, 1, 65_535] { share("a", port) }
  })
}

test "a peer is introduced to a sharer for each piece, which costs the server nothing" {
  with_server(patience: "5s", () => {
    join("a", [0, 1, 2, 3])
    join("b", [])
    expect_no_source("b")
    share("a", 7001)
    for piece in 0..4 { expect_source("b", piece, 7001) }
    expect_no_source("b")
    expect_reply("b", "counts", "counts 1 1 1 1")
    expect_reply("b", "have 0 1 2 3\nstats", "stats peers=2 missing=0 bytes=0 copies=0.00")
  })
}

test "introductions spread over the rarest pieces and the least busy sharers" {
  with_server(patience: "5s", () => {
    join("a", [0, 1, 2, 3])
    share("a", 7001)
    join("b", [0, 1])
    share("b", 7002)
    for peer in ["c", "d"] { join(peer, []) }
    expect_source("c", 2, 7001)
    expect_source("d", 3, 7001)
    expect_source("c", 0, 7002)
    expect_source("d", 1, 7002)
    expect_source("c", 3, 7001)
    expect_source("d", 2, 7001)

    // The only sharer of the last two pieces isn't free until an introduction closes.
    expect_no_source("b")
    expect send("c", "have 2\n") == ""
    expect_source("b", 2, 7001)
  })
}

test "an asker has at most four introductions open, and gets room when a sharer leaves" {
  with_server(contents: "abcdefghijklm", () => {
    for at, peer in ["a", "b"] {
      expect_reply(peer, "join 0 1 2 3 4", "joined")
      share(peer, 7001 + at)
    }

    join("c", [])
    for piece in 0..4 { expect_source("c", piece, 7001 + piece % 2) }
    expect_no_source("c")
    close("a")
    expect_source("c", 0, 7002)
    expect_source("c", 2, 7002)
    expect_no_source("c")
  })
}

test "peers that ask at once get just four introductions to a sharer, and those leave with them" {
  with_server(() => {
    join("a", [0, 1, 2, 3])
    share("a", 7001)
    replies = simulate(only: [], () => tasks.map_index(6, i => send("peer-{i}", "join\nfind\n")))
    sources = List.filled_by(4, piece => "joined\nsource {piece} 127.0.0.1:7001\n")
    expect replies.sorted() == sources + List.filled(2, Text("joined\nsource none\n"))

    close("peer-{replies.find(sources[2]) else panic("nobody got piece 2")}")
    join("late", [])
    expect_source("late", 2, 7001)
    expect_no_source("late")
  })
}

test "an introduction doesn't hold back an offer, and none is made for a promised piece" {
  with_server(patience: "5s", () => {
    join("a", [0, 1, 2, 3])
    share("a", 7001)
    start = Clock.monotonic()
    join("b", [])
    wait_until(start, 3s)
    expect_source("b", 0, 7001)
    expect_news("b", "offer 0\n", start + 5s)
    wait_until(start, 9.5s)
    expect_source("b", 1, 7001)
  })
}

test "an introduction lapses after the patience, and a piece that leaves is offered as before" {
  with_server(patience: "5s", () => {
    join("a", [0, 1, 2, 3])
    share("a", 7001)
    start = Clock.monotonic()
    join("b", [0, 1])
    expect_source("b", 2, 7001)
    wait_until(start, 3s)
    expect send("b", "have 3\n") == ""
    wait_until(start, 4s)
    expect_no_source("b")
    wait_until(start, 6.5s)
    expect_source("b", 2, 7001)

    close("a")
    expect receive("b") == "offer 2\n"
    expect_no_source("b")
  })
}

test "an introduction lapses neither early nor over a second late" (delay: Milliseconds) {
  with_server(patience: "5s", () => {
    join("a", [0, 1, 2, 3])
    share("a", 7001)
    join("b", [0, 1])
    wait(Duration.from_ms(delay))
    opened_at = Clock.monotonic()
    expect_source("b", 2, 7001)

    // This trade keeps the peer from becoming stuck, and being promised the piece.
    wait_until(opened_at, 3s)
    expect send("b", "have 3\n") == ""
    wait_until(opened_at, 4.99s)
    expect_no_source("b")

    // There's no longer an introduction to fail, so the sharer isn't ruled out.
    wait_until(opened_at, 6s)
    expect_reply("b", "failed 2\nfind", "noted 2\nsource 2 127.0.0.1:7001")
  })
}
