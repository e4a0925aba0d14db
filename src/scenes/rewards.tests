// What earns a peer its next offer.
import tasks
import server/scenarios { close, wait, write_bytes }
import ../main { with_large_pieces, with_server }
import ./peers {
  expect_news, expect_reply, expect_source, join, join_and_fetch, receive, send, share, wait_until,
}
import ./slow_peer { SlowPeer }

with scenarios

test "the peer whose piece turns up at another is rewarded, and the other isn't" {
  with_server(contents: "abcdefghijklm", () => {
    expect_reply("c", "join", "joined\noffer 0")
    join_and_fetch("a", 1)
    join_and_fetch("b", 2)
    expect send("b", "have 1\n") == ""
    expect receive("a") == "offer 3\n"
    expect receive("b") == ""
  })
}

test "one trade wakes every peer that's waiting on that piece" {
  with_server(contents: "abcdef", () => {
    expect_reply("a", "join", "joined\noffer 0")
    expect_reply("taker", "join", "joined\noffer 1")
    join("b", [])

    // Only a stuck peer is sent a piece that another has.
    wait(20s)
    expect send("a", "get 0\n") == "piece 0 3\nabc"
    _ = send("taker", "get 1\n")
    wait(11s)
    expect send("b", "get 0\nhave 0\n") == "offer 0\npiece 0 3\nabc"
    expect send("a", "have 0\n") == ""

    // The look at the deadlines, once a second, can't be what wakes them at both of these times.
    wait(each(0ms, 500ms))
    _ = write_bytes("taker", "have 0\n", 0s)
    expect tasks.map(["a", "b"], giver => receive(giver)) == ["offer 1\n", "offer 1\n"]
  })
}

test "a peer is rewarded even if its neighbor announces the piece first" {
  with_server(() => {
    _ = send("a", "join\nget 0\n")
    _ = send("c", "join\n")
    _ = send("b", "join\nhave 0\n")
    expect receive("a") == ""
    expect_reply("a", "have 0", "offer 3")
  })
}

test "a piece hasn't spread if another peer brought it along, or got it from the seeder" {
  with_server(contents: "abcdef", () => {
    _ = send("a", "join\n")
    _ = send("lacks it", "join 1\n")

    // Both become stuck, so neither is kept from an offer because its piece is spare.
    wait(20s)
    _ = send("a", "get 0\n")
    wait(11s)
    expect receive("lacks it") == "offer 0\n"
    expect send("a", "have 0\n") == ""
    _ = send("brought it", "join 0 1\nhave 0\n")
    _ = send("lacks it too", "join 1\n")
    _ = send("lacks it", "get 0\nhave 0\n")
    expect receive("a") == ""

    _ = send("lacks it too", "have 0\n")
    expect receive("a") == "offer 1\n"
  })
}

test "a peer that keeps its piece to itself waits out the patience, however it asks" {
  with_server(() => {
    _ = send("b", "join\n")
    wait(40s)
    join_and_fetch("a", 1)
    wait(28s)
    expect_reply("a", "want\nhave 1\nget 0", "refused 0")
    wait(3s)
    expect receive("a") == "offer 0\n"  // By now, b's offer of it has lapsed.
  })
}

test "a trade that closes an introduction rewards just its sharer, and any other rewards all" {
  with_server(patience: "5s", () => {
    join("s", [0, 1, 2, 3])
    start = Clock.monotonic()
    for at, peer in ["a", "b"] {
      join(peer, [1, 2])
      share(peer, 7001 + at)
    }

    wait_until(start, 3s)
    for peer in ["c", "d", "e"] { join(peer, [3]) }
    expect_news("a", "offer 0\n", start + 5s)
    wait_until(start, 6s)
    expect receive("b") == "offer 0\n"
    for peer in ["a", "b"] { expect send(peer, "get 0\nhave 0\n") == "piece 0 3\nabc" }

    expect_source("c", 0, 7001)
    expect send("c", "have 0\n") == ""
    expect receive("a") == "offer 3\n"
    expect receive("b") == ""
    expect send("d", "have 0\n") == ""
    expect receive("b") == "offer 3\n"
  })
}

test "a sharer earns one offer by passing on its last piece, and none by passing on another" {
  with_server(contents: "abcdefghijklm", () => {
    expect_reply("a", "join 4", "joined\noffer 0")
    expect_reply("b", "join", "joined\noffer 1")
    share("a", 7001)
    expect send("a", "get 0\nhave 0\n") == "piece 0 3\nabc"
    for piece in [0, 4] { expect_source("b", piece, 7001) }

    expect send("b", "have 4\n") == "" and receive("a") == ""
    expect_reply("c", "join", "joined\noffer 2")
    expect send("b", "have 0\n") == "" and receive("a") == "offer 3\n"
    close("c")
    expect send("a", "get 3\nhave 3\n") == "piece 3 3\njkl"
  })
}

test "a trade after its introduction has failed still rewards the peer that waits on the piece" {
  with_server(patience: "5s", () => {
    expect_reply("a", "join", "joined\noffer 0")
    share("a", 7001)
    expect_reply("b", "join", "joined\noffer 1")
    expect send("a", "get 0\n") == "piece 0 3\nabc"
    expect send("a", "have 0\n") == ""
    expect_source("b", 0, 7001)
    expect_reply("b", "failed 0", "noted 0")
    expect receive("a") == ""
    expect send("b", "have 0\n") == "" and receive("a") == "offer 2\n"
  })
}

test "a sharer that passes its piece on before the sending has ended is rewarded after it" {
  with_large_pieces(piece_count: 4, () => {
    var slow = SlowPeer.connect("join\nshare 7001\nget 0\nhave 0\n")
    expect_reply("b", "join", "joined\noffer 1")
    expect_reply("c", "join", "joined\noffer 2")
    expect_source("b", 0, 7001)
    expect send("b", "have 0\n") == ""
    slow.read_all()
    expect slow.received.ends_with("xoffer 3\n")
  })
}
