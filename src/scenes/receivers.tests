// Peers that have sent `share none`.
import tasks
import server/scenarios { close, wait }
import ../main { with_server }
import ./peers {
  counts, expect_news, expect_no_source, expect_reply, expect_source, join, receive, send, share,
  share_none, wait_until,
}

with scenarios

test "a receiver gets pieces by `find`, and counts as a peer" {
  with_server(() => {
    join("a", [0, 1, 2, 3])
    share("a", 7001)
    join("b", [])
    for _ in 0..2 { share_none("b") }
    expect_source("b", 0, 7001)
    expect_reply("b", "have 0\ncounts", "counts 2 1 1 1")
    expect_reply("b", "stats", "stats peers=2 missing=0 bytes=0 copies=0.00")
  })
}

test "a new receiver's offer goes at once to a peer that stands by" {
  with_server(() => {
    expect_reply("a", "join 0 1 2", "joined\noffer 3")
    join("b", [])
    wait(each(0ms, 450ms))  // The look at the deadlines can't be what wakes it both times.
    share_none("a")
    expect receive("b") == "offer 3\n"
    expect_reply("a", "get 3", "refused 3")
  })
}

test "a receiver is passed over, however it asks, until it shares" {
  with_server(() => {
    expect_reply("a", "join", "joined\noffer 0")
    expect_reply("b", "join", "joined\noffer 1")
    share_none("b")
    expect_reply("b", "want\nget 1", "refused 1")
    expect_reply("c", "join", "joined\noffer 1")
    expect_reply("b", "share 7002", "sharing 127.0.0.1:7002\noffer 2")
  })
}

test "a receiver keeps the promise of a piece that it was sent, and its reward waits" {
  with_server(() => {
    expect_reply("a", "join", "joined\noffer 0")
    expect_reply("b", "join", "joined\noffer 1")
    expect send("a", "get 0\n") == "piece 0 3\nabc"
    share_none("a")
    expect_reply("c", "join", "joined\noffer 2")
    for peer in ["a", "b"] { expect send(peer, "have 0\n") == "" }
    expect receive("a") == ""
    expect_reply("a", "share 7001", "sharing 127.0.0.1:7001\noffer 3")
  })
}

test "the introductions to a sharer close when it becomes a receiver" {
  with_server(() => {
    for at, peer in ["a", "b"] {
      join(peer, [0, 1, 2, 3])
      share(peer, 7001 + at)
    }

    join("holder", [0])  // This keeps the piece spare, so it isn't promised to c.
    join("c", [1, 2, 3])
    expect_source("c", 0, 7001)
    expect_no_source("c")
    share_none("a")
    expect_source("c", 0, 7002)
    share_none("b")
    expect_no_source("c")
    share("a", 7003)
    expect_source("c", 0, 7003)
  })
}

test "a receiver's own introductions stand, and a lost piece goes to a sharer instead" {
  with_server(() => {
    join("a", [0, 1, 2, 3])
    share("a", 7001)
    join("b", [])
    expect_source("b", 0, 7001)
    share_none("b")
    expect_source("b", 1, 7001)
    join("c", [0, 1, 2])
    share("c", 7003)
    close("a")
    expect receive("c") == "offer 3\n"
    expect receive("b") == ""
  })
}

test "a sharer that a peer has ruled out stays so when that peer becomes a receiver" {
  with_server(() => {
    join("a", [0, 1, 2, 3])
    share("a", 7001)
    join("b", [])
    expect_source("b", 0, 7001)
    expect_reply("b", "failed 0", "noted 0")
    share_none("b")
    expect_no_source("b")
  })
}

test "a receiver's trade rewards its sharer" {
  with_server(() => {
    expect_reply("a", "join", "joined\noffer 0")
    share("a", 7001)
    expect_reply("b", "join\nshare none", "joined\noffer 1\nsharing none")
    expect send("a", "get 0\nhave 0\n") == "piece 0 3\nabc"
    expect_source("b", 0, 7001)
    expect send("b", "have 0\n") == "" and receive("a") == "offer 1\n"
  })
}

test "a piece that a receiver was sent keeps its deadline, and only `want` ends the pause" {
  with_server(patience: "5s", () => {
    expect_reply("a", "join", "joined\noffer 0")
    join("b", [0, 1, 2, 3])
    sent_at = Clock.monotonic()
    expect send("a", "get 0\n") == "piece 0 3\nabc"
    wait(3s)
    share_none("a")
    expect_news("a", "withdrawn 0\n", sent_at + 5s)
    share("a", 7001)
    share_none("a")
    expect_reply("a", "want", "offer 0")
  })
}

test "a lone receiver gets the whole file without waiting" {
  with_server(() => {
    expect_reply("a", "join\nshare none", "joined\noffer 0\nsharing none\noffer 0")
    expect send("a", "get 0\n") == "piece 0 3\nabc"
    expect send("a", "have 0\nget 1\n") == "offer 1\npiece 1 3\ndef"
    expect send("a", "have 1\nget 2\n") == "offer 2\npiece 2 3\nghi"
    expect send("a", "have 2\nget 3\n") == "offer 3\npiece 3 1\nj"
    expect_reply("a", "have 3\ncounts", "counts 1 1 1 1")
  })
}

test "a receiver that repeats `share none` is sent its untaken offer again" {
  with_server(() => {
    expect_reply("a", "join", "joined\noffer 0")
    for _ in 0..2 { expect_reply("a", "share none", "sharing none\noffer 0") }
    expect send("a", "get 0\n") == "piece 0 3\nabc"
    expect_reply("a", "get 0", "refused 0")
    share_none("a")
    expect_reply("a", "have 0", "offer 1")
  })
}

test "an offer that's sent again keeps its deadline" {
  with_server(patience: "5s", () => {
    offered_at = Clock.monotonic()
    expect_reply("a", "join\nshare none", "joined\noffer 0\nsharing none\noffer 0")
    join("b", [0, 1, 2, 3])
    wait(3s)
    expect_reply("a", "share none", "sharing none\noffer 0")
    expect_news("a", "withdrawn 0\n", offered_at + 5s)
    share_none("a")
  })
}

test "a receiver is served once it's left alone, and gets no new offer once it has company" {
  with_server(() => {
    expect_reply("a", "join", "joined\noffer 0")
    expect_reply("b", "join\nshare none", "joined\noffer 1\nsharing none")
    close("a")
    expect receive("b") == "offer 0\n"

    expect_reply("c", "join 0", "joined\noffer 1")
    expect_reply("b", "share none", "sharing none\noffer 0")
    expect send("b", "get 0\nhave 0\n") == "piece 0 3\nabc"
  })
}

test "a stuck receiver is served until its next trade" {
  with_server(patience: "5s", () => {
    join("a", [0, 1, 2, 3])
    joined_at = Clock.monotonic()
    join("b", [])
    wait(3s)
    share_none("b")
    expect_news("b", "offer 0\n", joined_at + 5s)
    expect_reply("b", "get 0\nhave 0", "piece 0 3\nabcoffer 1")

    traded_at = Clock.monotonic()
    expect send("b", "have 1\n") == ""
    expect_news("b", "offer 2\n", traded_at + 5s)
  })
}

test "a stuck peer that becomes a receiver gets a new offer at once, with a new deadline" {
  with_server(patience: "5s", () => {
    join("a", [0, 1, 2, 3])
    start = Clock.monotonic()
    join("b", [])
    expect_news("b", "offer 0\n", start + 5s)
    wait_until(start, 8s)
    expect_reply("b", "share none", "sharing none\noffer 0")
    expect_news("b", "withdrawn 0\n", start + 13s)
  })
}

test "when peers become receivers at once, their offers go to those that stand by, one each" {
  with_server(() => {
    for i in 0..4 { expect_reply("receiver-{i}", "join", "joined\noffer {i}") }
    for i in 0..5 { join("peer-{i}", []) }
    _ = simulate(only: [], () => tasks.map_index(4, i => share_none("receiver-{i}")))
    news = tasks.map_index(5, i => receive("peer-{i}"))
    expect news.sorted() == ["", "offer 0\n", "offer 1\n", "offer 2\n", "offer 3\n"]
  })
}

test "a new receiver's pieces go at once to peers that stand by, and are spare once it shares" {
  with_server(() => {
    join("a", [0, 1, 2, 3])
    share("a", 7001)
    join("b", [])
    wait(each(0ms, 450ms))  // The look at the deadlines can't be what wakes it both times.
    share_none("a")
    expect receive("b") == "offer 0\n"
    expect_reply("c", "join", "joined\noffer 1")
    expect counts() == "counts 1 1 1 1\n"

    share("a", 7001)
    join("d", [])
    expect send("b", "get 0\n") == "piece 0 3\nabc"
  })
}

test "a piece that only receivers hold goes after one that nobody holds, and before a spare one" {
  with_server(() => {
    join("a", [0, 1, 2, 3])
    for peer in ["r", "s"] {
      join(peer, [0])
      share_none(peer)
    }

    join("b", [1])
    close("a")
    expect receive("b") == "offer 2\n"
    expect_reply("c", "join", "joined\noffer 3")
    expect_reply("d", "join", "joined\noffer 0")
    join("e", [])
    for peer in ["r", "s"] { expect receive(peer) == "" }
  })
}
