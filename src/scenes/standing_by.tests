// Peers that wait because every piece is spare, and those that become stuck.
import tasks
import server/scenarios { close, wait }
import ../main { with_server }
import ./peers { Milliseconds, expect_news, expect_reply, join, receive, send, wait_until }

with scenarios

test "a peer that keeps trading is never offered a spare piece, however it asks" {
  with_server(patience: "5s", () => {
    start = Clock.monotonic()
    join("a", [0, 1, 2, 3])
    join("b", [])
    expect send("b", "want\n") == ""
    expect_reply("b", "get 0", "refused 0")
    for piece in 0..4 {
      wait_until(start, 3s * (piece + 1))
      expect send("b", "have {piece}\n") == ""
    }

    expect_reply("b", "stats", "stats peers=2 missing=0 bytes=0 copies=0.00")
    wait(10s)
    expect receive("b") == ""
  })
}

test "a reward waits while its piece is promised, and comes at once when that peer leaves" {
  with_server(patience: "5s", () => {
    expect_reply("a", "join 1 2", "joined\noffer 0")
    expect_reply("b", "join", "joined\noffer 3")
    expect send("a", "get 0\nhave 0\n") == "piece 0 3\nabc"
    expect send("b", "have 0\n") == ""
    expect receive("a") == ""

    wait(each(0ms, 500ms))  // The look at the deadlines can't be what wakes it both times.
    close("b")
    expect receive("a") == "offer 3\n"
  })
}

test "a peer stays due while it stands by, even if a newcomer lacks its last piece" {
  with_server(patience: "5s", () => {
    expect_reply("a", "join", "joined\noffer 0")
    join("holder", [0, 1, 2, 3])
    expect send("a", "get 0\nhave 0\n") == "piece 0 3\nabc"
    join("newcomer", [3])

    // Two pieces leave, and each of the two gets one.
    close("holder")
    expect [receive("a"), receive("newcomer")].sorted() == ["offer 1\n", "offer 2\n"]
  })
}

test "a withdrawn piece goes at once to just one of the peers that stand by" {
  with_server(patience: "5s", () => {
    start = Clock.monotonic()
    expect_reply("a", "join 0 1 2", "joined\noffer 3")
    wait_until(start, 3s)
    expect tasks.map(["b", "c"], peer => send(peer, "join\n")) == ["joined\n", "joined\n"]

    expect_news("a", "withdrawn 3\n", start + 5s)
    news = tasks.map(["b", "c"], peer => receive(peer))
    expect news.sorted() == ["", "offer 3\n"]
    expect_news(if news[0].is_empty() { "b" } else { "c" }, "offer 0\n", start + 8s)
  })
}

test "peers that stand by share out the pieces that leave, one each" {
  with_server(() => {
    join("holder", [0, 1, 2, 3])
    _ = send("other holder", "join 2 3\n")
    for i in 0..3 { join("peer-{i}", []) }
    news = simulate(only: [], () => {
      close("holder")
      tasks.map(["other holder", "peer-0", "peer-1", "peer-2"], peer => send(peer, "want\n"))
    })

    expect news.sorted() == ["", "", "offer 0\n", "offer 1\n"]
  })
}

test "a stuck peer is served at the usual pace until its next trade" {
  with_server(patience: "5s", () => {
    join("a", [0, 1, 2, 3])
    joined_at = Clock.monotonic()
    join("b", [])
    expect_news("b", "offer 0\n", joined_at + 5s)
    expect_reply("b", "get 0\nhave 0", "piece 0 3\nabcoffer 1")

    traded_at = Clock.monotonic()
    expect send("b", "have 1\n") == ""
    expect_reply("b", "get 1", "refused 1")
    expect_news("b", "offer 2\n", traded_at + 5s)

    // An offer outlasts a trade for another piece.
    expect send("b", "have 3\nget 2\n") == "piece 2 3\nghi"
  })
}

test "announcing a piece again isn't a trade, whenever the peer joined" (delay: Milliseconds) {
  with_server(patience: "5s", () => {
    join("a", [0, 1, 2, 3])
    wait(Duration.from_ms(delay))
    joined_at = Clock.monotonic()
    join("b", [0])
    for second in 1..=4 {
      wait_until(joined_at, 1s * second)
      expect send("b", "have 0\n") == ""
    }

    expect_news("b", "offer 1\n", joined_at + 5s)
  })
}

test "a peer that asks again after a withdrawal stands by, if it has traded since" {
  with_server(patience: "5s", () => {
    start = Clock.monotonic()
    expect_reply("a", "join", "joined\noffer 0")
    join("b", [0, 1, 2, 3])
    expect_news("a", "withdrawn 0\n", start + 5s)

    traded_at = Clock.monotonic()
    expect send("a", "have 3\nwant\n") == ""
    expect_news("a", "offer 0\n", traded_at + 5s)
  })
}
