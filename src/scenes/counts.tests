// The availability counts, and the report of what was sent.
import tasks
import server/scenarios { checkpoint, close, send_sigterm, wait }
import ../main { pieces, with_server }
import ./peers { counts, expect_reply, send }

with scenarios

test "counts follow the peers' announcements, and a repeated one counts once" {
  with_server(() => {
    expect counts() == "counts 0 0 0 0\n"
    _ = send("a", "join 0 1 1\n")
    _ = send("b", "join\nhave 1 3\nhave 3\n")
    expect counts() == "counts 1 2 0 1\n"

    close("a")
    expect counts() == "counts 0 1 0 1\n"
  })
}

test "a peer's pieces leave with it, however its connection ends" {
  with_server(() => {
    _ = send("a", "join 0\n")
    expect counts() == "counts 1 0 0 0\n"
    _ = send("a", each("have 1 4\n", "join 1\n", "have 1{" ".repeat(100)}\n", "have 1", ""))
    close("observer")
    wait(121s)
    expect counts() == "counts 0 0 0 0\n"
  })
}

test "counts stay exact when peers join, announce and leave at once" {
  with_server(() => {
    _ = simulate(only: [], () => tasks.map_index(4, i => {
      _ = send("peer-{i}", "join 0\nhave {i}\n")
      if i == 2 { close("peer-2") }
    }))

    expect counts() == "counts 3 1 0 1\n"
  })
}

test "peers that fetch at once each get their own piece, and the report adds them up" {
  with_server(() => {
    for i in 0..4 { _ = send("peer-{i}", "join\n") }
    replies =
      simulate(only: [], () => tasks.map_index(4, i => send("peer-{i}", "get {i}\nget {i}\n")))
    expect replies == List.filled_by(4, i => "piece {i} {pieces[i].size}\n{pieces[i]}refused {i}\n")
    expect_reply("observer", "stats", "stats peers=4 missing=4 bytes=10 copies=1.00")
  })
}

test "the report counts what was sent, including what had to be sent again" {
  with_server(() => {
    expect_reply("observer", "stats", "stats peers=0 missing=4 bytes=0 copies=0.00")
    _ = send("a", "join\nget 1\nget 0\nhave 0\n")
    expect_reply("observer", "stats", "stats peers=1 missing=3 bytes=3 copies=0.30")

    close("a")
    _ = send("b", "join\nget 0\nhave 0\nget 1\nhave 1\nget 2\nhave 2\nget 3\nhave 3\n")
    expect_reply("observer", "stats", "stats peers=1 missing=0 bytes=13 copies=1.30")

    since = checkpoint()
    send_sigterm()
    expect since.output() == "sent 1.30 copies (13 bytes)\n"
  })
}
