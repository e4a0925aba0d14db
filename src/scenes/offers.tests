// Which piece a peer is offered, how long the offer stands, and how a lone peer is served.
import tasks
import server/scenarios { close, wait }
import ../main { pieces, with_server }
import ./peers { counts, expect_reply, join, join_and_fetch, receive, send }

with scenarios

test "a newcomer gets a piece that's neither held nor promised, or once it's stuck, the rarest" {
  with_server(() => {
    expect_reply("a", "join 0", "joined\noffer 1")
    expect_reply("b", "join 0", "joined\noffer 2")
    expect_reply("c", "join", "joined\noffer 3")
    join("d", [])
    wait(2s)
    join("e", [2])

    // The first three keep their promises until the last two are stuck.
    wait(20s)
    for at, peer in ["a", "b", "c"] { _ = send(peer, "get {at + 1}\n") }
    wait(11s)
    expect receive("d") == "offer 1\n"
    expect receive("e") == "offer 3\n"
  })
}

test "peers that join at once are offered different pieces" {
  with_server(() => {
    replies = simulate(only: [], () => tasks.map_index(4, i => send("peer-{i}", "join\n")))
    expect replies.sorted() == List.filled_by(4, piece => "joined\noffer {piece}\n")
  })
}

test "a peer is sent the piece that it was offered, once, and no other" {
  with_server(() => {
    expect_reply("a", "join 0 1 2", "joined\noffer 3")
    expect_reply("a", "get 0\nget 3\nget 3", "refused 0\npiece 3 1\njrefused 3")
    expect_reply("b", "get 3", "error join first")

    // The piece doesn't count until it's announced.
    expect counts() == "counts 1 1 1 0\n"
  })
}

test "a peer that gets its offered piece elsewhere is offered another" {
  with_server(() => {
    expect_reply("a", "join", "joined\noffer 0")
    expect_reply("a", "have 0 1\nget 0", "offer 2\nrefused 0")
    expect send("a", "have 2 3\n") == ""
  })
}

test "a piece that leaves with a peer, held or promised, is offered again" {
  with_server(() => {
    expect_reply("a", "join 0", "joined\noffer 1")
    expect_reply("b", "join", "joined\noffer 2")
    close("a")
    expect_reply("c", "join", "joined\noffer 0")
    expect_reply("d", "join", "joined\noffer 1")
  })
}

test "an offer that isn't taken, or a piece that isn't announced, goes to another peer" {
  with_server(() => {
    _ = send("slow", "join\n{each("", "get 0\n")}")
    wait(20s)
    expect_reply("b", "join", "joined\noffer 1")
    wait(12s)
    expect_reply("slow", "get 0", "withdrawn 0\nrefused 0")
    expect_reply("c", "join", "joined\noffer 0")

    // It's offered no more until it asks.
    wait(40s)
    expect receive("slow") == ""
    expect_reply("slow", "want", "offer 0")
  })
}

test "--patience sets how long an offer stands" {
  with_server(patience: "90s", () => {
    for peer in ["a", "b"] { _ = send(peer, "join\n") }
    wait(89s)
    expect receive("a") == ""
    wait(2s)
    expect receive("a") == "withdrawn 0\n"
  })
}

test "a lone peer gets the whole file without waiting" {
  with_server(() => {
    expect_reply("a", "join", "joined\noffer 0")
    expect send("a", "get 0\n") == "piece 0 3\nabc"
    expect send("a", "have 0\nget 1\n") == "offer 1\npiece 1 3\ndef"
    expect send("a", "have 1\nget 2\n") == "offer 2\npiece 2 3\nghi"
    expect send("a", "have 2\nget 3\n") == "offer 3\npiece 3 1\nj"
    expect_reply("a", "have 3\ncounts", "counts 1 1 1 1")
  })
}

test "a lone peer's offer doesn't lapse" {
  with_server(() => {
    _ = send("a", "join\n")
    wait(100s)
    expect send("a", "get 0\n") == "piece 0 3\nabc"
    wait(100s)
    expect_reply("a", "have 0", "offer 1")
  })
}

test "a lone peer that loses a piece before announcing it gets it again by reconnecting" {
  with_server(() => {
    expect send("a", "join 0\nget 1\n") == "joined\noffer 1\npiece 1 3\ndef"
    wait(100s)
    expect_reply("a", "want\nget 1", "refused 1")
    close("a")
    expect send("a", "join 0\nget 1\n") == "joined\noffer 1\npiece 1 3\ndef"
  })
}

test "a peer that's left alone stops waiting, and is offered what the others took away" {
  with_server(() => {
    _ = send("b", "join 0\n")
    join_and_fetch("a", 2)
    close("b")
    expect receive("a") == "offer 0\n"
  })
}

// What the guide lets a lone peer do next.
type Move = take_offer | announce | share | share_none | find | want | pause
type Moves = List<Move> where it.size <= 14

// A lone peer that knows only what it's told, and forgets what README.md's guide says to.
type GuidedPeer { offer: Int? = none, unannounced: Int? = none, held: Set<Int> = Set() }

fn GuidedPeer.say(edit self, line: Str) {
  for heard in send("a", "{line}\n").lines() {
    if heard == "sharing none" { @offer = none }
    if heard.strip_prefix("offer ") is some(number) { @offer = number.to_int() }
  }
}

fn GuidedPeer.make(edit self, move: Move) {
  match move {
    :take_offer => {
      piece = @offer.take() else return
      expect send("a", "get {piece}\n") == "piece {piece} {pieces[piece].size}\n{pieces[piece]}"
      @unannounced = piece
    }
    :announce => {
      piece = @unannounced.take() else return
      @held.add(piece)
      @say("have {piece}")
    }
    :share => @say("share 7001")
    :share_none => @say("share none")
    :find => @say("find")
    :want => @say("want")
    :pause => {
      wait(1m)
      @say("")
    }
  }
}

test "whatever the guide lets a lone peer do, it's never left waiting for an offer" (moves: Moves) {
  with_server(() => {
    var peer = GuidedPeer {}
    peer.say("join")
    for move in moves {
      peer.make(move)
      expect peer.offer is not none or peer.unannounced is not none or peer.held.size == pieces.size
    }

    for _ in pieces {
      peer.make(:take_offer)
      peer.make(:announce)
    }

    expect counts() == "counts 1 1 1 1\n"
  })
}
