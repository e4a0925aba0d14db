// What becomes of the lines that a peer sends while it's being sent a piece.
import server/scenarios { wait }
import ../main { with_large_pieces }
import ./peers {
  Piece, Pieces, counts, expect_no_source, expect_reply, expect_source, join, join_and_fetch,
  listed, receive, send, share, wait_until,
}
import ./slow_peer { SlowPeer }

with scenarios

test "what a peer announces while it's being sent a piece counts at once" {
  with_large_pieces(piece_count: 4, () => {
    slow = SlowPeer.start_download()
    join_and_fetch("giver", 1)
    slow.say("have 1 2\n")
    expect counts() == "counts 0 2 1 0\n"

    // The giver has earned an offer, and piece 2 is in the swarm.
    expect receive("giver") == "offer 3\n"
  })
}

test "a peer is answered before its piece is acknowledged, but its patience only starts then" {
  with_large_pieces(piece_count: 3, acks_late_for: 50s, () => {
    start = Clock.monotonic()
    (line, news) = each(("", "withdrawn 0\n"), ("have", "withdrawn 0\n"), ("have 0\n", "offer 2\n"))
    var slow = SlowPeer.start_download()
    expect_reply("b", "join", "joined\noffer 1")
    expect_reply("b", "have 1", "offer 2")
    slow.say("info\n{line}")
    expect slow.finish_download() == "info 1200000 400000 3\n"

    wait_until(start, 79s)
    expect slow.finish_download() == "info 1200000 400000 3\n"
    wait_until(start, 81.5s)
    expect slow.finish_download() == "info 1200000 400000 3\n{news}"
  })
}

test "lines that are sent ahead of a download are answered in order, each after its piece" {
  with_large_pieces(piece_size: 1 << 20, () => {
    var slow = SlowPeer.connect("join\nget 0\nhave 0\nget 1\nhave 1\nstats\n")
    wait(300ms)
    expect slow.read_transcript(1 << 20)
      == "joined\noffer 0\npiece 0 1048576\n<piece 0>offer 1\npiece 1 1048576\n<piece 1>"
        + "stats peers=1 missing=0 bytes=2097152 copies=1.00\n"
  })
}

test "a `find` during a download waits its turn, and a later `have` doesn't wait for it" {
  with_large_pieces(piece_size: 1 << 20, patience: "5s", () => {
    var slow = SlowPeer.connect("join\n")
    join("b", [1])
    share("b", 7002)
    slow.socket.add("get 0\nfind\nhave 0\n")
    wait(500ms)
    expect_reply("b", "counts", "counts 1 1")
    expect slow.read_transcript(1 << 20)
      == "joined\noffer 0\npiece 0 1048576\n<piece 0>source 1 127.0.0.1:7002\n"
  })
}

test "`share`, `find` and `failed` take effect after a download, when they're answered" {
  with_large_pieces(() => {
    var slow = SlowPeer.start_download()
    slow.say("share 7001\nfind\nfailed 1\nfind\nhave 0\n")
    expect_reply("b", "join", "joined\noffer 1")
    expect send("b", "have 1\n") == ""
    expect_no_source("b")
    share("b", 7002)
    expect slow.finish_download()
      == "sharing 127.0.0.1:7001\nsource 1 127.0.0.1:7002\nnoted 1\nsource none\n"
    expect_source("b", 0, 7001)
  })
}

test "a `failed` that waits behind a download until its introduction lapses rules nobody out" {
  with_large_pieces(piece_size: 16 << 20, patience: "2s", () => {
    var slow = SlowPeer.connect("join\n")
    join("a", [0, 1])
    share("a", 7001)
    slow.say("find\n")
    slow.socket.add("get 0\nfailed 1\n")
    wait(3.5s)
    slow.read_all()
    slow.say("find\n")

    source = "source 1 127.0.0.1:7001\n"
    expect slow.read_transcript(16 << 20)
      == "joined\noffer 0\n{source}piece 0 16777216\n<piece 0>noted 1\n{source}"
  })
}

test "`share none` takes effect after a download, when it's answered" {
  with_large_pieces(() => {
    var slow = SlowPeer.connect("join\nshare 7001\nget 0\nshare none\nhave 0\n")
    join("b", [1])
    expect_source("b", 0, 7001)
    slow.read_all()
    expect slow.received.ends_with("xsharing none\n")
    join("c", [1])
    expect_no_source("c")
  })
}

test "only so many queries wait for a piece, and then the peer's lines do too" {
  with_large_pieces(() => {
    var slow = SlowPeer.start_download()
    slow.say("{"info\n\n".repeat(1023)}have 1\ninfo\nhave 0\n")
    expect counts() == "counts 0 1\n"
    expect slow.finish_download() == "info 800000 400000 2\n".repeat(1024)
    expect counts() == "counts 1 1\n"
  })
}

test "a line that ends the connection during a download lets the piece finish first" {
  with_large_pieces(() => {
    (line, error) = each(
      ("have 2", "bad command"),
      ("join", "already joined"),
      (" ".repeat(100), "line too long"),
    )

    var slow = SlowPeer.start_download()
    slow.say("{line}\nhave 1\n")
    expect counts() == "counts 0 0\n"
    expect slow.finish_download() == "error {error}\n"
  })
}

test "a peer that has finished talking still gets its piece and its replies" {
  with_large_pieces(() => {
    var slow = SlowPeer.start_download()
    slow.say("info\nshare 7001\n")
    Net.shutdown(slow.socket)
    wait(1s)
    expect slow.finish_download() == "info 800000 400000 2\nsharing 127.0.0.1:7001\n"
  })
}

// What a peer may say in the middle of a download, other than `get`.
type Remark = have(Piece, Pieces) | keep_alive | want | ask_info | ask_for_hash(Piece)

fn Remark.line(self) -> Text {
  match self {
    :have(first, more) => "have{listed([first] + more)}\n"
    :keep_alive => "\n"
    :want => "want\n"
    :ask_info => "info\n"
    :ask_for_hash(piece) => "hash {piece}\n"
  }
}

// At each step a peer says something or nothing, and then takes a while over the next 64 KB.
data SlowStep { remark: Remark?, seconds: Seconds }
type Seconds = Int where 0 <= it <= 55
type SlowSteps = List<SlowStep> where it.size <= 5

test "whatever a peer says during a download, and however long that takes, the server keeps up" (
  steps: SlowSteps,
) {
  with_large_pieces(piece_count: 4, () => {
    var slow = SlowPeer.start_download(), held = Set<Int>(), replies = ""
    for step in steps {
      if step.remark is some(remark) {
        slow.say(remark.line())
        match remark {
          :have(first, more) => for piece in [first] + more { held.add(piece) }
          :ask_info | :ask_for_hash(_) => replies.add(send("observer", remark.line()))
          :keep_alive | :want => {}
        }
      }

      expect counts() == "counts{listed(List.filled_by(4, piece => Piece(Int(held.has(piece)))))}\n"
      wait(Duration.from_seconds(step.seconds))
      expect slow.read_more()
    }

    // A lone peer that has announced its piece is due the first one that it lacks.
    lacking = List.filled_by(4, piece => piece).filter(piece => not held.has(piece))
    offer = if held.has(0) and lacking is [next, ..] { "offer {next}\n" } else { "" }
    expect slow.finish_download() == offer + replies

    // It has two minutes from here to speak again.
    wait(118s)
    expect slow.finish_download() == offer + replies
  })
}

// What a lone peer may send without waiting for any reply.
type Errand = fetch_next | get(Piece) | remark(Remark) | bad_line
type Errands = List<Errand> where it.size <= 8

test "whatever a peer sends ahead of a download, it gets the replies that it would line by line" (
  errands: Errands,
  are_acks_late: Bool,
) {
  with_large_pieces(piece_count: 4, acks_late_for: if are_acks_late { 1m } else { 0s }, () => {
    var lines = "", replies = "joined\npiece 0 400000\n<piece 0>"
    var held = Set<Int>(), fetched = Set.of([0])
    for errand in errands {
      on_offer = List.filled_by(4, piece => piece).first_where(piece => not held.has(piece))
      match errand {
        :fetch_next | :get(_) => {
          piece = if errand is :get(asked) { Int(asked) } else { on_offer else continue }
          lines.add("get {piece}\n")
          is_granted = piece == on_offer and fetched.add(piece)
          replies.add(
            if is_granted { "piece {piece} 400000\n<piece {piece}>" } else { "refused {piece}\n" }
          )
          if errand is :fetch_next and held.add(piece) { lines.add("have {piece}\n") }
        }
        :remark(remark) => {
          lines.add(remark.line())
          match remark {
            :have(first, more) => for piece in [first] + more { held.add(piece) }
            :ask_info | :ask_for_hash(_) => replies.add(send("observer", remark.line()))
            :keep_alive | :want => {}
          }
        }
        :bad_line => {
          lines.add("have 4\ninfo\n")
          replies.add("error bad command\n")
          break
        }
      }
    }

    // No reply waits for an acknowledgment, except one that ends the connection.
    var slow = SlowPeer.start_download()
    slow.say(lines)
    if errands.has(:bad_line) {
      slow.read_all()
      wait(1m)
    }

    // An offer may come between any two replies.
    var received = slow.read_transcript()
    for piece in 0..4 { received = received.replace("offer {piece}\n", "") }
    expect received == replies
  })
}
