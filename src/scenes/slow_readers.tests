// When a peer that's being sent a piece is kept, and when it's dropped.
import server/scenarios { checkpoint, send_sigterm, wait, write_bytes }
import ../main { large_piece, with_large_pieces }
import ./peers { counts, expect_reply, send, wait_until }
import ./slow_peer { SlowPeer }

with scenarios

test "a download that takes minutes doesn't count as silence" {
  with_large_pieces(() => {
    var slow = SlowPeer.start_download()
    slow.say(each("", "\n", "have 1\n"))
    for _ in 0..5 {
      wait(50s)
      expect slow.read_more()
    }

    expect slow.finish_download() == ""
    wait(118s)
    expect slow.finish_download() == ""
    wait(3s)
    expect slow.finish_download() == "error silent too long\n"
  })
}

test "a slow reader that sends an empty line now and then gets its piece" {
  with_large_pieces(piece_size: 262_144, () => {
    // At the slower pace, it's over a minute before its system makes room for more.
    bytes_per_read = each(500, 50)
    var slow = SlowPeer.start_download(), reads = 0
    expected = "joined\noffer 0\npiece 0 262144\n{large_piece(0, 262_144)}"
    while slow.received.size < expected.size {
      expect Net.read(slow.socket, edit slow.received, bytes_per_read) is :ok(_)
      wait(250ms)
      reads += 1
      if reads % 40 == 0 { slow.socket.add("\n") }
    }

    slow.say("have 0\n")
    expect slow.read_more() and slow.received == expected + "offer 1\n"
  })
}

test "the wait for a piece's last acknowledgment doesn't count as silence" {
  with_large_pieces(acks_late_for: 110s, () => {
    start = Clock.monotonic()
    var slow = SlowPeer.start_download()
    expect slow.finish_download() == ""
    wait_until(start, 228s)
    expect slow.finish_download() == ""
    wait(3s)
    expect slow.finish_download() == "error silent too long\n"
  })
}

test "a peer that neither reads its piece nor sends anything is dropped" {
  with_large_pieces(piece_count: 1, piece_size: 16 << 20, () => {
    slow = SlowPeer.start_download()
    wait(130s)
    expect send("observer", "stats\n").starts_with("stats peers=0 ")
    expect Net.peek(slow.socket) is :broken
  })
}

test "a peer that stops reading holds nobody up, and its piece goes to another" {
  with_large_pieces(() => {
    _ = send("stalled", "join\n")
    _ = write_bytes("stalled", "get 0\n", 0s)  // This returns without reading.
    expect_reply("b", "join", "joined\noffer 1")
    wait(100s)
    _ = send("b", "\n")
    wait(25s)
    expect_reply("c", "join", "joined\noffer 0")

    // The chunk in which it stopped reading is counted.
    expect_reply("observer", "stats", "stats peers=2 missing=2 bytes=65536 copies=0.08")
  })
}

test "a peer that's dropped in the middle of a piece is reset, and sent no message" {
  with_large_pieces(() => {
    var slow = SlowPeer.start_download()
    slow.say("have")
    for _ in 0..2 {
      wait(55s)
      expect slow.read_more()
    }

    wait(11s)
    slow.read_all()
    expect slow.received.size < 400_000 and not slow.received.contains("error")
    expect Net.peek(slow.socket) is :broken
  })
}

test "a peer that hangs up during a download leaves at once" {
  with_large_pieces(() => {
    slow = SlowPeer.start_download()
    slow.say("have 1\n{each("", "info\n", "get 1\n")}")
    expect counts() == "counts 0 1\n"
    Net.close(slow.socket)
    wait(1s)
    expect counts() == "counts 0 0\n"
  })
}

// Some of these pieces fit in the sockets' buffers, some just fill them, and some are far larger.
type PieceSizeChoice = Int where 0 <= it < 5

const piece_sizes: List<Size> = [40_000, 65_480, 65_536, 131_072, 400_000]

// What a peer may send along with its `get`. The server reads no line past the last two.
type Extra = nothing | query | have | second_get | many_queries

// Returns the lines, and what the server says to them after the piece.
fn Extra.exchange(self, piece_size: Size) -> (Text, Text) {
  info = "info {2 * piece_size} {piece_size} 2\n"
  match self {
    :nothing => ("", "")
    :query => ("info\n", info)
    :have => ("have 0\n", "offer 1\n")
    :second_get => ("get 0\n", "refused 0\n")
    :many_queries => ("info\n".repeat(1024), info.repeat(1024))
  }
}

// How a peer shows that it's there, once in a minute.
type SignOfLife = empty_line | read
type SignsOfLife = List<SignOfLife> where it.size <= 6

test "a peer that's being sent a piece is dropped just if it neither reads nor sends" (
  size_choice: PieceSizeChoice,
  extra: Extra,
  signs: SignsOfLife,
  goes_silent: Bool,
) {
  piece_size = piece_sizes[size_choice]
  with_large_pieces(piece_size: piece_size, () => {
    (lines, replies) = extra.exchange(piece_size)
    var slow = SlowPeer.connect("join\nget 0\n{lines}")
    for sign in signs {
      wait(1m)

      // It leaves enough unread that some of the piece is still on its way.
      if sign is :read and piece_size - slow.received.size > 100_000 {
        expect slow.read_more()
      } else {
        slow.say("\n")
      }
    }

    if goes_silent {
      wait(125s)
      expect send("observer", "stats\n").starts_with("stats peers=0 ")
    } else {
      wait(1m)
      expect slow.read_transcript(piece_size)
        == "joined\noffer 0\npiece 0 {piece_size}\n<piece 0>{replies}"
    }
  })
}

type Ending = hang_up | stop_talking | stop_reading | stop_in_a_line | bad_line | long_line
type Chunks = Int where 0 <= it <= 7

test "however a peer ends its download, and whenever, the server goes on" (
  chunks_read: Chunks,
  asks_again: Bool,
  ending: Ending,
) {
  with_large_pieces(() => {
    since = checkpoint()
    var slow = SlowPeer.start_download()
    if asks_again { slow.say("get 1\n") }
    for _ in 0..chunks_read { _ = slow.read_more() }
    match ending {
      :hang_up => Net.close(slow.socket)
      :stop_talking => Net.shutdown(slow.socket)
      :stop_reading => {}
      :stop_in_a_line => slow.say("have")
      :bad_line => slow.say("have 2\n")
      :long_line => slow.say(" ".repeat(100))
    }

    wait(4m)
    expect_reply("next", "join", "joined\noffer 0")
    send_sigterm()
    expect since.exit_codes() == [0]
  })
}
