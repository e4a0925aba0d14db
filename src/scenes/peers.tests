// What the scenes do as peers. A peer is a named connection, which opens when it's first used.
import server/scenarios { wait, write_bytes }

pub type Piece = Int where 0 <= it < 4
pub type Pieces = List<Piece> where it.size <= 4
pub type Milliseconds = Int where 0 <= it < 1000

pub fn listed(numbers: [Piece]) -> Text { numbers.map(number => " {number}").join("") }

// Sends text on the named connection, which stays open, and returns what arrives within 200 ms.
pub fn send(connection: Str, text: Str) -> Text {
  write_bytes(connection, text, 200ms).bytes().utf8_lossy()
}

pub fn receive(connection: Str) -> Text { send(connection, "") }

// Sends a line, and expects just this line in reply.
pub fn expect_reply(peer: Str, line: Str, reply: Str) {
  expect send(peer, "{line}\n") == "{reply}\n"
}

pub fn counts() -> Text { send("observer", "counts\n") }

// Joins a swarm in which the peer is offered nothing.
pub fn join(peer: Str, brought: [Piece]) { expect_reply(peer, "join{listed(brought)}", "joined") }

// Joins as a new peer, and fetches and announces the piece that it expects to be offered.
pub fn join_and_fetch(peer: Str, piece: Int) {
  expect_reply(peer, "join", "joined\noffer {piece}")
  expect send(peer, "get {piece}\n").starts_with("piece {piece} ")
  expect send(peer, "have {piece}\n") == ""
}

pub fn share(peer: Str, port: Int) {
  expect_reply(peer, "share {port}", "sharing 127.0.0.1:{port}")
}

pub fn share_none(peer: Str) { expect_reply(peer, "share none", "sharing none") }

pub fn expect_source(peer: Str, piece: Int, port: Int) {
  expect_reply(peer, "find", "source {piece} 127.0.0.1:{port}")
}

pub fn expect_no_source(peer: Str) { expect_reply(peer, "find", "source none") }

// Sleeps until this long after `start`.
pub fn wait_until(start: MonotonicTime, time: Duration) { wait(start + time - Clock.monotonic()) }

// Expects the peer's next news to be `news`, and to come in the second after `due`.
pub fn expect_news(peer: Str, news: Str, due: MonotonicTime) {
  reply = scenarios.write_bytes_until(peer, "", 1m, reply => reply.bytes().ends_with("\n"))
  expect reply.bytes() == news
  arrived_at = Clock.monotonic() - 100ms  // The read ends after that much silence.
  expect due <= arrived_at <= due + 1s
}
