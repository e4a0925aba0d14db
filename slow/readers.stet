// Runs the built server with peers that read a piece very slowly, or not at all. It takes about
// seven minutes, so the gate leaves it out. README.md says how to run it.
import net
import tasks
import ../test/support/client { connect, expect_text }
import ../test/support/seeder { Release, Setup, with_server }

// A lone peer sends these lines, reads 500 bytes four times a second, and sends an empty line every
// ten seconds. It then expects these replies, and its next offer.
fn read_slowly(port: net.Port, release: Release, lines: Str, replies: Str) {
  socket = net.connect("127.0.0.1", port)
  socket.add("join\n{lines}")
  expected = concat(["joined\noffer 0\npiece 0 {release.piece_size}\n", release.piece(0), replies])

  var received = List<u8>(), reads = 0
  while received.size < expected.size {
    if Net.read(socket, edit received, 500) is not :ok(_) { panic("the slow reader was dropped") }
    _ = tasks.sleep(250ms)
    reads += 1
    if reads % 40 == 0 { socket.add("\n") }
  }

  if received != expected { panic("the wrong bytes") }
  var peer = client.wrap(socket)
  peer.expect_reply("have 0", "offer 1")
}

fn stop_reading(port: net.Port, _release: Release) {
  silent = net.connect("127.0.0.1", port)
  silent.add("join\nget 0\n")
  _ = tasks.sleep(130s)

  var observer = connect(port)
  (figures, _) = observer.ask("stats").cut_text(" missing=")
  expect_text(figures, "stats peers=0")
}

fn main() {
  usual_pieces = Setup { file_size: 10 << 20, piece_size: 256 << 10 }
  with_server(
    "a slow reader that sends empty lines gets its piece",
    usual_pieces,
    (port, release) => read_slowly(port, release, lines: "get 0\n", replies: ""),
  )

  with_server(
    "so does one whose empty lines wait unread behind a second `get`",
    usual_pieces,
    (port, release) => read_slowly(port, release, lines: "get 0\nget 0\n", replies: "refused 0\n"),
  )

  with_server(
    "a peer that neither reads nor sends is dropped",
    Setup { file_size: 16 << 20, piece_size: 16 << 20 },
    stop_reading,
  )
}
