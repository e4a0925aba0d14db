// A scene runs the real main on a simulated network and clock, so a wait takes no time and a race
// can be repeated. This file starts the server for them, and tests how it starts and stops.
// scenes/ has a file for each other subject.
import net
import tasks
import server/scenarios { checkpoint, run_command, send_sigterm, wait }
import ./scenes/peers { receive, send }
import ./scenes/slow_peer { SlowPeer }

with scenarios

pub const pieces: List<Text> = ["abc", "def", "ghi", "j"]

// Runs `scenario` against a server whose file is cut into pieces of three bytes. By default, they
// are `pieces`.
pub fn with_server(scenario: fn(), contents: Str = "abcdefghij", patience: Str? = none) {
  var settings: List<Str> = ["--listen", "127.0.0.1:8090", "--file", "release", "--piece-size", "3"]
  if patience is some(duration) { settings.extend(["--patience", duration]) }
  scenarios.run(main, settings: settings, files: [("release", contents.bytes)], scenario)
}

// The server's network, on which every peer's system holds back its acknowledgment of the last
// packet until this time. A real one does so for 40 ms or more, if it has nothing to send.
type LateAcks { until: MonotonicTime }

LateAcks is Net {
  fn unacked_bytes(self, socket: net.Conn) -> Int {
    last_packet = if Clock.monotonic() < @until {
      min(Net.bytes_written(socket), 65_535)
    } else {
      0
    }

    max(Net.unacked_bytes(socket), last_packet)
  }

  forward listen, listen_as, accept, connect, connect_public, read, read_some, peek, write
  forward write_pieces, write_counted, write_some, wait_for_any, wait_for_close, bytes_written
  forward peer_key, cancel_on_close, shutdown, cancel_holder, close, reset_on_close, is_open
  forward keep_open, attach_to_task
}

// Each large piece is one of these letters, over and over.
pub const large_piece_letters = "xyzw"

pub fn large_piece(piece: Int, size: Size) -> Text {
  large_piece_letters[piece..piece + 1].repeat(size)
}

pub fn large_file(piece_count: Size = 2, piece_size: Size = 400_000) -> List<u8> {
  List.filled_by(piece_count, piece => large_piece(piece, piece_size)).join("").into_bytes()
}

// Runs `scenario` against a server whose pieces are by default too large for a socket's buffers.
pub fn with_large_pieces(
  scenario: fn(),
  piece_count: Size = 2,
  piece_size: Size = 400_000,
  acks_late_for: Duration = 0s,
  patience: Str? = none,
) {
  var settings: List<Text> = ["--listen", "127.0.0.1:8090", "--file", "release"]
  settings.extend(["--piece-size", "{piece_size}"])
  if patience is some(duration) { settings.extend(["--patience", duration]) }
  until = Clock.monotonic() + acks_late_for
  scenarios.run(
    () => with Net = LateAcks { until } { main() },
    settings: settings.map(setting => setting[..]),
    files: [("release", large_file(piece_count, piece_size))],
    scenario,
  )
}

test "a file that can't be seeded stops the server from starting" {
  large = List.filled(65_537, u8(0))
  scenarios.run(main, autostart: false, files: [("empty", []), ("folder/large", large)], () => {
    for (file, reason) in [
      ("missing", "no such file"),
      ("empty", "the file is empty"),
      ("folder", "only a regular file"),
      ("folder/large", "--piece-size has to be at least 2"),
    ] {
      ended = run_command("--listen 127.0.0.1:8090 --piece-size 1 --file {file}")
      expect ended.exit_code == 1 and ended.stderr.contains(reason)
    }
  })
}

test "a patience that's shorter than the look at the deadlines is refused" {
  scenarios.run(main, autostart: false, files: [("release", "abc".bytes)], () => {
    ended = run_command("--listen 127.0.0.1:8090 --file release --patience 999ms")
    expect ended.exit_code == 2 and ended.stderr.contains("has to be at least 1s")
  })
}

test "a shutdown doesn't wait for an idle client" {
  with_server(() => {
    _ = send("a", "info\n")
    since = checkpoint()
    send_sigterm()
    expect since.exit_codes() == [0]
    expect checkpoint().at - since.at < 1000
    expect receive("a") == "error shutting down\n"
  })
}

test "a shutdown puts no message in the middle of a piece" {
  with_large_pieces(() => {
    var slow = SlowPeer.start_download()
    slow.say(each("", "have 1\n", "have"))
    _ = tasks.all(
      () => {
        while slow.read_more() { wait(1s) }
      },
      () => send_sigterm(),
    )

    expect 100_000 < slow.received.size < 400_000 and not slow.received.contains("error")
  })
}

test "in a shutdown, a peer that announces ahead doesn't go on to another piece" {
  with_large_pieces(acks_late_for: 2s, () => {
    var slow = SlowPeer.start_download()
    slow.say("have 0\n")
    _ = tasks.all(
      () => {
        wait(100ms)
        expect slow.finish_download() == ""
      },
      () => send_sigterm(),
    )

    expect slow.finish_download() == "offer 1\nerror shutting down\n"
  })
}
