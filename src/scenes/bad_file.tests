// A file that changes or fails while it's being seeded.
import io
import server/scenarios { checkpoint, send_sigterm, wait, write_bytes }
import ../main { large_file, pieces, with_large_pieces, with_server }
import ./peers { Piece, expect_reply, receive, send }
import ./slow_peer { SlowPeer }

with scenarios

test "a piece that has changed on the disk isn't sent" {
  with_server(() => {
    expect_reply("a", "join", "joined\noffer 0")
    since = checkpoint()
    scenarios.write_file("release", each("abXdefghij", "ab"))
    reply = write_bytes("a", "get 0\n", 1s)
    expect reply.is_closed() and not reply.bytes().contains("ab")
    expect since.was_logged("piece 0 has changed") and since.exit_codes() == [1]
  })
}

test "a changed piece stops the server, which says why and what it sent" {
  with_server(patience: "5s", () => {
    expect_reply("a", "join\nget 0\nhave 0", "joined\noffer 0\npiece 0 3\nabcoffer 1")
    expect send("b", "") == ""
    since = checkpoint()
    scenarios.write_file("release", "abcXefghij")

    reply = write_bytes("a", "get 1\n", 1s)
    expect reply.is_closed() and "piece 1 3\n".starts_with(reply.bytes())
    expect receive("b") == "error shutting down\n"
    wait(4s)
    expect since.was_logged("piece 1 has changed")
    expect since.output() == "sent 0.30 copies (3 bytes)\n"
    expect since.exit_codes() == [1]
  })
}

test "a large piece is never completed if any chunk of it has changed" {
  with_large_pieces(() => {
    expect_reply("a", "join", "joined\noffer 0")
    var changed = large_file()
    changed[each(0, 200_000, 399_999)] = 'y'
    scenarios.write_file("release", changed)

    since = checkpoint()
    reply = write_bytes("a", "get 0\n", 1s)
    expect reply.is_closed() and reply.bytes().size < 400_000

    // Six chunks went out.
    wait(4s)
    expect since.output() == "sent 0.49 copies (393216 bytes)\n" and since.exit_codes() == [1]
  })
}

test "a changed piece gives other downloads the time to finish that SIGTERM does, and no more" {
  with_large_pieces(() => {
    var slow = SlowPeer.start_download()
    expect_reply("b", "join", "joined\noffer 1")
    since = checkpoint()
    scenarios.write_file("release", large_file()[..799_999])
    expect write_bytes("b", "get 1\n", 1s).is_closed()

    if each(true, false) {
      wait(1s)
      expect slow.finish_download() == "error shutting down\n"
    }

    wait(4s)
    expect since.exit_codes() == [1] and since.output().starts_with("sent ")
  })
}

type Offset = Int where 0 <= it < 10
type Mishap = overwrite(Offset) | truncate(Offset) | append | delete | replace | read_error

// Returns what the server can then read of the file that it opened.
fn Mishap.strike(self) -> List<u8> {
  var contents = copy "abcdefghij".bytes
  match self {
    :overwrite(at) => contents[at] = 'X'
    :truncate(size) => contents.truncate(size)
    :append => contents.push('k')
    :delete => {
      io.remove("release")
      return contents
    }
    :replace => {
      scenarios.write_file("other", "XXXXXXXXXX")
      io.rename("other", "release")
      return contents
    }
    :read_error => {
      Disk.read_at.answer_next(:failed(:other))
      return []
    }
  }

  scenarios.write_file("release", contents)
  contents
}

test "whatever becomes of the file, a peer gets all of it or the server stops at the bad piece" (
  mishap: Mishap,
  strikes_at: Piece,
) {
  with_server(() => {
    since = checkpoint()
    var readable = copy "abcdefghij".bytes
    expect_reply("a", "join", "joined\noffer 0")
    for piece, expected in pieces {
      if piece == strikes_at { readable = mishap.strike() }
      header = "piece {piece} {expected.size}\n"
      reply = write_bytes("a", "get {piece}\n", 1s)
      if readable.slice(3 * piece, 3 * piece + expected.size) != expected.bytes {
        expect reply.is_closed() and header.starts_with(reply.bytes())
        wait(4s)
        expect since.exit_codes() == [1] and since.was_logged("piece {piece} ")
        expect since.output() == "sent 0.{3 * piece}0 copies ({3 * piece} bytes)\n"
        return
      }

      expect reply.bytes() == header + expected
      _ = send("a", "have {piece}\n")
    }

    send_sigterm()
    expect since.exit_codes() == [0]
  })
}
