// Handles one connection: it answers each line, and tells a peer of its offers.
import codec
import net
import server/listener
import ./command { Query }
import ./hub { Hub, Member }
import ./release { PieceCount, Release }

const bad_command = "error bad command\n"

pub fn options(piece_count: PieceCount) -> listener.Options {
  listener.Options {
    idle_timeout: 2m,
    shutdown_timeout: 4s,
    files_per_connection: 0,
    // This covers a chunk on its way out, the peer's record, and the longest line as it's parsed.
    memory_per_connection: (192 << 10) + 48 * piece_count,
  }
}

// A line that's bad or out of place closes the connection, since the client may be speaking some
// other protocol.
pub fn handle_connection(edit connection: listener.Connection, release: Release) {
  member = serve_until_joined(edit connection, release) else return
  serve_peer(edit connection, release, member)
}

// Answers a client's queries until it joins the swarm. Returns none if it sends a bad line first.
fn serve_until_joined(edit connection: listener.Connection, release: Release) -> Member? {
  // A client joins with just the pieces that its `join` line lists.
  claim before command.parse(line, piece_count) {
    piece_count == release.piece_count
      and last listener.Connection.read_line returned received
      and received == line
  }

  claim before Hub.join(pieces) {
    last command.parse returned some(:join(listed)) and listed == pieces
  }

  claim after command.parse returned some(:join(pieces)) { Hub.join(pieces) called }

  loop {
    connection.mark_idle()  // A shutdown doesn't wait for a connection that is between requests.
    line = connection.read_line(command.max_line_size(release.piece_count))
    match command.parse(line, release.piece_count) {
      some(:query(query)) => connection.send(answer(query, release))
      some(:join(pieces)) => return Hub.join(pieces)
      some(:have(_) | :get(_) | :want) => {
        connection.send("error join first\n")
        return none
      }
      none => {
        connection.send(bad_command)
        return none
      }
    }
  }
}

// An offer is chosen just before it's sent, and not queued, so it's never out of date.
fn serve_peer(edit connection: listener.Connection, release: Release, take member: Member) {
  // Each line is parsed, and each `have` or `want` reaches the hub, before the next is read.
  claim before listener.Connection.read_line_or {
    after listener.Connection.read_line_or returned some(line) { command.parse(line) called }
  }

  claim before listener.Connection.read_line_or {
    after command.parse returned some(:have(pieces)) { Hub.announce(member.id, pieces) called }
  }

  claim before listener.Connection.read_line_or {
    after command.parse returned some(:want) { Hub.resume(member.id) called }
  }

  // Nothing is announced but what this peer sent.
  claim before command.parse(line, piece_count) {
    piece_count == release.piece_count
      and last listener.Connection.read_line_or returned some(received)
      and received == line
  }

  claim before Hub.announce(id, pieces) {
    id == member.id and last command.parse returned some(:have(listed)) and listed == pieces
  }

  // The peer hears of each offer and withdrawal before the connection waits again.
  claim before listener.Connection.read_line_or {
    after Hub.offer returned some(piece) { listener.Connection.send(_, "offer {piece}\n") called }
  }

  claim before listener.Connection.read_line_or {
    after Hub.withdraw returned some(piece) {
      listener.Connection.send(_, "withdrawn {piece}\n") called
    }
  }

  connection.send("joined\n")
  loop {
    if Hub.withdraw(member.id) is some(piece) { connection.send("withdrawn {piece}\n") }
    if Hub.offer(member.id) is some(piece) { connection.send("offer {piece}\n") }

    connection.mark_idle()
    line = connection.read_line_or(
      command.max_line_size(release.piece_count),
      hub.news_for(member.id),
      () => Hub.has_news(member.id),
    ) else continue

    request = command.parse(line, release.piece_count) else return connection.send(bad_command)
    match request {
      :query(query) => connection.send(answer(query, release))
      :join(_) => return connection.send("error already joined\n")
      :have(pieces) => Hub.announce(member.id, pieces)
      :get(piece) => send_piece(edit connection, release, member, piece)
      :want => Hub.resume(member.id)
    }
  }
}

fn send_piece(edit connection: listener.Connection, release: Release, member: Member, piece: Size) {
  // Only a piece that was granted to this peer goes out, and only once.
  claim before Release.read_piece(_, sent, _) {
    sent == piece and last Hub.accept(member.id, piece) returned true
  }

  claim Release.read_piece.calls.size <= 1

  // Unless the connection ends, a granted piece is sent and flushed, and then the peer's turn moves
  // on. Otherwise it would never be offered another.
  claim if succeeds {
    after Hub.accept returned true { Hub.finish_sending(member.id) called }
  }

  claim before Hub.finish_sending {
    Release.read_piece returned _
      and after Release.read_piece returned _ { listener.Connection.flush returned _ }
  }

  if not Hub.accept(member.id, piece) { return connection.send("refused {piece}\n") }

  connection.send("piece {piece} {release.length_of(piece)}\n")
  release.read_piece(piece, chunk => {
    // The count comes first, since a send that fails may have sent a part.
    claim before listener.Connection.send(_, bytes) {
      bytes == chunk and Hub.count_sent(chunk.size) returned _
    }

    claim Hub.count_sent.calls.size == 1
    claim if succeeds { listener.Connection.send.calls.size == 1 }

    Hub.count_sent(chunk.size)
    connection.send(chunk)
  }) catch e {
    if e is listener.EndReason(reason) { fail reason }

    // The peer is waiting for the piece's bytes, so it can only be told by a reset.
    Log.line("can't send piece {piece}: {e}")
    fail listener.EndReason.aborted
  }

  connection.flush()
  Hub.finish_sending(member.id)
}

fn answer(query: Query, release: Release) -> Text {
  match query {
    :keep_alive => ""
    :info => "info {release.size} {release.piece_size} {release.piece_count}\n"
    :hash(piece) => "hash {piece} {codec.hex(release.hashes[piece])}\n"
    :counts => {
      var line = "counts"
      for count in Hub.availability() { line.add(" {count}") }
      line + "\n"
    }
    :stats => {
      stats = Hub.stats()
      "stats peers={stats.peers} missing={stats.missing} bytes={stats.bytes_sent} "
        + "copies={release.copies_in(stats.bytes_sent)}\n"
    }
  }
}

// The listener calls this whenever a connection ends, unless handle_connection returned normally.
pub fn send_goodbye(socket: net.Conn, reason: listener.EndReason) {
  message = match reason {
    :full => "server full"
    :idle => "silent too long"
    :too_long => "line too long"
    :draining => "shutting down"
    :stopped(_) | :closed | :aborted => return  // These may come in the middle of a reply.
  }

  _ = Net.write(socket, "error {message}\n")
}
