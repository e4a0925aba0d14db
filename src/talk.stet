// Handles one connection: it answers each line, and tells a peer of its offers.
import addr { Endpoint }
import codec
import net
import tasks
import server/listener
import ./command { PeerQuery, Query }
import ./hub { Hub, Member }
import ./pulse { Pulse }
import ./release { PieceCount, Release, ReleaseError }
import ./swarm { PeerId }

const bad_command = "error bad command\n"
const max_stall = 1m      // how long a client may read nothing while a reply waits for room
const max_backlog = 1024  // how many requests may wait for a piece to be sent
const line_arrived = tasks.Notify.new()

pub fn options(piece_count: PieceCount) -> listener.Options {
  // The listener gives its connections half of the memory. So 200 fit in 512 MB, whatever the file.
  claim 200 * result.memory_per_connection <= 256 << 20

  listener.Options {
    idle_timeout: pulse.max_silence,
    write_timeout: max_stall,
    shutdown_timeout: 4s,
    files_per_connection: 0,
    // This covers a chunk on its way out, the peer's record, and the longest line and reply. A
    // parsed line is larger, but it's never kept across a wait, so only one connection has one at a
    // time.
    memory_per_connection: (192 << 10) + 16 * piece_count,
  }
}

// A line that's bad or out of place closes the connection, since the client may be speaking some
// other protocol.
pub fn handle_connection(edit connection: listener.Connection, release: Release) {
  member = serve_until_joined(edit connection, release) else return
  serve_peer(edit connection, release, member)
}

// Answers a client's queries until it joins the swarm. Returns none if it sends a bad line first.
fn serve_until_joined(edit connection: listener.Connection, release: Release) -> Member? {
  // A client joins with just the pieces that its `join` line lists.
  claim before command.parse(line, piece_count) {
    piece_count == release.piece_count
      and last listener.Connection.read_line returned received
      and received == line
  }

  claim before Hub.join(pieces) {
    last command.parse returned some(:join(listed)) and listed == pieces
  }

  claim after command.parse returned some(:join(pieces)) { Hub.join(pieces) called }

  loop {
    connection.mark_idle()  // A shutdown doesn't wait for a connection that is between requests.
    line = connection.read_line(command.max_line_size(release.piece_count))
    match command.parse(line, release.piece_count) {
      some(:query(query)) => connection.send(answer(query, release))
      some(:join(pieces)) => return Hub.join(pieces)
      some(:peer_query(_) | :have(_) | :get(_) | :want) => {
        connection.send("error join first\n")
        return none
      }
      none => {
        connection.send(bad_command)
        return none
      }
    }
  }
}

// A line that gets a reply. `error` ends the connection with that message.
type Request = query(Query) | peer_query(PeerQuery) | get(piece: Size) | error(message: Text)

// An offer is chosen just before it's sent, and not queued, so it's never out of date.
fn serve_peer(edit connection: listener.Connection, release: Release, take member: Member) {
  // The peer hears of each offer and withdrawal before the connection reads again.
  claim before next_request {
    after Hub.offer returned some(piece) { listener.Connection.send(_, "offer {piece}\n") called }
  }

  claim before next_request {
    after Hub.withdraw returned some(piece) {
      listener.Connection.send(_, "withdrawn {piece}\n") called
    }
  }

  connection.send("joined\n")
  var backlog = Deque<Request>()
  loop {
    if Hub.withdraw(member.id) is some(piece) { connection.send("withdrawn {piece}\n") }
    if Hub.offer(member.id) is some(piece) { connection.send("offer {piece}\n") }

    request = backlog.pop_front() else {
      connection.mark_idle()
      next_request(edit connection, release, member, () => Hub.has_news(member.id)) else continue
    }

    match request {
      :query(query) => connection.send(answer(query, release))
      :peer_query(query) => answer_peer(edit connection, member, query)
      :get(piece) => backlog = send_piece(edit connection, release, member, piece)
      :error(message) => return connection.send(message)
    }
  }
}

// Reads a peer's next line, unless `should_stop` comes first. A line that gets no reply takes
// effect here, and any other is returned.
fn next_request(
  edit connection: listener.Connection,
  release: Release,
  member: Member,
  should_stop: concurrent nonblocking fn() -> Bool,
) -> Request? {
  // The line is parsed, and a `have` or a `want` reaches the hub.
  claim listener.Connection.read_line_or.calls.size == 1
  claim after listener.Connection.read_line_or returned some(line) { command.parse(line) called }
  claim after command.parse returned some(:have(pieces)) { Hub.announce(member.id, pieces) called }
  claim after command.parse returned some(:want) { Hub.resume(member.id) called }

  // Nothing is announced but what this peer sent.
  claim before command.parse(line, piece_count) {
    piece_count == release.piece_count
      and last listener.Connection.read_line_or returned some(received)
      and received == line
  }

  claim before Hub.announce(id, pieces) {
    id == member.id and last command.parse returned some(:have(listed)) and listed == pieces
  }

  line = try connection.read_line_or(
    command.max_line_size(release.piece_count),
    hub.news_for(member.id),
    should_stop,
  )

  match command.parse(line, release.piece_count) else return :error(bad_command) {
    :query(:keep_alive) => {}
    :query(query) => return :query(query)
    :peer_query(query) => return :peer_query(query)
    :join(_) => return :error("error already joined\n")
    :have(pieces) => Hub.announce(member.id, pieces)
    :get(piece) => return :get(piece)
    :want => Hub.resume(member.id)
  }

  none
}

// Sends the piece if it's on offer, and returns the requests that came in the meantime.
fn send_piece(
  edit connection: listener.Connection,
  release: Release,
  member: Member,
  piece: Size,
) -> Deque<Request> {
  // Only a piece that was granted to this peer goes out, and only once.
  claim before deliver(_, _, id, sent) {
    id == member.id and sent == piece and last Hub.accept(member.id, piece) returned true
  }

  claim deliver.calls.size <= 1

  // Unless the connection ends, a granted piece is delivered. Otherwise the peer would never be
  // offered another.
  claim if succeeds {
    after Hub.accept returned true { deliver returned _ }
  }

  if not Hub.accept(member.id, piece) {
    connection.send("refused {piece}\n")
    return Deque()
  }

  connection.send("piece {piece} {release.length_of(piece)}\n")
  connection.flush()
  socket = connection.socket
  (backlog, _) = tasks.all(
    () => listen_while_sending(edit connection, release, member),
    () => deliver(socket, release, member.id, piece),
  )

  backlog
}

// Keeps up with a peer's announcements until its piece is sent, and returns the requests to answer
// then. It reads nothing past a `get`, since a later `have` could change the answer. It fails if
// the peer neither reads nor sends for too long.
fn listen_while_sending(
  edit connection: listener.Connection,
  release: Release,
  member: Member,
) -> Deque<Request> {
  // Once a line has asked for a piece or ended the connection, no other is read.
  claim before next_request {
    every next_request returned request { request is none | some(:query(_) | :peer_query(_)) }
  }

  // Every request that was read is returned, in order.
  claim if succeeds {
    result.items() == next_request.calls.filter_map(call => call.result else none)
  }

  var backlog = Deque<Request>(), signs = Pulse.new()
  while Hub.is_sending(member.id) and backlog.size < max_backlog {
    request = {
      // A peer may be silent while it's receiving, and this wait doesn't count towards
      // `idle_timeout`.
      waited = connection.wait_for_input_or(
        hub.news_for(member.id),
        1s,
        () => not Hub.is_sending(member.id),
      )
      if waited is :timed_out { signs.check(connection) }
      if waited is not :input { continue }
      next_request(edit connection, release, member, () => not Hub.is_sending(member.id))
    } catch reason {
      // The peer may still be reading, and the next read will fail in the same way.
      if reason is :closed | :too_long { break }
      fail listener.EndReason.aborted
    }

    signs.beat()
    line_from(member.id).wake_all()
    backlog.push_back(request else continue)
    if request is not some(:query(_) | :peer_query(_)) { break }
  }

  // Later lines wait unread, but they still show that the peer is there.
  while Hub.is_sending(member.id) {
    _ = connection.wait_for(
      hub.news_for(member.id),
      1s,
      () => not Hub.is_sending(member.id),
    ) catch _ {
      fail listener.EndReason.aborted
    }

    signs.check(connection)
  }

  backlog
}

// Writes a piece's bytes, and once they've arrived, starts the peer's time to pass it on.
fn deliver(socket: net.ConnId, release: Release, id: PeerId, piece: Size) {
  claim Release.read_piece.calls.size == 1
  claim before Release.read_piece(_, sent, _) { sent == piece }
  claim if succeeds { Hub.finish_sending(id) called }

  // The peer's time doesn't run while any of the piece is still on its way.
  claim before Hub.finish_sending {
    Release.read_piece returned _
      and after Release.read_piece returned _ { Net.unacked_bytes(socket) returned 0 }
  }

  // The server stops if the file has failed, and never because the peer's connection has.
  claim Release.read_piece returned _ or send_chunk failed _ or Hub.report_bad_file called
  claim before Hub.report_bad_file { Release.read_piece failed _ and send_chunk never failed _ }

  release.read_piece(piece, chunk => send_chunk(socket, chunk)) catch e {
    if e is not listener.EndReason(_) {
      if e is ReleaseError(:changed) {
        Log.line("piece {piece} has changed since the server started")
      } else {
        Log.line("piece {piece} can't be read: {e}")
      }

      Hub.report_bad_file()
    }

    // The peer is waiting for the piece's bytes, so it can only be told by a reset.
    fail listener.EndReason.aborted
  }

  wait_for_arrival(socket, id)
  Hub.finish_sending(id)
}

fn send_chunk(socket: net.ConnId, chunk: [u8]) {
  // The count comes first, since a write that fails may have sent a part.
  claim before Net.write(_, bytes) { bytes == chunk and Hub.count_sent(chunk.size) returned _ }
  claim Hub.count_sent.calls.size == 1
  claim if succeeds { Net.write.calls.size == 1 and Net.write returned :sent }

  Hub.count_sent(chunk.size)

  // The task that listens to the peer decides when to give up on it.
  written = tasks.idle_write_timeout(forever, () => Net.write(socket, chunk))
  if written is not :sent { fail listener.EndReason.aborted }
}

// A write ends when this machine has taken the bytes, which on a slow link is long before the peer
// has. This waits for the peer, until it's canceled.
fn wait_for_arrival(socket: net.ConnId, id: PeerId) {
  claim if succeeds { Net.unacked_bytes(socket) returned 0 }

  var pause = 1ms
  while Net.unacked_bytes(socket) > 0 {
    // Nothing signals the arrival, but a line from the peer often comes with it.
    if line_from(id).wait(pause) is :canceled { fail listener.EndReason.aborted }
    pause = min(pause * 2, 250ms)
  }
}

fn line_from(id: PeerId) -> tasks.Notify { line_arrived.derive(Int(id)) }

fn answer(query: Query, release: Release) -> Text {
  match query {
    :keep_alive => ""
    :info => "info {release.size} {release.piece_size} {release.piece_count}\n"
    :hash(piece) => "hash {piece} {codec.hex(release.hashes[piece])}\n"
    :counts => {
      var line = "counts"
      for count in Hub.availability() { line.add(" {count}") }
      line + "\n"
    }
    :stats => {
      stats = Hub.stats()
      "stats peers={stats.peers} missing={stats.missing} bytes={stats.bytes_sent} "
        + "copies={release.copies_in(stats.bytes_sent)}\n"
    }
  }
}

// A peer's query takes effect here, as it's answered, and not when it's read.
fn answer_peer(edit connection: listener.Connection, member: Member, query: PeerQuery) {
  // A peer can only share at the IP address that its own connection comes from.
  claim before Hub.share(id, address) {
    id == member.id
      and query == :share(address.port)
      and last listener.Connection.address returned some(own)
      and own == address.address
  }

  // A peer becomes a receiver just when it says so itself.
  claim before Hub.share_none(id) { id == member.id and query is :share_none }
  claim if query is :share_none { Hub.share_none(member.id) called }
  claim if succeeds {
    after Hub.share_none returned some(piece) {
      last listener.Connection.send(_, bytes) returned _ and bytes == "offer {piece}\n"
    }
  }

  // A peer finds and reports only for itself, and is told of just the introduction that was opened.
  claim before Hub.find(id) { id == member.id and query is :find }
  claim before Hub.report_failure(id, piece) { id == member.id and query == :failed(piece) }
  claim after Hub.find returned some(source) {
    listener.Connection.send(_, "source {source.piece} {source.address}\n") called
  }

  match query {
    :share(port) => {
      // A TCP connection has an address until it's closed.
      own_address = connection.address() else fail listener.EndReason.closed
      address = Endpoint { address: own_address, port }
      Hub.share(member.id, address)
      connection.send("sharing {address}\n")
    }
    :share_none => {
      // A client forgets its offer on this reply, so one that stands is sent again.
      offer = Hub.share_none(member.id)
      connection.send("sharing none\n")
      if offer is some(piece) { connection.send("offer {piece}\n") }
    }
    :find => match Hub.find(member.id) {
      some(source) => connection.send("source {source.piece} {source.address}\n")
      none => connection.send("source none\n")
    }
    :failed(piece) => {
      Hub.report_failure(member.id, piece)
      connection.send("noted {piece}\n")
    }
  }
}

// The listener calls this whenever a connection ends, unless handle_connection returned normally.
pub fn send_goodbye(socket: net.Conn, reason: listener.EndReason) {
  message = match reason {
    :full => "server full"
    :idle => "silent too long"
    :too_long => "line too long"
    :draining => "shutting down"
    :stopped(_) | :closed | :aborted => return  // These may come in the middle of a reply.
  }

  _ = Net.write(socket, "error {message}\n")
}
