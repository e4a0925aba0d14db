// Handles one connection: it answers each line, and tells a peer of its offers.
import addr { Endpoint }
import net
import tasks
import server/listener
import ./command { PeerQuery, Query }
import ./download { Download, deliver }
import ./hub { Hub, Member }
import ./pulse { Pulse }
import ./release { PieceCount, Release }
import ./reply

const max_stall = 1m      // how long a client may read nothing while a reply waits for room
const max_backlog = 1024  // how many requests may wait for a piece to be sent

pub fn options(piece_count: PieceCount) -> listener.Options {
  // The listener gives its connections half of the memory. So 200 fit in 512 MB, whatever the file.
  claim 200 * result.memory_per_connection <= 256 << 20

  listener.Options {
    idle_timeout: pulse.max_silence,
    write_timeout: max_stall,
    shutdown_timeout: 4s,
    files_per_connection: 0,
    // This covers a chunk on its way out, the lines that wait behind it, the peer's record, and the
    // longest line and reply. A parsed line is larger, but it's never kept across a wait, so only
    // one connection has one at a time.
    memory_per_connection: (192 << 10) + 16 * piece_count,
  }
}

// A line that's bad or out of place closes the connection, since the client may be speaking some
// other protocol.
pub fn handle_connection(edit connection: listener.Connection, release: Release) {
  member = serve_until_joined(edit connection, release) else return
  serve_peer(edit connection, release, member)
}

// Answers a client's queries until it joins the swarm. Returns none if it sends a bad line first.
fn serve_until_joined(edit connection: listener.Connection, release: Release) -> Member? {
  // A client joins with just the pieces that its `join` line lists.
  claim before command.parse(line, piece_count) {
    piece_count == release.piece_count
      and last listener.Connection.read_line returned received
      and received == line
  }

  claim before Hub.join(pieces) {
    last command.parse returned some(:join(listed)) and listed == pieces
  }

  claim after command.parse returned some(:join(pieces)) { Hub.join(pieces) called }

  loop {
    connection.mark_idle()  // A shutdown doesn't wait for a connection that is between requests.
    line = connection.read_line(command.max_line_size(release.piece_count))
    match command.parse(line, release.piece_count) {
      some(:keep_alive) => {}
      some(:query(query)) => connection.send(answer(query, release))
      some(:join(pieces)) => return Hub.join(pieces)
      some(:peer_query(_) | :have(_) | :get(_) | :want) => {
        connection.send(reply.join_first)
        return none
      }
      none => {
        connection.send(reply.bad_command)
        return none
      }
    }
  }
}

// A line that gets a reply. `error` ends the connection with that message.
type Request = query(Query) | peer_query(PeerQuery) | get(piece: Size) | error(message: Text)

// Whether the peer's later lines have to stay unread until this has been answered. A later `have`
// could change the answer to a `get`, and nothing after an error may take effect.
table holds_up_reading(request: Request) -> Bool {
  :query(_) or :peer_query(_) => false
  :get(_) or :error(_)        => true
}

// The claims go by this, and not by the table above, so that a slip in the table is caught.
spec fn Request.may_be_read_past(self) -> Bool { self is :query(_) | :peer_query(_) }

// What a connection keeps from one of a peer's requests to the next.
type Session {
  release: read Release,
  member: Member,
  backlog: Deque<Request> = Deque(),  // the requests that came while a piece was on its way
  has_input_ended: Bool = false,
  download: Download = :arrived,
  pulse: Pulse,
}
  // Nothing is read past a line that asks for a piece or ends the connection.
  claim every at, request in @backlog.items() {
    at == @backlog.size - 1 or request.may_be_read_past()
  }

// An offer is chosen just before it's sent, and not queued, so it's never out of date.
fn serve_peer(edit connection: listener.Connection, release: Release, take member: Member) {
  // Each offer and withdrawal starts out before the connection reads again.
  claim before next_request {
    after Hub.offer returned some(piece) {
      listener.Connection.send(_, "offer {piece}\n") called
        or Net.write_some(_, "offer {piece}\n") called
    }
  }

  claim before next_request {
    after Hub.withdraw returned some(piece) {
      listener.Connection.send(_, "withdrawn {piece}\n") called
        or Net.write_some(_, "withdrawn {piece}\n") called
    }
  }

  // So does the reply to each `share`, `find` and `failed`.
  claim before next_request {
    after answer_peer returned line {
      listener.Connection.send(_, line) called or Net.write_some(_, line) called
    }
  }

  // The connection isn't idle until its last piece has arrived, and the peer's time has started.
  claim before listener.Connection.mark_idle {
    after deliver returned _ { Hub.note_arrival called }
  }

  // It starts no other peer's time.
  claim before Download.advance(_, _, peer) { peer == member.id }

  id = member.id
  var session = Session { release, member, pulse: Pulse.new() }
  connection.send(reply.joined)
  loop {
    invariant session.download.allows_lines()
    invariant session.download is not :arrived
      or after deliver returned _ { Hub.note_arrival called }

    if Hub.withdraw(id) is some(piece) { session.send(edit connection, reply.withdrawn(piece)) }
    if Hub.offer(id) is some(piece) { session.send(edit connection, reply.offer(piece)) }

    // Until its piece has arrived, the peer isn't idle, and an error waits.
    _ = session.download.advance(connection.socket, id)
    if session.download is not :arrived and session.backlog.first() is none | some(:error(_)) {
      session.listen(edit connection, () => Hub.has_news(id))
      continue
    }

    request = session.backlog.pop_front() else {
      connection.mark_idle()
      next_request(edit connection, release, session.member, () => Hub.has_news(id)) else continue
    }

    match request {
      :query(query) => session.send(edit connection, answer(query, release))
      :peer_query(query) => {
        line = answer_peer(connection, session.member, query)
        session.send(edit connection, line)
      }
      :get(piece) => session.send_piece(edit connection, piece)
      :error(message) => return connection.send(message)
    }
  }
}

// Sends a line. If a piece has left no room for it, this listens until the piece has arrived. A
// write that waited instead wouldn't hear a slow reader's empty lines, and would drop it.
fn Session.send(edit self, edit connection: listener.Connection, line: [u8]) {
  // No line is sent in the middle of a piece.
  proved require @download.allows_lines()
  claim @download.allows_lines()

  // It sends the whole line, once.
  claim Net.write_some(_, line) called or listener.Connection.send(_, line) called
  claim before next_request { Net.write_some(_, line) called }
  claim before Net.write_some(_, bytes) { bytes == line and Net.write_some never called }
  claim before listener.Connection.send(_, rest) {
    (Net.write_some never called and rest == line)
      or (last Net.write_some returned :sent(count) and line.slice(count, line.size) == rest)
  }

  claim listener.Connection.send.calls.size <= 1
  claim if succeeds {
    Net.write_some returned :sent(line.size) or listener.Connection.send called
  }

  if @download is :arrived { return connection.send(line) }
  :sent(count) = Net.write_some(connection.socket, line) else fail listener.EndReason.aborted
  if count == line.size { return }
  @wait_for_next_stage(edit connection)
  connection.send(line[count..])
}

// Reads a peer's next line, unless `should_stop` comes first. A line that gets no reply takes
// effect here, and any other is returned.
fn next_request(
  edit connection: listener.Connection,
  release: Release,
  member: Member,
  should_stop: concurrent nonblocking fn() -> Bool,
) -> Request? {
  // The line is parsed, and a `have` or a `want` reaches the hub.
  claim listener.Connection.read_line_or.calls.size == 1
  claim after listener.Connection.read_line_or returned some(line) { command.parse(line) called }
  claim after command.parse returned some(:have(pieces)) { Hub.announce(member.id, pieces) called }
  claim after command.parse returned some(:want) { Hub.resume(member.id) called }

  // Nothing is announced but what this peer sent.
  claim before command.parse(line, piece_count) {
    piece_count == release.piece_count
      and last listener.Connection.read_line_or returned some(received)
      and received == line
  }

  claim before Hub.announce(id, pieces) {
    id == member.id and last command.parse returned some(:have(listed)) and listed == pieces
  }

  line = try connection.read_line_or(
    command.max_line_size(release.piece_count),
    hub.news_for(member.id),
    should_stop,
  )

  match command.parse(line, release.piece_count) else return :error(reply.bad_command) {
    :query(query) => return :query(query)
    :peer_query(query) => return :peer_query(query)
    :join(_) => return :error(reply.already_joined)
    :have(pieces) => Hub.announce(member.id, pieces)
    :get(piece) => return :get(piece)
    :want => Hub.resume(member.id)
    :keep_alive => {}
  }

  none
}

// Sends the piece if it's on offer. The requests that come in the meantime join the backlog.
fn Session.send_piece(edit self, edit connection: listener.Connection, piece: Size) {
  proved require @download.allows_lines()
  claim if succeeds { @download.allows_lines() }

  // Only a piece that was granted to this peer goes out, and only once.
  spec own = old @member.id
  claim before deliver(_, _, id, sent) {
    id == own and sent == piece and last Hub.accept(own, piece) returned true
  }

  claim deliver.calls.size <= 1

  // Every request that was read is kept, in order.
  claim if succeeds {
    @backlog.items()
      == (old @backlog).items() + next_request.calls.filter_map(call => call.result else none)
  }

  // Unless the connection ends, a granted piece is delivered, and its arrival is then awaited.
  // Otherwise the peer would never be offered another.
  claim if succeeds {
    after Hub.accept returned true { deliver returned _ and @download is :nearly_there(_) }
  }

  id = @member.id
  if not Hub.accept(id, piece) { return @send(edit connection, reply.refused(piece)) }

  @send(edit connection, reply.piece_header(@release, piece))
  connection.flush()
  @write_piece(edit connection, piece)
  @wait_for_next_stage(edit connection)
}

// Writes the piece's bytes in one task, and listens to the peer in another.
fn Session.write_piece(edit self, edit connection: listener.Connection, piece: Size) {
  claim if succeeds {
    @backlog.items()
      == (old @backlog).items() + next_request.calls.filter_map(call => call.result else none)
  }

  id = @member.id
  release = @release
  socket = connection.socket
  @download = :writing
  @pulse.beat()
  _ = tasks.all(
    () => {
      while Hub.is_sending(id) { @listen(edit connection, () => not Hub.is_sending(id)) }
    },
    () => deliver(socket, release, id, piece),
  )

  @download = :in_flight(Net.bytes_written(socket))
  @pulse.check_soon()
}

// Listens to the peer until a piece that has been written moves on by one stage.
fn Session.wait_for_next_stage(edit self, edit connection: listener.Connection) {
  proved require @download is :in_flight(_) | :nearly_there(_)
  claim if succeeds { @download.follows(old @download) }
  claim if succeeds {
    @backlog.items()
      == (old @backlog).items() + next_request.calls.filter_map(call => call.result else none)
  }

  while not @download.advance(connection.socket, @member.id) {
    @listen(edit connection, () => false)
  }
}

// Reads one line while a piece is on its way, or waits a moment for one. If none comes, this checks
// that the peer is still there.
fn Session.listen(
  edit self,
  edit connection: listener.Connection,
  should_stop: concurrent nonblocking fn() -> Bool,
) {
  // No line is read while one that asks for a piece or ends the connection is unanswered.
  spec waiting = (old @backlog).items()
  claim before next_request {
    every request in waiting { request.may_be_read_past() }
  }

  claim next_request.calls.size <= 1

  // A request that's read joins the end of the backlog.
  claim if succeeds {
    @backlog.items() == waiting + next_request.calls.filter_map(call => call.result else none)
  }

  claim @download == old @download and @member.id == old @member.id

  has_heard = @read_or_wait(edit connection, should_stop) catch reason {
    // The peer may still be reading, and a later read will fail in the same way.
    if reason is not :closed | :too_long { fail listener.EndReason.aborted }
    @has_input_ended = true
    false
  }

  if not has_heard { @pulse.check(connection) }
}

// Reads a line if one is ready and may be read, or else waits until the next check is due. Returns
// whether it got any input. None of these waits counts towards `idle_timeout`.
fn Session.read_or_wait(
  edit self,
  edit connection: listener.Connection,
  should_stop: concurrent nonblocking fn() -> Bool,
) -> Bool {
  key = hub.news_for(@member.id)
  if not @may_read() {
    _ = connection.wait_for(key, @pulse.pause, should_stop)
    return false
  }

  if not has_line(connection, @release) {
    return connection.wait_for_more_input_or(key, @pulse.pause, should_stop) is :input
  }

  @pulse.beat()
  if next_request(edit connection, @release, @member, should_stop) is some(request) {
    @backlog.push_back(request)
  }

  true
}

fn Session.may_read(self) -> Bool {
  is_held_up = @backlog.last() is some(request) and holds_up_reading(request)
  not is_held_up and not @has_input_ended and @backlog.size < max_backlog
}

// Whether a read would return a line at once, or find that it's too long even if it ends in CR LF.
fn has_line(connection: listener.Connection, release: Release) -> Bool {
  input = connection.buffered()
  input.has('\n') or input.size > command.max_line_size(release.piece_count) + 1
}

fn answer(query: Query, release: Release) -> Text {
  match query {
    :info => reply.info(release)
    :hash(piece) => reply.hash(release, piece)
    :counts => reply.counts(Hub.availability())
    :stats => reply.stats(release, Hub.stats())
  }
}

// A peer's query takes effect here, as it's answered, and not when it's read.
fn answer_peer(connection: listener.Connection, member: Member, query: PeerQuery) -> Text {
  // A peer can only share at the IP address that its own connection comes from.
  claim before Hub.share(id, address) {
    id == member.id
      and query == :share(address.port)
      and last listener.Connection.address returned some(own)
      and own == address.address
  }

  // A peer becomes a receiver just when it says so itself.
  claim before Hub.share_none(id) { id == member.id and query is :share_none }
  claim if query is :share_none { Hub.share_none(member.id) called }
  claim after Hub.share_none returned some(piece) {
    succeeds and result == "sharing none\noffer {piece}\n"
  }

  // A peer finds and reports only for itself, and is told of just the introduction that was opened.
  claim before Hub.find(id) { id == member.id and query is :find }
  claim before Hub.report_failure(id, piece) { id == member.id and query == :failed(piece) }
  claim after Hub.find returned some(source) {
    succeeds and result == "source {source.piece} {source.address}\n"
  }

  match query {
    :share(port) => {
      // A TCP connection has an address until it's closed.
      own_address = connection.address() else fail listener.EndReason.closed
      address = Endpoint { address: own_address, port }
      Hub.share(member.id, address)
      reply.sharing(address)
    }
    :share_none => reply.sharing_none(Hub.share_none(member.id))
    :find => reply.source(Hub.find(member.id))
    :failed(piece) => {
      Hub.report_failure(member.id, piece)
      reply.noted(piece)
    }
  }
}

// The listener calls this whenever a connection ends, unless handle_connection returned normally.
pub fn send_goodbye(socket: net.Conn, reason: listener.EndReason) {
  if reply.goodbye(reason) is some(line) { _ = Net.write(socket, line) }
}
