// Runs the built server on real sockets, with a swarm of hundreds and at its largest sizes.
import codec
import exec
import io
import net
import random
import sha256
import system { Fs }
import tasks
import ./support/client { Client, connect, connect_many, expect_text }
import ./support/seeder { Release, expect_one_copy, with_server }

const piece_appeared = tasks.Notify.new()

// Stands in for the peers' links to each other: a piece that one has fetched, any can take.
shared port Market = Fetched { add, pieces_after, size, bytes }

type Fetched { pieces: List<Int> = [], total_bytes: Int = 0 }

fn Fetched.add(edit self, piece: Int, bytes: Int) {
  @pieces.push(piece)
  @total_bytes += bytes
  piece_appeared.wake_all()
}

fn Fetched.pieces_after(self, seen: Int) -> List<Int> { copy @pieces[seen..] }

fn Fetched.size(self) -> Int { @pieces.size }

fn Fetched.bytes(self) -> Int { @total_bytes }

// Takes every offer, and every piece that another peer has, until it holds the whole file.
fn download(edit peer: Client, release: Release) {
  var held = Set<Int>(), seen = 0, is_fetching = false
  while held.size < release.piece_count() or is_fetching {
    gained = Market.pieces_after(seen).filter(piece => held.add(piece))
    seen = Market.size()
    if not gained.is_empty() {
      peer.send("have {gained.map(piece => "{piece}").join(" ")}\n")
      continue
    }

    line =
      peer.connection.read_line_or(99, piece_appeared, () => Market.size() > seen) else continue
    match line.utf8_lossy().words().list() {
      ["offer", number] => {
        if held.has(number.to_int() else panic("a bad offer")) { continue }
        peer.send("get {number}\n")
        is_fetching = true
      }
      ["piece", number, length] => {
        piece = number.to_int() else panic("a bad piece")
        bytes = peer.read_exact(length.to_int() else panic("a bad length"))
        if bytes != release.piece(piece) { panic("piece {piece} has the wrong bytes") }
        Market.add(piece, bytes.size)
        is_fetching = false
      }
      else => panic("the server said {line.utf8_lossy()}")
    }
  }
}

// Returns the counts, once the server has handled all that this peer has sent.
fn counts(edit peer: Client) -> Text {
  var line = peer.ask("counts")
  while line.starts_with("offer ") { line = peer.read_line() }
  line
}

// Has this many peers download the file together, with trades that take no time, and checks the
// server's figures against theirs.
fn run_swarm(peer_count: Int, port: net.Port, release: Release) {
  var peers = connect_many(peer_count, port)
  for edit peer in peers { peer.expect_reply("join", "joined") }

  with Market = Fetched {} {
    tasks.each(edit peers, (_, peer) => {
      download(edit peer, release)
      _ = counts(edit peer)
    })

    expect_text(counts(edit peers[0]), "counts" + " {peer_count}".repeat(release.piece_count()))
    (figures, _) = peers[0].ask("stats").cut_text(" copies=")
    expect_text(figures, "stats peers={peer_count} missing=0 bytes={Market.bytes()}")
    expect_one_copy(Market.bytes(), release)
  }
}

// A swarm whose links take time. It moves in rounds, so that its cost doesn't depend on the
// machine.
type PacedSwarm {
  peers: List<Client>,
  holders: List<List<Int>>,             // for each piece, the peers that have it
  lackers: List<List<Int>>,             // for each piece, the other peers
  offers: Deque<(Int, Int)> = Deque(),  // the peers and pieces that wait for the server's link
  fetched: List<Int> = [],              // the pieces that the server has sent
  receivers: Set<Int> = Set(),          // the peers that have sent `share none`
  rng: random.Rng = random.new(1),
}

fn PacedSwarm.new(take peers: List<Client>, release: Release) -> PacedSwarm {
  PacedSwarm {
    holders: List.filled(release.piece_count(), List<Int>()),
    lackers: List.filled(release.piece_count(), List.filled_by(peers.size, peer => peer)),
    peers,
  }
}

fn PacedSwarm.join(take peers: List<Client>, release: Release) -> PacedSwarm {
  var swarm = PacedSwarm.new(peers, release)
  for peer in 0..swarm.peers.size { expect_text(swarm.ask(peer, "join"), "joined") }
  swarm
}

fn PacedSwarm.ask(edit self, peer: Int, line: Str) -> Text {
  @peers[peer].send("{line}\n")
  @next_reply(peer)
}

// Returns the peer's next reply, and queues any offers that come before that.
fn PacedSwarm.next_reply(edit self, peer: Int) -> Text {
  var reply = @peers[peer].read_line()
  while reply.strip_prefix("offer ") is some(number) {
    @offers.push_back((peer, number.to_int() else panic("a bad offer")))
    reply = @peers[peer].read_line()
  }

  reply
}

// Returns once the server has handled the announcement.
fn PacedSwarm.gain(edit self, peer: Int, piece: Int) {
  @lackers[piece].retain(other => other != peer)
  @holders[piece].push(peer)
  _ = @ask(peer, "have {piece}\ninfo")
}

// Each peer uploads its rarest piece to some peer that lacks it.
fn PacedSwarm.trade(edit self) {
  var had = List.filled(@peers.size, List<Int>())
  for piece, holders in @holders {
    for peer in holders { had[peer].push(piece) }
  }

  for pieces in had {
    piece = pieces.min_by(piece => @holders[piece].size) else continue
    taker = @rng.choice(@lackers[piece]) else continue
    @gain(taker, piece)
  }
}

// Fetches up to this many of the offered pieces, oldest offer first.
fn PacedSwarm.fetch(edit self, limit: Int, release: Release) {
  for peer in 0..@peers.size { _ = @ask(peer, "info") }

  var left = limit
  for _ in 0..@offers.size {
    if left == 0 { return }
    (peer, piece) = @offers.pop_front() else return
    if not @lackers[piece].has(peer) { continue }
    if @receivers.has(peer) {
      expect_text(@ask(peer, "get {piece}"), "refused {piece}")
      continue
    }

    expected = release.piece(piece)
    expect_text(@ask(peer, "get {piece}"), "piece {piece} {expected.size}")
    if @peers[peer].read_exact(expected.size) != expected { panic("the wrong bytes") }
    @fetched.push(piece)
    @gain(peer, piece)
    left -= 1
  }
}

// Has 200 peers download the file. In a round, each uploads one piece, and the server's link
// carries `server_pace` of them.
fn run_paced_swarm(server_pace: Int, port: net.Port, release: Release) {
  var swarm = PacedSwarm.join(connect_many(200, port), release), rounds = 0
  while swarm.lackers.any(peers => not peers.is_empty()) {
    rounds += 1
    if rounds > 2 * release.piece_count() { panic("the swarm has stalled") }
    swarm.trade()
    swarm.fetch(server_pace, release)
  }

  // However slow the trades are, the first copy puts the whole file in the swarm.
  first_copy = swarm.fetched.first_items(release.piece_count())
  if Set.of(first_copy).size != release.piece_count() { panic("the first copy repeated a piece") }

  bytes = swarm.fetched.sum(piece => release.piece(piece).size)
  (figures, _) = swarm.ask(0, "stats").cut_text(" copies=")
  expect_text(figures, "stats peers={swarm.peers.size} missing=0 bytes={bytes}")
  expect_one_copy(bytes, release)
  Console.print("the swarm took {rounds} rounds")
}

// A peer's port says which it is. Nothing listens there, since the server never connects.
const first_port = 7000

fn PacedSwarm.join_as_sharer(edit self, peer: Int) {
  own_port = first_port + peer
  expect_text(@ask(peer, "join"), "joined")
  expect_text(@ask(peer, "share {own_port}"), "sharing 127.0.0.1:{own_port}")
}

fn PacedSwarm.join_as_receiver(edit self, peer: Int) {
  expect_text(@ask(peer, "join\nshare none"), "joined")
  expect_text(@next_reply(peer), "sharing none")
  @receivers.add(peer)
}

// Returns the piece and the peer that a `find` names.
fn PacedSwarm.find(edit self, peer: Int) -> (Int, Int)? {
  reply = @ask(peer, "find")
  if reply == "source none" { return none }
  ["source", piece, address] = reply.words().list() else panic("the server said {reply}")
  port = address.strip_prefix("127.0.0.1:")?.to_int() else panic("a bad address")
  (piece.to_int() else panic("a bad piece"), port - first_port)
}

// Each peer opens all the introductions that it can, and then they all make those trades.
fn PacedSwarm.trade_as_introduced(edit self) {
  var trades = List<(Int, Int)>(), uploads = List.filled(@peers.size, 0)
  for peer in 0..@peers.size {
    var downloads = 0
    while @find(peer) is some((piece, sharer)) {
      if not @holders[piece].has(sharer) or not @lackers[piece].has(peer) {
        panic("peer {peer} was sent to peer {sharer} for piece {piece}")
      }

      trades.push((peer, piece))
      uploads[sharer] += 1
      downloads += 1
      if uploads[sharer] > 4 or downloads > 4 { panic("a peer has more than four introductions") }
    }
  }

  for (peer, piece) in trades { @gain(peer, piece) }
}

// Has 200 peers download the file, knowing of each other only what `find` tells them. Of each ten,
// the first `sharers_in_ten` share, and the rest are receivers.
fn run_introduced_swarm(sharers_in_ten: Int, port: net.Port, release: Release) {
  var swarm = PacedSwarm.new(connect_many(200, port), release), rounds = 0
  for peer in 0..swarm.peers.size {
    if peer % 10 < sharers_in_ten {
      swarm.join_as_sharer(peer)
    } else {
      swarm.join_as_receiver(peer)
    }
  }

  while swarm.lackers.any(peers => not peers.is_empty()) {
    rounds += 1
    if rounds > release.piece_count() { panic("the swarm has stalled") }
    swarm.fetch(swarm.peers.size, release)
    swarm.trade_as_introduced()
  }

  expect_text(
    swarm.ask(0, "stats"),
    "stats peers=200 missing=0 bytes={release.contents.size} copies=1.00",
  )

  Console.print("the introduced swarm took {rounds} rounds")
}

// Gets the whole file as README.md's guide says, with trades that take no time. Every hundredth
// fails.
fn follow_guide(edit peer: Client, release: Release, deadline: MonotonicTime) {
  var held = Set<Text>(), introductions = 0
  peer.send("find\n")
  while held.size < release.piece_count() {
    if Clock.monotonic() > deadline { panic("a peer has only {held.size} pieces") }
    line = peer.read_line()
    match line.words().list() {
      ["offer", piece] => peer.send("get {piece}\n")
      ["piece", piece, length] => {
        _ = peer.read_exact(length.to_int() else panic("a bad length"))
        held.add(piece)
        peer.send("have {piece}\n")
      }
      ["source", "none"] => {
        peer.flush()
        _ = tasks.sleep(1ms)
        peer.send("find\n")
      }
      ["source", piece, _] => {
        introductions += 1
        if introductions % 100 == 0 {
          peer.send("failed {piece}\nfind\n")
        } else {
          held.add(piece)
          peer.send("have {piece}\nfind\n")
        }
      }
      ["withdrawn", _] => peer.send("want\n")
      ["joined"] | ["sharing" | "refused" | "noted", _] => {}
      else => panic("the server said {line}")
    }
  }

  peer.flush()
}

// Has this many sharers join with nothing, and all get the file within 30 seconds.
fn run_guided_swarm(peer_count: Int, port: net.Port, release: Release) {
  var peers = connect_many(peer_count, port)
  start = Clock.monotonic()
  tasks.each(edit peers, (at, peer) => {
    peer.send("join\nshare {first_port + at}\n")
    follow_guide(edit peer, release, start + 30s)
  })

  Console.print("the guided swarm took {Clock.monotonic() - start}")
}

// Nobody can fetch the file from the receiver that has it, so the sharers need a copy of their own.
fn join_after_a_receiver(port: net.Port, release: Release) {
  var receiver = connect(port)
  receiver.send("join\nshare none\n")
  follow_guide(edit receiver, release, Clock.monotonic() + 30s)
  run_guided_swarm(20, port, release)
}

// The simulated network gives every client the same address, so this needs real sockets.
fn share_over_ipv6(port: net.Port, _release: Release) {
  var sharer = connect(port, host: "::1"), asker = connect(port, host: "::1")
  sharer.expect_reply("join 0", "joined")
  sharer.expect_reply("share 7001", "sharing [::1]:7001")
  asker.expect_reply("join", "joined")
  asker.expect_reply("find", "source 0 [::1]:7001")
}

// The server's socket is IPv6, so the system reports these peers as [::ffff:127.0.0.1].
fn share_over_mapped_ipv4(port: net.Port, _release: Release) {
  var sharer = connect(port), asker = connect(port)
  sharer.expect_reply("join 0 1 2 3", "joined")
  sharer.expect_reply("share 7001", "sharing 127.0.0.1:7001")
  asker.expect_reply("join", "joined")
  asker.expect_reply("find", "source 0 127.0.0.1:7001")
}

// Peers that pass nothing on cost a piece each, however fast the server's link is.
fn run_without_trades(port: net.Port, release: Release) {
  var swarm = PacedSwarm.join(connect_many(100, port), release)
  for _ in 0..5 { swarm.fetch(swarm.peers.size, release) }
  if swarm.fetched.size != swarm.peers.size { panic("{swarm.fetched.size} pieces were sent") }
}

// Has hundreds of peers join with the longest list of pieces that leaves one to offer. Just one of
// them gets it.
fn join_with_most_pieces(port: net.Port, release: Release) {
  last = release.piece_count() - 1
  line = "join " + List.filled_by(last, piece => "{piece}").join(" ")
  var peers = connect_many(500, port)
  tasks.each(edit peers, (_, peer) => peer.expect_reply(line, "joined"))

  var offers = ""
  for edit peer in peers {
    first = peer.ask("info")
    if first.starts_with("info ") { continue }
    offers.add(first)
    _ = peer.read_line()
  }

  expect_text(offers, "offer {last}")
  peers[0].expect_reply("counts", "counts{" 500".repeat(last)} 0")
}

// Times `find` among 500 peers. The sharers hold just the last half of the file, so that each of
// the rarer pieces has to be passed over. Then they all become receivers.
fn find_among_most_pieces(port: net.Port, release: Release) {
  half = release.piece_count() / 2
  var peers = connect_many(500, port)
  everything = List.filled_by(2 * half, piece => " {piece}")
  peers[0].expect_reply("join{everything.join("")}", "joined")
  for at in 1..400 {
    peers[at].expect_reply("join{everything[half..].join("")}", "joined")
    _ = peers[at].ask("share {first_port + at}")
  }

  for at in 400..500 { peers[at].expect_reply("join", "joined") }

  start = Clock.monotonic()
  for opened in 0..400 {
    expected = "source {half + opened} 127.0.0.1:{first_port + 1 + opened % 399}"
    peers[400 + opened % 100].expect_reply("find", expected)
  }

  each = (Clock.monotonic() - start) / 400
  Console.print("a find took {each}")
  if each > 10ms { panic("that's too slow") }

  stopping_at = Clock.monotonic()
  for at in 1..400 { peers[at].expect_reply("share none", "sharing none") }

  Console.print("a share none took {(Clock.monotonic() - stopping_at) / 399}")

  // That closed every introduction, so an asker has room for another.
  peers[400].expect_reply("find", "source none")
  _ = peers[0].ask("share {first_port}")
  peers[400].expect_reply("find", "source 0 127.0.0.1:{first_port}")
}

// Has 200 peers all send the longest line at the same time, and ask for the longest reply.
fn fill_a_small_server(port: net.Port, release: Release) {
  line = "counts".pad_end(64 + 6 * release.piece_count())
  everything = List.filled_by(release.piece_count(), piece => "{piece}").join(" ")
  var peers = connect_many(200, port)
  for edit peer in peers { peer.expect_reply("join {everything}", "joined") }
  for edit peer in peers { peer.send(line) }
  for edit peer in peers { peer.send("\n") }

  expected = "counts" + " 200".repeat(release.piece_count())
  for edit peer in peers { peer.expect_line(expected) }
}

// Asks for a piece and reads none of it, so the server's system has it all and the peer's only
// part.
fn start_slow_download(edit slow: Client, edit other: Client, lines: Str) {
  slow.expect_reply("join", "joined")
  slow.expect_line("offer 0")
  slow.send(lines)
  slow.flush()
  while other.ask("stats").contains("bytes=0") { _ = tasks.sleep(10ms) }
}

// A piece that takes longer than the patience to arrive stays promised, and the peer then has the
// whole patience. The simulated network has no bytes in flight, so this needs real sockets.
fn run_slow_link(port: net.Port, release: Release) {
  var slow = connect(port), other = connect(port)
  start_slow_download(edit slow, edit other, "get 0\n")

  other.expect_reply("join", "joined")
  for _ in 0..2 {
    other.expect_line("offer 1")
    other.expect_line("withdrawn 1")
    other.send("want\n")
  }

  began_reading = Clock.monotonic()
  slow.expect_line("piece 0 {release.piece_size}")
  if slow.read_exact(release.piece_size) != release.piece(0) { panic("the wrong bytes") }
  slow.expect_line("withdrawn 0")
  if Clock.monotonic() - began_reading < 1s { panic("the slow peer had less than the patience") }
}

// Reads by polling, since a read that waits would have the system acknowledge at once. Most
// clients' reads don't.
fn expect_bytes(socket: net.Conn, expected: [u8]) {
  var received = List<u8>()
  while received.size < expected.size {
    :ok(count) = Net.read_some(socket, edit received, expected.size - received.size)
      else panic("the server hung up")
    if count == 0 and tasks.sleep(50us) is not :woke { panic("the read was canceled") }
  }

  if received != expected { panic("expected {expected.first_items(20).utf8_lossy()}") }
}

// A lone peer sends this command along with each `get`. Its system then has nothing to send when
// the piece ends, and so waits some 40 ms before it acknowledges the last bytes.
fn send_a_line_with_each_get(command: Str, port: net.Port, release: Release) {
  replies = List.filled_by(release.piece_count(), piece => match command {
    "hash" => "hash {piece} {codec.hex(sha256.sha256(release.piece(piece)))}\n"
    "find" => "source none\n"
    else => ""
  })

  socket = net.connect("127.0.0.1", port)
  start = Clock.monotonic()
  socket.add("join\n")
  expect_bytes(socket, "joined\n")
  for piece, reply in replies {
    expect_bytes(socket, "offer {piece}\n")
    socket.add(
      if command == "find" { "get {piece}\nfind\n" } else { "get {piece}\n{command} {piece}\n" }
    )
    expect_bytes(socket, "piece {piece} {release.piece_size}\n")
    expect_bytes(socket, release.piece(piece))
    expect_bytes(socket, reply)
    if command != "have" { socket.add("have {piece}\n") }
  }

  took = Clock.monotonic() - start
  Console.print("the file took {took} with `{command}` sent ahead")
  if took > 3s { panic("that's too slow") }
}

// The second `get` stops the server from reading, so only its wait for the piece can see the reset.
fn hang_up_in_mid_flight(port: net.Port, _release: Release) {
  var slow = connect(port), other = connect(port)
  start_slow_download(edit slow, edit other, "get 0\nget 1\n")

  Net.close(slow.socket)
  give_up_at = Clock.monotonic() + 20s
  while other.ask("stats").contains("peers=1") {
    if Clock.monotonic() >= give_up_at { panic("a peer that hung up is still counted") }
    _ = tasks.sleep(10ms)
  }
}

// A peer that asks for a changed piece gets none of it, and a bystander is told of the shutdown.
fn change_the_file(port: net.Port, release: Release) {
  var peer = connect(port), bystander = connect(port)
  _ = bystander.ask("info")
  peer.expect_reply("join", "joined")
  peer.expect_line("offer 0")

  changed = release.contents.map(byte => ~byte)
  if Fs.write("release", changed) is not :done { panic("the file wasn't overwritten") }
  rest = {
    peer.expect_reply("get 0", "piece 0 {release.piece_size}")
    peer.connection.read_some(1)
  } catch :aborted {
    []
  }

  if not rest.is_empty() { panic("a changed piece was sent") }
  bystander.expect_line("error shutting down")
}

// The server goes on reading the file that it opened, whatever becomes of its name.
fn replace_the_file(port: net.Port, release: Release) {
  io.save("other", "another file", durable: false)
  io.rename("other", "release")
  io.remove("release")
  run_swarm(1, port, release)
}

fn main() {
  with_server(50_000_000, 16_384, (port, release) => run_swarm(300, port, release))
  with_server(200_000, 1000, run_without_trades)
  for server_pace in [4, 20] {
    with_server(200_000, 1000, (port, release) => run_paced_swarm(server_pace, port, release))
  }

  for sharers_in_ten in [10, 7] {
    with_server(
      200_000,
      1000,
      (port, release) => run_introduced_swarm(sharers_in_ten, port, release),
    )
  }

  with_server(20_000, 10, (port, release) => run_guided_swarm(5, port, release), patience: 1s)
  with_server(200_000, 1000, join_after_a_receiver)
  with_server(3, 3, share_over_ipv6, host: "[::1]")
  with_server(10, 3, share_over_mapped_ipv4, patience: 5s, host: "[::ffff:127.0.0.1]")
  with_server(20_000_000, 1 << 30, (port, release) => run_swarm(1, port, release))
  with_server(65_536, 1, (port, release) => run_swarm(1, port, release))
  with_server(65_536, 1, join_with_most_pieces)
  with_server(65_536, 1, find_among_most_pieces)
  small = exec.EnvVar { name: "STET_MEMORY", value: "512M" }
  with_server(65_536, 1, fill_a_small_server, variables: [small])
  for command in ["hash", "find", "have"] {
    with_server(
      400 << 18,
      1 << 18,
      (port, release) => send_a_line_with_each_get(command, port, release),
    )
  }

  with_server(2 << 18, 1 << 18, run_slow_link, patience: 1s)
  with_server(2 << 18, 1 << 18, hang_up_in_mid_flight)
  with_server(10, 3, change_the_file, stops_itself: true)
  with_server(10, 3, replace_the_file)
}
