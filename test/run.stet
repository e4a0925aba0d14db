// Runs the built server on real sockets, with a swarm of hundreds and at its largest sizes.
import codec
import exec
import io
import net
import sha256
import system { Fs }
import tasks
import ./support/client { Client, connect, connect_many, expect_text, first_port }
import ./support/guided_swarm { follow_guide, run_guided_swarm }
import ./support/instant_swarm { run_instant_swarm }
import ./support/paced_swarm { PacedSwarm }
import ./support/seeder { Release, Setup, expect_one_copy, with_server }

fn main() {
  check_costs()
  check_addresses()
  check_largest_sizes()
  check_downloads()
  check_changes_to_the_file()
}

fn check_costs() {
  with_server(
    "300 peers whose trades take no time cost one copy",
    Setup { file_size: 50_000_000, piece_size: 16_384 },
    (port, release) => run_instant_swarm(port, release, peer_count: 300),
  )

  two_hundred_pieces = Setup { file_size: 200_000, piece_size: 1000 }
  with_server("peers that never trade cost one piece each", two_hundred_pieces, run_without_trades)
  for server_pace in [4, 20] {
    with_server(
      "200 peers cost one copy if the server's link is {server_pace} times as fast as theirs",
      two_hundred_pieces,
      (port, release) => run_paced_swarm(port, release, server_pace),
    )
  }

  for sharers_in_ten in [10, 7] {
    with_server(
      "200 peers that trade as `find` says cost one copy if {sharers_in_ten} in 10 share",
      two_hundred_pieces,
      (port, release) => run_introduced_swarm(port, release, sharers_in_ten),
    )
  }

  with_server(
    "trading goes on when one trade in a hundred fails",
    Setup { file_size: 20_000, piece_size: 10, patience: 1s },
    (port, release) => run_guided_swarm(port, release, peer_count: 5),
  )

  with_server(
    "sharers don't wait for pieces that only a receiver holds",
    two_hundred_pieces,
    join_after_a_receiver,
  )
}

// Has 200 peers download the file. In a round, each uploads one piece, and the server's link
// carries `server_pace` of them.
fn run_paced_swarm(port: net.Port, release: Release, server_pace: Int) {
  var swarm = PacedSwarm.join(connect_many(200, port), release), rounds = 0
  while swarm.lackers.any(peers => not peers.is_empty()) {
    rounds += 1
    if rounds > 2 * release.piece_count() { panic("the swarm has stalled") }
    swarm.trade()
    swarm.fetch(server_pace, release)
  }

  // However slow the trades are, the first copy puts the whole file in the swarm.
  first_copy = swarm.fetched.first_items(release.piece_count())
  if Set.of(first_copy).size != release.piece_count() { panic("the first copy repeated a piece") }

  bytes = swarm.fetched.sum(piece => release.piece(piece).size)
  (figures, _) = swarm.ask(0, "stats").cut_text(" copies=")
  expect_text(figures, "stats peers={swarm.peers.size} missing=0 bytes={bytes}")
  expect_one_copy(bytes, release)
  Console.print("the swarm took {rounds} rounds")
}

// Has 200 peers download the file, knowing of each other only what `find` tells them. Of each ten,
// the first `sharers_in_ten` share, and the rest are receivers.
fn run_introduced_swarm(port: net.Port, release: Release, sharers_in_ten: Int) {
  var swarm = PacedSwarm.new(connect_many(200, port), release), rounds = 0
  for peer in 0..swarm.peers.size {
    if peer % 10 < sharers_in_ten {
      swarm.join_as_sharer(peer)
    } else {
      swarm.join_as_receiver(peer)
    }
  }

  while swarm.lackers.any(peers => not peers.is_empty()) {
    rounds += 1
    if rounds > release.piece_count() { panic("the swarm has stalled") }
    swarm.fetch(swarm.peers.size, release)
    swarm.trade_as_introduced()
  }

  expect_text(
    swarm.ask(0, "stats"),
    "stats peers=200 missing=0 bytes={release.contents.size} copies=1.00",
  )

  Console.print("the introduced swarm took {rounds} rounds")
}

// Nobody can fetch the file from the receiver that has it, so the sharers need a copy of their own.
fn join_after_a_receiver(port: net.Port, release: Release) {
  var receiver = connect(port)
  receiver.send("join\nshare none\n")
  follow_guide(edit receiver, release, Clock.monotonic() + 30s)
  run_guided_swarm(port, release, peer_count: 20)
}

// Peers that pass nothing on cost a piece each, however fast the server's link is.
fn run_without_trades(port: net.Port, release: Release) {
  var swarm = PacedSwarm.join(connect_many(100, port), release)
  for _ in 0..5 { swarm.fetch(swarm.peers.size, release) }
  if swarm.fetched.size != swarm.peers.size { panic("{swarm.fetched.size} pieces were sent") }
}

fn check_addresses() {
  with_server(
    "an IPv6 sharer is given out in brackets",
    Setup { file_size: 3, piece_size: 3, host: "[::1]" },
    share_over_ipv6,
  )

  with_server(
    "an IPv4 sharer is given out as IPv4 by a server that listens on IPv6",
    Setup { file_size: 10, piece_size: 3, patience: 5s, host: "[::ffff:127.0.0.1]" },
    share_over_mapped_ipv4,
  )
}

// The simulated network gives every client the same address, so this needs real sockets.
fn share_over_ipv6(port: net.Port, _release: Release) {
  var sharer = connect(port, host: "::1"), asker = connect(port, host: "::1")
  sharer.expect_reply("join 0", "joined")
  sharer.expect_reply("share 7001", "sharing [::1]:7001")
  asker.expect_reply("join", "joined")
  asker.expect_reply("find", "source 0 [::1]:7001")
}

// The server's socket is IPv6, so the system reports these peers as [::ffff:127.0.0.1].
fn share_over_mapped_ipv4(port: net.Port, _release: Release) {
  var sharer = connect(port), asker = connect(port)
  sharer.expect_reply("join 0 1 2 3", "joined")
  sharer.expect_reply("share 7001", "sharing 127.0.0.1:7001")
  asker.expect_reply("join", "joined")
  asker.expect_reply("find", "source 0 127.0.0.1:7001")
}

fn check_largest_sizes() {
  with_server(
    "a lone peer gets a file at the largest --piece-size",
    Setup { file_size: 20_000_000, piece_size: 1 << 30 },
    (port, release) => run_instant_swarm(port, release, peer_count: 1),
  )

  most_pieces = Setup { file_size: 65_536, piece_size: 1 }
  with_server(
    "a lone peer gets a file with the most pieces",
    most_pieces,
    (port, release) => run_instant_swarm(port, release, peer_count: 1),
  )

  with_server("500 peers can each join with 65,535 pieces", most_pieces, join_with_most_pieces)
  with_server("`find` stays quick among 500 peers", most_pieces, find_among_most_pieces)
  with_server(
    "200 peers fit in 512 MB at their worst",
    Setup { ..most_pieces, variables: [exec.EnvVar { name: "STET_MEMORY", value: "512M" }] },
    fill_a_small_server,
  )
}

// Has hundreds of peers join with the longest list of pieces that leaves one to offer. Just one of
// them gets it.
fn join_with_most_pieces(port: net.Port, release: Release) {
  last = release.piece_count() - 1
  line = "join " + List.filled_by(last, piece => "{piece}").join(" ")
  var peers = connect_many(500, port)
  tasks.each(edit peers, (_, peer) => peer.expect_reply(line, "joined"))

  var offers = ""
  for edit peer in peers {
    first = peer.ask("info")
    if first.starts_with("info ") { continue }
    offers.add(first)
    _ = peer.read_line()
  }

  expect_text(offers, "offer {last}")
  peers[0].expect_reply("counts", "counts{" 500".repeat(last)} 0")
}

// Times `find` among 500 peers. The sharers hold just the last half of the file, so that each of
// the rarer pieces has to be passed over. Then they all become receivers.
fn find_among_most_pieces(port: net.Port, release: Release) {
  half = release.piece_count() / 2
  var peers = connect_many(500, port)
  everything = List.filled_by(2 * half, piece => " {piece}")
  peers[0].expect_reply("join{everything.join("")}", "joined")
  for at in 1..400 {
    peers[at].expect_reply("join{everything[half..].join("")}", "joined")
    _ = peers[at].ask("share {first_port + at}")
  }

  for at in 400..500 { peers[at].expect_reply("join", "joined") }

  start = Clock.monotonic()
  for opened in 0..400 {
    expected = "source {half + opened} 127.0.0.1:{first_port + 1 + opened % 399}"
    peers[400 + opened % 100].expect_reply("find", expected)
  }

  each = (Clock.monotonic() - start) / 400
  Console.print("a find took {each}")
  if each > 10ms { panic("that's too slow") }

  stopping_at = Clock.monotonic()
  for at in 1..400 { peers[at].expect_reply("share none", "sharing none") }

  Console.print("a share none took {(Clock.monotonic() - stopping_at) / 399}")

  // That closed every introduction, so an asker has room for another.
  peers[400].expect_reply("find", "source none")
  _ = peers[0].ask("share {first_port}")
  peers[400].expect_reply("find", "source 0 127.0.0.1:{first_port}")
}

// Has 200 peers all send the longest line at the same time, and ask for the longest reply.
fn fill_a_small_server(port: net.Port, release: Release) {
  line = "counts".pad_end(64 + 6 * release.piece_count())
  everything = List.filled_by(release.piece_count(), piece => "{piece}").join(" ")
  var peers = connect_many(200, port)
  for edit peer in peers { peer.expect_reply("join {everything}", "joined") }
  for edit peer in peers { peer.send(line) }
  for edit peer in peers { peer.send("\n") }

  expected = "counts" + " 200".repeat(release.piece_count())
  for edit peer in peers { peer.expect_line(expected) }
}

fn check_downloads() {
  piece_size = 256 << 10
  for command in ["hash", "find", "have"] {
    with_server(
      "a `{command}` that's sent along with each `get` doesn't slow a download",
      Setup { file_size: 400 * piece_size, piece_size },
      (port, release) => send_a_line_with_each_get(port, release, command),
    )
  }

  two_pieces = Setup { file_size: 2 * piece_size, piece_size }
  with_server(
    "a peer's patience starts only once its piece has arrived",
    Setup { ..two_pieces, patience: 1s },
    run_slow_link,
  )

  with_server(
    "a peer that hangs up with a piece in flight leaves",
    two_pieces,
    hang_up_in_mid_flight,
  )
}

// Asks for a piece and reads none of it, so the server's system has it all and the peer's only
// part.
fn start_slow_download(edit slow: Client, edit other: Client, lines: Str) {
  slow.expect_reply("join", "joined")
  slow.expect_line("offer 0")
  slow.send(lines)
  slow.flush()
  while other.ask("stats").contains("bytes=0") { _ = tasks.sleep(10ms) }
}

// A piece that takes longer than the patience to arrive stays promised, and the peer then has the
// whole patience. The simulated network has no bytes in flight, so this needs real sockets.
fn run_slow_link(port: net.Port, release: Release) {
  var slow = connect(port), other = connect(port)
  start_slow_download(edit slow, edit other, "get 0\n")

  other.expect_reply("join", "joined")
  for _ in 0..2 {
    other.expect_line("offer 1")
    other.expect_line("withdrawn 1")
    other.send("want\n")
  }

  began_reading = Clock.monotonic()
  slow.expect_line("piece 0 {release.piece_size}")
  if slow.read_exact(release.piece_size) != release.piece(0) { panic("the wrong bytes") }
  slow.expect_line("withdrawn 0")
  if Clock.monotonic() - began_reading < 1s { panic("the slow peer had less than the patience") }
}

// Reads by polling, since a read that waits would have the system acknowledge at once. Most
// clients' reads don't.
fn expect_bytes(socket: net.Conn, expected: [u8]) {
  var received = List<u8>()
  while received.size < expected.size {
    :ok(count) = Net.read_some(socket, edit received, expected.size - received.size)
      else panic("the server hung up")
    if count == 0 and tasks.sleep(50us) is not :woke { panic("the read was canceled") }
  }

  if received != expected { panic("expected {expected.first_items(20).utf8_lossy()}") }
}

// A lone peer sends this command along with each `get`. Its system then has nothing to send when
// the piece ends, and so waits some 40 ms before it acknowledges the last bytes.
fn send_a_line_with_each_get(port: net.Port, release: Release, command: Str) {
  replies = List.filled_by(release.piece_count(), piece => match command {
    "hash" => "hash {piece} {codec.hex(sha256.sha256(release.piece(piece)))}\n"
    "find" => "source none\n"
    else => ""
  })

  socket = net.connect("127.0.0.1", port)
  start = Clock.monotonic()
  socket.add("join\n")
  expect_bytes(socket, "joined\n")
  for piece, reply in replies {
    expect_bytes(socket, "offer {piece}\n")
    socket.add(
      if command == "find" { "get {piece}\nfind\n" } else { "get {piece}\n{command} {piece}\n" }
    )
    expect_bytes(socket, "piece {piece} {release.piece_size}\n")
    expect_bytes(socket, release.piece(piece))
    expect_bytes(socket, reply)
    if command != "have" { socket.add("have {piece}\n") }
  }

  took = Clock.monotonic() - start
  Console.print("the file took {took} with `{command}` sent ahead")
  if took > 3s { panic("that's too slow") }
}

// The second `get` stops the server from reading, so only its wait for the piece can see the reset.
fn hang_up_in_mid_flight(port: net.Port, _release: Release) {
  var slow = connect(port), other = connect(port)
  start_slow_download(edit slow, edit other, "get 0\nget 1\n")

  Net.close(slow.socket)
  give_up_at = Clock.monotonic() + 20s
  while other.ask("stats").contains("peers=1") {
    if Clock.monotonic() >= give_up_at { panic("a peer that hung up is still counted") }
    _ = tasks.sleep(10ms)
  }
}

fn check_changes_to_the_file() {
  small_file = Setup { file_size: 10, piece_size: 3 }
  with_server(
    "a changed piece isn't sent, and stops the server",
    Setup { ..small_file, stops_itself: true },
    change_the_file,
  )

  with_server("a file that's replaced or deleted is still served", small_file, replace_the_file)
}

// A peer that asks for a changed piece gets none of it, and a bystander is told of the shutdown.
fn change_the_file(port: net.Port, release: Release) {
  var peer = connect(port), bystander = connect(port)
  _ = bystander.ask("info")
  peer.expect_reply("join", "joined")
  peer.expect_line("offer 0")

  changed = release.contents.map(byte => ~byte)
  if Fs.write("release", changed) is not :done { panic("the file wasn't overwritten") }
  rest = {
    peer.expect_reply("get 0", "piece 0 {release.piece_size}")
    peer.connection.read_some(1)
  } catch :aborted {
    []
  }

  if not rest.is_empty() { panic("a changed piece was sent") }
  bystander.expect_line("error shutting down")
}

// The server goes on reading the file that it opened, whatever becomes of its name.
fn replace_the_file(port: net.Port, release: Release) {
  io.save("other", "another file", durable: false)
  io.rename("other", "release")
  io.remove("release")
  run_instant_swarm(port, release, peer_count: 1)
}
