// A swarm whose links take time. It moves in rounds, so that its cost doesn't depend on the
// machine.
import random
import ./client { Client, expect_text, first_port }
import ./seeder { Release }

pub type PacedSwarm {
  pub readonly peers: List<Client>,
  holders: List<List<Int>>,               // for each piece, the peers that have it
  pub readonly lackers: List<List<Int>>,  // for each piece, the other peers
  offers: Deque<(Int, Int)> = Deque(),    // the peers and pieces that wait for the server's link
  pub readonly fetched: List<Int> = [],   // the pieces that the server has sent
  receivers: Set<Int> = Set(),            // the peers that have sent `share none`
  rng: random.Rng = random.new(1),
}

pub fn PacedSwarm.new(take peers: List<Client>, release: Release) -> PacedSwarm {
  PacedSwarm {
    holders: List.filled(release.piece_count(), List<Int>()),
    lackers: List.filled(release.piece_count(), List.filled_by(peers.size, peer => peer)),
    peers,
  }
}

pub fn PacedSwarm.join(take peers: List<Client>, release: Release) -> PacedSwarm {
  var swarm = PacedSwarm.new(peers, release)
  for peer in 0..swarm.peers.size { expect_text(swarm.ask(peer, "join"), "joined") }
  swarm
}

pub fn PacedSwarm.ask(edit self, peer: Int, line: Str) -> Text {
  @peers[peer].send("{line}\n")
  @next_reply(peer)
}

// Returns the peer's next reply, and queues any offers that come before that.
fn PacedSwarm.next_reply(edit self, peer: Int) -> Text {
  var reply = @peers[peer].read_line()
  while reply.strip_prefix("offer ") is some(number) {
    @offers.push_back((peer, number.to_int() else panic("a bad offer")))
    reply = @peers[peer].read_line()
  }

  reply
}

// Returns once the server has handled the announcement.
fn PacedSwarm.gain(edit self, peer: Int, piece: Int) {
  @lackers[piece].retain(other => other != peer)
  @holders[piece].push(peer)
  _ = @ask(peer, "have {piece}\ninfo")
}

// Each peer uploads its rarest piece to some peer that lacks it.
pub fn PacedSwarm.trade(edit self) {
  var had = List.filled(@peers.size, List<Int>())
  for piece, holders in @holders {
    for peer in holders { had[peer].push(piece) }
  }

  for pieces in had {
    piece = pieces.min_by(piece => @holders[piece].size) else continue
    taker = @rng.choice(@lackers[piece]) else continue
    @gain(taker, piece)
  }
}

// Fetches up to this many of the offered pieces, oldest offer first.
pub fn PacedSwarm.fetch(edit self, limit: Int, release: Release) {
  for peer in 0..@peers.size { _ = @ask(peer, "info") }

  var left = limit
  for _ in 0..@offers.size {
    if left == 0 { return }
    (peer, piece) = @offers.pop_front() else return
    if not @lackers[piece].has(peer) { continue }
    if @receivers.has(peer) {
      expect_text(@ask(peer, "get {piece}"), "refused {piece}")
      continue
    }

    expected = release.piece(piece)
    expect_text(@ask(peer, "get {piece}"), "piece {piece} {expected.size}")
    if @peers[peer].read_exact(expected.size) != expected { panic("the wrong bytes") }
    @fetched.push(piece)
    @gain(peer, piece)
    left -= 1
  }
}

pub fn PacedSwarm.join_as_sharer(edit self, peer: Int) {
  own_port = first_port + peer
  expect_text(@ask(peer, "join"), "joined")
  expect_text(@ask(peer, "share {own_port}"), "sharing 127.0.0.1:{own_port}")
}

pub fn PacedSwarm.join_as_receiver(edit self, peer: Int) {
  expect_text(@ask(peer, "join\nshare none"), "joined")
  expect_text(@next_reply(peer), "sharing none")
  @receivers.add(peer)
}

// Returns the piece and the peer that a `find` names.
fn PacedSwarm.find(edit self, peer: Int) -> (Int, Int)? {
  reply = @ask(peer, "find")
  if reply == "source none" { return none }
  ["source", piece, address] = reply.words().list() else panic("the server said {reply}")
  port = address.strip_prefix("127.0.0.1:")?.to_int() else panic("a bad address")
  (piece.to_int() else panic("a bad piece"), port - first_port)
}

// Each peer opens all the introductions that it can, and then they all make those trades.
pub fn PacedSwarm.trade_as_introduced(edit self) {
  var trades = List<(Int, Int)>(), uploads = List.filled(@peers.size, 0)
  for peer in 0..@peers.size {
    var downloads = 0
    while @find(peer) is some((piece, sharer)) {
      if not @holders[piece].has(sharer) or not @lackers[piece].has(peer) {
        panic("peer {peer} was sent to peer {sharer} for piece {piece}")
      }

      trades.push((peer, piece))
      uploads[sharer] += 1
      downloads += 1
      if uploads[sharer] > 4 or downloads > 4 { panic("a peer has more than four introductions") }
    }
  }

  for (peer, piece) in trades { @gain(peer, piece) }
}
