// The connected peers and what they hold. These rules use no clock and no socket.

// One Swarm is edited in place for all connections, so a panic here would end the server.
must only panic explicitly

pub type PeerId = distinct Int

data Peer {
  held: List<Bool>,  // for each piece, whether the peer has announced it
}

pub type Swarm {
  pub readonly availability: List<Int>,  // for each piece, how many peers hold it
  peers: Map<PeerId, Peer> = Map(),
  last_id: Int = 0,
}
  claim every id, peer in @peers { Int(id) <= @last_id and peer.held.size == @availability.size }

  // Each count is exactly the number of connected peers that have announced the piece.
  claim every piece in 0..@availability.size {
    @availability[piece] == @peers.values().count(peer => peer.holds(piece))
  }

fn Peer.holds(self, piece: Int) -> Bool { @held.get(piece) == true }

pub fn Swarm.new(piece_count: Size) -> Swarm {
  claim result.availability.size == piece_count and result.peers.is_empty()

  Swarm { availability: List.filled(piece_count, 0) }
}

fn not_connected() -> never { panic("a peer's id is only used while it's connected") }

// Adds a peer that holds nothing yet.
pub fn Swarm.join(edit self) -> PeerId {
  claim not (old @peers).has(result) and @peers.has(result)
  claim every piece: Int { not @peers[result].holds(piece) }
  claim every other: PeerId {
    other == result or @peers.get(other) == (old @peers).get(other)
  }

  @last_id += 1
  id = PeerId(@last_id)
  @peers[id] = Peer { held: List.filled(@availability.size, false) }
  id
}

// Records that a peer holds a piece. Announcing it again changes nothing.
pub fn Swarm.announce(edit self, id: PeerId, piece: Size) {
  claim @peers.has(id) and (old @peers).has(id)
  claim every each: Int {
    @peers[id].holds(each) == (each == piece or (old @peers)[id].holds(each))
  }

  claim every other: PeerId { other == id or @peers.get(other) == (old @peers).get(other) }

  if piece >= @availability.size { panic("a piece's number is checked as it's parsed") }
  edit peer = @peers.get(id) else not_connected()
  if peer.held[piece] { return }
  peer.held[piece] = true
  @availability[piece] += 1
}

// Removes a peer, and its pieces with it. It's safe to repeat, as a cleanup has to be.
pub fn Swarm.leave(edit self, id: PeerId) {
  claim not @peers.has(id)
  claim every other: PeerId { other == id or @peers.get(other) == (old @peers).get(other) }

  peer = @peers.swap_remove(id) else return
  for piece, is_held in peer.held {
    if is_held { @availability[piece] -= 1 }
  }
}
