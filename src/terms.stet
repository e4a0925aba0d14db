// The terms that the swarm's claims use. Nothing here is built. Some of them restate what the code
// works out, and have to stay apart from it, or one slip would change both.
part of swarm

// One peer.

spec fn Turn.fits(self, piece_count: Int) -> Bool {
  if @piece() is some(piece) { piece < piece_count }
}

spec fn Peer.fits(self, piece_count: Int) -> Bool {
  @was_sent.size == piece_count
    and @turn.fits(piece_count)
    and (if @turn is :sending(piece, _) | :sent(piece, _, _) { @was_sent[piece] })
    and (if @turn is :finished {
      every piece in 0..piece_count { @holds(piece) }
    })
}

spec fn Peer.may_get(self, piece: Int) -> Bool {
  @turn is :offered(offered, _) and offered == piece
}

// Whether the peer is connected, and has announced the piece.
pub spec fn Swarm.is_held_by(self, id: PeerId, piece: Int) -> Bool {
  @peers.get(id) is some(peer) and peer.holds(piece)
}

pub spec fn Swarm.is_promised_to(self, id: PeerId, piece: Int) -> Bool {
  @peers.get(id) is some(peer) and peer.promise() == piece
}

pub spec fn Swarm.has_peer(self, id: PeerId) -> Bool { @peers.has(id) }

pub spec fn Swarm.is_receiver(self, id: PeerId) -> Bool {
  @peers.get(id) is some(peer) and peer.is_receiver
}

// One piece.

spec fn Swarm.is_held(self, piece: Int) -> Bool {
  any _, peer in @peers { peer.holds(piece) }
}

spec fn Swarm.is_promised(self, piece: Int) -> Bool {
  any _, peer in @peers { peer.promise() == piece }
}

spec fn Swarm.is_in_swarm(self, piece: Int) -> Bool { @is_held(piece) or @is_promised(piece) }

// Whether a peer that others could fetch from holds the piece, or has been promised it.
spec fn Swarm.is_spare(self, piece: Int) -> Bool {
  any _, peer in @peers {
    not peer.is_receiver and (peer.holds(piece) or peer.promise() == piece)
  }
}

spec fn Swarm.is_all_spare(self) -> Bool {
  every piece in 0..@availability.size { @is_spare(piece) }
}

// How many peers hold the piece or have been promised it. The fewer, the rarer it is.
spec fn Swarm.supply(self, piece: Int) -> Int {
  @availability[piece] + @peers.values().count(peer => peer.promise() == piece)
}

// How many of those peers aren't receivers.
spec fn Swarm.non_receiver_supply(self, piece: Int) -> Int {
  @peers.values()
    .count(peer => not peer.is_receiver and (peer.holds(piece) or peer.promise() == piece))
}

// A peer's next offer.

// A newcomer is due an offer at once, and so is a peer that got its offered piece elsewhere. After
// a piece is sent, the next is due just when the peer has announced it, and it has been traded with
// no introduction or one to this peer, or nobody lacks it, or the seeder's patience has run out.
spec fn Swarm.has_earned_offer(self, id: PeerId, peer: Peer, now: MonotonicTime) -> Bool {
  require peer.fits(@availability.size)

  peer.turn is :due
    or (peer.turn is :offered(piece, _) and peer.holds(piece))
    or (peer.turn is :sent(piece, trades_before, deadline)
      and peer.holds(piece)
      and (@anonymous_trades[piece] > trades_before
        or @credited.has(id)
        or (every _, other in @peers { other.holds(piece) })
        or (deadline is some(time) and now >= time)))
}

// A peer gets the offer that it's due, unless it isn't stuck, and either there are only spare
// pieces or it's a receiver that isn't alone.
spec fn Swarm.is_kept_waiting(self, peer: Peer, now: MonotonicTime) -> Bool {
  now < peer.stuck_at and (@is_all_spare() or (peer.is_receiver and @peers.size > 1))
}

// Of the pieces that the peer lacks, those that aren't spare come first. Its offer is the rarest of
// them, and of equally rare ones the first.
spec fn Swarm.is_first_choice(self, peer: Peer, piece: Size) -> Bool {
  piece < @availability.size and not peer.holds(piece) and every other in 0..@availability.size {
    peer.holds(other)
      or (@is_spare(piece), @supply(piece), piece) <= (@is_spare(other), @supply(other), other)
  }
}

// What a call leaves alone. The first two are independent, and the third implies both.

// Whether every peer but this one is just as it was in `before`, promise and deadline included.
pub spec fn Swarm.has_same_others(self, before: Swarm, id: PeerId) -> Bool {
  every other: PeerId {
    other == id or identical(@peers.get(other), before.peers.get(other))
  }
}

// Whether the same peers are connected as in `before`, and have announced and traded the same.
pub spec fn Swarm.has_same_holdings(self, before: Swarm) -> Bool {
  @availability == before.availability
    and @anonymous_trades == before.anonymous_trades
    and @peers.size == before.peers.size
    and every id: PeerId { identical(@peers.get(id)?.held, before.peers.get(id)?.held) }
}

// A peer's role is whether it's a receiver.
pub spec type Change = turn | role | turn_and_role

// Whether this change to this one peer is all that may differ from `before`.
pub spec fn Swarm.differs_only_in(self, change: Change, before: Swarm, id: PeerId) -> Bool {
  @has_same_others(before, id)
    and @has_same_holdings(before)
    and identical(@credited, before.credited)
    and @peers.get(id)?.was_sent == before.peers.get(id)?.was_sent
    and @peers.get(id)?.stuck_at == before.peers.get(id)?.stuck_at
    and (if change is :turn { @is_receiver(id) == before.is_receiver(id) })
    and (if change is :role { @peers.get(id)?.turn == before.peers.get(id)?.turn })
}
