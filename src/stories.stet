// Rules that span several calls. Each public function here plays out a story on the real Swarm, and
// its claims are proved from every state that the swarm can be in. The server never calls them.
part of swarm

// When a peer's connection looks for news, when the peer asks for a piece, and when that has gone
// out. They may be any times at all, so no deadline can be relied on or avoided.
pub data Round { woken_at: MonotonicTime, asked_at: MonotonicTime, sent_at: MonotonicTime }

// For each piece, whether the peer has announced it.
spec fn Peer.holdings(self) -> [Bool] { range_list(0, @was_sent.size).map(piece => @holds(piece)) }

spec fn Peer.lacking(self) -> Int { @holdings().count(is_held => not is_held) }

spec fn Swarm.has_only(self, id: PeerId) -> Bool { @peers.size == 1 and @peers.has(id) }

// Whether the peer has announced all that it was offered, and has asked again if it had to.
spec fn Peer.is_caught_up(self) -> Bool {
  @promise() is none and @turn is not :sending(_, _) and @turn is not :paused
}

// The peer gets the piece that it was offered, and announces it.
fn fetch(edit swarm: Swarm, id: PeerId, piece: Size, sent_at: MonotonicTime) {
  proved require swarm.peers.has(id) and swarm.peers[id].may_get(piece)
  claim never panics
  claim swarm.peers.has(id) and swarm.peers.size == (old swarm).peers.size
  claim swarm.peers[id].holdings() == (old swarm).peers[id].holdings().with_item_at(piece, true)
  claim swarm.peers[id].turn is :sent(sent, _, deadline)
    and sent == piece
    and deadline == sent_at + swarm.patience
  claim swarm.peers[id].is_caught_up()
    and swarm.peers[id].stuck_at == (old swarm).peers[id].stuck_at

  if not swarm.accept(id, piece) { panic("the piece was refused") }
  swarm.finish_sending(id)
  swarm.note_arrival(id, sent_at)
  swarm.announce(id, piece, :gained, sent_at)
}

// Wherever a lone peer stands, it can catch up: it sees its piece through, and sends `want`.
pub fn catch_up(edit swarm: Swarm, id: PeerId, now: MonotonicTime) {
  proved require swarm.has_only(id)
  claim never panics
  claim terminates
  claim swarm.has_only(id) and swarm.peers[id].is_caught_up()

  match swarm.peer(id).turn {
    :offered(piece, _) => fetch(edit swarm, id, piece, now)
    :sending(piece, _) => {
      swarm.finish_sending(id)
      swarm.announce(id, piece, :gained, now)
    }
    :sent(piece, _, _) => swarm.announce(id, piece, :gained, now)
    :paused => swarm.resume(id)
    :due | :finished => {}
  }
}

// From there it gets the whole file, in one round for each piece that it lacks.
pub fn download_alone(edit swarm: Swarm, id: PeerId, rounds: [Round]) {
  proved require swarm.has_only(id) and swarm.peers[id].is_caught_up()
  proved require rounds.size == swarm.peers[id].lacking()
  claim never panics
  claim terminates
  claim every piece in 0..swarm.availability.size { swarm.peers[id].holds(piece) }

  for done, round in rounds {
    // Each round leaves the peer ready for the next, and lacking one piece fewer.
    invariant swarm.has_only(id) and swarm.peers[id].is_caught_up()
    invariant swarm.peers[id].lacking() == rounds.size - done

    play_round(edit swarm, id, round)
  }

  prove every piece in 0..swarm.availability.size { swarm.peers[id].holdings()[piece] }
}

// One round of that: the peer is offered a piece that it lacks, keeps the offer, and takes it.
fn play_round(edit swarm: Swarm, id: PeerId, round: Round) {
  proved require swarm.has_only(id) and swarm.peers[id].is_caught_up()
  proved require swarm.peers[id].lacking() > 0
  claim never panics
  claim swarm.has_only(id) and swarm.peers[id].is_caught_up()
  claim swarm.peers[id].lacking() == (old swarm).peers[id].lacking() - 1

  _ = swarm.withdraw(id, round.woken_at)
  prove swarm.peers[id].holdings().has(false)
  prove any piece in 0..swarm.availability.size { not swarm.peers[id].holds(piece) }
  prove swarm.has_only(id) and swarm.peers[id].is_caught_up()
  offer = swarm.offer(id, round.woken_at)
  prove offer is not none
  piece = offer else panic("the peer was left waiting")
  _ = swarm.withdraw(id, round.asked_at)
  fetch(edit swarm, id, piece, round.sent_at)
}

// A peer that nobody trades with gains a piece once it's stuck, whatever the others hold or have
// been promised. It's then still stuck, so it can do the same a patience later, until it lacks
// none.
pub fn outwait(edit swarm: Swarm, id: PeerId, now: MonotonicTime, sent_at: MonotonicTime) {
  proved require swarm.peers.has(id) and swarm.peers[id].is_caught_up()
  proved require swarm.peers[id].lacking() > 0 and now >= swarm.peers[id].stuck_at
  proved require if swarm.peers[id].turn is :sent(_, _, deadline) {
    deadline is some(time) and now >= time
  }

  claim never panics
  claim swarm.peers[id].lacking() == (old swarm).peers[id].lacking() - 1
  claim swarm.peers[id].is_caught_up()
    and swarm.peers[id].stuck_at == (old swarm).peers[id].stuck_at
  claim swarm.peers[id].turn is :sent(_, _, deadline) and deadline == sent_at + swarm.patience

  prove swarm.peers[id].holdings().has(false)
  prove any piece in 0..swarm.availability.size { not swarm.peers[id].holds(piece) }
  piece = swarm.offer(id, now) else panic("the peer was left waiting")
  fetch(edit swarm, id, piece, sent_at)
}

// A peer that was sent a piece is due its next offer as soon as another peer has that from a trade,
// unless that one was introduced to a different sharer.
pub fn pass_on(
  edit swarm: Swarm,
  giver: PeerId,
  taker: PeerId,
  piece: Size,
  origin: Origin,
  now: MonotonicTime,
) -> Size? {
  proved require origin is :gained or origin == :introduced(giver)
  proved require swarm.peers.has(giver) and swarm.peers.has(taker) and giver != taker
  proved require swarm.peers[giver].turn is :sent(sent, _, _) and sent == piece
  proved require not swarm.peers[taker].holds(piece) and not swarm.peers[taker].was_sent[piece]
  claim result is not none
    or swarm.peers[giver].turn is :finished
    or (swarm.peers[giver].turn is :due
      and (swarm.is_all_spare() or swarm.is_receiver(giver))
      and now < swarm.peers[giver].stuck_at)

  swarm.announce(taker, piece, origin, now)
  swarm.announce(giver, piece, :gained, now)
  prove swarm.peers[giver].turn is :sent(sent, trades_before, _)
    and swarm.peers[giver].holds(sent)
    and (swarm.anonymous_trades[sent] > trades_before or swarm.credited.has(giver))
  swarm.offer(giver, now)
}

// One that keeps its piece from a peer that lacks it gets nothing until the patience has run out,
// even if it asks.
pub fn keep_back(
  edit swarm: Swarm,
  id: PeerId,
  piece: Size,
  sent_at: MonotonicTime,
  now: MonotonicTime,
) -> Size? {
  proved require swarm.peers.has(id) and swarm.peers[id].may_get(piece)
  proved require any other, peer in swarm.peers { other != id and not peer.holds(piece) }
  claim if now < sent_at + swarm.patience { result is none }

  _ = swarm.accept(id, piece)
  swarm.finish_sending(id)
  swarm.note_arrival(id, sent_at)
  swarm.announce(id, piece, :gained, sent_at)
  swarm.resume(id)
  prove swarm.has_same_others(old swarm, id)
  prove any _, peer in swarm.peers { not peer.holds(piece) }
  prove swarm.peers[id].turn
    == :sent(piece, swarm.anonymous_trades[piece], sent_at + swarm.patience)
  swarm.offer(id, now)
}

// When a piece leaves with the only peer that held it or was promised it, a newcomer is offered
// that piece, or another that nobody holds or has been promised.
pub fn lose_piece(edit swarm: Swarm, leaver: PeerId, lost: Size, now: MonotonicTime) -> Size? {
  proved require lost < swarm.availability.size
  proved require every id, peer in swarm.peers {
    id == leaver or (not peer.holds(lost) and peer.promise() != lost)
  }

  claim result is some(piece) and every id, peer in (old swarm).peers {
    id == leaver or (not peer.holds(piece) and peer.promise() != piece)
  }

  swarm.leave(leaver)
  newcomer = swarm.join(now)
  prove not swarm.is_held(lost) and not swarm.is_promised(lost)
  swarm.offer(newcomer, now)
}

// A connection sleeps until `has_news`. That's true whenever there's something to tell the peer, so
// it never oversleeps, and false once that has been told, so it never spins.
pub fn deliver_news(edit swarm: Swarm, id: PeerId, now: MonotonicTime) -> Bool {
  proved require swarm.peers.has(id) and now < now + swarm.patience
  claim if result { (old swarm).has_news(id, now) }
  claim not swarm.has_news(id, now)

  withdrawn = swarm.withdraw(id, now)
  offer = swarm.offer(id, now)
  prove if swarm.peers[id].turn is :due { swarm.must_stand_by(swarm.peers[id], now) }
  withdrawn is not none or offer is not none
}
