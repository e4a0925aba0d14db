// The swarm that all connections share. A change wakes the connections that it gives news to.
import addr { Endpoint }
import tasks
import ./broker { Broker, Source }
import ./swarm { Origin, PeerId, Swarm }

must only panic explicitly

const news_arrived = tasks.Notify.new()
const bad_file_found = tasks.Notify.new()

pub shared port Hub = State {
  join,
  announce,
  leave,
  wake_peers,
  has_news,
  offer,
  accept,
  is_sending,
  finish_sending,
  note_arrival,
  withdraw,
  resume,
  share,
  share_none,
  find,
  report_failure,
  close_overdue,
  count_sent,
  report_bad_file,
  is_file_bad,
  availability,
  stats,
}

pub type State {
  swarm: Swarm,
  broker: Broker = Broker.new(),
  bytes_sent: Size = 0,
  has_bad_file: Bool = false,
}
  // Only a peer's own announcements, and its coming and going, change who holds what.
  claim every pub method except [join, announce, leave] { @swarm.has_same_holdings(old @swarm) }

  // An introduction always names another connected peer that shares and has announced the piece,
  // and never a receiver.
  claim @broker.agrees_with(@swarm)

  // It isn't a promise or a trade: the calls that are about introductions leave the swarm alone.
  claim every pub method except [
    join,
    announce,
    leave,
    offer,
    accept,
    finish_sending,
    note_arrival,
    withdraw,
    resume,
    share,
    share_none,
  ] { identical(@swarm, old @swarm) }

  claim every pub method except [
    announce,
    leave,
    share,
    share_none,
    find,
    report_failure,
    close_overdue,
  ] { identical(@broker, old @broker) }

  // Only its own `share` lines change whether a connected peer is a receiver.
  claim every pub method except [leave, share, share_none] {
    every id: PeerId { @swarm.is_receiver(id) == (old @swarm).is_receiver(id) }
  }

  claim every pub method except [count_sent] { @bytes_sent == old @bytes_sent }
  claim every pub method except [report_bad_file] { @has_bad_file == old @has_bad_file }

// `missing` is the number of pieces that no connected peer holds.
pub data Stats { peers: Size, missing: Int, bytes_sent: Size }

pub fn new(piece_count: Size, patience: Duration) -> State {
  State { swarm: Swarm.new(piece_count, patience) }
}

// Closes the introductions and wakes the peers whose deadlines have passed, until the server stops.
// None may be over a second late, so this leaves room for a sleep that runs long.
pub fn watch_deadlines() {
  while tasks.sleep(900ms) is :woke {
    Hub.close_overdue()
    Hub.wake_peers()
  }
}

// Returns true once a piece has changed or couldn't be read, or false if the task is canceled.
pub fn wait_for_bad_file() -> Bool { bad_file_found.wait_until(forever, () => Hub.is_file_bad()) }

// However a connection ends, even in a panic, its Member is dropped, and the peer leaves.
pub unique type Member { pub readonly id: PeerId } cleanup Hub.leave(id)

// The key on which a member's connection waits for `has_news`, or for the end of `is_sending`.
pub fn news_for(id: PeerId) -> tasks.Notify { news_arrived.derive(Int(id)) }

pub fn State.join(edit self, pieces: [Size]) -> Member {
  // A new peer is recorded with just these pieces, and they earn nobody a reward.
  claim @swarm.has_peer(result.id) and not (old @swarm).has_peer(result.id)
  claim every piece: Size { @swarm.is_held_by(result.id, piece) == pieces.has(piece) }
  claim @swarm.has_same_others(old @swarm, result.id)
  claim before Swarm.announce(_, _, _, origin, _) { origin is :brought }

  now = Clock.monotonic()
  id = @swarm.join(now)
  for done, piece in pieces {
    invariant every each: Size { @swarm.is_held_by(id, each) == pieces[..done].has(each) }
    invariant @broker.agrees_with(@swarm)

    @swarm.announce(id, piece, :brought, now)
  }

  Member { id }
}

pub fn State.announce(edit self, id: PeerId, pieces: [Size]) {
  // Just these pieces are added to the peer's record, and each may be a trade.
  claim every piece: Size {
    @swarm.is_held_by(id, piece) == (pieces.has(piece) or (old @swarm).is_held_by(id, piece))
  }

  claim @swarm.has_same_others(old @swarm, id)
  claim last State.wake_peers(state) returned _ and identical(state.swarm, @swarm)

  // A piece's origin names a sharer just if it closes an introduction to that one.
  claim before Swarm.announce(_, _, piece, origin, _) {
    last Broker.close(_, id, piece) returned closed
      and if closed is some(sharer) { origin == :introduced(sharer) } else { origin is :gained }
  }

  now = Clock.monotonic()
  for piece in pieces {
    invariant @broker.agrees_with(@swarm)

    origin: Origin = if @broker.close(id, piece) is some(sharer) {
      :introduced(sharer)
    } else {
      :gained
    }

    spec before = @swarm
    prove @broker.agrees_with(before)
    @swarm.announce(id, piece, origin, now)
    proof broker.still_agrees(@broker, before, @swarm, id, piece)
  }

  @wake_peers()
}

pub fn State.leave(edit self, id: PeerId) {
  claim not @swarm.has_peer(id) and @swarm.has_same_others(old @swarm, id)
  claim last State.wake_peers(state) returned _ and identical(state.swarm, @swarm)

  @swarm.leave(id)
  @broker.leave(id)
  @wake_peers()
}

pub fn State.wake_peers(self) {
  for id in @swarm.peers_with_news(Clock.monotonic()) { news_for(id).wake_all() }
}

pub fn State.has_news(self, id: PeerId) -> Bool { @swarm.has_news(id, Clock.monotonic()) }

pub fn State.offer(edit self, id: PeerId) -> Size? { @swarm.offer(id, Clock.monotonic()) }

pub fn State.accept(edit self, id: PeerId, piece: Size) -> Bool { @swarm.accept(id, piece) }

pub fn State.is_sending(self, id: PeerId) -> Bool { @swarm.is_sending(id) }

pub fn State.finish_sending(edit self, id: PeerId) {
  @swarm.finish_sending(id)
  news_for(id).wake_all()
}

pub fn State.note_arrival(edit self, id: PeerId) { @swarm.note_arrival(id, Clock.monotonic()) }

pub fn State.withdraw(edit self, id: PeerId) -> Size? {
  // The piece may no longer be spare, so the peers that stand by hear of it at once.
  claim if result is not none {
    last State.wake_peers(state) returned _ and identical(state.swarm, @swarm)
  }

  piece = try @swarm.withdraw(id, Clock.monotonic())
  @wake_peers()
  piece
}

pub fn State.resume(edit self, id: PeerId) { @swarm.resume(id) }

pub fn State.share(edit self, id: PeerId, address: Endpoint) {
  claim before Broker.share(_, _, sharer, at) { sharer == id and at == address }

  // The peer is no longer a receiver, and nothing else about the swarm changes.
  claim not @swarm.is_receiver(id) and @swarm.differs_only_in(:role, old @swarm, id)

  @swarm.become_sharer(id)
  @broker.share(@swarm, id, address)
}

// Returns any offer that stands, as one to a peer that was a receiver already does.
pub fn State.share_none(edit self, id: PeerId) -> Size? {
  claim @swarm.is_receiver(id) and result == @swarm.untaken_offer(id)

  // No count changes, and no other peer loses an offer or a promise.
  claim @swarm.availability == (old @swarm).availability and @swarm.has_same_others(old @swarm, id)

  // Its pieces may no longer be spare, so the peers that stand by hear of it at once.
  claim last State.wake_peers(state) returned _ and identical(state.swarm, @swarm)

  @swarm.become_receiver(id)
  @broker.stop_sharing(id)
  @wake_peers()
  @swarm.untaken_offer(id)
}

pub fn State.find(edit self, id: PeerId) -> Source? {
  claim Broker.find.calls.size == 1
  claim last Broker.find(_, _, id, _) returned source and source == result

  @broker.find(@swarm, id, Clock.monotonic())
}

pub fn State.report_failure(edit self, id: PeerId, piece: Size) {
  @broker.report_failure(id, piece, Clock.monotonic())
}

pub fn State.close_overdue(edit self) { @broker.close_overdue(Clock.monotonic()) }

pub fn State.count_sent(edit self, bytes: Size) {
  claim @bytes_sent == old @bytes_sent + bytes

  @bytes_sent = Size.of(@bytes_sent + bytes) else panic("no run sends 64 petabytes")
}

pub fn State.report_bad_file(edit self) {
  claim @has_bad_file

  @has_bad_file = true
  bad_file_found.wake_all()
}

pub fn State.is_file_bad(self) -> Bool { @has_bad_file }

pub fn State.availability(self) -> List<Int> { @swarm.availability }

pub fn State.stats(self) -> Stats {
  missing = @swarm.availability.count(holders => holders == 0)
  Stats { peers: @swarm.peer_count(), missing, bytes_sent: @bytes_sent }
}
