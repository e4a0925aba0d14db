// The swarm that all connections share. A change wakes the connections that it gives news to.
import tasks
import ./swarm { PeerId, Swarm }

must only panic explicitly

const news_arrived = tasks.Notify.new()

pub shared port Hub = State { join, announce, leave, has_news, offer, accept, availability }

pub type State { swarm: Swarm }

pub fn new(piece_count: Size) -> State { State { swarm: Swarm.new(piece_count) } }

// However a connection ends, even in a panic, its Member is dropped, and the peer leaves.
pub unique type Member { pub readonly id: PeerId } cleanup Hub.leave(id)

// The key on which a member's connection waits for `has_news`.
pub fn news_for(id: PeerId) -> tasks.Notify { news_arrived.derive(Int(id)) }

pub fn State.join(edit self, pieces: [Size]) -> Member {
  id = @swarm.join()
  for piece in pieces { @swarm.announce(id, piece, :brought) }
  Member { id }
}

pub fn State.announce(edit self, id: PeerId, pieces: [Size]) {
  for piece in pieces { @swarm.announce(id, piece, :gained) }
  @wake_peers()
}

pub fn State.leave(edit self, id: PeerId) {
  @swarm.leave(id)
  @wake_peers()
}

fn State.wake_peers(self) {
  for id in @swarm.peers_with_news() { news_for(id).wake_all() }
}

pub fn State.has_news(self, id: PeerId) -> Bool { @swarm.has_news(id) }

pub fn State.offer(edit self, id: PeerId) -> Size? { @swarm.offer(id) }

pub fn State.accept(edit self, id: PeerId, piece: Size) -> Bool { @swarm.accept(id, piece) }

pub fn State.availability(self) -> List<Int> { @swarm.availability }
